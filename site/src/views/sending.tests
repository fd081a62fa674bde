import test_tabs { BrowserTab, css }
import ../playing { open_ending, plant, press }
import ../rules/samples { progress_in }

with test_tabs

const refusal = "This browser wouldn't copy it. Select the link instead."

test "the ending's link names the house, and is the same whatever happened there" {
  set_time_limit(120s)
  tab = open_ending(42, [1946, 1952, 1973], choices: [(1973, "Soot", "Someone new")])
  expect tab.is_visible("You against the moss") and tab.count(css(".waking")) == 3

  shown: List<Text> = [
    "That was house number 42. Send a friend this link, and see whom they think they met.",
    "https://page.test/?house=42",
  ]
  expect tab.texts(css(".ending footer p:not([role])")) == shown
  expect not tab.is_visible("Copied.")
  press(tab, "Copy the link")
  expect tab.copied() == "https://page.test/?house=42"
  expect tab.is_visible("Copied.") and not tab.is_visible(refusal)

  tab.click("Find another sill")
  press(tab, "Leave")
  plant(tab, progress_in(42, [], :reading))
  expect tab.texts(css(".ending footer p:not([role])")) == shown
  expect tab.count(css(".waking")) == 0 and not tab.is_visible("Copied.")
}

test "a long address keeps its path, loses its query and fragment, and fits a phone" {
  path = "/{"themossonthesill".repeat(7)}.html"
  tab = open_ending(42, [], address: "{path}?from=mail#top")
  tab.resize(390, 800)
  expect tab.texts(css(".address")) == ["https://page.test{path}?house=42"]
  expect_it_fits(tab)
}

type Refusing {}

Refusing is Copier {
  fn write(self, _text: Str) -> Copier.write { :refused }
}

test "a browser that won't copy says so, and the link can be read on a phone"
    with Copier = Refusing {} {
  tab = open_ending(42, [])
  tab.resize(390, 800)
  press(tab, "Copy the link")
  expect tab.is_visible(refusal) and not tab.is_visible("Copied.")
  expect tab.texts(css(".address")) == ["https://page.test/?house=42"]
  expect_it_fits(tab)
}

fn expect_it_fits(tab: BrowserTab) {
  box = tab.bounding_box(css(".address"))
  expect box.x >= 0.0 and box.x + box.width <= 390.0
  expect not tab.overflows_horizontally(css(".address"))
  expect not tab.overflows_horizontally(css("html"))
}

test "\"Copied.\" goes when another tab's ending brings another link" {
  tab = open_ending(42, [])
  press(tab, "Copy the link")
  expect tab.is_visible("Copied.")
  plant(tab, progress_in(7, [], :reading))
  expect tab.texts(css(".address")) == ["https://page.test/?house=7"]
  expect not tab.is_visible("Copied.")
}
