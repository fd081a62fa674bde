import json
import test_tabs { BrowserTab, css, open_tab }
import ../playing { choose, press, save_elsewhere, saved_progress }
import ../rules/progress { Progress, Saved }
import ../rules/samples { answers_in }

with test_tabs

const refusal = "This browser wouldn't copy it. Select the link instead."

fn ending_at(address: Str, house: Int) -> BrowserTab {
  tab = open_tab(address)
  tab.set_frame_rate(1)
  save_elsewhere(tab, house, answers_in(house, []), :reading)
  tab
}

test "the ending's link names the house, and is the same whatever happened there" {
  set_time_limit(120s)
  tab = open_tab("/")
  tab.set_frame_rate(1)
  wakings = [1946, 1952, 1973]
  save_elsewhere(tab, 42, answers_in(42, wakings, until: 1973), :musing)
  choose(tab, "Soot", "Someone new")
  progress = saved_progress(tab) else panic("the hunch was saved")
  finished = Progress { ..progress, answers: answers_in(42, wakings), step: :feeling }
  tab.store(:unsent, "moss", json.encode(Saved { progress: finished }))
  press(tab, "Read the memoir")
  expect tab.is_visible("You against the moss") and tab.count(css(".waking")) == 3

  shown: List<Text> = [
    "That was house number 42. Send a friend this link, and see whom they think they met.",
    "https://page.test/?house=42",
  ]
  expect tab.texts(css(".ending footer p:not([role])")) == shown
  expect not tab.is_visible("Copied.")
  press(tab, "Copy the link")
  expect tab.copied() == "https://page.test/?house=42"
  expect tab.is_visible("Copied.") and not tab.is_visible(refusal)

  tab.click("Find another sill")
  press(tab, "Leave")
  save_elsewhere(tab, 42, answers_in(42, []), :reading)
  expect tab.texts(css(".ending footer p:not([role])")) == shown
  expect tab.count(css(".waking")) == 0 and not tab.is_visible("Copied.")
}

test "a long address keeps its path, loses its query and fragment, and fits a phone" {
  path = "/{"themossonthesill".repeat(7)}.html"
  tab = ending_at("{path}?from=mail#top", 42)
  tab.resize(390, 800)
  expect tab.texts(css(".address")) == ["https://page.test{path}?house=42"]
  expect_it_fits(tab)
}

type Refusing {}

Refusing is Copier {
  fn write(self, _text: Str) -> Copier.write { :refused }
}

test "a browser that won't copy says so, and the link can be read on a phone"
    with Copier = Refusing {} {
  tab = ending_at("/", 42)
  tab.resize(390, 800)
  press(tab, "Copy the link")
  expect tab.is_visible(refusal) and not tab.is_visible("Copied.")
  expect tab.texts(css(".address")) == ["https://page.test/?house=42"]
  expect_it_fits(tab)
}

fn expect_it_fits(tab: BrowserTab) {
  box = tab.bounding_box(css(".address"))
  expect box.x >= 0.0 and box.x + box.width <= 390.0
  expect not tab.overflows_horizontally(css(".address"))
  expect not tab.overflows_horizontally(css("html"))
}

test "\"Copied.\" goes when another tab's ending brings another link" {
  tab = ending_at("/", 42)
  press(tab, "Copy the link")
  expect tab.is_visible("Copied.")
  save_elsewhere(tab, 7, answers_in(7, []), :reading)
  expect tab.texts(css(".address")) == ["https://page.test/?house=7"]
  expect not tab.is_visible("Copied.")
}
