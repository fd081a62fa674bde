import test_tabs { BrowserTab, css }
import ../playing { choose, know_better, muse_in, open_musing, press, settle_in, sleep_until }

with test_tabs

// Each figure's name, followed by the years of the faces that are filed under it.
fn acquaintances(tab: BrowserTab) -> List<Text> {
  var rows = List<Text>()
  for i, name in tab.texts(css(".acquaintances h3")) {
    years = tab.texts(css(".acquaintances li:nth-child({i + 1}) figcaption"))
    rows.push("{name} {years.join(" ")}")
  }

  rows
}

test "the moss guesses after a scene, and not during it" {
  tab = settle_in()
  press(tab, "Wake")
  expect acquaintances(tab) == [] and tab.is_visible("Nobody yet.")
  expect tab.attribute(css(".lines li:nth-child(2) canvas"), "aria-label")
    == "A woman with curly chestnut hair, blue eyes and a broad nose"
  press(tab, "Who were they?")
  expect tab.texts(css(".musings h3")) == ["Wren new", "Conker new"]
  expect acquaintances(tab) == ["Wren 1946", "Conker 1946"]
}

test "a daughter is filed under her mother until they're seen together" {
  set_time_limit(120s)
  tab = settle_in()
  for year in [1946, 1952, 1969] {
    muse_in(tab, year)
    press(tab, "Curl up and sleep")
  }

  expect acquaintances(tab) == ["Wren 1946 1952 1969", "Conker 1946", "Sprout 1952"]
  muse_in(tab, 1975)
  expect tab.texts(css(".corrected h3")) == ["Sprout I was wrong"]
  expect tab.texts(css(".corrected figcaption")) == ["1969", "1975"]
  expect acquaintances(tab)[..3] == ["Wren 1946 1952 1975", "Conker 1946", "Sprout 1952 1969 1975"]
}

// The name and the year of each face that has a mark.
fn marked(tab: BrowserTab) -> List<Text> {
  var labels = List<Text>()
  for i, name in tab.texts(css(".acquaintances h3")) {
    for year in tab.texts(css(".acquaintances li:nth-child({i + 1}) .mark + figcaption")) {
      labels.push("{name} {year}")
    }
  }

  labels
}

test "a face has a mark for as long as it has a hunch" {
  tab = open_musing(7, [1946, 1962, 1969, 2004])
  choose(tab, "Wren", "Wren 1969")
  expect marked(tab) == ["Wren 2004"]
  choose(tab, "Wren", "Go along with the moss")
  expect marked(tab) == []
}

test "a mark follows its face when the moss renames it, and a second thought has no button" {
  set_time_limit(120s)
  tab = open_musing(42, [1946, 1952, 1956, 1968, 1973, 1979, 1986, 1997])
  choose(tab, "Teasel", "Someone new")
  press(tab, "Curl up and sleep")
  sleep_until(tab, 2002)
  press(tab, "Wake")
  expect marked(tab) == ["Teasel 1997"]
  press(tab, "Who were they?")
  expect marked(tab) == ["Sorrel 1997"]
  expect tab.count(css(".musings .ask")) == 4 and tab.count(css(".corrected")) == 1
  expect tab.count(css(".corrected button, .hunch")) == 0

  // An old face is offered under the name that it has now.
  tab.click(know_better(tab, "Sorrel"))
  expect tab.texts(css(".old-faces button")).last() == "Sorrel 1997"
}

test "a new face is set beside its lookalike with ≠, and a known one beside its old face with =" {
  tab = open_musing(7, [1946, 1975])
  (first, last) = (".musings li:first-child", ".musings li:last-child")
  expect tab.texts(css("{first} :is(h3, p)"))
    == ["Teasel new", "Very like Wren. But they're side by side, so there must be two."]
  expect tab.texts(css("{first} .pair :is(figcaption, span)")) == ["1975", "≠", "1975"]
  expect tab.texts(css("{last} h3")) == ["Wren again"]
  expect tab.texts(css("{last} .pair :is(figcaption, span)")) == ["1975", "=", "1946"]
}

// What a screen reader says of one portrait in "Everyone I know".
fn portrait_read_out(tab: BrowserTab, name: Str, year: Int) -> Text {
  row = tab.texts(css(".acquaintances h3")).find(name) else panic("nobody is called {name}")
  figures = ".acquaintances li:nth-child({row + 1}) figure"
  nth = tab.texts(css("{figures} figcaption")).find("{year}") else panic("not seen in {year}")
  tab.name_of(css("{figures}:nth-child({nth + 1}) canvas"))
}

test "a screen reader is told the age and features of everyone whom the moss knows" {
  tab = open_musing(7, [1947, 1952, 2004])
  expect portrait_read_out(tab, "Spore", 1947) == "A baby"
  expect portrait_read_out(tab, "Sprout", 1952)
    == "A girl with straight chestnut hair, blue eyes and a broad nose"
  expect portrait_read_out(tab, "Wren", 2004)
    == "A woman with curly gray hair, blue eyes and a broad nose"
  expect portrait_read_out(tab, "Barley", 2004)
    == "A woman with straight flaxen hair, blue eyes, a broad nose and freckles"
}
