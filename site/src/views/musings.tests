import test_tabs { BrowserTab, css }
import ../playing { muse_in, press, settle_in }

with test_tabs

// Each figure's name, followed by the years of the faces that are filed under it.
fn acquaintances(tab: BrowserTab) -> List<Text> {
  var rows = List<Text>()
  for i, name in tab.texts(css(".acquaintances h3")) {
    years = tab.texts(css(".acquaintances li:nth-child({i + 1}) figcaption"))
    rows.push("{name} {years.join(" ")}")
  }

  rows
}

test "the moss guesses after a scene, and not during it" {
  tab = settle_in()
  press(tab, "Wake")
  expect acquaintances(tab) == [] and tab.is_visible("Nobody yet.")
  expect tab.attribute(css(".lines li:nth-child(2) canvas"), "aria-label")
    == "A woman with curly chestnut hair, blue eyes and a broad nose"
  press(tab, "Who were they?")
  expect tab.texts(css(".musings h3")) == ["Wren new", "Conker new"]
  expect acquaintances(tab) == ["Wren 1946", "Conker 1946"]
}

test "a daughter is filed under her mother until they're seen together" {
  set_time_limit(120s)
  tab = settle_in()
  for year in [1946, 1952, 1969] {
    muse_in(tab, year)
    press(tab, "Curl up and sleep")
  }

  expect acquaintances(tab) == ["Wren 1946 1952 1969", "Conker 1946", "Sprout 1952"]
  muse_in(tab, 1975)
  expect tab.texts(css(".corrected h3")) == ["Sprout I was wrong"]
  expect tab.texts(css(".corrected figcaption")) == ["1969", "1975"]
  expect acquaintances(tab)[..3] == ["Wren 1946 1952 1975", "Conker 1946", "Sprout 1952 1969 1975"]
}
