// The page as a whole. Each part of it has its own tests.
import test_tabs { css }
import ./playing { begin_life, muse_in, open_page, plant, press, settle_in, wake_through }
import ./rules/progress { Progress }

with test_tabs

test "a whole game: twelve wakings, a long last sleep, the memoir, and another sill" {
  set_time_limit(180s)
  tab = settle_in()
  for _ in 0..11 { wake_through(tab) }
  expect tab.is_visible("1 waking left") and tab.is_visible("You can wake only once more.")
  wake_through(tab)
  expect tab.is_visible("Eighty years have passed") and tab.texts(css(".year")) == ["2025"]
  press(tab, "Read the memoir")
  expect tab.count(css(".waking")) == 12
  tab.click("Find another sill")
  press(tab, "Leave")
  expect tab.is_visible("Settle on the sill")
}

test "nothing spills off a phone, and each screen starts at the top" {
  tab = open_page()
  tab.resize(360, 640)
  begin_life(tab)
  for label in ["Sleep on", "Wake", "Who were they?", "Curl up and sleep"] {
    press(tab, label)
    expect not tab.overflows_horizontally(css("html"))
    expect tab.bounding_box(css("h1")).y >= 0.0
  }

  plant(tab, Progress { house: 7, answers: [true; 12], step: :reading })
  expect tab.is_visible("Who was who") and not tab.overflows_horizontally(css("html"))
}

test "no run of clicks, keys and reloads makes the page panic" {
  set_time_limit(120s)
  tab = settle_in()
  tab.run_random_steps(60)
  expect tab.is_visible("The Moss on the Sill")
}

test "the example in README.md plays as it's told there" {
  set_time_limit(180s)
  tab = settle_in()
  muse_in(tab, 1946)
  expect tab.texts(css(".tag")) == ["Wren", "Conker"]
  press(tab, "Curl up and sleep")
  muse_in(tab, 1969)
  expect tab.has_text(css(".musings p"), "23 years, and hardly a day older.")
  press(tab, "Curl up and sleep")
  while tab.is_visible("Sleep on") { press(tab, "Sleep on") }
  press(tab, "Read the memoir")
  expect tab.has_text(
    css(".waking .record", showing: "1969"),
    "This “Wren” was Frances, mistaken for her mother, Edith.",
  )
}
