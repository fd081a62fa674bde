import test_tabs { css }
import ../playing { open_page, plant, press, settle_in, sleep_until, wake_through, when }
import ../rules/progress { Progress }

with test_tabs

test "a house number has to be from 1 to 9999" {
  tab = open_page()
  expect not tab.is_disabled("Settle on the sill")
  for mistake in ["", "0", "10000", "seven"] {
    tab.type("House number", mistake)
    expect tab.is_disabled("Settle on the sill")
  }
}

test "the title screen tells of hunches" {
  expect open_page().has_text(css("#panel"), "say so with a hunch")
}

test "an omen tells the splash, who is near, and whether there's a decision" {
  tab = settle_in()
  expect when(tab) == "Spring 1946" and tab.is_visible("Rain is coming")
  expect tab.texts(css(".signs li")) == ["2 people are near."]
  sleep_until(tab, 1949)
  expect tab.texts(css(".signs li"))
    == ["One person is near, alone.", "Someone is making up their mind. Green might sway them."]
}

test "the last splash says that it's the last" {
  tab = settle_in()
  expect not tab.is_visible("This is the last splash of all.")
  plant(tab, Progress { house: 7, answers: [false; 32], step: :feeling })
  sleep_until(tab, 2025)
  expect tab.is_visible("This is the last splash of all.")
  wake_through(tab)
  expect tab.is_visible("Eighty years have passed")
}

test "each line has its speaker's face beside it" {
  tab = settle_in()
  press(tab, "Wake")
  portraits =
    [1, 2, 3].map(n => tab.attribute(css(".lines li:nth-child({n}) canvas"), "aria-label"))
  harold = "A man with curly chestnut hair, brown eyes and a broad nose"
  expect portraits
    == [harold, "A woman with curly chestnut hair, blue eyes and a broad nose", harold]
}

test "an omen is headed by its season and its kind of splash" {
  set_time_limit(120s)
  tab = settle_in()
  for (season, year, heading) in [
    ("Spring", 1947, "Warm water is coming"),
    ("Summer", 1955, "Tea is coming"),
    ("Autumn", 1956, "Tears are coming"),
    ("Winter", 1985, "Snow is coming"),
  ] {
    sleep_until(tab, year)
    expect when(tab) == "{season} {year}" and tab.texts(css("#panel h2")) == [heading]
  }
}

test "only the first scene says that the moss can't follow the words" {
  hint = "You can follow their words. To the moss, even their names are only weather."
  tab = settle_in()
  press(tab, "Wake")
  expect tab.texts(css(".lines + p")) == [hint]
  for label in ["Who were they?", "Curl up and sleep", "Wake"] { press(tab, label) }
  expect when(tab) == "Spring 1947" and tab.is_visible("Awake, and green")
  expect not tab.is_visible(hint)
}
