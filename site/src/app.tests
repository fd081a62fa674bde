import test_tabs { css, wait }
import ./playing { open_page, plant, press, settle_in, sleep_until, wake_through, when }
import ./rules/progress { Progress }
import ./rules/samples { progress_in }

with test_tabs

test "a house number has to be from 1 to 9999" {
  tab = open_page()
  expect not tab.is_disabled("Settle on the sill")
  for mistake in ["", "0", "10000", "seven"] {
    tab.type("House number", mistake)
    expect tab.is_disabled("Settle on the sill")
  }
}

test "the title screen tells of hunches" {
  expect open_page().has_text(css("#panel"), "say so with a hunch")
}

test "an omen tells the splash, who is near, and whether there's a decision" {
  tab = settle_in()
  expect when(tab) == "Spring 1946" and tab.is_visible("Rain is coming")
  expect tab.texts(css(".signs li")) == ["2 people are near."]
  sleep_until(tab, 1949)
  expect tab.texts(css(".signs li"))
    == ["One person is near, alone.", "Someone is making up their mind. Green might sway them."]
}

test "sleeping is free and waking isn't, and the timeline shows which was which" {
  tab = settle_in()
  press(tab, "Sleep on")
  expect when(tab) == "Spring 1947" and tab.is_visible("12 wakings left")
  press(tab, "Wake")
  expect tab.is_visible("Mind her head. There, Frances. That's water.")
  expect tab.is_visible("11 wakings left") and tab.count(css(".drops .spent")) == 1
  expect tab.count(css(".track i")) == 2 and tab.count(css(".track .woke")) == 1
  expect tab.attribute(css(".track"), "aria-label") == "Year 2 of 80"
}

test "a double click answers only one splash" {
  tab = settle_in()
  tab.double_click("Sleep on")
  wait(5s)
  expect when(tab) == "Spring 1947"
  tab.double_click("Wake")
  wait(5s)
  expect tab.is_visible("Awake, and green") and tab.is_visible("11 wakings left")
}

test "the timeline marks each splash at its year, and none that's still to come" {
  tab = settle_in()
  plant(tab, progress_in(7, [1969], :watching))
  track = tab.bounding_box(css(".track"))
  years = tab.bounding_boxes(css(".track i"))
    .map(mark => 1946.0 + (79.0 * (mark.x + mark.width / 2.0 - track.x) / track.width).round())
  expect years
    == [1946.0, 1947.0, 1949.0, 1952.0, 1955.0, 1956.0, 1959.0, 1962.0, 1965.0, 1968.0, 1969.0]

  // After the twelfth waking, the family has already lived to the end.
  plant(tab, Progress { house: 7, answers: [true; 12], step: :watching })
  expect tab.count(css(".track i")) == 12
}

test "the last splash says that it's the last" {
  tab = settle_in()
  expect not tab.is_visible("This is the last splash of all.")
  plant(tab, Progress { house: 7, answers: [false; 32], step: :feeling })
  sleep_until(tab, 2025)
  expect tab.is_visible("This is the last splash of all.")
  wake_through(tab)
  expect tab.is_visible("Eighty years have passed")
}

test "each line has its speaker's face beside it" {
  tab = settle_in()
  press(tab, "Wake")
  faces = [1, 2, 3].map(n => tab.attribute(css(".lines li:nth-child({n}) canvas"), "aria-label"))
  harold = "A man with curly chestnut hair, brown eyes and a broad nose"
  expect faces == [harold, "A woman with curly chestnut hair, blue eyes and a broad nose", harold]
}
