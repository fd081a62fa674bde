import test_tabs { css, open_tab, wait }
import ./playing { press, settle_in, sleep_until, when }

with test_tabs

test "a house number has to be from 1 to 9999" {
  tab = open_tab("/")
  expect not tab.is_disabled("Settle on the sill")
  for mistake in ["", "0", "10000", "seven"] {
    tab.type("House number", mistake)
    expect tab.is_disabled("Settle on the sill")
  }
}

test "an omen tells the splash, who is near, and whether there's a decision" {
  tab = settle_in()
  expect when(tab) == "Spring 1946" and tab.is_visible("Rain is coming")
  expect tab.texts(css(".signs li")) == ["2 people are near."]
  sleep_until(tab, 1949)
  expect tab.texts(css(".signs li"))
    == ["One person is near, alone.", "Someone is making up their mind. Green might sway them."]
}

test "sleeping is free and waking isn't, and the timeline shows which was which" {
  tab = settle_in()
  press(tab, "Sleep on")
  expect when(tab) == "Spring 1947" and tab.is_visible("12 wakings left")
  press(tab, "Wake")
  expect tab.is_visible("Mind her head. There, Frances. That's water.")
  expect tab.is_visible("11 wakings left") and tab.count(css(".drops .spent")) == 1
  expect tab.count(css(".track i")) == 2 and tab.count(css(".track .woke")) == 1
  expect tab.attribute(css(".track"), "aria-label") == "Year 2 of 80"
}

test "a double click answers only one splash" {
  tab = settle_in()
  tab.double_click("Sleep on")
  wait(5s)
  expect when(tab) == "Spring 1947"
  tab.double_click("Wake")
  wait(5s)
  expect tab.is_visible("Awake, and green") and tab.is_visible("11 wakings left")
}
