import test_tabs { css, wait }
import ../playing { press, settle_in, when }

with test_tabs

test "the keys make the moves that are on offer, and no others" {
  tab = settle_in()
  for key in ["n", "s", "w", "s", "w"] {
    tab.press(key)
    wait(3s)
  }

  expect when(tab) == "Spring 1947" and tab.is_visible("Awake, and green")
  expect tab.is_visible("11 wakings left")
  tab.press("n")
  expect tab.is_visible("Drying out") and tab.is_focused(css("#panel"))
}

test "a key does nothing while the years go by, or behind the dialog" {
  tab = settle_in()
  tab.press("s")
  tab.press("w")
  wait(3s)
  tab.click("Start over")
  tab.press("w")
  press(tab, "Stay")
  expect when(tab) == "Spring 1947" and tab.is_visible("12 wakings left")
}

test "holding a key down answers only one splash" {
  tab = settle_in()
  tab.key_down("s")
  for _ in 0..2 {
    wait(3s)
    tab.key_repeat("s")
  }

  tab.key_up("s")
  expect when(tab) == "Spring 1947"
}

test "a double click answers only one splash" {
  tab = settle_in()
  tab.double_click("Sleep on")
  wait(5s)
  expect when(tab) == "Spring 1947"
  tab.double_click("Wake")
  wait(5s)
  expect tab.is_visible("Awake, and green") and tab.is_visible("11 wakings left")
}
