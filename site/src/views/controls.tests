import test_tabs { css, wait }
import ../playing { begin_life, open_page, plant, press, settle_in, when }
import ../rules/progress { Progress }

with test_tabs

test "the keys make the moves that are on offer, and no others" {
  tab = settle_in()
  for key in ["n", "s", "w", "s", "w"] {
    tab.press(key)
    wait(3s)
  }

  expect when(tab) == "Spring 1947" and tab.is_visible("Awake, and green")
  expect tab.is_visible("11 wakings left")
  tab.press("n")
  expect tab.is_visible("Drying out") and tab.is_focused(css("#panel"))
}

test "a key does nothing while the years go by, or behind the dialog" {
  tab = settle_in()
  tab.press("s")
  tab.press("w")
  wait(3s)
  tab.click("Start over")
  tab.press("w")
  press(tab, "Stay")
  expect when(tab) == "Spring 1947" and tab.is_visible("12 wakings left")
}

test "the sound stays off after a reload" {
  tab = open_page()
  tab.click("Turn the sound off")
  tab.reload()
  expect tab.is_visible("Turn the sound on")
}

test "nothing spills off a phone, and each screen starts at the top" {
  tab = open_page()
  tab.resize(360, 640)
  begin_life(tab)
  for label in ["Sleep on", "Wake", "Who were they?", "Curl up and sleep"] {
    press(tab, label)
    expect not tab.overflows_horizontally(css("html"))
    expect tab.bounding_box(css("h1")).y >= 0.0
  }

  plant(tab, Progress { house: 7, answers: [true; 12], step: :reading })
  expect tab.is_visible("Who was who") and not tab.overflows_horizontally(css("html"))
}

test "no run of clicks, keys and reloads makes the page panic" {
  set_time_limit(120s)
  tab = settle_in()
  tab.run_random_steps(60)
  expect tab.is_visible("The Moss on the Sill")
}

test "holding a key down answers only one splash" {
  tab = settle_in()
  tab.key_down("s")
  for _ in 0..2 {
    wait(3s)
    tab.key_repeat("s")
  }

  tab.key_up("s")
  expect when(tab) == "Spring 1947"
}
