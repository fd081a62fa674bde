// Leaving a life by "Start over" or "Find another sill". invitation.tests has leaving by a link.
import test_tabs { css }
import ./playing {
  begin_life, open_ending, open_page, press, saved_progress, saved_text, settle_in, start_over,
  when,
}

with test_tabs

test "starting over asks first, even while the years are going by" {
  tab = settle_in()
  press(tab, "Start over")
  expect tab.is_visible(
    "This family's years can't be turned back. You'd begin again from 1946, here or in another house."
  )
  press(tab, "Stay")
  expect when(tab) == "Spring 1946"
  tab.click("Sleep on")
  tab.click("Start over")
  tab.click("Leave")
  expect tab.is_visible("Settle on the sill")
  begin_life(tab)
  expect when(tab) == "Spring 1946" and tab.is_visible("12 wakings left")
}

test "finding another sill asks first, and the memoir goes only if the player leaves" {
  set_time_limit(120s)
  tab = open_ending(42, [1997])
  memoir = tab.texts(css(".book p"))
  saved = saved_text(tab)
  for is_by_key in [false, true] {
    tab.click("Find another sill")
    expect tab.is_visible("Leave this sill?")
    expect tab.is_visible(
      "This memoir will be lost. You'd begin again from 1946, here or in another house."
    )
    if is_by_key { tab.press("escape") } else { tab.click("Stay") }
    expect not tab.is_visible("Leave this sill?")
    expect tab.texts(css(".book p")) == memoir and saved_text(tab) == saved
    tab.reload()
    expect tab.texts(css(".book p")) == memoir
  }

  tab.click("Find another sill")
  tab.click("Leave")
  expect tab.is_visible("Settle on the sill")
  tab.reload()
  expect tab.is_visible("Settle on the sill")
}

test "a question about leaving one house doesn't throw away another" {
  set_time_limit(120s)
  first = settle_in()
  second = open_page()
  first.click("Start over")
  start_over(second)
  begin_life(second, house: 9)
  press(second, "Wake")
  press(first, "Leave")
  for tab in [first, second] { expect tab.is_visible("Awake, and green") }
}

test "a question about leaving a life doesn't throw away a new one in the same house" {
  set_time_limit(120s)
  first = settle_in()
  second = open_page()
  first.click("Start over")
  start_over(second)
  begin_life(second)
  press(second, "Wake")
  press(first, "Leave")
  for tab in [first, second] { expect tab.is_visible("Awake, and green") }
}

test "a question about leaving a memoir doesn't throw away a game that was begun since" {
  set_time_limit(120s)
  first = open_ending(42, [1997])
  second = open_page()
  first.click("Find another sill")
  second.click("Find another sill")
  second.click("Leave")
  begin_life(second)
  press(second, "Wake")
  first.click("Leave")
  first.reload()
  for tab in [first, second] {
    expect tab.is_visible("Awake, and green") and tab.is_visible("11 wakings left")
  }

  progress = saved_progress(first)
  expect progress?.house == 7 and progress?.answers == [true]
}

test "a house can still be left if another tab has played on in it meanwhile" {
  first = settle_in()
  second = open_page()
  first.click("Start over")
  press(second, "Wake")
  press(first, "Leave")
  for tab in [first, second] { expect tab.is_visible("Settle on the sill") }
}

test "a house can be left, and another begun, though answers have gone unsaved" {
  set_time_limit(120s)
  tab = settle_in()
  tab.set_storage_full(true)
  press(tab, "Wake")
  start_over(tab)
  begin_life(tab)
  expect when(tab) == "Spring 1946" and tab.is_visible("12 wakings left")
}
