// Taking over a life that an older version of the game saved.
import test_tabs { BrowserTab, TabStorageArea, css, wait }
import ./playing {
  begin_life, blank_tab, expect_it_outlasts_a_crash, open_page, plant_text, press, saved_progress,
  settle_in, start_over, when,
}

with test_tabs

// This is just what the game saved, and where, before its saves outlasted a killed browser.
const older_text = `{"progress":{"house":42,"answers":[true,true,true,true],"step":"musing","hunches":[[6,"someone_new"]]},"lives_begun":1}`

const older_area = TabStorageArea.local
const older_key = "moss"

fn plant_older_save(tab: BrowserTab, is_heard: Bool = true) {
  tab.store(older_area, older_key, older_text, is_heard: is_heard)
}

fn open_with_older_save(address: Str, is_full: Bool = false) -> BrowserTab {
  tab = blank_tab()
  plant_older_save(tab)
  tab.set_storage_full(is_full)
  tab.visit(address)
  tab
}

fn is_where_it_was(tab: BrowserTab) -> Bool {
  tab.is_visible("Your hunch: someone new.")
    and tab.is_visible("8 wakings left")
    and tab.texts(css(".year")) == ["1952"]
}

test "an older version's life opens where it was, and stays away once it's been left" {
  set_time_limit(120s)
  tab = open_with_older_save("/")
  expect is_where_it_was(tab)
  expect_it_outlasts_a_crash(tab)
  start_over(tab)
  tab.reload()
  expect tab.is_visible("Settle on the sill")

  // A killed browser may put the older save back.
  plant_older_save(tab, is_heard: false)
  tab.reload()
  begin_life(tab)
  tab.reload()
  expect when(tab) == "Spring 1946" and tab.is_visible("12 wakings left")
  expect saved_progress(tab)?.house == 7
}

test "neither an older save nor a damaged new one turns back a life that was taken over" {
  set_time_limit(120s)
  tab = open_with_older_save("/")
  press(tab, "Curl up and sleep")
  press(tab, "Wake")
  plant_older_save(tab, is_heard: false)
  tab.reload()
  expect tab.is_visible("7 wakings left")
  plant_text(tab, `{"progress":`)
  tab.reload()
  expect tab.is_visible("Settle on the sill")
}

test "a link asks before an older version's life goes" {
  tab = open_with_older_save("/?house=7")
  tab.click("Settle on the sill")
  press(tab, "Stay")
  expect is_where_it_was(tab)
}

// A page test's full storage refuses even a shorter text, so test/older_save.mjs tries leaving.
test "with no room to move it, an older version's life is kept" {
  set_time_limit(120s)
  tab = open_with_older_save("/", is_full: true)
  tab.reload()
  expect is_where_it_was(tab) and tab.stored(older_area, older_key) == older_text
}

test "two tabs take over an older version's life just once between them" {
  set_time_limit(120s)
  (first, second) = (open_page(), open_page())
  plant_older_save(first)
  wait(1s)
  expect is_where_it_was(first) and is_where_it_was(second)
  start_over(second)
  for tab in [first, second] { expect tab.is_visible("Settle on the sill") }
}

test "a life that an older version saves meanwhile waits until the one in hand has been left" {
  set_time_limit(120s)
  tab = settle_in()
  plant_older_save(tab)
  expect when(tab) == "Spring 1946"
  start_over(tab)
  expect tab.is_visible("Settle on the sill")
  tab.reload()
  expect is_where_it_was(tab)
}
