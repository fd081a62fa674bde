import json
import test_tabs { BrowserTab, TabStorageArea, css, wait }
import ./playing {
  begin_life, blank_tab, choose, open_page, plant, plant_text, press, saved_progress, settle_in,
  start_over, when,
}
import ./rules/progress { Step }
import ./rules/samples { most_splashes }

with test_tabs

test "reloading comes back to the same moment, and gives back no waking" {
  tab = settle_in()
  press(tab, "Wake")
  tab.reload()
  expect tab.is_visible("Awake, and green") and tab.is_visible("11 wakings left")
  press(tab, "Who were they?")
  press(tab, "Curl up and sleep")
  tab.click("Sleep on")
  tab.reload()
  expect when(tab) == "Spring 1949" and tab.is_visible("11 wakings left")
}

// A killed browser may lose what's in any area but :unsent. test/killed_browser.mjs really kills
// one.
fn expect_it_outlasts_a_crash(tab: BrowserTab) {
  parts = css("header, #panel, .acquaintances")
  shown = tab.texts(parts)
  for area in [TabStorageArea.local, :session, :device, :tab] {
    for key in tab.stored_keys(area) { tab.store(area, key, none, is_heard: false) }
  }

  tab.reload()
  wait(5s)
  expect tab.texts(parts) == shown
}

test "a crash takes back no step of any kind, from settling to leaving" {
  set_time_limit(180s)
  tab = settle_in()
  expect_it_outlasts_a_crash(tab)
  for label in [
    "Wake", "Who were they?", "Curl up and sleep", "Sleep on", "Wake", "Who were they?",
  ] {
    press(tab, label)
    expect_it_outlasts_a_crash(tab)
  }

  for hunch in ["Someone new", "Conker 1946", "Go along with the moss"] {
    choose(tab, "Wren", hunch)
    expect_it_outlasts_a_crash(tab)
  }

  plant(tab, Progress { house: 7, answers: [true; 12], step: :feeling })
  press(tab, "Read the memoir")
  expect_it_outlasts_a_crash(tab)
  tab.click("Find another sill")
  press(tab, "Leave")
  expect_it_outlasts_a_crash(tab)
}

test "two tabs share one life, and can't both answer a splash" {
  first = settle_in()
  second = open_page()
  expect when(second) == "Spring 1946"
  first.click("Sleep on")
  wait(200ms)

  // The first tab is still watching the years drift when the second answers the next splash.
  expect when(second) == "Spring 1947"
  press(second, "Wake")
  for tab in [first, second] {
    expect when(tab) == "Spring 1947" and tab.is_visible("Awake, and green")
    expect tab.is_visible("11 wakings left")
  }
}

test "starting over asks first, even while the years are going by" {
  tab = settle_in()
  press(tab, "Start over")
  expect tab.is_visible(
    "This family's years can't be turned back. You'd begin again from 1946, here or in another house."
  )
  press(tab, "Stay")
  expect when(tab) == "Spring 1946"
  tab.click("Sleep on")
  tab.click("Start over")
  tab.click("Leave")
  expect tab.is_visible("Settle on the sill")
  begin_life(tab)
  expect when(tab) == "Spring 1946" and tab.is_visible("12 wakings left")
}

test "a question about leaving one house doesn't throw away another" {
  set_time_limit(120s)
  first = settle_in()
  second = open_page()
  first.click("Start over")
  start_over(second)
  begin_life(second, house: 9)
  press(second, "Wake")
  press(first, "Leave")
  for tab in [first, second] { expect tab.is_visible("Awake, and green") }
}

test "nor does it throw away a new life in the same house" {
  set_time_limit(120s)
  first = settle_in()
  second = open_page()
  first.click("Start over")
  start_over(second)
  begin_life(second)
  press(second, "Wake")
  press(first, "Leave")
  for tab in [first, second] { expect tab.is_visible("Awake, and green") }
}

test "a house can still be left if another tab has played on in it meanwhile" {
  first = settle_in()
  second = open_page()
  first.click("Start over")
  press(second, "Wake")
  press(first, "Leave")
  for tab in [first, second] { expect tab.is_visible("Settle on the sill") }
}

// All the words on show, and a point in the first canvas of each kind that keeps still.
fn appearance(tab: BrowserTab) -> (Text, List<Int>) {
  wait(5s)
  var reds = List<Int>()
  for target in [
    css(".lines li:first-child canvas"),
    css(".musings li:first-child figure:first-child canvas"),
    css(".acquaintances li:first-child figure:first-child canvas"),
    css(".memoir canvas"),
    css(".household ul:first-of-type li:first-child canvas"),
  ] {
    if tab.count(target) == 0 { continue }
    box = tab.bounding_box(target)
    reds.push(tab.color_at(target, 0.36 * box.width, 0.4 * box.height).r)
  }

  (tab.screen(), reds)
}

test "when the save jumps to another house, each screen looks as it would after a reload" {
  set_time_limit(180s)
  tab = open_page()
  for step in Step.all {
    answers = List.filled_by(if step == :reading { most_splashes } else { 1 }, i => i == 0)
    plant(tab, Progress { house: 7, answers, step })
    tab.reload()
    before = appearance(tab)
    plant(tab, Progress { house: 262, answers, step })
    jumped = appearance(tab)
    tab.reload()
    expect jumped == appearance(tab) and jumped.1 != before.1
  }
}

test "a damaged save starts afresh, and a greedy one still gets twelve wakings" {
  tab = settle_in()
  plant_text(tab, `{"progress":{"house":0}}`)
  tab.reload()
  expect tab.is_visible("Settle on the sill")
  begin_life(tab)
  expect when(tab) == "Spring 1946"
  plant(tab, Progress { house: 7, answers: [true; 30], step: :feeling })
  tab.reload()
  expect tab.is_visible("0 wakings left") and tab.count(css(".track .woke")) == 12
  expect tab.is_visible("Eighty years have passed") and not tab.is_visible("Wake")
}

test "a memoir that was saved without a count of lives opens, and can be left" {
  tab = open_page()
  plant_text(
    tab,
    `{"progress":{"house":7,"answers":` + json.encode([true; 12]) + `,"step":"reading"}}`,
  )
  tab.reload()
  expect tab.count(css(".waking")) == 12
  tab.click("Find another sill")
  tab.click("Leave")
  expect saved_progress(tab) is none
}

test "a save can't skip ahead to the truth" {
  tab = settle_in()
  plant(tab, Progress { house: 7, answers: [false], step: :reading })
  tab.reload()
  expect when(tab) == "Spring 1947" and tab.is_visible("Wake")
}

test "the game can be played when nothing can be saved" {
  tab = open_page()
  tab.set_storage_full(true)
  begin_life(tab)
  press(tab, "Sleep on")
  press(tab, "Sleep on")
  expect when(tab) == "Spring 1949"
}

test "the game goes on if the storage fills up partway" {
  tab = settle_in()
  press(tab, "Sleep on")
  tab.set_storage_full(true)
  for _ in 0..3 { press(tab, "Sleep on") }
  expect when(tab) == "Summer 1955"
}

test "a house can be left, and another begun, though answers have gone unsaved" {
  set_time_limit(120s)
  tab = settle_in()
  tab.set_storage_full(true)
  press(tab, "Wake")
  start_over(tab)
  begin_life(tab)
  expect when(tab) == "Spring 1946" and tab.is_visible("12 wakings left")
}

// This is just what the game saved, and where, before its saves outlasted a killed browser.
const older_text = `{"progress":{"house":42,"answers":[true,true,true,true],"step":"musing","hunches":[[6,"someone_new"]]},"lives_begun":1}`

const older_area = TabStorageArea.local
const older_key = "moss"

fn plant_older_save(tab: BrowserTab, is_heard: Bool = true) {
  tab.store(older_area, older_key, older_text, is_heard: is_heard)
}

fn open_with_older_save(address: Str, is_full: Bool = false) -> BrowserTab {
  tab = blank_tab()
  plant_older_save(tab)
  tab.set_storage_full(is_full)
  tab.visit(address)
  tab
}

fn is_where_it_was(tab: BrowserTab) -> Bool {
  tab.is_visible("Your hunch: someone new.")
    and tab.is_visible("8 wakings left")
    and tab.texts(css(".year")) == ["1952"]
}

test "an older version's life opens where it was, and stays away once it's been left" {
  set_time_limit(120s)
  tab = open_with_older_save("/")
  expect is_where_it_was(tab)
  expect_it_outlasts_a_crash(tab)
  start_over(tab)
  tab.reload()
  expect tab.is_visible("Settle on the sill")

  // A killed browser may put the older save back.
  plant_older_save(tab, is_heard: false)
  tab.reload()
  begin_life(tab)
  tab.reload()
  expect when(tab) == "Spring 1946" and tab.is_visible("12 wakings left")
  expect saved_progress(tab)?.house == 7
}

test "neither its older save nor a damaged new one takes that life back in time" {
  set_time_limit(120s)
  tab = open_with_older_save("/")
  press(tab, "Curl up and sleep")
  press(tab, "Wake")
  plant_older_save(tab, is_heard: false)
  tab.reload()
  expect tab.is_visible("7 wakings left")
  plant_text(tab, `{"progress":`)
  tab.reload()
  expect tab.is_visible("Settle on the sill")
}

test "a link asks before an older version's life goes" {
  tab = open_with_older_save("/?house=7")
  tab.click("Settle on the sill")
  press(tab, "Stay")
  expect is_where_it_was(tab)
}

// A page test's full storage refuses even a shorter text, so test/older_save.mjs tries leaving.
test "with no room to move it, an older version's life is kept" {
  set_time_limit(120s)
  tab = open_with_older_save("/", is_full: true)
  tab.reload()
  expect is_where_it_was(tab) and tab.stored(older_area, older_key) == older_text
}

test "two tabs take over one life between them" {
  set_time_limit(120s)
  (first, second) = (open_page(), open_page())
  plant_older_save(first)
  wait(1s)
  expect is_where_it_was(first) and is_where_it_was(second)
  start_over(second)
  for tab in [first, second] { expect tab.is_visible("Settle on the sill") }
}

test "a life that an older version saves meanwhile waits until this one has been left" {
  set_time_limit(120s)
  tab = settle_in()
  plant_older_save(tab)
  expect when(tab) == "Spring 1946"
  start_over(tab)
  expect tab.is_visible("Settle on the sill")
  tab.reload()
  expect is_where_it_was(tab)
}
