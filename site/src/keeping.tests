// Keeping a life through reloads, crashes, other tabs and storage that fails.
import json
import test_tabs { BrowserTab, css, wait }
import ./playing {
  begin_life, choose, expect_it_outlasts_a_crash, open_page, plant, plant_text, press,
  saved_progress, settle_in, when,
}
import ./rules/progress { Progress, Step }
import ./rules/samples { most_splashes }

with test_tabs

test "reloading comes back to the same moment, and gives back no waking" {
  tab = settle_in()
  press(tab, "Wake")
  tab.reload()
  expect tab.is_visible("Awake, and green") and tab.is_visible("11 wakings left")
  press(tab, "Who were they?")
  press(tab, "Curl up and sleep")
  tab.click("Sleep on")
  tab.reload()
  expect when(tab) == "Spring 1949" and tab.is_visible("11 wakings left")
}

test "a crash takes back no step of any kind, from settling to leaving" {
  set_time_limit(180s)
  tab = settle_in()
  expect_it_outlasts_a_crash(tab)
  for label in [
    "Wake", "Who were they?", "Curl up and sleep", "Sleep on", "Wake", "Who were they?",
  ] {
    press(tab, label)
    expect_it_outlasts_a_crash(tab)
  }

  for hunch in ["Someone new", "Conker 1946", "Go along with the moss"] {
    choose(tab, "Wren", hunch)
    expect_it_outlasts_a_crash(tab)
  }

  plant(tab, Progress { house: 7, answers: [true; 12], step: :feeling })
  press(tab, "Read the memoir")
  expect_it_outlasts_a_crash(tab)
  tab.click("Find another sill")
  press(tab, "Leave")
  expect_it_outlasts_a_crash(tab)
}

test "two tabs share one life, and can't both answer a splash" {
  first = settle_in()
  second = open_page()
  expect when(second) == "Spring 1946"
  first.click("Sleep on")
  wait(200ms)

  // The first tab is still watching the years drift when the second answers the next splash.
  expect when(second) == "Spring 1947"
  press(second, "Wake")
  for tab in [first, second] {
    expect when(tab) == "Spring 1947" and tab.is_visible("Awake, and green")
    expect tab.is_visible("11 wakings left")
  }
}

// All the words on show, and a point in the first canvas of each kind that keeps still.
fn appearance(tab: BrowserTab) -> (Text, List<Int>) {
  wait(5s)
  var reds = List<Int>()
  for target in [
    css(".lines li:first-child canvas"),
    css(".musings li:first-child figure:first-child canvas"),
    css(".acquaintances li:first-child figure:first-child canvas"),
    css(".memoir canvas"),
    css(".household ul:first-of-type li:first-child canvas"),
  ] {
    if tab.count(target) == 0 { continue }
    box = tab.bounding_box(target)
    reds.push(tab.color_at(target, 0.36 * box.width, 0.4 * box.height).r)
  }

  (tab.screen(), reds)
}

test "when the save jumps to another house, each screen looks as it would after a reload" {
  set_time_limit(180s)
  tab = open_page()
  for step in Step.all {
    answers = List.filled_by(if step == :reading { most_splashes } else { 1 }, i => i == 0)
    plant(tab, Progress { house: 7, answers, step })
    tab.reload()
    before = appearance(tab)
    plant(tab, Progress { house: 262, answers, step })
    jumped = appearance(tab)
    tab.reload()
    expect jumped == appearance(tab) and jumped.1 != before.1
  }
}

test "a damaged save starts afresh, and a greedy one still gets twelve wakings" {
  tab = settle_in()
  plant_text(tab, `{"progress":{"house":0}}`)
  tab.reload()
  expect tab.is_visible("Settle on the sill")
  begin_life(tab)
  expect when(tab) == "Spring 1946"
  plant(tab, Progress { house: 7, answers: [true; 30], step: :feeling })
  tab.reload()
  expect tab.is_visible("0 wakings left") and tab.count(css(".track .woke")) == 12
  expect tab.is_visible("Eighty years have passed") and not tab.is_visible("Wake")
}

test "a memoir that was saved without a count of lives opens, and can be left" {
  tab = open_page()
  plant_text(
    tab,
    `{"progress":{"house":7,"answers":` + json.encode([true; 12]) + `,"step":"reading"}}`,
  )
  tab.reload()
  expect tab.count(css(".waking")) == 12
  tab.click("Find another sill")
  tab.click("Leave")
  expect saved_progress(tab) is none
}

test "a save can't skip ahead to the truth" {
  tab = settle_in()
  plant(tab, Progress { house: 7, answers: [false], step: :reading })
  tab.reload()
  expect when(tab) == "Spring 1947" and tab.is_visible("Wake")
}

test "the game can be played when nothing can be saved" {
  tab = open_page()
  tab.set_storage_full(true)
  begin_life(tab)
  press(tab, "Sleep on")
  press(tab, "Sleep on")
  expect when(tab) == "Spring 1949"
}

test "the game goes on if the storage fills up partway" {
  tab = settle_in()
  press(tab, "Sleep on")
  tab.set_storage_full(true)
  for _ in 0..3 { press(tab, "Sleep on") }
  expect when(tab) == "Summer 1955"
}
