// These are the steps that the page's tests share. Most of them play in house 7.
import json
import test_tabs { BrowserTab, TabStorageArea, css, open_blank_tab, wait }
import ./rules/hunches { Hunches }
import ./rules/progress { Progress }
import ./rules/samples { progress_in }
import ./rules/save { Save }

// A tab with no page yet. The picture is painted in every frame, and a test's wait runs them all,
// so at the usual sixty a second a game would take minutes. The rate outlasts a reload or a visit.
pub fn blank_tab(browser: Str = "tab") -> BrowserTab {
  tab = open_blank_tab(browser: browser)
  tab.set_frame_rate(1)
  tab
}

// Tabs share their storage, unless they're in different browsers.
pub fn open_page(address: Str = "/", browser: Str = "tab") -> BrowserTab {
  tab = blank_tab(browser: browser)
  tab.visit(address)
  tab
}

pub fn settle_in() -> BrowserTab {
  tab = open_page()
  begin_life(tab)
  tab
}

pub fn begin_life(tab: BrowserTab, house: Int = 7) {
  tab.type("House number", "{house}")
  press(tab, "Settle on the sill")
}

// Clicks a button, and waits for any years to go by.
pub fn press(tab: BrowserTab, label: Str) {
  tab.click(label)
  wait(5s)
}

pub fn start_over(tab: BrowserTab) {
  tab.click("Start over")
  press(tab, "Leave")
}

pub fn when(tab: BrowserTab) -> Text { tab.texts(css("#panel .when")).join("") }

pub fn sleep_until(tab: BrowserTab, year: Int) {
  while not when(tab).ends_with("{year}") { press(tab, "Sleep on") }
}

// Wakes in that year, and stops at the moss's thoughts.
pub fn muse_in(tab: BrowserTab, year: Int) {
  sleep_until(tab, year)
  press(tab, "Wake")
  press(tab, "Who were they?")
}

pub fn wake_through(tab: BrowserTab) {
  for label in ["Wake", "Who were they?", "Curl up and sleep"] { press(tab, label) }
}

// The red, green and blue at a point of the picture, given in the units that it's painted in.
pub fn color_at(tab: BrowserTab, x: F64, y: F64) -> (Int, Int, Int) {
  scale = tab.bounding_box(css("#picture")).width / 960.0
  color = tab.color_at(css("#picture"), x * scale, y * scale)
  (color.r, color.g, color.b)
}

// The button of the face in the room that the moss calls this.
pub fn know_better(tab: BrowserTab, name: Str) -> Text {
  row = tab.texts(css(".musings h3")).find_where(heading => heading.starts_with("{name} "))
    else panic("nobody is called {name}")
  css(".musings li:nth-child({row + 1}) .ask")
}

// An answer to "Who was this?", such as "Someone new" or "Wren 1962".
pub fn answer(text: Str) -> Text { css(".answers button", text: text) }

pub fn choose(tab: BrowserTab, name: Str, text: Str) {
  tab.click(know_better(tab, name))
  tab.click(answer(text))
  wait(1s)
}

// The rest of these skip ahead by way of the save, and no other test says where that's kept.
const save_area = TabStorageArea.unsent
const save_key = "moss"

// The page hears this as another tab's save.
pub fn plant_text(tab: BrowserTab, text: Str) { tab.store(save_area, save_key, text) }

pub fn plant(tab: BrowserTab, progress: Progress) {
  plant_text(tab, json.encode(Save { progress }))
}

pub fn saved_text(tab: BrowserTab) -> Text? { tab.stored(save_area, save_key) }

pub fn saved_progress(tab: BrowserTab) -> Progress? {
  json.decode<Save>(try saved_text(tab)).progress
}

// Opens "Who were they?" at the last of these wakings.
pub fn open_musing(house: Int, wakings: [Int]) -> BrowserTab {
  tab = open_page()
  plant(tab, progress_in(house, wakings, :musing))
  tab
}

// Opens the ending of a life in which the moss woke in just these years. Each choice is a year, the
// moss's name for a face in that year, and an answer to "Who was this?".
pub fn open_ending(
  house: Int,
  wakings: [Int],
  choices: [(Int, Str, Str)] = [],
  address: Str = "/",
) -> BrowserTab {
  tab = open_page(address: address)
  var hunches = Hunches()
  for (year, name, text) in choices {
    plant(tab, Progress {
      ..progress_in(house, wakings.filter(it => it <= year), :musing),
      hunches,
    })

    choose(tab, name, text)
    hunches = saved_progress(tab)?.hunches else panic("nothing is saved")
  }

  plant(tab, Progress { ..progress_in(house, wakings, :feeling), hunches })
  press(tab, "Read the memoir")
  expect tab.texts(css(".waking .record b")) == wakings.map(year => "{year}")
  tab
}

// A killed browser may lose what's in any area but :unsent. test/killed_browser.mjs really kills
// one.
pub fn expect_it_outlasts_a_crash(tab: BrowserTab) {
  parts = css("header, #panel, .acquaintances")
  shown = tab.texts(parts)
  for area in [TabStorageArea.local, :session, :device, :tab] {
    for key in tab.stored_keys(area) { tab.store(area, key, none, is_heard: false) }
  }

  tab.reload()
  wait(5s)
  expect tab.texts(parts) == shown
}
