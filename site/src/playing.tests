// These are the steps that the page's tests share. Most of them play in house 7.
import json
import test_tabs { BrowserTab, css, open_tab, wait }
import ./rules/progress { House, Progress, Saved, Step }
import ./rules/samples { answers_in }

pub fn settle_in() -> BrowserTab {
  tab = open_tab("/")
  begin(tab)
  tab
}

pub fn begin(tab: BrowserTab) {
  tab.set_frame_rate(1)
  tab.type("House number", "7")
  press(tab, "Settle on the sill")
}

// Clicks a button, and waits for any years to go by.
pub fn press(tab: BrowserTab, label: Str) {
  tab.click(label)
  wait(5s)
}

pub fn when(tab: BrowserTab) -> Text { tab.texts(css("#panel .when")).join("") }

pub fn sleep_until(tab: BrowserTab, year: Int) {
  while not when(tab).ends_with("{year}") { press(tab, "Sleep on") }
}

// Wakes in that year, and stops at the moss's thoughts.
pub fn muse_in(tab: BrowserTab, year: Int) {
  sleep_until(tab, year)
  press(tab, "Wake")
  press(tab, "Who were they?")
}

pub fn wake_through(tab: BrowserTab) {
  for label in ["Wake", "Who were they?", "Curl up and sleep"] { press(tab, label) }
}

// The red, green and blue at a point of the picture, given in the units that it's painted in.
pub fn color_at(tab: BrowserTab, x: F64, y: F64) -> (Int, Int, Int) {
  scale = tab.bounding_box(css("#picture")).width / 960.0
  color = tab.color_at(css("#picture"), x * scale, y * scale)
  (color.r, color.g, color.b)
}

// The page hears this as another tab's save.
pub fn save_elsewhere(tab: BrowserTab, house: Int, answers: [Bool], step: Step) {
  progress = Progress { house: House(house), answers: copy answers, step }
  tab.store(:unsent, "moss", json.encode(Saved { progress }))
}

pub fn saved_progress(tab: BrowserTab) -> Progress? {
  json.decode<Saved>(try tab.stored(:unsent, "moss")).progress
}

// Reopens the page as if these answers had been given in house 7.
pub fn restore(tab: BrowserTab, answers: [Bool], step: Step) {
  tab.store(
    :unsent,
    "moss",
    `{"progress":{"house":7,"answers":` + json.encode(answers) + `,"step":"` + step.name + `"}}`,
  )
  tab.reload()
  tab.set_frame_rate(1)
}

// Opens "Who were they?" at the last of these wakings.
pub fn musing_after(house: Int, wakings: [Int]) -> BrowserTab {
  tab = open_tab("/")
  tab.set_frame_rate(1)
  save_elsewhere(tab, house, answers_in(house, wakings, until: wakings[wakings.size - 1]), :musing)
  tab
}

// The button of the face in the room that the moss calls this.
pub fn know_better(tab: BrowserTab, name: Str) -> Text {
  row = tab.texts(css(".musings h3")).find_where(heading => heading.starts_with("{name} "))
    else panic("nobody is called {name}")
  css(".musings li:nth-child({row + 1}) .ask")
}

// An answer to "Who was this?", such as "Someone new" or "Wren 1962".
pub fn answer(text: Str) -> Text { css(".answers button", text: text) }

pub fn choose(tab: BrowserTab, name: Str, text: Str) {
  tab.click(know_better(tab, name))
  tab.click(answer(text))
  wait(1s)
}
