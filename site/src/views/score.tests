// What the ending adds for a life with hunches.
import test_tabs { BrowserTab, css }
import ../playing { open_ending, open_musing, plant, press, saved_progress }

with test_tabs

const wakings_in_7 = [1946, 1962, 1969, 2004]

const wakings_in_42 = [1946, 1952, 1956, 1968, 1973, 1979, 1986, 1997, 2002, 2008, 2017, 2025]

// The chronicle's lines on who was who, under one waking.
fn lines_under(tab: BrowserTab, year: Int) -> List<Text> {
  row = List
      .filled_by(25, i => i + 1)
      .first_where(n => tab.texts(css(".waking:nth-child({n}) b")) == ["{year}"])
    else panic("the moss didn't wake in {year}")
  tab.texts(css(".waking:nth-child({row}) :is(.mistake, .remark)"))
}

fn score_shown(tab: BrowserTab) -> List<Text> { tab.texts(css(".tally .score > *")) }

test "a right hunch is scored in the tally and the closing, and follows the moss's mistake" {
  tab = open_ending(7, wakings_in_7, choices: [
    (1969, "Wren", "Wren 1962"), (1969, "Wren", "Someone new"),
  ])
  expect score_shown(tab) == ["You against the moss", "7 to 6"]
  expect tab.texts(css(".tally dd"))[2] == "1 of 7"
  expect tab.texts(css(".closing .chronicle p"))[1]
    == "Of 7 faces, you placed 7 and the moss placed 6."
  expect lines_under(tab, 1969) == [
    "This “Wren” was Frances, mistaken for her mother, Edith.",
    "You were right: Frances was someone new.",
  ]
}

test "wrong hunches cost faces, and are told in the room's order and not as they were made" {
  tab = open_ending(7, wakings_in_7, choices: [
    (1969, "Wren", "Someone new"), (2004, "Conker", "Someone new"), (2004, "Wren", "Wren 1969"),
  ])
  expect score_shown(tab)[1] == "5 to 6"
  wrong: List<Text> = [
    "You took Edith for Frances, whom you saw in 1969.",
    "You took Harold for someone new, but first saw him in 1946.",
  ]
  expect lines_under(tab, 2004) == wrong and tab.texts(css(".wrong")) == wrong
  expect tab.texts(css(".right")) == ["You were right: Frances was someone new."]
}

test "a hunch that was withdrawn leaves the ending as it would have been" {
  plain = open_ending(7, wakings_in_7).screen()
  tab = open_ending(7, wakings_in_7, choices: [
    (2004, "Wren", "Wren 1969"),
    (2004, "Wren", "Go along with the moss"),
  ])
  expect tab.screen() == plain and tab.count(css(".score, .remark")) == 0
}

test "a player can place every face, and the memoir is none the wiser" {
  set_time_limit(120s)
  plain = open_ending(42, wakings_in_42)
  unchanged = css(".memoir p, .record p:not(.remark), .household li, .tally div:not(.score)")
  words = plain.texts(unchanged)

  // Maya was met twice, but that goes unsaid without a hunch.
  expect plain.count(css(".remark")) == 0
  plain.close()
  tab = open_ending(42, wakings_in_42, choices: [
    (1973, "Soot", "Spore 1952"),
    (1986, "Soot", "Someone new"),
    (2002, "Spore", "Someone new"),
    (2025, "Conker", "Someone new"),
    (2025, "Nutmeg", "Spore 2002"),
    (2025, "Soot", "Soot 1986"),
  ])
  expect score_shown(tab)[1] == "24 to 18" and tab.texts(css(".tally dd"))[2] == "5 of 24"
  expect tab.texts(css(".closing .chronicle p"))[1]
    == "Of 24 faces, you placed 24 and the moss placed 18."
  expect lines_under(tab, 1973).last() == "You were right: you had seen Martin in 1952."
  expect lines_under(tab, 2025)[..2].all(line => line.contains("mistaken for"))
  expect lines_under(tab, 2025)[2..] == [
    "This “Nutmeg” was Maya, first seen in 2002.",
    "You were right: you had seen Maya in 2002.",
    "You were right: Colin was someone new.",
    "You were right: you had seen Keith in 1986.",
  ]
  expect tab.texts(unchanged) == words
  tab.resize(390, 800)
  expect not tab.overflows_horizontally(css("html, .chronicle"))
}

test "a player with wrong hunches scores less than the moss" {
  tab = open_ending(42, wakings_in_42, choices: [
    (1973, "Soot", "Someone new"), (1979, "Wren", "Teasel 1968"), (2008, "Sorrel", "Someone new"),
  ])
  expect score_shown(tab)[1] == "16 to 18"
  expect tab.texts(css(".wrong")) == [
    "You took Martin for someone new, but first saw him in 1952.",
    "You took Hilda for Frances, whom you saw in 1968.",
    "You took Gemma for someone new, but first saw her in 1997.",
  ]
}

test "someone whose old face the moss has renamed wasn't met twice" {
  tab = open_ending(42, wakings_in_42, choices: [(1997, "Teasel", "Someone new")])
  expect score_shown(tab)[1] == "18 to 18"
  expect lines_under(tab, 1997) == ["You were right: Gemma was someone new."]
  expect tab.texts(css(".met_twice")) == ["This “Nutmeg” was Maya, first seen in 2002."]
}

test "a crowded life, with a hunch about every face, fits a small phone to the end" {
  set_time_limit(120s)
  wakings: List<Int> = [1947, 1953, 1962, 1975, 1977, 1979, 1999, 2003, 2004, 2006, 2015, 2025]
  tab = open_musing(1127, wakings)
  tab.resize(320, 568)
  var progress = saved_progress(tab) else panic("nothing is saved")

  // The first waking has three faces.
  for face in 3..52 { progress.hunches[face] = :someone_new }
  plant(tab, progress)
  tab.click(css(".musings li:first-child .ask"))
  expect tab.bounding_boxes(css(".who canvas")).all(box => box.width >= 72.0)
  expect not tab.overflows_horizontally(css("html, .who, .answers, .answers button"))
  tab.click("Close")
  expect tab.count(css(".mark")) == 49
  press(tab, "Curl up and sleep")
  press(tab, "Read the memoir")
  expect tab.count(css(".right, .wrong")) == 49
    and not tab.overflows_horizontally(css("html, .chronicle"))

  // Each person is new just once, and the first waking's faces go with the moss.
  people_seen = tab.texts(css(".tally dd"))[1].cut(' ').0
  expect score_shown(tab)[1].starts_with("{people_seen} to ")
}
