import test_tabs { BrowserTab, css, wait }
import ../playing {
  begin_life, open_ending, open_musing, open_page, plant, press, saved_progress, saved_text,
  settle_in, wake_through,
}
import ../rules/samples { progress_in }

with test_tabs

test "the memoir is set beside the chronicle, with its mistakes pointed out" {
  // These are Edith and Harold, Edith and the piano, and Frances alone.
  tab = open_ending(7, [1946, 1962, 1969])
  expect tab.texts(css(".tally dd")) == ["3 of 12", "3 of 12", "1 of 4", "1"]
  expect tab.texts(css(".waking .memoir p"))[1]
    == "Wren looked at me, and then patted the big brown animal. It was allowed to stay."
  expect tab.texts(css(".swayed"))
    == ["The moss did that. Had it slept: “Money was short, and Edith sold the piano.”"]
  expect tab.texts(css(".mistake")) == ["This “Wren” was Frances, mistaken for her mother, Edith."]
  expect tab.texts(css(".slept .memoir p"))[0]
    == "I slept for 15 years. They will have waited for me."
  expect tab.texts(css(".household li:not(.unseen) h3")) == ["Edith", "Harold", "Frances"]
  expect tab.texts(css(".household li:not(.unseen) .known-as")) == ["Wren", "Conker", "Wren"]
}

test "the page shows the mistakes that were caught, and who is owed to the moss" {
  tab = open_ending(7, [1946, 1952, 1969, 1975, 2005])
  expect tab.texts(css(".afterthought")) == ["I took Sprout for Wren, until 1975."]
  expect tab.texts(css(".closing .chronicle p")) == [
    "12 people lived in the house, and the moss saw 6. Wren was Edith, every time.",
    "If the moss had never woken, Finn, Esme and Ada would never have been born.",
  ]
  expect tab.texts(css(".closing .memoir p"))[0].starts_with("I knew 6 people. Wren I knew")
}

const saw_the_doctor = "Harold saw the doctor about a cough. It was caught just in time."

test "a decision that the moss didn't sway is said to go the same way only for its one splash" {
  (house, wakings, decision) = each(
    (138, [1972, 1976], saw_the_doctor),
    (30, [1971, 1974], "Helen won a place at medical school, and took it."),
  )
  tab = open_ending(house, wakings)
  expect tab.has_text(
    css(".record", showing: decision),
    "It would have gone the same way had the moss slept through this one splash.",
  )
  expect not tab.screen().contains("without the moss")
}

test "Harold does see the doctor if the moss sleeps through that splash, and no line is under it" {
  tab = open_ending(138, [1972])
  expect tab.texts(css(".record", showing: saw_the_doctor)) == ["1976 {saw_the_doctor}"]
}

test "someone who dies before that year's birthday is a year younger" {
  tab = open_ending(7, [1956, 2020])
  expect tab.texts(css(".record p", showing: "aged"))
    == ["Harold died, aged 85.", "Edith died, aged 84.", "Martin died, aged 63."]
  expect tab.has_text(css(".household li", showing: "Martin"), "1956–2020")
}

// The line about who would never have been born, and whatever follows it.
fn legacy_shown(tab: BrowserTab) -> List<Text> { tab.texts(css(".closing .chronicle p"))[1..] }

test "a child who would never have been born is told apart from a namesake who would" {
  expect legacy_shown(open_ending(9821, [1997])) == [
    "If the moss had never woken, Rowan, Freya and Zara would never have been born.",
    "Another Rowan would have been born in 2009, to Claire and Simon.",
    "Another Zara would have been born in 2007, to Claire and Simon.",
  ]
}

test "a namesake's father may be a namesake too" {
  expect legacy_shown(open_ending(2527, [2010])) == [
    "If the moss had never woken, Finn, Ada and Zara would never have been born.",
    "Another Zara would have been born in 2021, to Nina and another Neil.",
  ]
}

test "a namesake's mother may be a namesake too" {
  expect legacy_shown(open_ending(3028, [1970])) == [
    "If the moss had never woken, Jamie, Joanna, Eli, Imogen and Esme would never have been born.",
    "Another Joanna would have been born in 1976, to Maggie and Alan.",
    "Another Eli would have been born in 2007, to another Joanna and Daniel.",
    "Another Imogen would have been born in 2009, to another Joanna and Daniel.",
    "Another Esme would have been born in 2011, to another Joanna and Daniel.",
  ]
}

test "a namesake who would only have married in has no sentence" {
  expect legacy_shown(open_ending(9641, [1970])) == [
    "If the moss had never woken, Becky, Ravi, Joanna, Theo, Ivy and Esme would never have been born.",
    "Another Theo would have been born in 2005, to Naomi and another Ravi.",
  ]
}

test "there's no sentence without a namesake, and no line if everyone would have been born" {
  expect legacy_shown(open_ending(42, [1997]))
    == ["If the moss had never woken, Sam and Maya would never have been born."]
  expect legacy_shown(open_ending(42, [1946])) == []
}

test "six namesakes fit on a phone" {
  tab = open_ending(4761, [1973])
  tab.resize(390, 800)
  sentences = legacy_shown(tab)[1..]
  expect sentences.size == 6
  expect sentences[0] == "Another Nina would have been born in 1979, to Susan and Desmond."
  expect sentences[5] == "Another Isaac would have been born in 2014, to another Nina and Ravi."

  // The book hides whatever spills out of it, so the page alone wouldn't show that.
  wait(2s)
  expect not tab.overflows_horizontally(css("html"))
  expect not tab.overflows_horizontally(css(".closing .chronicle"))
  book = tab.bounding_box(css(".book"))
  var bottom = book.y
  for box in tab.bounding_boxes(css(".closing .chronicle p")) {
    expect book.x <= box.x and box.x + box.width <= book.x + book.width and box.y >= bottom
    bottom = box.y + box.height
  }

  expect bottom <= book.y + book.height
}

test "a tab that finds another house's ending in the save shows that family in its pictures" {
  tab = open_ending(7, [1946])
  keepsake = css(".memoir canvas")
  box = tab.bounding_box(keepsake)
  (x, y) = (0.36 * box.width, 0.354 * box.height)

  // This is the wife's forehead. Edith in house 7 is paler than Mabel in house 262.
  wait(2s)
  expect tab.color_at(keepsake, x, y).r == 239
  plant(tab, progress_in(262, [1946], :reading))
  wait(2s)
  expect tab.color_at(keepsake, x, y).r == 217
}

test "a moss that never woke has a very short memoir" {
  tab = open_ending(7, [])
  expect tab.texts(css(".tally dd")) == ["0 of 12", "0 of 12", "0 of 0", "0"]
  expect tab.texts(css(".memoir p")) == [
    "I slept for 80 years. I don't suppose that I missed much.",
    "It was a quiet house. I don't believe that anybody lived there.",
  ]
  expect tab.count(css(".unseen")) == 12
}

test "finding another sill asks first, and the memoir goes only if the player leaves" {
  set_time_limit(120s)
  tab = open_ending(42, [1997])
  memoir = tab.texts(css(".book p"))
  saved = saved_text(tab)
  for is_by_key in [false, true] {
    tab.click("Find another sill")
    expect tab.is_visible("Leave this sill?")
    expect tab.is_visible(
      "This memoir will be lost. You'd begin again from 1946, here or in another house."
    )
    if is_by_key { tab.press("escape") } else { tab.click("Stay") }
    expect not tab.is_visible("Leave this sill?")
    expect tab.texts(css(".book p")) == memoir and saved_text(tab) == saved
    tab.reload()
    expect tab.texts(css(".book p")) == memoir
  }

  tab.click("Find another sill")
  tab.click("Leave")
  expect tab.is_visible("Settle on the sill")
  tab.reload()
  expect tab.is_visible("Settle on the sill")
}

test "a question about leaving a memoir doesn't throw away a game that was begun since" {
  set_time_limit(120s)
  first = open_ending(42, [1997])
  second = open_page()
  first.click("Find another sill")
  second.click("Find another sill")
  second.click("Leave")
  begin_life(second)
  press(second, "Wake")
  first.click("Leave")
  first.reload()
  for tab in [first, second] {
    expect tab.is_visible("Awake, and green") and tab.is_visible("11 wakings left")
  }

  progress = saved_progress(first)
  expect progress?.house == 7 and progress?.answers == [true]
}

test "a whole game: twelve wakings, a long last sleep, the memoir, and another sill" {
  set_time_limit(180s)
  tab = settle_in()
  for _ in 0..11 { wake_through(tab) }
  expect tab.is_visible("1 waking left") and tab.is_visible("You can wake only once more.")
  wake_through(tab)
  expect tab.is_visible("Eighty years have passed") and tab.texts(css(".year")) == ["2025"]
  press(tab, "Read the memoir")
  expect tab.count(css(".waking")) == 12
  tab.click("Find another sill")
  press(tab, "Leave")
  expect tab.is_visible("Settle on the sill")
}

const wakings_in_7 = [1946, 1962, 1969, 2004]

const wakings_in_42 = [1946, 1952, 1956, 1968, 1973, 1979, 1986, 1997, 2002, 2008, 2017, 2025]

// The chronicle's lines on who was who, under one waking.
fn lines_under(tab: BrowserTab, year: Int) -> List<Text> {
  row = List
      .filled_by(25, i => i + 1)
      .first_where(n => tab.texts(css(".waking:nth-child({n}) b")) == ["{year}"])
    else panic("the moss didn't wake in {year}")
  tab.texts(css(".waking:nth-child({row}) :is(.mistake, .remark)"))
}

fn score_shown(tab: BrowserTab) -> List<Text> { tab.texts(css(".tally .score > *")) }

test "a right hunch is scored in the tally and the closing, and follows the moss's mistake" {
  tab = open_ending(7, wakings_in_7, choices: [
    (1969, "Wren", "Wren 1962"), (1969, "Wren", "Someone new"),
  ])
  expect score_shown(tab) == ["You against the moss", "7 to 6"]
  expect tab.texts(css(".tally dd"))[2] == "1 of 7"
  expect tab.texts(css(".closing .chronicle p"))[1]
    == "Of 7 faces, you placed 7 and the moss placed 6."
  expect lines_under(tab, 1969) == [
    "This “Wren” was Frances, mistaken for her mother, Edith.",
    "You were right: Frances was someone new.",
  ]
}

test "wrong hunches cost faces, and are told in the room's order and not as they were made" {
  tab = open_ending(7, wakings_in_7, choices: [
    (1969, "Wren", "Someone new"), (2004, "Conker", "Someone new"), (2004, "Wren", "Wren 1969"),
  ])
  expect score_shown(tab)[1] == "5 to 6"
  wrong: List<Text> = [
    "You took Edith for Frances, whom you saw in 1969.",
    "You took Harold for someone new, but first saw him in 1946.",
  ]
  expect lines_under(tab, 2004) == wrong and tab.texts(css(".wrong")) == wrong
  expect tab.texts(css(".right")) == ["You were right: Frances was someone new."]
}

test "a hunch that was withdrawn leaves the ending as it would have been" {
  plain = open_ending(7, wakings_in_7).screen()
  tab = open_ending(7, wakings_in_7, choices: [
    (2004, "Wren", "Wren 1969"),
    (2004, "Wren", "Go along with the moss"),
  ])
  expect tab.screen() == plain and tab.count(css(".score, .remark")) == 0
}

test "a player can place every face, and the memoir is none the wiser" {
  set_time_limit(120s)
  plain = open_ending(42, wakings_in_42)
  unchanged = css(".memoir p, .record p:not(.remark), .household li, .tally div:not(.score)")
  words = plain.texts(unchanged)

  // Maya was met twice, but that goes unsaid without a hunch.
  expect plain.count(css(".remark")) == 0
  plain.close()
  tab = open_ending(42, wakings_in_42, choices: [
    (1973, "Soot", "Spore 1952"),
    (1986, "Soot", "Someone new"),
    (2002, "Spore", "Someone new"),
    (2025, "Conker", "Someone new"),
    (2025, "Nutmeg", "Spore 2002"),
    (2025, "Soot", "Soot 1986"),
  ])
  expect score_shown(tab)[1] == "24 to 18" and tab.texts(css(".tally dd"))[2] == "5 of 24"
  expect tab.texts(css(".closing .chronicle p"))[1]
    == "Of 24 faces, you placed 24 and the moss placed 18."
  expect lines_under(tab, 1973).last() == "You were right: you had seen Martin in 1952."
  expect lines_under(tab, 2025)[..2].all(line => line.contains("mistaken for"))
  expect lines_under(tab, 2025)[2..] == [
    "This “Nutmeg” was Maya, first seen in 2002.",
    "You were right: you had seen Maya in 2002.",
    "You were right: Colin was someone new.",
    "You were right: you had seen Keith in 1986.",
  ]
  expect tab.texts(unchanged) == words
  tab.resize(390, 800)
  expect not tab.overflows_horizontally(css("html, .chronicle"))
}

test "a player can do worse than the moss" {
  tab = open_ending(42, wakings_in_42, choices: [
    (1973, "Soot", "Someone new"), (1979, "Wren", "Teasel 1968"), (2008, "Sorrel", "Someone new"),
  ])
  expect score_shown(tab)[1] == "16 to 18"
  expect tab.texts(css(".wrong")) == [
    "You took Martin for someone new, but first saw him in 1952.",
    "You took Hilda for Frances, whom you saw in 1968.",
    "You took Gemma for someone new, but first saw her in 1997.",
  ]
}

test "someone whose old face the moss has renamed wasn't met twice" {
  tab = open_ending(42, wakings_in_42, choices: [(1997, "Teasel", "Someone new")])
  expect score_shown(tab)[1] == "18 to 18"
  expect lines_under(tab, 1997) == ["You were right: Gemma was someone new."]
  expect tab.texts(css(".met_twice")) == ["This “Nutmeg” was Maya, first seen in 2002."]
}

test "a crowded life, with a hunch about every face, fits a small phone to the end" {
  set_time_limit(120s)
  wakings: List<Int> = [1947, 1953, 1962, 1975, 1977, 1979, 1999, 2003, 2004, 2006, 2015, 2025]
  tab = open_musing(1127, wakings)
  tab.resize(320, 568)
  var progress = saved_progress(tab) else panic("nothing is saved")

  // The first waking has three faces.
  for face in 3..52 { progress.hunches[face] = :someone_new }
  plant(tab, progress)
  tab.click(css(".musings li:first-child .ask"))
  expect tab.bounding_boxes(css(".who canvas")).all(box => box.width >= 72.0)
  expect not tab.overflows_horizontally(css("html, .who, .answers, .answers button"))
  tab.click("Close")
  expect tab.count(css(".mark")) == 49
  press(tab, "Curl up and sleep")
  press(tab, "Read the memoir")
  expect tab.count(css(".right, .wrong")) == 49
    and not tab.overflows_horizontally(css("html, .chronicle"))

  // Each person is new just once, and the first waking's faces go with the moss.
  people_seen = tab.texts(css(".tally dd"))[1].cut(' ').0
  expect score_shown(tab)[1].starts_with("{people_seen} to ")
}
