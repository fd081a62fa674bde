import test_tabs { BrowserTab, css, open_tab }
import ../playing { press, restore, settle_in, wake_through }
import ../rules/samples { played_in }

with test_tabs

// The moss wakes at these of house 7's splashes, counting from 0, and the memoir is opened.
fn memoir_after(wakings: [Int]) -> BrowserTab {
  tab = open_tab("/")
  restore(tab, List.filled_by(45, i => wakings.has(i)), :feeling)
  press(tab, "Read the memoir")
  tab
}

// Opens the ending of a game in this house, in which the moss woke in just these years.
fn memoir_of(house: Int, wakings: [Int]) -> BrowserTab {
  splashes = played_in(house, wakings).family.chronicle.filter(entry => entry.has_splash)
  tab = open_tab("/")
  tab.set_frame_rate(1)
  playing.save_elsewhere(tab, house, splashes.map(entry => wakings.has(entry.year)), :reading)
  expect tab.texts(css(".waking .record b")) == wakings.map(year => "{year}")
  tab
}

test "the memoir is set beside the chronicle, with its mistakes pointed out" {
  // These are 1946, 1962 and 1969: Edith and Harold, Edith and the piano, and Frances alone.
  tab = memoir_after([0, 7, 10])
  expect tab.texts(css(".tally dd")) == ["3 of 12", "3 of 12", "1 of 4", "1"]
  expect tab.texts(css(".waking .record b")) == ["1946", "1962", "1969"]
  expect tab.texts(css(".waking .memoir p"))[1]
    == "Wren looked at me, and then patted the big brown animal. It was allowed to stay."
  expect tab.texts(css(".swayed"))
    == ["The moss did that. Had it slept: “Money was short, and Edith sold the piano.”"]
  expect tab.texts(css(".mistake")) == ["This “Wren” was Frances, mistaken for her mother, Edith."]
  expect tab.texts(css(".slept .memoir p"))[0]
    == "I slept for 15 years. They will have waited for me."
  expect tab.texts(css(".household li:not(.unseen) h3")) == ["Edith", "Harold", "Frances"]
  expect tab.texts(css(".household li:not(.unseen) .known-as")) == ["Wren", "Conker", "Wren"]
}

test "the page shows the mistakes that were caught, and who is owed to the moss" {
  // These are 1946, 1952, 1969, 1975 and 2005.
  tab = memoir_after([0, 3, 10, 13, 27])
  expect tab.texts(css(".waking .record b")) == ["1946", "1952", "1969", "1975", "2005"]
  expect tab.texts(css(".afterthought")) == ["I took Sprout for Wren, until 1975."]
  expect tab.texts(css(".closing .chronicle p")) == [
    "12 people lived in the house, and the moss saw 6. Wren was Edith, every time.",
    "If the moss had never woken, Finn, Esme and Ada would never have been born.",
  ]
  expect tab.texts(css(".closing .memoir p"))[0].starts_with("I knew 6 people. Wren I knew")
}

// The line about who would never have been born, and whatever follows it.
fn legacy_shown(tab: BrowserTab) -> List<Text> { tab.texts(css(".closing .chronicle p"))[1..] }

test "a child who would never have been born is told apart from a namesake who would" {
  expect legacy_shown(memoir_of(9821, [1997])) == [
    "If the moss had never woken, Rowan, Freya and Zara would never have been born.",
    "Another Rowan would have been born in 2009, to Claire and Simon.",
    "Another Zara would have been born in 2007, to Claire and Simon.",
  ]
}

test "a namesake's father may be a namesake too" {
  expect legacy_shown(memoir_of(2527, [2010])) == [
    "If the moss had never woken, Finn, Ada and Zara would never have been born.",
    "Another Zara would have been born in 2021, to Nina and another Neil.",
  ]
}

test "a namesake's mother may be a namesake too" {
  expect legacy_shown(memoir_of(3028, [1970])) == [
    "If the moss had never woken, Jamie, Joanna, Eli, Imogen and Esme would never have been born.",
    "Another Joanna would have been born in 1976, to Maggie and Alan.",
    "Another Eli would have been born in 2007, to another Joanna and Daniel.",
    "Another Imogen would have been born in 2009, to another Joanna and Daniel.",
    "Another Esme would have been born in 2011, to another Joanna and Daniel.",
  ]
}

test "a namesake who would only have married in has no sentence" {
  expect legacy_shown(memoir_of(9641, [1970])) == [
    "If the moss had never woken, Becky, Ravi, Joanna, Theo, Ivy and Esme would never have been born.",
    "Another Theo would have been born in 2005, to Naomi and another Ravi.",
  ]
}

test "there's no sentence without a namesake, and no line if everyone would have been born" {
  expect legacy_shown(memoir_of(42, [1997]))
    == ["If the moss had never woken, Sam and Maya would never have been born."]
  expect legacy_shown(memoir_of(42, [1946])) == []
}

test "six namesakes fit on a phone" {
  tab = memoir_of(4761, [1973])
  tab.resize(390, 800)
  sentences = legacy_shown(tab)[1..]
  expect sentences.size == 6
  expect sentences[0] == "Another Nina would have been born in 1979, to Susan and Desmond."
  expect sentences[5] == "Another Isaac would have been born in 2014, to another Nina and Ravi."

  // The book hides whatever spills out of it, so the page alone wouldn't show that.
  test_tabs.wait(2s)
  expect not tab.overflows_horizontally(css("html"))
  expect not tab.overflows_horizontally(css(".closing .chronicle"))
  book = tab.bounding_box(css(".book"))
  var bottom = book.y
  for box in tab.bounding_boxes(css(".closing .chronicle p")) {
    expect book.x <= box.x and box.x + box.width <= book.x + book.width and box.y >= bottom
    bottom = box.y + box.height
  }

  expect bottom <= book.y + book.height
}

test "a tab that finds another house's ending in the save shows that family in its pictures" {
  tab = memoir_after([0])
  keepsake = css(".memoir canvas")
  box = tab.bounding_box(keepsake)
  (x, y) = (0.36 * box.width, 0.354 * box.height)

  // This is the wife's forehead. Edith in house 7 is paler than Mabel in house 262.
  test_tabs.wait(2s)
  expect tab.color_at(keepsake, x, y).r == 239
  playing.save_elsewhere(tab, 262, List.filled_by(45, i => i == 0), :reading)
  test_tabs.wait(2s)
  expect tab.color_at(keepsake, x, y).r == 217
}

test "a moss that never woke has a very short memoir" {
  tab = memoir_after([])
  expect tab.texts(css(".tally dd")) == ["0 of 12", "0 of 12", "0 of 0", "0"]
  expect tab.texts(css(".memoir p")) == [
    "I slept for 80 years. I don't suppose that I missed much.",
    "It was a quiet house. I don't believe that anybody lived there.",
  ]
  expect tab.count(css(".unseen")) == 12
}

test "finding another sill asks first, and the memoir goes only if the player leaves" {
  set_time_limit(120s)
  tab = memoir_of(42, [1997])
  memoir = tab.texts(css(".book p"))
  saved = tab.stored(:local, "moss")
  for is_by_key in [false, true] {
    tab.click("Find another sill")
    expect tab.is_visible("Leave this sill?")
    expect tab.is_visible(
      "This memoir will be lost. You'd begin again from 1946, here or in another house."
    )
    if is_by_key { tab.press("escape") } else { tab.click("Stay") }
    expect not tab.is_visible("Leave this sill?")
    expect tab.texts(css(".book p")) == memoir and tab.stored(:local, "moss") == saved
    tab.reload()
    expect tab.texts(css(".book p")) == memoir
  }

  tab.click("Find another sill")
  tab.click("Leave")
  expect tab.is_visible("Settle on the sill")
  tab.reload()
  expect tab.is_visible("Settle on the sill")
}

test "a question about leaving a memoir doesn't throw away a game that was begun since" {
  set_time_limit(120s)
  first = memoir_of(42, [1997])
  second = open_tab("/")
  first.click("Find another sill")
  second.click("Find another sill")
  second.click("Leave")
  playing.begin(second)
  press(second, "Wake")
  first.click("Leave")
  first.reload()
  for tab in [first, second] {
    expect tab.is_visible("Awake, and green") and tab.is_visible("11 wakings left")
  }

  progress = playing.saved_progress(first)
  expect progress?.house == 7 and progress?.answers == [true]
}

test "a whole game: twelve wakings, a long last sleep, the memoir, and another sill" {
  set_time_limit(180s)
  tab = settle_in()
  for _ in 0..11 { wake_through(tab) }
  expect tab.is_visible("1 waking left") and tab.is_visible("You can wake only once more.")
  wake_through(tab)
  expect tab.is_visible("Eighty years have passed") and tab.texts(css(".year")) == ["2025"]
  press(tab, "Read the memoir")
  expect tab.count(css(".waking")) == 12
  tab.click("Find another sill")
  press(tab, "Leave")
  expect tab.is_visible("Settle on the sill")
}
