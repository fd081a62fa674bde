import test_tabs { BrowserTab, css, wait }
import ../playing { open_ending, plant }
import ../rules/samples { progress_in }

with test_tabs

test "the memoir is set beside the chronicle, with its mistakes pointed out" {
  // These are Edith and Harold, Edith and the piano, and Frances alone.
  tab = open_ending(7, [1946, 1962, 1969])
  expect tab.texts(css(".tally dd")) == ["3 of 12", "3 of 12", "1 of 4", "1"]
  expect tab.texts(css(".waking .memoir p"))[1]
    == "Wren looked at me, and then patted the big brown animal. It was allowed to stay."
  expect tab.texts(css(".swayed"))
    == ["The moss did that. Had it slept: “Money was short, and Edith sold the piano.”"]
  expect tab.texts(css(".mistake")) == ["This “Wren” was Frances, mistaken for her mother, Edith."]
  expect tab.texts(css(".slept .memoir p"))[0]
    == "I slept for 15 years. They will have waited for me."
  expect tab.texts(css(".household li:not(.unseen) h3")) == ["Edith", "Harold", "Frances"]
  expect tab.texts(css(".household li:not(.unseen) .known-as")) == ["Wren", "Conker", "Wren"]
}

test "the page shows the mistakes that were caught, and who is owed to the moss" {
  tab = open_ending(7, [1946, 1952, 1969, 1975, 2005])
  expect tab.texts(css(".afterthought")) == ["I took Sprout for Wren, until 1975."]
  expect tab.texts(css(".closing .chronicle p")) == [
    "12 people lived in the house, and the moss saw 6. Wren was Edith, every time.",
    "If the moss had never woken, Finn, Esme and Ada would never have been born.",
  ]
  expect tab.texts(css(".closing .memoir p"))[0].starts_with("I knew 6 people. Wren I knew")
}

const saw_the_doctor = "Harold saw the doctor about a cough. It was caught just in time."

test "a decision that the moss didn't sway is said to go the same way only for its one splash" {
  (house, wakings, decision) = each(
    (138, [1972, 1976], saw_the_doctor),
    (30, [1971, 1974], "Helen won a place at medical school, and took it."),
  )
  tab = open_ending(house, wakings)
  expect tab.has_text(
    css(".record", showing: decision),
    "It would have gone the same way had the moss slept through this one splash.",
  )
  expect not tab.screen().contains("without the moss")
}

test "a decision that goes the same way when its splash is slept through has no line under it" {
  tab = open_ending(138, [1972])
  expect tab.texts(css(".record", showing: saw_the_doctor)) == ["1976 {saw_the_doctor}"]
}

test "someone who dies before that year's birthday is a year younger" {
  tab = open_ending(7, [1956, 2020])
  expect tab.texts(css(".record p", showing: "aged"))
    == ["Harold died, aged 85.", "Edith died, aged 84.", "Martin died, aged 63."]
  expect tab.has_text(css(".household li", showing: "Martin"), "1956–2020")
}

// The line about who would never have been born, and whatever follows it.
fn legacy_shown(tab: BrowserTab) -> List<Text> { tab.texts(css(".closing .chronicle p"))[1..] }

test "a child who would never have been born is told apart from a namesake who would" {
  expect legacy_shown(open_ending(9821, [1997])) == [
    "If the moss had never woken, Rowan, Freya and Zara would never have been born.",
    "Another Rowan would have been born in 2009, to Claire and Simon.",
    "Another Zara would have been born in 2007, to Claire and Simon.",
  ]
}

test "a namesake's father may be a namesake too" {
  expect legacy_shown(open_ending(2527, [2010])) == [
    "If the moss had never woken, Finn, Ada and Zara would never have been born.",
    "Another Zara would have been born in 2021, to Nina and another Neil.",
  ]
}

test "a namesake's mother may be a namesake too" {
  expect legacy_shown(open_ending(3028, [1970])) == [
    "If the moss had never woken, Jamie, Joanna, Eli, Imogen and Esme would never have been born.",
    "Another Joanna would have been born in 1976, to Maggie and Alan.",
    "Another Eli would have been born in 2007, to another Joanna and Daniel.",
    "Another Imogen would have been born in 2009, to another Joanna and Daniel.",
    "Another Esme would have been born in 2011, to another Joanna and Daniel.",
  ]
}

test "a namesake who would only have married in has no sentence" {
  expect legacy_shown(open_ending(9641, [1970])) == [
    "If the moss had never woken, Becky, Ravi, Joanna, Theo, Ivy and Esme would never have been born.",
    "Another Theo would have been born in 2005, to Naomi and another Ravi.",
  ]
}

test "there's no sentence without a namesake, and no line if everyone would have been born" {
  expect legacy_shown(open_ending(42, [1997]))
    == ["If the moss had never woken, Sam and Maya would never have been born."]
  expect legacy_shown(open_ending(42, [1946])) == []
}

test "six namesakes fit on a phone" {
  tab = open_ending(4761, [1973])
  tab.resize(390, 800)
  sentences = legacy_shown(tab)[1..]
  expect sentences.size == 6
  expect sentences[0] == "Another Nina would have been born in 1979, to Susan and Desmond."
  expect sentences[5] == "Another Isaac would have been born in 2014, to another Nina and Ravi."

  // The book hides whatever spills out of it, so the page alone wouldn't show that.
  wait(2s)
  expect not tab.overflows_horizontally(css("html"))
  expect not tab.overflows_horizontally(css(".closing .chronicle"))
  book = tab.bounding_box(css(".book"))
  var bottom = book.y
  for box in tab.bounding_boxes(css(".closing .chronicle p")) {
    expect book.x <= box.x and box.x + box.width <= book.x + book.width and box.y >= bottom
    bottom = box.y + box.height
  }

  expect bottom <= book.y + book.height
}

test "a tab that finds another house's ending in the save shows that family in its pictures" {
  tab = open_ending(7, [1946])
  keepsake = css(".memoir canvas")
  box = tab.bounding_box(keepsake)
  (x, y) = (0.36 * box.width, 0.354 * box.height)

  // This is the wife's forehead. Edith in house 7 is paler than Mabel in house 262.
  wait(2s)
  expect tab.color_at(keepsake, x, y).r == 239
  plant(tab, progress_in(262, [1946], :reading))
  wait(2s)
  expect tab.color_at(keepsake, x, y).r == 217
}

test "a moss that never woke has a very short memoir" {
  tab = open_ending(7, [])
  expect tab.texts(css(".tally dd")) == ["0 of 12", "0 of 12", "0 of 0", "0"]
  expect tab.texts(css(".memoir p")) == [
    "I slept for 80 years. I don't suppose that I missed much.",
    "It was a quiet house. I don't believe that anybody lived there.",
  ]
  expect tab.count(css(".unseen")) == 12
}

test "the memoir names a keepsake's year, and tells the length of each sleep with a thought" {
  tab = open_ending(7, [1947, 1952, 1956, 1962, 1973, 1975])
  expect tab.name_of(css(".waking:nth-child(3) canvas")) == "The kitchen in 1947"
  expect tab.texts(css(".slept .memoir p")) == [
    "I slept for 1 year. I don't suppose that I missed much.",
    "I slept for 4 years. They will have waited for me.",
    "I slept for 3 years. Nothing happened, as far as I know.",
    "I slept for 5 years. There was some dust.",
    "I slept for 10 years. I assume that they slept too.",
    "I slept for 1 year. I don't suppose that I missed much.",
    "I slept for 50 years. They will have waited for me.",
  ]
}
