import ../rules/life { replay }
import ../rules/samples { house_seven, most_splashes, played_in }

fn passage_of(life: Life, year: Int) -> Passage {
  passages(life).first_where(passage => passage.from == year) else panic("no such passage")
}

test "a mistake that was never caught stays in the memoir, and the chronicle points it out" {
  passage = passage_of(house_seven([1946, 1969]), 1969)
  expect passage.memoir.starts_with("Wren had a small bright hoop")
  expect passage.records.map(it => it.text) == ["Frances was proposed to, and gave back the ring."]
  expect passage.mistakes == ["This “Wren” was Frances, mistaken for her mother, Edith."]
  expect passage.afterthoughts == []
}

test "a mistake that was caught is put right, and owned up to" {
  passage = passage_of(house_seven([1946, 1952, 1969, 1975]), 1969)
  expect passage.memoir.starts_with("Sprout had a small bright hoop")
  expect passage.afterthoughts == ["I took Sprout for Wren, until 1975."]
  expect passage.mistakes == []
}

test "a mother and her little girl are told apart once they're seen together again" {
  // These are Carol and Tess, in 1985 and then in 2004.
  expect passage_of(played_in(1693, [1959, 1962, 1985, 1995, 2004]), 1985).mistakes == []
}

test "a baby is mistaken for other relatives too" {
  expect passage_of(house_seven([1956, 1975]), 1975).mistakes
    .has("This “Spore” was Luke, mistaken for his uncle, Martin.")
  expect passage_of(house_seven([1947, 2011]), 2011).mistakes
    .has("This “Spore” was Kit, mistaken for his grandmother, Frances.")
}

test "the chronicle says which decisions were the moss's doing" {
  life = house_seven([1949, 1969])
  influences = passages(life)
    .flat_map(passage => passage.records)
    .filter(it => [1949, 1962, 1969, 1976].has(it.year))
    .map(it => it.influence)
  expect influences == [
    "The moss did that. Had it slept: “Edith bought a pear sapling, took it for dead, and threw it out.”",
    "A glimpse of green would have changed this.",
    "It would have gone the same way had the moss slept through this one splash.",
    none,
  ]
}

test "the last words count people as the moss did, and as they were" {
  (memoir, truth) = last_words(house_seven([1946, 1969, 1991]))
  expect memoir.starts_with("I knew 2 people. Wren I knew the longest, for 45 years,")
  expect truth
    == "12 people lived in the house, and the moss saw 3. Wren was 2 of them: Edith and Frances."
  expect last_words(house_seven([])).1
    == "12 people lived in the house, and the moss saw none of them."
}

test "a moss that met just one person doesn't speak of her as one of several" {
  expect last_words(house_seven([1949])).0
    .starts_with("I knew 1 person, Wren, and only for a moment.")
  expect last_words(house_seven([1949, 1962])).0
    .starts_with("I knew 1 person, Wren, for 13 years, and would know that face anywhere.")
}

test "a yes to one suitor means children who wouldn't have been born" {
  life = house_seven([2005])
  children = life.family.people.filter(person => person.born > 2005).map(person => person.name)
  expect legacy(life)
    == "If the moss had never woken, {listed(children)} would never have been born."
  expect legacy(house_seven([1949, 1962])) is none
}

test "every event is in the chronicle once, and no real name is in the memoir" (
  house: u16,
  answers: [Bool; most_splashes],
) {
  life = replay(house, answers)
  all = passages(life)
  events = life.family.chronicle.filter(entry => entry.event != :quiet).map(entry => entry.year)
  expect all.flat_map(passage => passage.records.map(it => it.year)) == events
  expect all.filter(passage => passage.is_waking).map(passage => passage.from) == life.wakings
  for passage in all {
    expect not life.family.people.any(person => passage.memoir.contains(person.name))
  }
}

test "a cough that's ignored is remembered at the death, and one that's seen to isn't fatal" {
  ignored = passages(house_seven([]))
    .flat_map(passage => passage.records)
    .filter(it => it.text.contains("died"))
  expect ignored.map(it => it.influence) == [none, none, "It had begun with that cough, in 2017."]
  expect ignored[2].text == "Martin died, aged 63."
  expect not house_seven([2017]).family.has_died(4)
}

test "an age at death goes by the seasons, even of a birth that had no splash" {
  (house, wakings, year, line) = each(
    (9, [1951, 2023][..], 2023, "Carol died, aged 71."),
    (9, [1951, 2023][..], 2022, "Graham died, aged 74."),
    (3, List<Int>()[..], 2012, "Frances died, aged 58."),
    (63, [1951, 2024][..], 2024, "Word came that Tony had died, aged 72."),
    (25, List<Int>()[..], 2024, "Roy died, aged 74."),
  )
  records = passages(played_in(house, wakings)).flat_map(passage => passage.records)
  expect records.first_where(it => it.year == year)?.text == line
}
