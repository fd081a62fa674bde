import ../rules/life { replay }
import ../rules/samples { house_seven, most_splashes, played_in }

fn passage_of(life: Life, year: Int) -> Passage {
  passages(life).first_where(passage => passage.from == year) else panic("no such passage")
}

test "a mistake that was never caught stays in the memoir, and the chronicle points it out" {
  passage = passage_of(house_seven([1946, 1969]), 1969)
  expect passage.memoir.starts_with("Wren had a small bright hoop")
  expect passage.records.map(it => it.text) == ["Frances was proposed to, and gave back the ring."]
  expect passage.mistakes == ["This “Wren” was Frances, mistaken for her mother, Edith."]
  expect passage.afterthoughts == []
}

test "a mistake that was caught is put right, and owned up to" {
  passage = passage_of(house_seven([1946, 1952, 1969, 1975]), 1969)
  expect passage.memoir.starts_with("Sprout had a small bright hoop")
  expect passage.afterthoughts == ["I took Sprout for Wren, until 1975."]
  expect passage.mistakes == []
}

test "a mother and her little girl are told apart once they're seen together again" {
  // These are Carol and Tess, in 1985 and then in 2004.
  expect passage_of(played_in(1693, [1959, 1962, 1985, 1995, 2004]), 1985).mistakes == []
}

test "a baby is mistaken for other relatives too" {
  expect passage_of(house_seven([1956, 1975]), 1975).mistakes
    .has("This “Spore” was Luke, mistaken for his uncle, Martin.")
  expect passage_of(house_seven([1947, 2011]), 2011).mistakes
    .has("This “Spore” was Kit, mistaken for his grandmother, Frances.")
}

test "the last words count people as the moss did, and as they were" {
  (memoir, truth) = last_words(house_seven([1946, 1969, 1991]))
  expect memoir.starts_with("I knew 2 people. Wren I knew the longest, for 45 years,")
  expect truth
    == "12 people lived in the house, and the moss saw 3. Wren was 2 of them: Edith and Frances."
  expect last_words(house_seven([])).1
    == "12 people lived in the house, and the moss saw none of them."
}

test "a moss that met just one person doesn't speak of her as one of several" {
  expect last_words(house_seven([1949])).0
    .starts_with("I knew 1 person, Wren, and only for a moment.")
  expect last_words(house_seven([1949, 1962])).0
    .starts_with("I knew 1 person, Wren, for 13 years, and would know that face anywhere.")
}

test "every event is in the chronicle once, and no real name is in the memoir" (
  house: u16,
  answers: [Bool; most_splashes],
) {
  life = replay(house, answers)
  all = passages(life)
  events = life.family.chronicle.filter(entry => entry.event != :quiet).map(entry => entry.year)
  expect all.flat_map(passage => passage.records.map(it => it.year)) == events
  expect all.filter(passage => passage.is_waking).map(passage => passage.from) == life.wakings
  for passage in all {
    expect not life.family.people.any(person => passage.memoir.contains(person.name))
  }
}
