import ./progress { House }
import ./samples { drawn_answers }
import ./verdict

fn played(house: Int, wakes_for: fn(Entry) -> Bool) -> Life {
  var life = Life(house)
  while life.approaching() is some(entry) {
    expect entry.has_splash
    if wakes_for(entry) { life.wake() } else { life.sleep() }
  }

  life
}

test "a thirteenth waking does nothing, and the family lives on to the end" {
  life = replay(7, [true; 13])
  expect life.wakings.size == 12 and life.wakings_left() == 0
  expect life.family.chronicle.size == 80
  expect life == replay(7, [true; 12])
}

test "the nth answer goes to the nth splash, until twelve have woken the moss" (
  house: House,
  seed: u32,
) {
  answers = drawn_answers(seed)
  var family = Family(), offered = List<Entry>(), wakings = List<Int>()
  for year in 1946..=2025 {
    if family.is_finished() { panic("the years ran out early") }
    var entry = next_entry(house, family)
    if entry.has_splash and wakings.size < 12 {
      offered.push(entry)
      if answers[offered.size - 1] {
        wakings.push(year)
        entry = entry.with_green_moss()
      }
    }

    family.record(entry)
  }

  var life = Life(house)
  for n, entry in offered {
    expect life.approaching() == entry
    if answers[n] { life.wake() } else { life.sleep() }
  }

  expect life.approaching() is none and life.family == family and life.wakings == wakings
  expect replay(house, answers) == life
}

test "a moss that never wakes knows nobody" {
  life = played(7, _ => false)
  expect life.family.is_finished() and life.wakings_left() == 12
  expect life.memory.figure_count == 0
}

test "watching changes nothing unless someone is torn" (house: u16, every_nth: u8) {
  step = every_nth % 5 + 1
  watched = played(house, entry => entry.mind() != :torn and entry.year % step == 0)
  expect watched.family == played(house, _ => false).family
  expect verdict.minds_changed(watched) == 0 and verdict.owed_to_the_moss(watched).is_empty()
}

test "a nudge changes nothing that came before it" (house: u16) {
  nudged = played(house, entry => entry.mind() == :torn)
  year = nudged.wakings.first() else return
  before = year - 1946
  expect nudged.family.chronicle[..before] == played(house, _ => false).family.chronicle[..before]
  expect nudged.family.entry(year).mind() == :swayed
  expect verdict.minds_changed(nudged) == nudged.wakings.size
}

test "each guess is paired with the person whose face it was" (house: u16) {
  life = played(house, entry => entry.year % 3 == 0)
  for guess in verdict.guesses(life) {
    expect life.family.people[guess.truth].look_in(guess.sighting.year) == guess.sighting.look
    first = life.memory.first_sighting(guess.sighting.figure)
    expect life.family.people[guess.taken_for].look_in(first.year) == first.look
  }
}

test "the moss often ends up taking a daughter for her mother, and is sometimes put right" {
  var mistaken = 0, corrected = 0
  for house in 1..=100 {
    life = played(house, entry => entry.year == 1946 or entry.year % 10 < 3)
    if verdict.guesses(life).any(
      guess => life.family.people[guess.truth].mother == guess.taken_for
        and guess.sighting.look.sex == :female
    ) {
      mistaken += 1
    }

    if life.memory.sightings.any(sighting => not sighting.corrections.is_empty()) { corrected += 1 }
  }

  expect mistaken >= 50 and corrected >= 25
}
