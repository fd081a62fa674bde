import ../rules/life { Life, replay }

test "every event has a script whose speakers are in the room, and old enough to talk" (
  house: u16,
  answers: [Bool; 45],
) {
  family = replay(house, answers).family
  for entry in family.chronicle.filter(entry => entry.event != :quiet) {
    for line in true_script(family, entry).lines {
      speaker = line.speaker else continue
      expect family.people[entry.cast[speaker]].age_in(entry.year) >= 4
    }
  }
}

test "an omen names nobody, and is the same whether or not the moss wakes" (house: u16) {
  var life = Life(house)
  while life.approaching() is some(entry) {
    felt = true_script(life.family, entry)
    if entry.mind() == :torn { life.wake() } else { life.sleep() }
    told = true_script(life.family, life.family.entry(entry.year))
    expect (felt.omen, felt.splash, felt.season) == (told.omen, told.splash, told.season)
    expect not life.family.people.any(person => felt.omen.contains(person.name))
  }
}

test "a swayed decision remembers what would have happened" {
  family = replay(7, [false, false, true]).family
  expect true_script(family, family.entry(1949)).chronicle
    == "Edith planted a dead-looking stick in the yard. It was a pear tree."
  expect had_the_moss_slept(family, family.entry(1949))
    == "Edith bought a pear sapling, took it for dead, and threw it out."
  expect had_the_moss_slept(family, family.entry(1946)) is none
}

test "someone who had left home isn't mourned as if their chair were still warm" {
  var distant = 0
  for house in 1..=100 {
    family = replay(house, [false; 45]).family
    for entry in family.chronicle {
      :death(id) = entry.event else continue
      is_distant = true_script(family, entry).chronicle.starts_with("Word came")
      has_left = family.chronicle.any(
        it => it.is_about(id) and (it.event is :parting | :quarrel or it.mind() is not none)
      )
      if is_distant { distant += 1 }
      expect has_left or not is_distant
    }
  }

  expect distant > 0
}

fn unwatched_script(house: Int, year: Int) -> Script {
  family = replay(house, [false; 80]).family
  true_script(family, family.entry(year))
}

test "Edith doesn't say that she took in the cat, when it was Martin" {
  expect unwatched_script(7, 1985).chronicle.starts_with("Martin let a stray cat in")
  expect unwatched_script(7, 1988).lines.last()?.text == "We took you in out of the snow."
}

test "Tess, who was born in the autumn, has her birthday in the autumn" {
  expect [1978, 2017].map(year => unwatched_script(25, year).season) == [:autumn, :autumn]
}

test "nobody loses her job at ninety, or has her homework marked at four" {
  expect unwatched_script(21, 2011).chronicle
    == "Mabel was asked to leave the choir, and told everyone that it was her own idea."
  expect unwatched_script(2, 1979).chronicle
    == "Gemma looked at the moss through a glass, with help from Ruth, and reported a forest."
}

test "nobody has paid sixpence for a tree in 1986" {
  expect unwatched_script(1083, 1986).lines.last()?.text
    == "Kindling, then. That's good money gone."
}
