import ../rules/life { Life, replay }

test "every event has a script whose speakers are in the room, and old enough to talk" (
  house: u16,
  answers: [Bool; 45],
) {
  family = replay(house, answers).family
  for entry in family.chronicle.filter(entry => entry.event != :quiet) {
    for line in true_script(family, entry).lines {
      speaker = line.speaker else continue
      expect family.people[entry.cast[speaker]].age_in(entry.year) >= 4
    }
  }
}

test "an omen names nobody, and is the same whether or not the moss wakes" (house: u16) {
  var life = Life(house)
  while life.approaching() is some(entry) {
    felt = true_script(life.family, entry)
    if entry.mind() == :torn { life.wake() } else { life.sleep() }
    told = true_script(life.family, life.family.entry(entry.year))
    expect (felt.omen, felt.splash, felt.season) == (told.omen, told.splash, told.season)
    expect not life.family.people.any(person => felt.omen.contains(person.name))
  }
}

test "a swayed decision remembers what would have happened" {
  family = replay(7, [false, false, true]).family
  expect true_script(family, family.entry(1949)).chronicle
    == "Edith planted a dead-looking stick in the yard. It was a pear tree."
  expect had_the_moss_slept(family, family.entry(1949))
    == "Edith bought a pear sapling, took it for dead, and threw it out."
  expect had_the_moss_slept(family, family.entry(1946)) is none
}

test "someone who had left home isn't mourned as if their chair were still warm" {
  var distant = 0
  for house in 1..=100 {
    family = replay(house, [false; 45]).family
    for entry in family.chronicle {
      :death(id) = entry.event else continue
      is_distant = true_script(family, entry).chronicle.starts_with("Word came")
      has_left = family.chronicle.any(
        it => it.is_about(id) and (it.event is :parting | :quarrel or it.mind() is not none)
      )
      if is_distant { distant += 1 }
      expect has_left or not is_distant
    }
  }

  expect distant > 0
}
