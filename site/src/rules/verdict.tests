// Checks the verdict against the truth, which is worked out here by another route: from the faces,
// and by playing the same house again with other answers.
import ./life { replay }
import ./progress { House }
import ./samples { drawn_answers, lineages, never_woken, played_in }

fn audit_births(life: Life) {
  family = life.family
  owed = owed_to_the_moss(life)
  (here, without) = (lineages(family), lineages(never_woken(life.house).family))
  births = family.chronicle.filter(entry => entry.event == :birth)
  expect owed
    == births.filter(it => not without.has(here[it.cast[1]])).map(it => family.people[it.cast[1]])

  // Whatever makes two people the same, nobody is born before the nudge that they're owed to, or to
  // a mother who never was.
  first_nudge = family.chronicle.first_where(entry => entry.mind() == :swayed)?.year else 9999
  expect owed.all(person => person.born > first_nudge)
  for birth in births {
    if owed.has(family.people[birth.cast[0]]) { expect owed.has(birth.newcomers[0]) }
  }
}

test "those who would never have been born are just those whom a sleeping moss's house lacks" {
  var with_a_legacy = 0
  for house in 1..=500 {
    life = replay(house, drawn_answers(house))
    audit_births(life)
    if not owed_to_the_moss(life).is_empty() { with_a_legacy += 1 }
  }

  expect with_a_legacy >= 100
}

test "who would never have been born is right in any house, however many the moss sways" (
  house: House,
  seed: u32,
) {
  audit_births(replay(house, drawn_answers(seed)))
  var life = Life(house)
  while life.approaching() is some(entry) {
    if entry.mind() == :torn { life.wake() } else { life.sleep() }
  }

  audit_births(life)
}

fn owed_names(house: Int, wakings: [Int]) -> Text {
  owed_to_the_moss(played_in(house, wakings)).map(person => person.name).join(" ")
}

test "a child of other parents is another child, even with the same name, year and face" {
  // Unwatched, house 5 has a Jonah just like this one, but no Becky to be his mother.
  expect owed_names(5, [1967, 1971, 1975, 1984, 2006, 2023]) == "Becky Gemma Jonah Freya Phoebe"

  // Unwatched, house 1 has an Ivy just like this one, whose father is Luke and not Simon.
  expect owed_names(1, [1955, 1971, 1977, 1984, 2003, 2006, 2021]) == "Esme Imogen Ivy"
}

test "a child who would only have had another name would still have been born" {
  // Unwatched, Freya has an elder sister, and is called Maya.
  expect owed_names(22, [1968, 1969, 1977, 1990, 2000, 2021]) == "Oscar"
}
