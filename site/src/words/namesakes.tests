// What the ending says of namesakes. The truth is found by sleeping through the house.
import ../rules/life { Life, replay }
import ../rules/progress { House }
import ../rules/samples { drawn_answers, lineages, never_woken }
import ../rules/verdict
import ./memoir { namesake_sentences }

// Sleeps through the house, and listens at each birth for a name from the ending's line. Returns
// each kind of case that came up.
fn audit_namesakes(life: Life) -> List<Text> {
  (here, there) = (life.family, never_woken(life.house).family)
  (ours, theirs) = (lineages(here), lineages(there))
  var sentences = List<Text>(), kinds = List<Text>()
  for owed in verdict.owed_to_the_moss(life) {
    for entry in there.chronicle.filter(
      it => it.newcomers.any(person => person.name == owed.name)
    ) {
      if entry.event != :birth {
        kinds.push("married in")
        continue
      }

      var called = List<Text>(), are_others = List<Bool>()
      for parent in [entry.cast[0], entry.cast[2]] {
        name = there.people[parent].name
        bearers = here.everyone().filter(id => here.people[id].name == name)
        is_other = bearers.any(id => ours[id] != theirs[parent])
        called.push(if is_other { "another {name}" } else { name })
        are_others.push(is_other)
        if is_other and ours.has(theirs[parent]) {
          kinds.push("a parent who has another name here")
        }
      }

      sentences.push(
        "Another {owed.name} would have been born in {entry.year}, to {called.join(" and ")}."
      )
      kinds.push(match (are_others[0], are_others[1]) {
        (true, true) => "two other parents"
        (true, false) => "another mother"
        (false, true) => "another father"
        (false, false) => "no other parent"
      })

      // Whoever is called another really is, even if only by their face.
      birth = here.entry(owed.born)
      expect ours[birth.cast[1]] != theirs[entry.cast[1]]
      if birth.year == entry.year
          and [0, 2].all(i => ours[birth.cast[i]] == theirs[entry.cast[i]]) {
        kinds.push("the same year and parents")
      }
    }
  }

  expect namesake_sentences(life) == sentences
  kinds
}

test "the ending tells of just the namesakes that a sleeping player finds" (
  house: House,
  seed: u32,
) {
  _ = audit_namesakes(replay(house, drawn_answers(seed)))
}

test "the ending is right about namesakes in 500 houses, with every kind of namesake" {
  var kinds = Set<Text>()
  for house in 1..=500 {
    for kind in audit_namesakes(replay(house, drawn_answers(house))) { kinds.add(kind) }
  }

  expect kinds == Set.of([
    "no other parent", "another mother", "another father", "two other parents", "married in",
    "the same year and parents", "a parent who has another name here",
  ])
}
