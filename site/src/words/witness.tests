// The witness sits through a game and takes notes, which tests then hold the ending to. It knows
// people by their looks, and never asks verdict.stet.
import ../rules/family { Family }
import ../rules/life { Life }
import ../rules/look { Look }
import ../rules/person { Id }
import ./nicknames { nickname }

// One face: whose it was, what the moss calls it now, and what it has called it before.
pub data Note { year: Int, who: Id, called: Text, changes: List<Text> = [] }

// `owners` says whom each of the moss's names was first given to, in the order that they were, and
// `christened_in` says when.
pub data Testimony {
  life: Life,
  notes: List<Note>,
  owners: Map<Text, Id>,
  christened_in: Map<Text, Int>,
}

pub fn whose_look(family: Family, look: Look) -> Id {
  matches = family.everyone()
    .filter(id => family.people[id].sex == look.sex and family.people[id].features == look.features)
  expect matches.size == 1
  matches[0]
}

pub fn witnessed(house: Int, answers: [Bool]) -> Testimony {
  var life = Life(house), notes = List<Note>(), owners = Map<Text, Id>()
  var christened_in = Map<Text, Int>()
  for is_waking in answers {
    year = life.approaching()?.year else break
    if is_waking { life.wake() } else { life.sleep() }
    for i, sighting in life.memory.sightings {
      called = nickname(life.memory, sighting.figure)
      if i == notes.size {
        who = whose_look(life.family, sighting.look)
        notes.push(Note { year, who, called })
        if not owners.has(called) {
          owners[called] = who
          christened_in[called] = year
        }
      } else if notes[i].called != called {
        // Only a mistake is ever corrected.
        expect owners[notes[i].called] != notes[i].who
        notes[i].changes.push("I took {called} for {notes[i].called}, until {year}.")
        notes[i].called = called
      }
    }
  }

  Testimony { life, notes, owners, christened_in }
}
