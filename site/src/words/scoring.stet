// What the chronicle adds for a life with hunches. For any other life, it adds nothing.
import ../rules/hunches { Face, Hunch, Hunches }
import ../rules/life { Life }
import ../rules/score { Score, first_face, is_met_twice, is_right, score }
import ../rules/verdict { Guess }
import ./nicknames { nickname }

pub type Outcome = met_twice | right | wrong

pub data Remark { outcome: Outcome, text: Text }

pub fn final_score(life: Life, hunches: Hunches) -> Score? {
  if hunches.is_empty() { none } else { score(verdict.guesses(life), hunches) }
}

pub fn score_sentence(it: Score) -> Text {
  "Of {it.faces} faces, you placed {it.player} and the moss placed {it.moss}."
}

// A line for each of this year's faces that was met twice, and then one for each hunch.
pub fn remarks(life: Life, hunches: Hunches, year: Int) -> List<Remark> {
  if hunches.is_empty() { return [] }
  all = verdict.guesses(life)
  room = List.filled_by(all.size, face => face).filter(face => all[face].sighting.year == year)
  room.filter(face => is_met_twice(all, face)).map(face => met_twice(life, all, face))
    + room.filter_map(face => judged(life, all, face, try hunches.get(face)))
}

fn met_twice(life: Life, all: [Guess], face: Face) -> Remark {
  called = nickname(life.memory, all[face].sighting.figure)
  name = life.family.people[all[face].truth].name
  first_seen = all[first_face(all, face)].sighting.year
  Remark { outcome: :met_twice, text: "This “{called}” was {name}, first seen in {first_seen}." }
}

fn judged(life: Life, all: [Guess], face: Face, hunch: Hunch) -> Remark {
  person = life.family.people[all[face].truth]
  outcome = if is_right(all, face, hunch) { Outcome.right } else { Outcome.wrong }
  text = match (hunch, outcome) {
    (:someone_new, :right) => "You were right: {person.name} was someone new."
    (:same_as(other), :right) =>
      "You were right: you had seen {person.name} in {all[other].sighting.year}."
    (:someone_new, _) => {
      whom = if person.sex == :female { "her" } else { "him" }
      first_seen = all[first_face(all, face)].sighting.year
      "You took {person.name} for someone new, but first saw {whom} in {first_seen}."
    }
    (:same_as(other), _) => {
      supposed = life.family.people[all[other].truth].name
      "You took {person.name} for {supposed}, whom you saw in {all[other].sighting.year}."
    }
  }

  Remark { outcome, text }
}
