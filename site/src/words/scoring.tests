// Holds the score and its remarks to the witness's notes, in many houses.
import random
import ../rules/progress { House }
import ../rules/samples { drawn_answers }
import ./witness { Note, Testimony, witnessed }

// A hunch for about half of the faces after the first waking, each as likely to be right as not.
fn drawn_hunches(notes: [Note], seed: Int) -> Hunches {
  var dice = random.new(seed), hunches = Hunches()
  for face, note in notes {
    earlier = List.filled_by(notes.size, i => i).filter(i => notes[i].year < note.year)
    if earlier.is_empty() or dice.chance(0.5) { continue }
    pick = match dice.below(4) {
      0 => none
      1 => dice.choice(earlier)
      else => dice.choice(earlier.filter(i => notes[i].who == note.who))
    }

    hunches[face] = pick.map(other => Hunch.same_as(other)) else Hunch.someone_new
  }

  hunches
}

// The line for one hunch, given the faces that this person has had in earlier wakings.
fn hunch_remark(it: Testimony, note: Note, past: [Note], hunch: Hunch) -> Remark {
  people = it.life.family.people
  name = people[note.who].name
  if hunch is :same_as(other) {
    chosen = it.notes[other]
    if past.has(chosen) {
      return Remark {
        outcome: :right,
        text: "You were right: you had seen {name} in {chosen.year}.",
      }
    }

    return Remark {
      outcome: :wrong,
      text: "You took {name} for {people[chosen.who].name}, whom you saw in {chosen.year}.",
    }
  }

  first = past.first()
    else return Remark { outcome: :right, text: "You were right: {name} was someone new." }
  whom = if people[note.who].sex == :male { "him" } else { "her" }
  Remark {
    outcome: :wrong,
    text: "You took {name} for someone new, but first saw {whom} in {first.year}.",
  }
}

// Returns each kind of case that came up.
fn audit_score(it: Testimony, hunches: Hunches) -> List<Text> {
  var player = 0, moss = 0, kinds = List<Text>()
  for year in 1946..=2025 {
    var twice = List<Remark>(), judged = List<Remark>()
    for face, note in it.notes {
      if note.year != year { continue }
      past = it.notes.filter(other => other.year < year and other.who == note.who)

      is_christening = it.christened_in[note.called] == year
      is_twice = is_christening and past.any(other => other.called != note.called)
      if is_twice {
        name = it.life.family.people[note.who].name
        twice.push(Remark {
          outcome: :met_twice,
          text: "This “{note.called}” was {name}, first seen in {past[0].year}.",
        })
      }

      if is_christening and not past.is_empty() {
        kinds.push(if is_twice { "met twice" } else { "put right" })
      }

      var is_placed = not is_twice and it.owners[note.called] == note.who
      if is_placed { moss += 1 }
      if hunches.get(face) is some(hunch) {
        remark = hunch_remark(it, note, past, hunch)
        is_placed = remark.outcome == :right
        kinds.push("{remark.outcome.name} {if hunch == :someone_new { "new" } else { "old" }}")
        judged.push(remark)
      }

      if is_placed { player += 1 }
    }

    expect remarks(it.life, hunches, year) == if hunches.is_empty() { [] } else { twice + judged }
  }

  expect final_score(it.life, hunches).map(score => (score.faces, score.player, score.moss))
    == if hunches.is_empty() { none } else { some((it.notes.size, player, moss)) }
  kinds
}

test "the ending is right about the score, and has none without a hunch" (house: House, seed: u32) {
  it = witnessed(house, drawn_answers(seed))
  for hunches in [drawn_hunches(it.notes, seed), Hunches()] { _ = audit_score(it, hunches) }
}

test "the ending is right about the score in 300 houses, with every kind of hunch" {
  var kinds = Set<Text>()
  for house in 1..=300 {
    it = witnessed(house, drawn_answers(house))
    for kind in audit_score(it, drawn_hunches(it.notes, house)) { kinds.add(kind) }
  }

  expect kinds
    == Set.of(["met twice", "put right", "right new", "right old", "wrong new", "wrong old"])
}
