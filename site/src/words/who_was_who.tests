// Holds what the ending says of names and mistakes to the witness's notes, in many houses.
import ../rules/family { Family }
import ../rules/person { Id }
import ../rules/progress { House }
import ../rules/samples { drawn_answers, most_splashes }
import ../rules/verdict
import ./household { generations }
import ./memoir { last_words, passages }
import ./prose { listed }
import ./telling { script_naming }
import ./witness { Note, Testimony, whose_look, witnessed }

// The mother and the father, from the scene of the birth.
fn parents(family: Family, id: Id) -> List<Id> {
  birth = family.chronicle.first_where(it => it.event == :birth and it.cast[1] == id) else return []
  [birth.cast[0], birth.cast[2]]
}

fn are_siblings(family: Family, a: Id, b: Id) -> Bool {
  a != b and parents(family, a) != [] and parents(family, a) == parents(family, b)
}

// What `other` is to `id`, as in "her mother, ", or nothing if there's no short word for it.
fn kinship(family: Family, id: Id, other: Id) -> Text {
  elders = parents(family, id)
  (hers, his) = if elders.has(other) {
    ("mother", "father")
  } else if are_siblings(family, id, other) {
    ("sister", "brother")
  } else if elders.any(elder => parents(family, elder).has(other)) {
    ("grandmother", "grandfather")
  } else if elders.any(elder => are_siblings(family, elder, other)) {
    ("aunt", "uncle")
  } else {
    return ""
  }

  whose = if family.people[id].sex == :female { "her" } else { "his" }
  "{whose} {if family.people[other].sex == :female { hers } else { his }}, "
}

fn audit_mistakes(it: Testimony) {
  family = it.life.family
  for passage in passages(it.life) {
    notes = it.notes.filter(note => passage.from <= note.year <= passage.to)
    var mistakes = List<Text>()
    for note in notes.filter(note => it.owners[note.called] != note.who) {
      owner = it.owners[note.called]
      supposed = kinship(family, note.who, owner) + family.people[owner].name
      mistakes.push(
        "This “{note.called}” was {family.people[note.who].name}, mistaken for {supposed}."
      )
    }

    expect passage.mistakes == mistakes
    expect passage.afterthoughts == notes.flat_map(note => note.changes)
    expect passage.is_waking == not notes.is_empty()
    if passage.is_waking {
      names = notes.map(note => note.called)
      expect passage.memoir == script_naming(family, family.entry(passage.from), names).memoir
    }
  }

  // These are the figures at the top of the ending.
  guesses = verdict.guesses(it.life)
  expect guesses.map(guess => (guess.truth, guess.taken_for, guess.is_right()))
    == it.notes.map(note => (note.who, it.owners[note.called], note.who == it.owners[note.called]))
  expect verdict.people_seen(guesses).size == Set.of(it.notes.map(note => note.who)).size
}

fn years_known(notes: [Note], name: Str) -> Int {
  years = notes.filter(note => note.called == name).map(note => note.year)
  (years.max() else 0) - (years.min() else 0)
}

fn audit_last_words(it: Testimony) {
  (memoir, truth) = last_words(it.life)
  people = it.life.family.people
  longest = it.owners.keys().map(name => years_known(it.notes, name)).max() else {
    expect truth == "{people.size} people lived in the house, and the moss saw none of them."
    return
  }

  name = it.owners.keys().filter(name => years_known(it.notes, name) == longest)[0]
  expect memoir.starts_with("I knew {it.owners.size} p")
  expect memoir.contains(match (it.owners.size, longest) {
    (1, 0) => "person, {name}, and only for a moment"
    (1, _) => "person, {name}, for {longest} year"
    (_, 0) => "{name} among them"
    else => "{name} I knew the longest, for {longest} year"
  })

  var behind = List<Text>()
  for note in it.notes.filter(note => note.called == name) {
    if not behind.has(people[note.who].name) { behind.push(people[note.who].name) }
  }

  seen = Set.of(it.notes.map(note => note.who)).size
  who = if behind.size == 1 {
    "{behind[0]}, every time"
  } else {
    "{behind.size} of them: {listed(behind)}"
  }

  expect truth
    == "{people.size} people lived in the house, and the moss saw {seen}. {name} was {who}."
}

fn audit_who_was_who(it: Testimony) {
  family = it.life.family
  rows = generations(it.life)
  expect rows.flat_map(row => row.map(member => member.id)).sorted() == family.everyone()
  for depth, row in rows {
    for member in row {
      person = family.people[member.id]
      var names = List<Text>()
      for note in it.notes.filter(note => note.who == member.id) {
        if not names.has(note.called) { names.push(note.called) }
      }

      expect member.name == person.name and whose_look(family, member.look) == member.id
      expect member.known_as == if names.is_empty() { none } else { some(listed(names)) }
      death = family.chronicle.first_where(entry => entry.event == :death(member.id))
      expect member.dates
        == (death.map(entry => "{person.born}–{entry.year}") else "born {person.born}")

      // A child is a row below their mother, and everyone else is beside whom they married.
      (relative, above, word) = match (parents(family, member.id).first(), person.sex) {
        (some(mother), :female) => (mother, 1, "daughter")
        (some(mother), :male) => (mother, 1, "son")
        (none, :female) => (1, 0, "wife")
        (none, :male) =>
          (family.chronicle.filter(entry => entry.cast.has(member.id))[0].cast[0], 0, "husband")
      }

      expect member.place == "{family.people[relative].name}'s {word}"
      expect rows[depth - above].any(other => other.id == relative)
    }
  }
}

fn audit_names(it: Testimony) {
  audit_mistakes(it)
  audit_last_words(it)
  audit_who_was_who(it)
}

test "the ending is right about who was who" (house: House, seed: u32) {
  audit_names(witnessed(house, drawn_answers(seed)))
}

test "the ending is right about who was who for a moss that woke only once or twice" (
  house: House,
  first: u8,
  second: u8,
) {
  audit_names(
    witnessed(house, List.filled_by(most_splashes, i => i == first % 35 or i == second % 35))
  )
}

test "the ending is right about who was who in 500 houses, with every kind of mistake" {
  var kinds = Set<Text>(), changes = 0
  for house in 1..=500 {
    it = witnessed(house, drawn_answers(house))
    audit_names(it)
    for note in it.notes {
      kinds.add(kinship(it.life.family, note.who, it.owners[note.called]))
      changes += note.changes.size
    }
  }

  for word in [
    "mother", "father", "sister", "brother", "grandmother", "grandfather", "aunt", "uncle",
  ] {
    expect kinds.any(kind => kind.ends_with(" {word}, "))
  }

  expect changes >= 100
}
