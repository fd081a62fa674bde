// Holds the ending to the truth, in many houses. The truth comes from a witness, who sits through
// the game and takes notes, and never asks verdict.stet. It knows people by their faces, and
// learns what the moss changed by playing again with one answer the other way.
import random
import ../rules/face { Look }
import ../rules/family { Family }
import ../rules/hunches { Hunch, Hunches }
import ../rules/life { Life, replay }
import ../rules/person { Id }
import ../rules/progress { House }
import ../rules/samples { drawn_answers, lineages, most_splashes, never_woken }
import ../rules/verdict
import ./household { generations }
import ./memoir { last_words, legacy, namesake_sentences, passages }
import ./nicknames { nickname }
import ./prose { listed }
import ./scoring { Remark }
import ./telling { script_naming, true_script }

// One face: whose it was, what the moss calls it now, and what it has called it before.
data Note { year: Int, who: Id, called: Text, changes: List<Text> = [] }

// `owners` says whom each of the moss's names was first given to, in the order that they were, and
// `christened_in` says when.
data Testimony {
  life: Life,
  notes: List<Note>,
  owners: Map<Text, Id>,
  christened_in: Map<Text, Int>,
}

fn whose_face(family: Family, look: Look) -> Id {
  matches = family.everyone()
    .filter(id => family.people[id].sex == look.sex and family.people[id].features == look.features)
  expect matches.size == 1
  matches[0]
}

fn witnessed(house: Int, answers: [Bool]) -> Testimony {
  var life = Life(house), notes = List<Note>(), owners = Map<Text, Id>()
  var christened_in = Map<Text, Int>()
  for is_waking in answers {
    year = life.approaching()?.year else break
    if is_waking { life.wake() } else { life.sleep() }
    for i, sighting in life.memory.sightings {
      called = nickname(life.memory, sighting.figure)
      if i == notes.size {
        who = whose_face(life.family, sighting.look)
        notes.push(Note { year, who, called })
        if not owners.has(called) {
          owners[called] = who
          christened_in[called] = year
        }
      } else if notes[i].called != called {
        // Only a mistake is ever corrected.
        expect owners[notes[i].called] != notes[i].who
        notes[i].changes.push("I took {called} for {notes[i].called}, until {year}.")
        notes[i].called = called
      }
    }
  }

  Testimony { life, notes, owners, christened_in }
}

// The mother and the father, from the scene of the birth.
fn parents(family: Family, id: Id) -> List<Id> {
  birth = family.chronicle.first_where(it => it.event == :birth and it.cast[1] == id) else return []
  [birth.cast[0], birth.cast[2]]
}

fn are_siblings(family: Family, a: Id, b: Id) -> Bool {
  a != b and parents(family, a) != [] and parents(family, a) == parents(family, b)
}

// What `other` is to `id`, as in "her mother, ", or nothing if there's no short word for it.
fn kinship(family: Family, id: Id, other: Id) -> Text {
  elders = parents(family, id)
  (hers, his) = if elders.has(other) {
    ("mother", "father")
  } else if are_siblings(family, id, other) {
    ("sister", "brother")
  } else if elders.any(elder => parents(family, elder).has(other)) {
    ("grandmother", "grandfather")
  } else if elders.any(elder => are_siblings(family, elder, other)) {
    ("aunt", "uncle")
  } else {
    return ""
  }

  whose = if family.people[id].sex == :female { "her" } else { "his" }
  "{whose} {if family.people[other].sex == :female { hers } else { his }}, "
}

fn audit_mistakes(it: Testimony) {
  family = it.life.family
  for passage in passages(it.life) {
    notes = it.notes.filter(note => passage.from <= note.year <= passage.to)
    var mistakes = List<Text>()
    for note in notes.filter(note => it.owners[note.called] != note.who) {
      owner = it.owners[note.called]
      supposed = kinship(family, note.who, owner) + family.people[owner].name
      mistakes.push(
        "This “{note.called}” was {family.people[note.who].name}, mistaken for {supposed}."
      )
    }

    expect passage.mistakes == mistakes
    expect passage.afterthoughts == notes.flat_map(note => note.changes)
    expect passage.is_waking == not notes.is_empty()
    if passage.is_waking {
      names = notes.map(note => note.called)
      expect passage.memoir == script_naming(family, family.entry(passage.from), names).memoir
    }
  }

  // These are the figures at the top of the ending.
  guesses = verdict.guesses(it.life)
  expect guesses.map(guess => (guess.truth, guess.taken_for, guess.is_right()))
    == it.notes.map(note => (note.who, it.owners[note.called], note.who == it.owners[note.called]))
  expect verdict.people_seen(guesses).size == Set.of(it.notes.map(note => note.who)).size
}

fn years_known(notes: [Note], name: Str) -> Int {
  years = notes.filter(note => note.called == name).map(note => note.year)
  (years.max() else 0) - (years.min() else 0)
}

fn audit_last_words(it: Testimony) {
  (memoir, truth) = last_words(it.life)
  people = it.life.family.people
  longest = it.owners.keys().map(name => years_known(it.notes, name)).max() else {
    expect truth == "{people.size} people lived in the house, and the moss saw none of them."
    return
  }

  name = it.owners.keys().filter(name => years_known(it.notes, name) == longest)[0]
  expect memoir.starts_with("I knew {it.owners.size} p")
  expect memoir.contains(match (it.owners.size, longest) {
    (1, 0) => "person, {name}, and only for a moment"
    (1, _) => "person, {name}, for {longest} year"
    (_, 0) => "{name} among them"
    else => "{name} I knew the longest, for {longest} year"
  })

  var behind = List<Text>()
  for note in it.notes.filter(note => note.called == name) {
    if not behind.has(people[note.who].name) { behind.push(people[note.who].name) }
  }

  seen = Set.of(it.notes.map(note => note.who)).size
  who = if behind.size == 1 {
    "{behind[0]}, every time"
  } else {
    "{behind.size} of them: {listed(behind)}"
  }

  expect truth
    == "{people.size} people lived in the house, and the moss saw {seen}. {name} was {who}."
}

fn audit_who_was_who(it: Testimony) {
  family = it.life.family
  rows = generations(it.life)
  expect rows.flat_map(row => row.map(member => member.id)).sorted() == family.everyone()
  for depth, row in rows {
    for member in row {
      person = family.people[member.id]
      var names = List<Text>()
      for note in it.notes.filter(note => note.who == member.id) {
        if not names.has(note.called) { names.push(note.called) }
      }

      expect member.name == person.name and whose_face(family, member.look) == member.id
      expect member.known_as == if names.is_empty() { none } else { some(listed(names)) }
      death = family.chronicle.first_where(entry => entry.event == :death(member.id))
      expect member.dates
        == (death.map(entry => "{person.born}–{entry.year}") else "born {person.born}")

      // A child is a row below their mother, and everyone else is beside whom they married.
      (relative, above, word) = match (parents(family, member.id).first(), person.sex) {
        (some(mother), :female) => (mother, 1, "daughter")
        (some(mother), :male) => (mother, 1, "son")
        (none, :female) => (1, 0, "wife")
        (none, :male) =>
          (family.chronicle.filter(entry => entry.cast.has(member.id))[0].cast[0], 0, "husband")
      }

      expect member.place == "{family.people[relative].name}'s {word}"
      expect rows[depth - above].any(other => other.id == relative)
    }
  }
}

fn audit_names(it: Testimony) {
  audit_mistakes(it)
  audit_last_words(it)
  audit_who_was_who(it)
}

test "the ending is right about who was who" (house: House, seed: u32) {
  audit_names(witnessed(house, drawn_answers(seed)))
}

test "it's right for a moss that woke only once or twice" (house: House, first: u8, second: u8) {
  audit_names(
    witnessed(house, List.filled_by(most_splashes, i => i == first % 35 or i == second % 35))
  )
}

test "it's right in 500 houses, which between them have every kind of mistake" {
  var kinds = Set<Text>(), changes = 0
  for house in 1..=500 {
    it = witnessed(house, drawn_answers(house))
    audit_names(it)
    for note in it.notes {
      kinds.add(kinship(it.life.family, note.who, it.owners[note.called]))
      changes += note.changes.size
    }
  }

  for word in [
    "mother", "father", "sister", "brother", "grandmother", "grandfather", "aunt", "uncle",
  ] {
    expect kinds.any(kind => kind.ends_with(" {word}, "))
  }

  expect changes >= 100
}

fn told(life: Life, year: Int) -> Text {
  true_script(life.family, life.family.entry(year)).chronicle
}

// What the chronicle would say of this year, had its splash been answered the other way.
fn told_otherwise(life: Life, answers: [Bool], year: Int) -> Text {
  nth = life.family.chronicle.count(entry => entry.has_splash and entry.year < year)
  told(replay(life.house, answers[..nth] + [not answers[nth]]), year)
}

// Returns each kind of remark that the chronicle made, by its first words.
fn audit_influence(house: Int, answers: [Bool]) -> List<Text> {
  life = replay(house, answers)
  last_chance = life.wakings.get(11) else 2025
  var remarks = List<Text>(), changed = 0
  for record in passages(life).flat_map(passage => passage.records) {
    entry = life.family.entry(record.year)
    expect record.text == told(life, record.year)
    is_offered = entry.has_splash and entry.year <= last_chance
    otherwise = if is_offered { told_otherwise(life, answers, entry.year) } else { record.text }
    (did_wake, did_matter) = (life.wakings.has(entry.year), otherwise != record.text)

    // With no waking left there's no other answer to try, so the chronicle is taken at its word.
    is_missed = if is_offered { did_matter and not did_wake } else { entry.mind() == :torn }
    cough = life.family.chronicle.first_where(
      it => it.answer_to(:cough) == false and entry.event == :death(it.cast[0])
    )
    expected: Text? = if did_wake and did_matter {
      "The moss did that. Had it slept: “{otherwise}”"
    } else if is_missed {
      "A glimpse of green would have changed this."
    } else if did_wake and entry.event is :crossroads(_) {
      "It would have gone the same way had the moss slept through this one splash."
    } else {
      cough.map(it => "It had begun with that cough, in {it.year}.")
    }

    expect record.influence == expected and record.is_swayed == (did_wake and did_matter)
    if record.is_swayed { changed += 1 }
    if expected is some(remark) { remarks.push(remark.first_bytes(8)) }
  }

  expect verdict.minds_changed(life) == changed

  // verdict.tests checks who these are.
  owed = verdict.owed_to_the_moss(life).map(person => person.name)
  expect legacy(life)
    == if owed.is_empty() {
      none
    } else {
      some("If the moss had never woken, {listed(owed)} would never have been born.")
    }

  remarks
}

test "the ending is right about what the moss changed" (house: House, seed: u32) {
  _ = audit_influence(house, drawn_answers(seed))
}

test "it's right in 100 houses, which between them have every kind of remark" {
  var remarks = Set<Text>()
  for house in 1..=100 {
    for remark in audit_influence(house, drawn_answers(house)) { remarks.add(remark) }
  }

  expect remarks == Set.of(["The moss", "A glimps", "It would", "It had b"])
}

// The owner has settled that "Had it slept" is among these.
const words_for_one_splash: List<Text> = ["Had it slept", "A glimpse of green", "this one splash"]

// A player takes a remark at its word. Unless it speaks of one splash, they try it by never waking.
test "whatever a remark says would have happened is found by playing as its words say" {
  for house in 1..=200 {
    answers = drawn_answers(house)
    (life, asleep) = (replay(house, answers), never_woken(house))
    for record in passages(life).flat_map(passage => passage.records) {
      remark = record.influence else continue

      // After the twelfth waking there's no other answer to try.
      is_too_late = record.year > (life.wakings.get(11) else 2025)
      if is_too_late or remark.starts_with("It had begun") { continue }
      is_the_same = if words_for_one_splash.any(words => remark.contains(words)) {
        told_otherwise(life, answers, record.year) == record.text
      } else {
        asleep.family.entry(record.year).event != :quiet
          and told(asleep, record.year) == record.text
      }

      expect is_the_same == remark.contains("the same way")
    }
  }
}

// Sleeps through the house, and listens at each birth for a name from the ending's line. Returns
// each kind of case that came up.
fn audit_namesakes(life: Life) -> List<Text> {
  (here, there) = (life.family, never_woken(life.house).family)
  (ours, theirs) = (lineages(here), lineages(there))
  var sentences = List<Text>(), kinds = List<Text>()
  for owed in verdict.owed_to_the_moss(life) {
    for entry in there.chronicle.filter(
      it => it.newcomers.any(person => person.name == owed.name)
    ) {
      if entry.event != :birth {
        kinds.push("married in")
        continue
      }

      var called = List<Text>(), are_others = List<Bool>()
      for parent in [entry.cast[0], entry.cast[2]] {
        name = there.people[parent].name
        bearers = here.everyone().filter(id => here.people[id].name == name)
        is_other = bearers.any(id => ours[id] != theirs[parent])
        called.push(if is_other { "another {name}" } else { name })
        are_others.push(is_other)
        if is_other and ours.has(theirs[parent]) {
          kinds.push("a parent who has another name here")
        }
      }

      sentences.push(
        "Another {owed.name} would have been born in {entry.year}, to {called.join(" and ")}."
      )
      kinds.push(match (are_others[0], are_others[1]) {
        (true, true) => "two other parents"
        (true, false) => "another mother"
        (false, true) => "another father"
        (false, false) => "no other parent"
      })

      // Whoever is called another really is, even if only by their face.
      birth = here.entry(owed.born)
      expect ours[birth.cast[1]] != theirs[entry.cast[1]]
      if birth.year == entry.year
          and [0, 2].all(i => ours[birth.cast[i]] == theirs[entry.cast[i]]) {
        kinds.push("the same year and parents")
      }
    }
  }

  expect namesake_sentences(life) == sentences
  kinds
}

test "the ending tells of just the namesakes that a sleeping player finds" (
  house: House,
  seed: u32,
) {
  _ = audit_namesakes(replay(house, drawn_answers(seed)))
}

test "it's right in 500 houses, which between them have every kind of namesake" {
  var kinds = Set<Text>()
  for house in 1..=500 {
    for kind in audit_namesakes(replay(house, drawn_answers(house))) { kinds.add(kind) }
  }

  expect kinds == Set.of([
    "no other parent", "another mother", "another father", "two other parents", "married in",
    "the same year and parents", "a parent who has another name here",
  ])
}

// A hunch for about half of the faces after the first waking, each as likely to be right as not.
fn drawn_hunches(notes: [Note], seed: Int) -> Hunches {
  var dice = random.new(seed), hunches = Hunches()
  for face, note in notes {
    earlier = List.filled_by(notes.size, i => i).filter(i => notes[i].year < note.year)
    if earlier.is_empty() or dice.chance(0.5) { continue }
    pick = match dice.below(4) {
      0 => none
      1 => dice.choice(earlier)
      else => dice.choice(earlier.filter(i => notes[i].who == note.who))
    }

    hunches[face] = pick.map(other => Hunch.same_as(other)) else Hunch.someone_new
  }

  hunches
}

// The line for one hunch, given the faces that this person has had in earlier wakings.
fn hunch_remark(it: Testimony, note: Note, past: [Note], hunch: Hunch) -> Remark {
  people = it.life.family.people
  name = people[note.who].name
  if hunch is :same_as(other) {
    chosen = it.notes[other]
    if past.has(chosen) {
      return Remark {
        outcome: :right,
        text: "You were right: you had seen {name} in {chosen.year}.",
      }
    }

    return Remark {
      outcome: :wrong,
      text: "You took {name} for {people[chosen.who].name}, whom you saw in {chosen.year}.",
    }
  }

  first = past.first()
    else return Remark { outcome: :right, text: "You were right: {name} was someone new." }
  whom = if people[note.who].sex == :male { "him" } else { "her" }
  Remark {
    outcome: :wrong,
    text: "You took {name} for someone new, but first saw {whom} in {first.year}.",
  }
}

// Returns each kind of case that came up.
fn audit_score(it: Testimony, hunches: Hunches) -> List<Text> {
  var player = 0, moss = 0, kinds = List<Text>()
  for year in 1946..=2025 {
    var twice = List<Remark>(), judged = List<Remark>()
    for face, note in it.notes {
      if note.year != year { continue }
      past = it.notes.filter(other => other.year < year and other.who == note.who)

      is_christening = it.christened_in[note.called] == year
      is_twice = is_christening and past.any(other => other.called != note.called)
      if is_twice {
        name = it.life.family.people[note.who].name
        twice.push(Remark {
          outcome: :met_twice,
          text: "This “{note.called}” was {name}, first seen in {past[0].year}.",
        })
      }

      if is_christening and not past.is_empty() {
        kinds.push(if is_twice { "met twice" } else { "put right" })
      }

      var is_placed = not is_twice and it.owners[note.called] == note.who
      if is_placed { moss += 1 }
      if hunches.get(face) is some(hunch) {
        remark = hunch_remark(it, note, past, hunch)
        is_placed = remark.outcome == :right
        kinds.push("{remark.outcome.name} {if hunch == :someone_new { "new" } else { "old" }}")
        judged.push(remark)
      }

      if is_placed { player += 1 }
    }

    expect scoring.remarks(it.life, hunches, year)
      == if hunches.is_empty() { [] } else { twice + judged }
  }

  expect scoring.final_score(it.life, hunches).map(score => (score.faces, score.player, score.moss))
    == if hunches.is_empty() { none } else { some((it.notes.size, player, moss)) }
  kinds
}

test "the ending is right about the score, and has none without a hunch" (house: House, seed: u32) {
  it = witnessed(house, drawn_answers(seed))
  for hunches in [drawn_hunches(it.notes, seed), Hunches()] { _ = audit_score(it, hunches) }
}

test "it's right in 300 houses, which between them have every kind of hunch" {
  var kinds = Set<Text>()
  for house in 1..=300 {
    it = witnessed(house, drawn_answers(house))
    for kind in audit_score(it, drawn_hunches(it.notes, house)) { kinds.add(kind) }
  }

  expect kinds
    == Set.of(["met twice", "put right", "right new", "right old", "wrong new", "wrong old"])
}
