// The ending: the moss's memoir, passage by passage, with the true chronicle of the same years.
import ../rules/event { Entry }
import ../rules/family { Family, first_year, last_year }
import ../rules/life { Life }
import ../rules/memory { Figure }
import ../rules/person { Id }
import ../rules/verdict { Guess, Parent }
import ./nicknames { nickname }
import ./prose { listed }
import ./telling { had_the_moss_slept, script_naming, true_script }

// A waking, or the whole of a sleep.
pub data Passage {
  key from: Int,
  to: Int,
  is_waking: Bool,
  memoir: Text,
  // These are the mistakes that the moss caught.
  afterthoughts: List<Text> = [],
  records: List<Record>,
  // These are the ones that it didn't.
  mistakes: List<Text> = [],
}

pub data Record { key year: Int, text: Text, influence: Text?, is_swayed: Bool }

pub fn passages(life: Life) -> List<Passage> {
  guesses = verdict.guesses(life)
  var all = List<Passage>(), from = first_year
  for year in life.wakings {
    if from < year { all.push(sleep(life, from, year - 1)) }
    all.push(waking(life, year, guesses.filter(guess => guess.sighting.year == year)))
    from = year + 1
  }

  if from <= last_year { all.push(sleep(life, from, last_year)) }

  // A sleep in which nothing happened isn't worth a row.
  all.filter(passage => not passage.records.is_empty())
}

fn waking(life: Life, year: Int, guesses: [Guess]) -> Passage {
  entry = life.family.entry(year)
  names = guesses.map(guess => nickname(life.memory, guess.sighting.figure))
  Passage {
    from: year,
    to: year,
    is_waking: true,
    memoir: script_naming(life.family, entry, names).memoir,
    afterthoughts: guesses.flat_map(
      guess => guess.sighting.corrections.map(
        it => "I took {nickname(life.memory, it.to)} for {nickname(life.memory, it.from)}, until {it.year}."
      )
    ),
    records: [record(life, entry)],
    mistakes: guesses.filter(guess => not guess.is_right()).map(guess => mistake(life, guess)),
  }
}

const sleeping_thoughts: List<Text> = [
  "I don't suppose that I missed much.",
  "They will have waited for me.",
  "Nothing happened, as far as I know.",
  "There was some dust.",
  "I assume that they slept too.",
]

fn sleep(life: Life, from: Int, to: Int) -> Passage {
  years = (to - from + 1).with_noun("year", "years")
  thought = sleeping_thoughts[life.wakings.count(year => year < from) % sleeping_thoughts.size]
  missed = life.family.chronicle.filter(entry => from <= entry.year <= to and entry.event != :quiet)
  Passage {
    from,
    to,
    is_waking: false,
    memoir: "I slept for {years}. {thought}",
    records: missed.map(entry => record(life, entry)),
  }
}

fn record(life: Life, entry: Entry) -> Record {
  Record {
    year: entry.year,
    text: true_script(life.family, entry).chronicle,
    influence: influence(life, entry),
    is_swayed: entry.mind() == :swayed,
  }
}

fn influence(life: Life, entry: Entry) -> Text? {
  if entry.event is :death(id) {
    cough =
      try life.family.chronicle.first_where(it => it.is_about(id) and it.answer_to(:cough) == false)
    return "It had begun with that cough, in {cough.year}."
  }

  if had_the_moss_slept(life.family, entry) is some(otherwise) {
    return "The moss did that. Had it slept: “{otherwise}”"
  }

  mind = try entry.mind()
  if mind == :torn { return "A glimpse of green would have changed this." }
  if life.wakings.has(entry.year) {
    "It would have gone the same way had the moss slept through this one splash."
  } else {
    none
  }
}

fn mistake(life: Life, guess: Guess) -> Text {
  family = life.family
  (real, supposed) = (family.people[guess.truth], family.people[guess.taken_for])
  whose = if real.sex == :female { "her" } else { "his" }
  relation = match relative(family, guess.truth, guess.taken_for) {
    some(word) => "{whose} {word}, {supposed.name}"
    none => supposed.name
  }

  "This “{nickname(life.memory, guess.sighting.figure)}” was {real.name}, mistaken for {relation}."
}

// What `other` is to `id`, if there's a short word for it.
fn relative(family: Family, id: Id, other: Id) -> Text? {
  mother = try family.people[id].mother
  grandmother = family.people[mother].mother
  others_mother = family.people[other].mother
  (hers, his) = if mother == other or family.spouse_of(other) == mother {
    ("mother", "father")
  } else if others_mother == mother {
    ("sister", "brother")
  } else if grandmother is none {
    return none
  } else if grandmother == other or family.spouse_of(other) == grandmother {
    ("grandmother", "grandfather")
  } else if others_mother == grandmother {
    ("aunt", "uncle")
  } else {
    return none
  }

  if family.people[other].sex == :female { hers } else { his }
}

// The last words of the memoir, and the chronicle's reply.
pub fn last_words(life: Life) -> (Text, Text) {
  guesses = verdict.guesses(life)
  everyone = "{life.family.people.size} people lived in the house"
  figures = List.filled_by(life.memory.figure_count, figure => figure)
  dearest = figures.min_by(figure => -years_known(life, figure))
    else return (
      "It was a quiet house. I don't believe that anybody lived there.",
      "{everyone}, and the moss saw none of them.",
    )
  name = nickname(life.memory, dearest)
  span = years_known(life, dearest)
  known = life.memory.figure_count.with_noun("person", "people")
  behind = verdict.people_behind(guesses, dearest).map(id => life.family.people[id].name)
  years = span.with_noun("year", "years")
  memoir = match (life.memory.figure_count, span) {
    (1, 0) => "I knew {known}, {name}, and only for a moment."
    (1, _) => "I knew {known}, {name}, for {years}, and would know that face anywhere."
    (_, 0) => "I knew {known}, {name} among them, and only for a moment."
    else => "I knew {known}. {name} I knew the longest, for {years}, and would know anywhere."
  }

  truth = if behind.size == 1 {
    "{name} was {behind[0]}, every time."
  } else {
    "{name} was {behind.size} of them: {listed(behind)}."
  }

  (
    "{memoir} They aren't gone. They're only dry, and someday it will rain.",
    "{everyone}, and the moss saw {verdict.people_seen(guesses).size}. {truth}",
  )
}

fn years_known(life: Life, figure: Figure) -> Int {
  sightings = life.memory.seen_as(figure)
  sightings[sightings.size - 1].year - sightings[0].year
}

// Who would never have been born if the moss had never woken.
pub fn legacy(life: Life) -> Text? {
  names = verdict.owed_to_the_moss(life).map(person => person.name)
  if names.is_empty() { return none }
  "If the moss had never woken, {listed(names)} would never have been born."
}

// A sentence for each of those whose name another child would have had.
pub fn namesake_sentences(life: Life) -> List<Text> {
  verdict.namesakes(life).map(it => {
    parents = "{parent_name(it.mother)} and {parent_name(it.father)}"
    "Another {it.child.name} would have been born in {it.child.born}, to {parents}."
  })
}

fn parent_name(parent: Parent) -> Text {
  if parent.is_another { "another {parent.name}" } else { parent.name }
}
