// Compares what the moss believes with what was true. Only the ending uses this.
import ./family { Family }
import ./life { Life, sitters }
import ./look { Features, Sex }
import ./memory { Figure, Sighting }
import ./person { Id, Person }

// A sighting, with who it really was and who the moss's name for it belongs to.
pub data Guess { sighting: Sighting, truth: Id, taken_for: Id }

pub fn Guess.is_right(self) -> Bool { @truth == @taken_for }

pub fn guesses(life: Life) -> List<Guess> {
  truths = life.wakings.flat_map(year => sitters(life.family.entry(year)))
  sightings = life.memory.sightings
  var all = List<Guess>()
  for i, sighting in sightings {
    first = sightings.find_where(s => s.is_first and s.figure == sighting.figure)
      else panic("no first sighting")
    all.push(Guess { sighting, truth: truths[i], taken_for: truths[first] })
  }

  all
}

// The people whom the moss has rolled into one figure, in the order that it saw them.
pub fn people_behind(all: [Guess], figure: Figure) -> List<Id> {
  without_repeats(all.filter(guess => guess.sighting.figure == figure).map(guess => guess.truth))
}

pub fn figures_for(all: [Guess], id: Id) -> List<Figure> {
  without_repeats(all.filter(guess => guess.truth == id).map(guess => guess.sighting.figure))
}

pub fn people_seen(all: [Guess]) -> List<Id> { without_repeats(all.map(guess => guess.truth)) }

fn without_repeats(numbers: [Int]) -> List<Int> {
  var distinct_numbers = List<Int>()
  for number in numbers {
    if not distinct_numbers.has(number) { distinct_numbers.push(number) }
  }

  distinct_numbers
}

pub fn minds_changed(life: Life) -> Int { life.family.chronicle.count(e => e.mind() == :swayed) }

// The people who were born in this life, but not in the one where the moss never woke.
pub fn owed_to_the_moss(life: Life) -> List<Person> {
  unwatched = slept_through(life.house).family
  born_anyway = unwatched.everyone().map(id => pedigree(unwatched, id))
  family = life.family
  family.everyone()
    .filter(
      id => family.people[id].mother is not none and not born_anyway.has(pedigree(family, id))
    )
    .map(id => family.people[id])
}

// A child of the house slept through, with the name of one who would never have been born there.
pub data Namesake { child: Person, mother: Parent, father: Parent }

// A parent is another if someone else has their name in the player's family.
pub data Parent { name: Text, is_another: Bool }

// These are in the order of `owed_to_the_moss`.
pub fn namesakes(life: Life) -> List<Namesake> {
  unwatched = slept_through(life.house).family
  owed_to_the_moss(life).filter_map(owed => {
    child = try unwatched.people.first_where(person => person.name == owed.name)

    // No name comes twice in a family, so if this one married in, there's no such child.
    mother = try child.mother
    father = unwatched.spouse_of(mother) else panic("every mother is married")
    Namesake {
      child,
      mother: parent(unwatched, mother, life.family),
      father: parent(unwatched, father, life.family),
    }
  })
}

fn parent(unwatched: Family, id: Id, watched: Family) -> Parent {
  name = unwatched.people[id].name
  is_another = watched.everyone().any(
    other => watched.people[other].name == name
      and pedigree(watched, other) != pedigree(unwatched, id)
  )
  Parent { name, is_another }
}

fn slept_through(house: Int) -> Life {
  claim result.house == house and result.wakings.is_empty() and result.family.is_finished()

  var life = Life(house)
  while life.approaching() is not none { life.sleep() }
  life
}

// Any player who reaches the end without waking finds the very family that the ending speaks of.
pub proof fn every_sleeper_finds_it(played: Life) {
  require played.wakings.is_empty() and played.family.is_finished()
  claim if slept_through(played.house) returns told { identical(told.family, played.family) }
}

// What makes someone the same person in two tellings of a house: their year of birth and their
// face, and those of all their forebears. A name or an id depends on who else has been born.
fn pedigree(family: Family, id: Id) -> List<(Int, Sex, Features)> {
  person = family.people[id]
  own: List<(Int, Sex, Features)> = [(person.born, person.sex, person.features)]
  mother = person.mother else return own
  father = family.spouse_of(mother) else panic("every mother is married")
  own + pedigree(family, mother) + pedigree(family, father)
}
