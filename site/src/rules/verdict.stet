// Compares what the moss believes with what was true. Only the ending uses this.
import ./face { Features, Sex }
import ./family { Family }
import ./life { Life, sitters }
import ./memory { Figure, Sighting }
import ./person { Id, Person }

// A sighting, with who it really was and who the moss's name for it belongs to.
pub data Guess { sighting: Sighting, truth: Id, taken_for: Id }

pub fn Guess.is_right(self) -> Bool { @truth == @taken_for }

pub fn guesses(life: Life) -> List<Guess> {
  truths = life.wakings.flat_map(year => sitters(life.family.entry(year)))
  sightings = life.memory.sightings
  var all = List<Guess>()
  for i, sighting in sightings {
    first = sightings.find_where(s => s.is_first and s.figure == sighting.figure)
      else panic("no first sighting")
    all.push(Guess { sighting, truth: truths[i], taken_for: truths[first] })
  }

  all
}

// The people whom the moss has rolled into one figure, in the order that it saw them.
pub fn people_behind(all: [Guess], figure: Figure) -> List<Id> {
  without_repeats(all.filter(guess => guess.sighting.figure == figure).map(guess => guess.truth))
}

pub fn figures_for(all: [Guess], id: Id) -> List<Figure> {
  without_repeats(all.filter(guess => guess.truth == id).map(guess => guess.sighting.figure))
}

pub fn people_seen(all: [Guess]) -> List<Id> { without_repeats(all.map(guess => guess.truth)) }

fn without_repeats(numbers: [Int]) -> List<Int> {
  var distinct_numbers = List<Int>()
  for number in numbers {
    if not distinct_numbers.has(number) { distinct_numbers.push(number) }
  }

  distinct_numbers
}

pub fn minds_changed(life: Life) -> Int { life.family.chronicle.count(e => e.mind() == :swayed) }

// The people who were born in this life, but not in the one where the moss never woke.
pub fn owed_to_the_moss(life: Life) -> List<Person> {
  var unwatched = Life(life.house)
  while unwatched.approaching() is not none { unwatched.sleep() }
  born_anyway = unwatched.family.everyone().map(id => pedigree(unwatched.family, id))
  family = life.family
  family.everyone()
    .filter(
      id => family.people[id].mother is not none and not born_anyway.has(pedigree(family, id))
    )
    .map(id => family.people[id])
}

// What makes someone the same person in two tellings of a house: their year of birth and their
// face, and those of all their forebears. A name or an id depends on who else has been born.
fn pedigree(family: Family, id: Id) -> List<(Int, Sex, Features)> {
  person = family.people[id]
  own: List<(Int, Sex, Features)> = [(person.born, person.sex, person.features)]
  mother = person.mother else return own
  father = family.spouse_of(mother) else panic("every mother is married")
  own + pedigree(family, mother) + pedigree(family, father)
}
