import ./event { Decision, Mind }
import ./furnishings { furnishings_in }
import ./look { Sex }
import ./samples { mother }

fn someone(name: Str, sex: Sex, born: Int, mother_id: Id? = none) -> Person {
  Person { name, sex, born, features: mother.features, lifespan: 80, mother: mother_id }
}

fn add(edit family: Family, event: Event, cast: List<Id>, newcomers: List<Person> = []) {
  entry = Entry { year: family.year(), event, cast, newcomers }
  if not family.allows(entry) { panic("this entry isn't allowed") }
  family.record(entry)
}

fn decided(matter: Matter, mind: Mind) -> Event { :crossroads(Decision { matter, mind }) }

// Edith (0) and Walter (1) have Peter (2), Ruth (3) and June (4), and it's now 1950.
fn young_family() -> Family {
  var family = Family()
  add(
    edit family,
    :arrival,
    [0, 1],
    [someone("Edith", :female, 1922), someone("Walter", :male, 1920)],
  )
  add(edit family, :birth, [0, 2], [someone("Peter", :male, 1947, mother_id: 0)])
  add(edit family, :birth, [0, 3], [someone("Ruth", :female, 1948, mother_id: 0)])
  add(edit family, :birth, [0, 4], [someone("June", :female, 1949, mother_id: 0)])
  family
}

test "the house goes to the eldest daughter" {
  family = young_family()
  expect family.line() == [0, 3]
  expect family.children_of(0) == [2, 3, 4]
  expect family.spouse_of(1) == 0 and family.spouse_of(0) == 1 and family.spouse_of(2) is none
}

test "an entry can't be out of turn, or have the dead, the unborn or a stranger in it" {
  var family = young_family()
  expect not family.allows(Entry { year: 1950, event: :death(1), cast: [1] })
  add(edit family, :death(1), [0])
  expect family.allows(Entry { year: 1951, event: :parting, cast: [2, 0] })
  expect not family.allows(Entry { year: 1950, event: :parting, cast: [2, 0] })
  expect not family.allows(Entry { year: 1951, event: :parting, cast: [2, 1] })
  expect not family.allows(Entry { year: 1951, event: :parting, cast: [2, 5] })
  unborn = someone("Later", :male, 1952)
  expect not family.allows(Entry { year: 1951, event: :birth, cast: [5], newcomers: [unborn] })
}

test "people leave and come back" {
  var family = young_family()
  add(edit family, :quarrel, [2, 1])
  add(edit family, decided(:voyage, :swayed), [3])
  add(edit family, decided(:scholarship, :swayed), [4])
  expect family.at_home() == [0, 1, 3]
  expect family.whereabouts(2) == :away(:estranged) and family.whereabouts(4) == :away(:studying)
  add(edit family, :homecoming, [2, 1])
  add(edit family, decided(:voyage, :torn), [3])
  expect family.at_home() == [0, 1, 2]
}

test "green moss sways only someone who is torn" {
  minds = Mind.all.map(
    mind => Entry { year: 1950, event: decided(:piano, mind) }.with_green_moss().mind()
  )
  expect minds == [:willing, :unwilling, :swayed, :swayed]
}

test "decisions furnish the kitchen from the next year on" {
  var family = young_family()
  add(edit family, decided(:piano, :torn), [0])
  add(edit family, decided(:stray, :willing), [0])
  add(edit family, decided(:pear, :swayed), [0])
  add(edit family, :death(1), [0])
  expect [1950, 1951].map(year => furnishings_in(family, year).has_piano) == [true, false]
  expect [1951, 1952, 1967, 1968].map(year => furnishings_in(family, year).has_cat)
    == [false, true, true, false]
  expect [1957, 1958].map(year => furnishings_in(family, year).has(:pear_tree)) == [false, true]
  expect [1953, 1954].map(year => furnishings_in(family, year).photographs) == [[], [1]]
}
