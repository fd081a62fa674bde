import ./event { Entry }
import ./look { Look, resembles }

fn founded(edit dice: Rng) -> Family {
  var family = Family()
  couple = [outsider(family, :female, 1922, edit dice), outsider(family, :male, 1920, edit dice)]
  add(edit family, copy couple[..])
  family
}

fn add(edit family: Family, newcomers: List<Person>) {
  entry = Entry { year: family.year(), event: :quiet, newcomers }
  if not family.allows(entry) { panic("this entry isn't allowed") }
  family.record(entry)
}

test "most daughters could be taken for their mothers, and none has all her features" {
  var alike = 0
  for seed in 0..200 {
    var dice = random.new(seed)
    family = founded(edit dice)
    (mother, daughter) = (family.people[0], baby(family, 0, 1, :female, edit dice))
    expect daughter.features != mother.features and daughter.mother == 0
    if resembles(mother.look_in(1950), daughter.look_in(1975)) { alike += 1 }
  }

  expect 150 <= alike < 200
}

test "sisters have their own names and their own features" (seed: u16) {
  var dice = random.new(seed)
  var family = founded(edit dice)
  for _ in 0..3 { add(edit family, [baby(family, 0, 1, :female, edit dice)]) }
  expect Set.of(family.people.map(p => p.name)).size == 5
  expect Set.of(family.people.map(p => (p.sex, p.features))).size == 5
}
