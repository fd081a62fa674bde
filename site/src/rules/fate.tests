// Lives out whole houses, and audits each chronicle as a registrar would, without asking the
// family's own methods who is where.
import crc

// Bit n of `greens` says whether the moss is green at the nth decision.
fn lived(house: Int, greens: u16) -> Family {
  var family = Family(), decisions = 0
  while not family.is_finished() {
    var entry = next_entry(house, family)
    if entry.mind() is not none {
      if (greens >> (decisions % 16)) & 1 == 1 { entry = entry.with_green_moss() }
      decisions += 1
    }

    family.record(entry)
  }

  family
}

fn audit_comings_and_goings(family: Family) {
  var home = Set<Id>(), dead = Set<Id>(), count = 0
  for entry in family.chronicle {
    for _ in entry.newcomers {
      home.add(count)
      count += 1
    }

    if entry.event == :homecoming { expect home.add(entry.cast[0]) }
    for i, id in entry.cast {
      expect not dead.has(id)
      expect home.has(id) != (i == 0 and entry.event is :visit(_))
    }

    expect Set.of(entry.cast).size == entry.cast.size <= casting.largest_cast
    has_left = entry.event is :parting | :quarrel
      or entry.answer_to(:scholarship) == true
      or entry.answer_to(:voyage) == false
    if has_left { home.swap_remove(entry.cast[0]) }
    if entry.event is :death(id) {
      expect dead.add(id)
      home.swap_remove(id)
    }

    expect home.any(id => entry.year - family.people[id].born >= 18)
  }
}

// A year holds one event, so a death may have to wait its turn. But it never comes early.
fn audit_death(family: Family, id: Id) {
  person = family.people[id]
  ignored = family.chronicle.first_where(it => it.answer_to(:cough) == false and it.cast == [id])
  due = if ignored is some(cough) { cough.year + 3 } else { person.born + person.lifespan }
  died = family.year_of(:death(id))
  if died is some(year) { expect due <= year <= due + 3 }
  for entry in family.chronicle.filter(it => due <= it.year < (died else 9999)) {
    expect entry.event is :death(_) | :last_day(_)
      or entry.answer_to(:house) is not none
      or (entry.event == :homecoming and entry.cast.has(id))
  }
}

fn audit_ages(family: Family) {
  for id, person in family.people {
    if person.mother is some(mother) { expect 20 <= person.born - family.people[mother].born <= 42 }
    audit_death(family, id)
  }

  for entry in family.chronicle {
    if entry.cast.first() is some(lead) { expect entry.year - family.people[lead].born >= 18 }
  }
}

fn audit_splashes(family: Family) {
  for i in 0..78 {
    expect family.chronicle[i..i + 3].any(entry => entry.has_splash)
  }

  expect family.chronicle.all(entry => not entry.has_splash or not entry.cast.is_empty())
}

// A year holds one event, so a homecoming may wait behind these, and behind nothing else.
fn is_pressing(entry: Entry) -> Bool {
  entry.event is :death(_) | :wedding | :birth | :last_day(_) or entry.answer_to(:house) is not none
}

fn audit_letter(family: Family) {
  homecomings = family.chronicle.filter(entry => entry.event == :homecoming)
  posted = family.chronicle.first_where(entry => entry.answer_to(:letter) == true) else {
    expect homecomings == []
    return
  }

  quarrel = family.chronicle.first_where(entry => entry.event == :quarrel)
  due = family.chronicle.first_where(entry => entry.year > posted.year and not is_pressing(entry))
  expect quarrel?.cast.get(1) == posted.cast[0]
  expect homecomings.first() == due and homecomings.size <= 1
  for homecoming in homecomings { expect homecoming.cast == quarrel?.cast }
}

fn audit_chronicle(family: Family) {
  expect family.chronicle.size == 80
  expect family.entry(1946).event == :arrival and family.entry(2025).event is :last_day(_)
  expect family.line().size >= 3
  expect Set.of(family.people.map(person => person.name)).size == family.people.size
  audit_comings_and_goings(family)
  audit_ages(family)
  audit_splashes(family)
}

fn audit_consequences(family: Family) {
  for entry in family.chronicle {
    if entry.year > 2017 { break }
    soon = family.chronicle.filter(later => entry.year < later.year <= entry.year + 4)
    if entry.answer_to(:proposal) is some(is_yes) {
      expect soon.any(later => later.event == :wedding) == is_yes
    }

    if entry.event == :wedding and family.people[entry.cast[0]].mother is some(mother) {
      expect entry.cast.has(mother) == ((family.year_of(:death(mother)) else 9999) > entry.year)
    }

    if entry.answer_to(:cough) is some(saw_doctor) {
      died = family.year_of(:death(entry.cast[0])) else 9999
      expect (died > entry.year + 6) == saw_doctor
    }
  }

  is_kept = family.decisions(:house).map(entry => entry.answer_to(:house)) == [true]
  expect family.entry(2025).event == :last_day(not is_kept)
  audit_letter(family)
}

test "every house's chronicle hangs together, however it's nudged" (house: u16, greens: u16) {
  audit_chronicle(lived(house, greens))
}

test "decisions have their consequences" (house: u16, greens: u16) {
  audit_consequences(lived(house, greens))
}

// next_entry passes over a proposal that would contradict the chronicle. That keeps the chronicle
// sound, but would turn a slip in any thread into an event that quietly never happens.
test "no thread proposes something that has to be passed over" {
  for house in 1..=500 {
    var family = Family()
    for entry in lived(house, u16.wrap(house * 40503)).chronicle {
      for thread in Thread.all {
        var dice = dice_for(house, family, thread)
        proposal = propose(thread, family, edit dice) else continue
        expect family.allows(proposal)
        break
      }

      if not family.allows(entry) { panic("this year has been lived once already") }
      family.record(entry)
    }
  }
}

// Audits every chronicle that this house could have, and returns how many there are.
fn audit_every_nudging(house: Int) -> Int {
  var unfinished: List<Family> = [Family()], count = 0
  while unfinished.pop() is some(so_far) {
    var family = so_far
    while not family.is_finished() {
      entry = next_entry(house, family)
      if entry.mind() == :torn {
        var nudged = copy family
        nudged.record(entry.with_green_moss())
        unfinished.push(nudged)
      }

      family.record(entry)
    }

    audit_chronicle(family)
    audit_consequences(family)
    count += 1
  }

  count
}

// In house 2138, the sale and three other deaths can keep one death waiting until the years run
// out.
test "houses 7, 9, 13 and 2138 hang together under every set of nudges" {
  expect [7, 9, 13, 2138].map(audit_every_nudging) == [64, 16, 60, 96]
}

test "a posted letter brings a homecoming, whether or not the moss had a hand in it" {
  var minds = Set<Mind>()
  for house in 1..=300 {
    family = lived(house, 0xffff)
    audit_letter(family)
    if family.year_of(:homecoming) is none { continue }
    for letter in family.decisions(:letter) { minds.add(letter.mind() else continue) }
  }

  expect minds == Set.of([Mind.willing, :swayed])
}

test "a parent who has posted the letter lives to see their child come home" {
  family = lived(9, 0xffff)
  letter = family.entry(1981)
  expect letter.answer_to(:letter) == true
  expect family.entry(1982).event == :homecoming
  expect family.entry(1983).event == :death(letter.cast[0])
}

test "a run of late deaths doesn't crowd out the question of selling" {
  expect lived(13, 312).decisions(:house).size == 1
}

// A save is only a house number and answers. If this fails, saved games will replay as other lives,
// and a house that was handed to a friend is no longer the same. Change the sum only on purpose.
test "each house still has the family that it had" {
  var sum: u32 = 0
  for house in 1..=200 {
    family = lived(house * 49, u16.wrap(house * 40503))
    for entry in family.chronicle {
      cast = entry.cast.map(id => "{family.people[id].name} {family.people[id].born}").join(" ")
      sum = crc.crc32(sum, "{entry.year} {entry.has_splash} {entry.mind()?.name else ""} {cast}")
    }

    for person in family.people {
      it = person.features
      sum = crc.crc32(
        sum,
        "{it.skin} {it.hair.name} {it.curl.name} {it.eyes.name} {it.nose.name} {it.has_freckles}",
      )
    }
  }

  expect sum == 1122922056
}
