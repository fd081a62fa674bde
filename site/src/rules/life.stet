// One playing of the game: the family, the moss, and the two things that the player can do.
import ./event { Entry }
import ./family { Family }
import ./fate { next_entry }
import ./look { Look }
import ./memory { Memory }
import ./person { Id }

pub const most_wakings = 12

pub type Life {
  pub readonly house: Int,
  // The family has always lived right up to the next splash.
  pub readonly family: Family,
  pub readonly wakings: List<Int>,
  pub readonly memory: Memory,
}
  claim @wakings.size <= 12
  // Each waking is later than the one before.
  claim every i in 1..@wakings.size { @wakings[i - 1] < @wakings[i] }
  claim every year in @wakings { year < @family.year() }
  // The family is never left waiting for a moss that can't wake.
  claim @wakings.size < 12 or @family.chronicle.size == 80
  // And while the moss can wake, what it's waiting for is a splash.
  claim @family.chronicle.size == 80 or next_entry(@house, @family).has_splash
  // The moss sees nothing, and sways nobody, while it's asleep.
  claim every sighting in @memory.sightings { @wakings.has(sighting.year) }
  claim every entry in @family.chronicle { entry.mind() != :swayed or @wakings.has(entry.year) }
  // Until someone is swayed, the family is just the one that would have lived there unwatched.
  claim is_swayed_or_unwatched(@house, @family)
  // It remembers the look of everyone who was in the room when it woke.
  claim every entry in @family.chronicle {
    every id in entry.cast {
      if @wakings.has(entry.year) {
        look = @family.people[id].look_in(entry.year)
        any sighting in @memory.sightings { sighting.year == entry.year and sighting.look == look }
      }
    }
  }

pub fn Life.new(house: Int) -> Life {
  claim result.house == house and result.wakings.is_empty() and splash_count(result.family) == 0

  var family = Family()
  live_on(house, edit family, can_wake: true)
  Life { house, family, wakings: [], memory: Memory() }
}

// Each answer is true for waking, and false for sleeping on.
pub fn replay(house: Int, answers: [Bool]) -> Life {
  claim played_in_turn(house, answers) is some(life) and identical(result, life)

  // Until the twelfth waking, no splash goes by without an answer.
  claim result.wakings.size == 12 or splash_count(result.family) <= answers.size

  // Every answer counts, until the wakings or the years run out.
  claim if result.family.chronicle.size < 80 {
    splash_count(result.family) == answers.size and result.wakings.size == answers.count(it => it)
  }

  var life = Life(house)
  for at, is_waking in answers {
    invariant played_in_turn(house, answers[..at]) is some(so_far) and identical(life, so_far)
    invariant life.wakings.size == 12 or splash_count(life.family) <= at
    invariant if life.family.chronicle.size < 80 {
      splash_count(life.family) == at and life.wakings.size == answers[..at].count(it => it)
    }

    if is_waking { life.wake() } else { life.sleep() }
  }

  life
}

pub fn Life.wakings_left(self) -> Int { most_wakings - @wakings.size }

// What's about to happen when the next splash falls, or none if the moss has had its last.
pub fn Life.approaching(self) -> Entry? {
  claim (result is none) == (@family.chronicle.size == 80 or @wakings.size == 12)
  claim if result is some(entry) { entry.has_splash }

  if @family.is_finished() or @wakings_left() == 0 { return none }
  next_entry(@house, @family)
}

pub fn Life.wake(edit self) {
  claim carries_on(old @family, @family) and @house == old @house
  claim match (old self).approaching() {
    some(entry) => @wakings == old @wakings + [entry.year]
      and @family.chronicle.get((old @family).chronicle.size) == entry.with_green_moss()
      and (splash_count(@family) == splash_count(old @family) + 1 or @wakings.size == 12)
    none => identical(self, old self)
  }

  // The memory is the old one, having observed just the looks of that year. So all that's proved of
  // `observe` holds of a waking.
  claim if (old self).approaching() is some(entry) {
    seen = @memory.sightings[(old @memory).sightings.size..].map(s => s.look)
    are_the_looks(seen, @family, entry)
      and identical(@memory, observed(old @memory, entry.year, seen))
  }

  entry = (@approaching() else return).with_green_moss()
  @family.record(entry)
  @wakings.push(entry.year)
  looks = looks_at(@family, entry)
  @memory.observe(entry.year, looks)
  prove identical(@memory, observed(old @memory, entry.year, looks))
  live_on(@house, edit @family, can_wake: @wakings.size < most_wakings)
  prove @memory.sightings[(old @memory).sightings.size..].map(s => s.look) == looks
}

pub fn Life.sleep(edit self) {
  claim carries_on(old @family, @family) and @house == old @house
  claim @wakings == old @wakings and identical(@memory, old @memory)
  claim match (old self).approaching() {
    some(entry) => @family.chronicle.get((old @family).chronicle.size) == entry
      and splash_count(@family) == splash_count(old @family) + 1
    none => identical(self, old self)
  }

  @family.record(@approaching() else return)
  live_on(@house, edit @family, can_wake: true)
}

// Lives through the years up to the next splash, or to the end if the moss has no wakings left.
fn live_on(house: Int, edit family: Family, can_wake: Bool) {
  claim carries_on(old family, family)
  claim every i in (old family).chronicle.size..family.chronicle.size {
    family.chronicle[i].mind() != :swayed
  }

  claim if is_swayed_or_unwatched(house, old family) { is_swayed_or_unwatched(house, family) }

  // It stops at the very next splash, and at nothing else.
  claim family.chronicle.size == 80 or (can_wake and next_entry(house, family).has_splash)
  claim if can_wake { splash_count(family) == splash_count(old family) }

  while not family.is_finished() {
    entry = next_entry(house, family)
    if entry.has_splash and can_wake { return }
    family.record(entry)
  }
}

// Everyone whose face is on show. At a death, the last is a photograph on the table.
pub fn sitters(entry: Entry) -> List<Id> {
  claim result.size == entry.cast.size + if entry.event is :death(_) { 1 } else { 0 }
  claim every i, id in result {
    if i < entry.cast.size { id == entry.cast[i] } else { entry.event == :death(id) }
  }

  if entry.event is :death(id) { entry.cast + [id] } else { entry.cast }
}

fn looks_at(family: Family, entry: Entry) -> List<Look> {
  claim are_the_looks(result, family, entry)

  sitters(entry).map(id => family.people[id].look_in(entry.year))
}

// The page replays the whole life after every answer. That gives the life that it had, carried on
// by one waking or one sleep, so nothing that the player has seen is taken back.
pub proof fn one_more_answer(house: Int, answers: [Bool], longer: [Bool], is_waking: Bool) {
  require longer == answers + [is_waking]
  claim if replay(house, answers) returns before {
    if replay(house, longer) returns after {
      answered(before, is_waking) is some(next)
        and identical(after, next)
        and carries_on(before.family, after.family)
        and after.wakings.size >= before.wakings.size
        and after.wakings[..before.wakings.size] == before.wakings
    }
  }
}

// A face keeps its place in the memory and its year, and a further waking is later than them all.
pub proof fn faces_keep_their_years(house: Int, answers: [Bool], longer: [Bool], is_waking: Bool) {
  require longer == answers + [is_waking]
  claim if replay(house, answers) returns before {
    if replay(house, longer) returns after {
      after.memory.sightings.size >= before.memory.sightings.size
        and every i, seen in before.memory.sightings {
          after.memory.sightings[i].year == seen.year
            and if is_waking and before.approaching() is not none {
              after.wakings.last() != seen.year
            }
        }
    }
  }

  one_more_answer(house, answers, longer, is_waking)
}

// The rest of this file is only for the claims.

spec fn splash_count(family: Family) -> Int { family.chronicle.count(entry => entry.has_splash) }

// Nothing that has happened is undone, and nobody's name, birth or features are changed.
spec fn carries_on(before: Family, after: Family) -> Bool {
  after.chronicle.size >= before.chronicle.size
    and after.people.size >= before.people.size
    and (every i, entry in before.chronicle { after.chronicle[i] == entry })
    and (every id, person in before.people { after.people[id] == person })
}

spec fn are_the_looks(looks: [Look], family: Family, entry: Entry) -> Bool {
  looks.size == sitters(entry).size and every i, id in sitters(entry) {
    0 <= id < family.people.size and looks[i] == family.people[id].look_in(entry.year)
  }
}

spec fn played_in_turn(house: Int, answers: [Bool]) -> Life? {
  last = answers.last() else return begun(house)
  answered(try played_in_turn(house, answers[..answers.size - 1]), last)
}

spec fn is_swayed_or_unwatched(house: Int, family: Family) -> Bool {
  (any entry in family.chronicle { entry.mind() == :swayed })
    or (unwatched(house, family.chronicle.size) is some(plain) and identical(family, plain))
}

// The family after this many years in a house with no moss.
spec fn unwatched(house: Int, years: Int) -> Family? {
  if years <= 0 { return nobody_yet() }
  a_year_on(house, try unwatched(house, years - 1))
}

// A claim can't call code that edits, so these call it on a copy. A recursive spec can't suppose
// that code returns, so those that one calls give an optional, which to a proof is none if it
// doesn't.
fn observed(memory: Memory, year: Int, looks: [Look]) -> Memory {
  proved require every sighting in memory.sightings { sighting.year < year }

  var after = copy memory
  after.observe(year, looks)
  after
}

fn begun(house: Int) -> Life? { Life(house) }

fn answered(life: Life, is_waking: Bool) -> Life? {
  var after = copy life
  if is_waking { after.wake() } else { after.sleep() }
  after
}

fn nobody_yet() -> Family? { Family() }

fn a_year_on(house: Int, family: Family) -> Family? {
  if family.is_finished() { return none }
  var after = copy family
  after.record(next_entry(house, family))
  after
}
