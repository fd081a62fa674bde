// One playing of the game: the family, the moss, and the two things that the player can do.
import ./event { Entry }
import ./face { Look }
import ./family { Family }
import ./fate { next_entry }
import ./memory { Memory }
import ./person { Id }

pub const most_wakings = 12

pub type Life {
  pub readonly house: Int,
  // The family has always lived right up to the next splash.
  pub readonly family: Family,
  pub readonly wakings: List<Int>,
  pub readonly memory: Memory,
}
  claim @wakings.size <= 12
  // Each waking is later than the one before.
  claim every i in 1..@wakings.size { @wakings[i - 1] < @wakings[i] }
  claim every year in @wakings { year < @family.year() }
  // The moss sees nothing, and sways nobody, while it's asleep.
  claim every sighting in @memory.sightings { @wakings.has(sighting.year) }
  claim every entry in @family.chronicle { entry.mind() != :swayed or @wakings.has(entry.year) }

pub fn Life.new(house: Int) -> Life {
  var life = Life { house, family: Family(), wakings: [], memory: Memory() }
  life.live_on()
  life
}

// Each answer is true for waking, and false for sleeping on.
pub fn replay(house: Int, answers: [Bool]) -> Life {
  var life = Life(house)
  for is_waking in answers {
    if is_waking { life.wake() } else { life.sleep() }
  }

  life
}

pub fn Life.wakings_left(self) -> Int { most_wakings - @wakings.size }

// What's about to happen when the next splash falls, or none if the moss has had its last.
pub fn Life.approaching(self) -> Entry? {
  claim (result is none) == (@family.is_finished() or @wakings.size == 12)

  if @family.is_finished() or @wakings_left() == 0 { return none }
  next_entry(@house, @family)
}

pub fn Life.wake(edit self) {
  claim carries_on(old @family, @family)
  claim match (old self).approaching() {
    some(entry) => @wakings == old @wakings + [entry.year]
      and @family.chronicle.get((old @family).chronicle.size) == entry.with_green_moss()
    none => identical(self, old self)
  }

  entry = (@approaching() else return).with_green_moss()
  @family.record(entry)
  @wakings.push(entry.year)
  @memory.observe(entry.year, faces_at(@family, entry))
  @live_on()
}

pub fn Life.sleep(edit self) {
  claim carries_on(old @family, @family)
  claim @wakings == old @wakings and identical(@memory, old @memory)
  claim match (old self).approaching() {
    some(entry) => @family.chronicle.get((old @family).chronicle.size) == entry
    none => identical(self, old self)
  }

  @family.record(@approaching() else return)
  @live_on()
}

// Lives through the years up to the next splash, or to the end if the moss has no wakings left.
fn Life.live_on(edit self) {
  claim carries_on(old @family, @family)
  claim identical(self, Life { ..old self, family: @family })

  while not @family.is_finished() {
    entry = next_entry(@house, @family)
    if entry.has_splash and @wakings_left() > 0 { return }
    @family.record(entry)
  }
}

// Nothing that has happened is undone, and nobody's name, birth or features are changed.
spec fn carries_on(before: Family, after: Family) -> Bool {
  after.chronicle.size >= before.chronicle.size
    and after.people.size >= before.people.size
    and (every i, entry in before.chronicle { after.chronicle[i] == entry })
    and (every id, person in before.people { after.people[id] == person })
}

// Everyone whose face is on show. At a death, the last is a photograph on the table.
pub fn sitters(entry: Entry) -> List<Id> {
  if entry.event is :death(id) { entry.cast + [id] } else { entry.cast }
}

fn faces_at(family: Family, entry: Entry) -> List<Look> {
  sitters(entry).map(id => family.people[id].look_in(entry.year))
}
