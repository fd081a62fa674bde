// How a life is played: its screens, the moves between them, and the hunches. The whole life can be
// worked out again from a Progress.
import json { Json }
import ./event { Entry }
import ./hunches { Face, Hunch, Hunches, is_offered, is_seen_in, is_taken }
import ./life { Life, faces_keep_their_years, replay }

pub type House = Int where 1 <= it <= 9999, "Choose a number from 1 to 9999."

pub type Step = feeling | watching | musing | reading

pub data Progress {
  house: House,
  answers: List<Bool> = [],
  step: Step = :feeling,
  hunches: Hunches = Map(),
}

Progress is Json
Step is Json

// What the player is looking at.
pub type Screen = title | omen(Entry) | scene(Entry) | musing(Entry) | last_sleep | memoir

pub type Move = wake | sleep | go_on

pub fn screen_for(step: Step, life: Life) -> Screen {
  // The truth is kept back until there's nothing left to choose.
  claim if result == :memoir { life.approaching() is none }

  // Only the latest waking is ever on show.
  claim if result is :scene(entry) | :musing(entry) {
    life.wakings.last() == entry.year and life.family.chronicle.has(entry)
  }

  // Whenever no waking is on show, the next splash is offered, or else the ending.
  spec is_awake = step is :watching | :musing and not life.wakings.is_empty()
  claim (result is :scene(_) | :musing(_)) == is_awake
  claim if not is_awake {
    match life.approaching() {
      some(entry) => result == :omen(entry)
      none => result == if step == :reading { :memoir } else { :last_sleep }
    }
  }

  if life.wakings.last() is some(year) {
    if step == :watching { return :scene(life.family.entry(year)) }
    if step == :musing { return :musing(life.family.entry(year)) }
  }

  if life.approaching() is some(entry) { return :omen(entry) }
  if step == :reading { :memoir } else { :last_sleep }
}

// A move that doesn't belong on this screen does nothing.
pub fn Progress.make(edit self, move: Move, screen: Screen) {
  claim identical(@hunches, old @hunches)

  // No move takes back an answer.
  claim @house == old @house
  claim if screen is :omen(_) and move != :go_on {
    @answers == old @answers + [move == :wake]
  } else {
    @answers == old @answers
  }

  // A waking is always shown, and a sleep never is.
  claim if screen is :omen(_) and move != :go_on {
    @step == if move == :wake { :watching } else { :feeling }
  }

  // Going on leads from a scene to the moss's thoughts, from those to whatever is next, and from
  // the last sleep to the memoir. So the player is never stuck, and is shown nothing twice.
  claim if move == :go_on {
    @step == match screen {
      :scene(_) => Step.musing
      :musing(_) => Step.feeling
      :last_sleep => Step.reading
      else => old @step
    }
  }

  claim if move != :go_on and screen is not :omen(_) { @step == old @step }

  match (screen, move) {
    (:omen(_), :wake) => {
      @answers.push(true)
      @step = :watching
    }
    (:omen(_), :sleep) => {
      @answers.push(false)
      @step = :feeling
    }
    (:scene(_), :go_on) => @step = :musing
    (:musing(_), :go_on) => @step = :feeling
    (:last_sleep, :go_on) => @step = :reading
    else => {}
  }
}

// None withdraws the hunch. One that can't be made on this screen does nothing.
pub fn Progress.set_hunch(edit self, face: Face, hunch: Hunch?) {
  // The family and the moss are replayed from the house and the answers, so neither can change.
  claim @house == old @house and @answers == old @answers and @step == old @step
  claim every other: Face {
    other == face or @hunches.get(other) == (old @hunches).get(other)
  }

  // A hunch is taken just when its face is in "Who were they?", and it's an answer that's on offer.
  spec lived = replay(old @house, old @answers)
  spec is_allowed = old @step == :musing
    and is_in_last_waking(lived, face)
    and (hunch is not some(it)
      or (is_offered(lived.memory, face, it)
        and not is_taken(lived.memory, old @hunches, face, it)))
  claim @hunches.get(face) == if is_allowed { hunch } else { (old @hunches).get(face) }

  claim if nobody_is_in_a_room_twice(lived, old @hunches) {
    nobody_is_in_a_room_twice(lived, @hunches)
  }

  if @step != :musing { return }
  life = replay(@house, @answers)
  year = life.wakings.last() else return
  if not is_seen_in(life.memory, face, year) { return }
  match hunch {
    none => _ = @hunches.swap_remove(face)
    some(chosen) => if is_offered(life.memory, face, chosen)
        and not is_taken(life.memory, @hunches, face, chosen) {
      @hunches[face] = chosen
    }
  }
}

// Once the player has gone on from a waking, its hunches are fixed for the rest of that life. Going
// on leaves its faces behind, and after that no move or hunch brings one back, or changes its
// hunch.
pub proof fn going_on_fixes_the_hunches(progress: Progress, face: Face) {
  require progress.step == :musing
  claim if after_move(progress, :go_on) returns after {
    if is_in_last_waking(replay(progress.house, progress.answers), face) {
      stays_fixed(progress, after, face)
    }
  }
}

pub proof fn no_move_unfixes_one(progress: Progress, face: Face, move: Move) {
  claim if after_move(progress, move) returns after {
    if replay(after.house, after.answers) returns _ {
      if is_left_behind(progress, face) { stays_fixed(progress, after, face) }
    }
  }

  if after_move(progress, move) returns after {
    if after.answers != progress.answers {
      faces_keep_their_years(progress.house, progress.answers, after.answers, move == :wake)
    }
  }
}

pub proof fn no_hunch_unfixes_one(progress: Progress, face: Face, other: Face, hunch: Hunch?) {
  claim if with_hunch(progress, other, hunch) returns after {
    if is_left_behind(progress, face) { stays_fixed(progress, after, face) }
  }
}

// The rest of this file is only for the claims.

spec fn is_in_last_waking(life: Life, face: Face) -> Bool {
  0 <= face < life.memory.sightings.size and life.wakings.last() == life.memory.sightings[face].year
}

// The face has been seen, and its waking is no longer on show.
spec fn is_left_behind(progress: Progress, face: Face) -> Bool {
  life = replay(progress.house, progress.answers)
  0 <= face < life.memory.sightings.size
    and not (progress.step is :watching | :musing and is_in_last_waking(life, face))
}

spec fn stays_fixed(before: Progress, after: Progress, face: Face) -> Bool {
  is_left_behind(after, face) and after.hunches.get(face) == before.hunches.get(face)
}

spec fn nobody_is_in_a_room_twice(life: Life, hunches: Hunches) -> Bool {
  every i, a in life.memory.sightings {
    every j, b in life.memory.sightings {
      i == j
        or a.year != b.year
        or hunches.get(i) is not some(:same_as(_))
        or hunches.get(i) != hunches.get(j)
    }
  }
}

// A claim can't call code that edits, so these call it on a copy.
fn after_move(progress: Progress, move: Move) -> Progress {
  var after = copy progress
  after.make(move, screen_for(progress.step, replay(progress.house, progress.answers)))
  after
}

pub fn with_hunch(progress: Progress, face: Face, hunch: Hunch?) -> Progress {
  var after = copy progress
  after.set_hunch(face, hunch)
  after
}
