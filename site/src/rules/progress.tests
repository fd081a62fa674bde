import json
import random
import ./hunches { possible }
import ./samples { progress_in }

// A question that some tab has open, and which life it was asked about, counting from 1.
data Question { seen: Saved, nth_life: Int }

// There are only two houses, so that a new life often looks just like one that was left.
test "however tabs take turns, leaving erases just the life that was asked about" (seed: u32) {
  var dice = random.new(seed), saved = Saved {}, lives = 0, questions = List<Question>()
  splash = Screen.omen(Entry { year: 1946, event: :arrival })
  for _ in 0..60 {
    before = copy saved
    match dice.below(4) {
      0 => {
        _ = saved.begin(House(dice.between(1, 2)))
        if before.progress is none { lives += 1 } else { expect saved == before }
      }
      1 => if edit saved.progress is some(progress) {
        progress.make(if dice.chance(0.5) { :wake } else { :sleep }, splash)
      }
      2 => if saved.progress is not none {
        questions.push(Question { seen: saved, nth_life: lives })
      }
      else => {
        if questions.is_empty() { continue }
        question = questions.remove(dice.below(questions.size))
        saved.leave(question.seen)
        expect saved.progress == if question.nth_life == lives { none } else { before.progress }
      }
    }
  }
}

test "an older version's life is taken over once, and never in place of another" (count: u8) {
  older = Saved { progress: musing_in_2004(), lives_begun: count }
  var saved = Saved {}
  _ = saved.begin(9)
  saved.take_over(older)
  expect saved.progress?.house == 9 and not saved.has_taken_over(older)
  saved.leave(copy saved)
  saved.take_over(older)
  expect saved.progress == older.progress
  saved.leave(copy saved)
  saved.take_over(older)
  expect saved.progress is none

  // The older version has begun another life since, in a tab that was still open.
  saved.take_over(Saved { ..older, lives_begun: older.lives_begun + 1 })
  expect saved.progress == older.progress
}

// In 2004, faces 0 to 3 are old ones, and 4 to 6 are in the room.
fn musing_in_2004() -> Progress { progress_in(7, [1946, 1962, 1969, 2004], :musing) }

test "a face has one hunch, which can be changed or withdrawn" {
  var progress = musing_in_2004()
  progress.set_hunch(4, Hunch.same_as(3))
  progress.set_hunch(4, Hunch.someone_new)
  expect progress.hunches.size == 1 and progress.hunches.get(4) == Hunch.someone_new
  progress.set_hunch(4, none)
  expect progress == musing_in_2004()
}

test "an old face can be chosen for one face of a scene, and anyone can be new" {
  var progress = musing_in_2004()
  for face in [4, 5] { progress.set_hunch(face, Hunch.same_as(3)) }
  expect progress.hunches.keys() == [4]
  for face in [4, 5] { progress.set_hunch(face, Hunch.someone_new) }
  progress.set_hunch(6, Hunch.same_as(3))
  expect progress.hunches.keys() == [4, 5, 6]
}

test "a hunch is about a face in the room, and a face from an earlier waking" {
  var progress = musing_in_2004()
  for face in [-1, 0, 3, 7] { progress.set_hunch(face, Hunch.someone_new) }
  for other in [-1, 4, 5, 7] { progress.set_hunch(4, Hunch.same_as(other)) }
  expect progress == musing_in_2004()

  var first_waking = Progress { house: 7, answers: [true], step: :musing }
  first_waking.set_hunch(1, Hunch.someone_new)
  expect first_waking.hunches.is_empty()
}

test "a save from before hunches opens with none" {
  saved =
    json.decode<Saved>(`{"progress":{"house":7,"answers":[true],"step":"musing"},"lives_begun":2}`)
  expect saved.progress == Progress { house: 7, answers: [true], step: :musing }
}

// Each tab acts on a save that it saw a while ago. Every life is in one house and wakes for every
// splash, so that a new one looks just like one that was left.
test "however tabs take turns, a hunch changes only on the screen that it was asked on" (
  house: House,
  seed: u32,
) {
  var dice = random.new(seed), saved = Saved {}, screens = 0, tabs = List<(Saved, Int)>()
  for _ in 0..120 {
    _ = saved.begin(house)
    before = copy (saved.progress else panic("a life was just begun"))
    life = replay(house, before.answers)
    faces = life.memory.sightings
    tabs.push((saved, screens))
    (seen, nth_screen) = copy tabs[max(0, tabs.size - 1 - dice.below(3))]
    if dice.chance(0.02) {
      saved.leave(copy saved)
      screens += 1
    } else if dice.chance(0.3) and edit saved.progress is some(progress) {
      screen = screen_for(progress.step, life)
      progress.make(if screen is :omen(_) { :wake } else { :go_on }, screen)
      if progress != before { screens += 1 }
    } else {
      (face, other) = (faces.size - 1 - dice.below(4), dice.below(4))
      hunch: Hunch? = match dice.below(4) {
        0 => none
        1 => Hunch.someone_new
        else => Hunch.same_as(other)
      }

      room = List.filled_by(faces.size, i => i).filter(i => faces[i].year == life.wakings.last())
      is_open = nth_screen == screens and before.step == :musing and life.wakings.size >= 2
      is_free = hunch is not some(:same_as(_))
        or (room.all(i => other < i) and room.all(i => i == face or before.hunches.get(i) != hunch))
      var expected = copy before
      if is_open and room.has(face) and is_free {
        if hunch is some(chosen) {
          expected.hunches[face] = chosen
        } else {
          _ = expected.hunches.swap_remove(face)
        }
      }

      saved.set_hunch(seen, face, hunch)
      expect saved.progress == expected
      expect possible(life.memory, expected.hunches) == expected.hunches
    }
  }
}
