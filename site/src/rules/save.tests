import json
import random
import ./event { Entry }
import ./hunches { possible }
import ./life { replay }
import ./progress { screen_for }

test "a save from before hunches opens with none" {
  save =
    json.decode<Save>(`{"progress":{"house":7,"answers":[true],"step":"musing"},"lives_begun":2}`)
  expect save.progress == Progress { house: 7, answers: [true], step: :musing }
}

// A question that some tab has open, and which life it was asked about, counting from 1.
data Question { seen: Save, nth_life: Int }

// There are only two houses, so that a new life often looks just like one that was left.
test "however tabs take turns, leaving erases just the life that was asked about" (seed: u32) {
  var dice = random.new(seed), save = Save {}, lives = 0, questions = List<Question>()
  splash = Screen.omen(Entry { year: 1946, event: :arrival })
  for _ in 0..60 {
    before = copy save
    match dice.below(4) {
      0 => {
        _ = save.begin(House(dice.between(1, 2)))
        if before.progress is none { lives += 1 } else { expect save == before }
      }
      1 => if edit save.progress is some(progress) {
        progress.make(if dice.chance(0.5) { :wake } else { :sleep }, splash)
      }
      2 => if save.progress is not none { questions.push(Question { seen: save, nth_life: lives }) }
      else => {
        if questions.is_empty() { continue }
        question = questions.remove(dice.below(questions.size))
        save.leave(question.seen)
        expect save.progress == if question.nth_life == lives { none } else { before.progress }
      }
    }
  }
}

// Each tab acts on a save that it saw a while ago. Every life is in one house and wakes for every
// splash, so that a new one looks just like one that was left.
test "however tabs take turns, a hunch changes only on the screen that it was asked on" (
  house: House,
  seed: u32,
) {
  var dice = random.new(seed), save = Save {}, screens = 0, tabs = List<(Save, Int)>()
  for _ in 0..120 {
    _ = save.begin(house)
    before = copy (save.progress else panic("a life was just begun"))
    life = replay(house, before.answers)
    sightings = life.memory.sightings
    tabs.push((save, screens))
    (seen, nth_screen) = copy tabs[max(0, tabs.size - 1 - dice.below(3))]
    if dice.chance(0.02) {
      save.leave(copy save)
      screens += 1
    } else if dice.chance(0.3) and edit save.progress is some(progress) {
      screen = screen_for(progress.step, life)
      progress.make(if screen is :omen(_) { :wake } else { :go_on }, screen)
      if progress != before { screens += 1 }
    } else {
      (face, other) = (sightings.size - 1 - dice.below(4), dice.below(4))
      hunch: Hunch? = match dice.below(4) {
        0 => none
        1 => Hunch.someone_new
        else => Hunch.same_as(other)
      }

      room =
        List.filled_by(sightings.size, i => i).filter(i => sightings[i].year == life.wakings.last())
      is_open = nth_screen == screens and before.step == :musing and life.wakings.size >= 2
      is_free = hunch is not some(:same_as(_))
        or (room.all(i => other < i) and room.all(i => i == face or before.hunches.get(i) != hunch))
      var expected = copy before
      if is_open and room.has(face) and is_free {
        if hunch is some(chosen) {
          expected.hunches[face] = chosen
        } else {
          _ = expected.hunches.swap_remove(face)
        }
      }

      save.set_hunch(seen, face, hunch)
      expect save.progress == expected
      expect possible(life.memory, expected.hunches) == expected.hunches
    }
  }
}

test "a save that has taken over a life is read and written as it always was" {
  text = `{"lives_begun":1,"taken_over":3}`
  save = json.decode<Save>(text)
  expect save == Save { lives_begun: 1, older_lives_begun: 3 } and json.encode(save) == text
}
