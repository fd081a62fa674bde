// How a life is kept. Every tab shares one save, and another may have changed it since the player
// last looked. So a change says what the player saw, and does nothing if that has gone.
import json { Json }
import ./hunches { Face, Hunch }
import ./progress { House, Move, Progress, Screen, with_hunch }

pub data Save {
  progress: Progress? = none,
  // This tells a life from an earlier one in the same house, with the same answers.
  lives_begun: Int = 0,
  // This is the older save's `lives_begun` when a life was last taken over from it (takeover.stet).
  older_lives_begun: Int? = none,
}

Save is Json { older_lives_begun as "taken_over" }

// Returns false, and keeps the life that's there, if another tab has just begun one.
pub fn Save.begin(edit self, house: House) -> Bool {
  claim result == (old @progress is none)
  claim @progress == (old @progress else Progress { house })
  claim @lives_begun == old @lives_begun + if old @progress is none { 1 } else { 0 }
  claim @older_lives_begun == old @older_lives_begun

  if @progress is not none { return false }
  @progress = Progress { house }
  @lives_begun += 1
  true
}

// This erases only the life that the player meant to leave, even if it has been played further.
pub fn Save.leave(edit self, meant: Save) {
  spec is_that_life = old @progress is some(now)
    and meant.progress is some(then)
    and old @lives_begun == meant.lives_begun
    and now.house == then.house
    and now.answers.size >= then.answers.size
    and now.answers[..then.answers.size] == then.answers
  claim if is_that_life { @progress is none } else { @progress == old @progress }
  claim @lives_begun == old @lives_begun and @older_lives_begun == old @older_lives_begun

  if @lives_begun != meant.lives_begun { return }
  (some(current), some(seen)) = (@progress, meant.progress) else return
  if current.house == seen.house and current.answers.starts_with(seen.answers) { @progress = none }
}

// If another tab has just moved on, this move was meant for a screen that has gone.
pub fn Save.make(edit self, seen: Progress?, move: Move, screen: Screen) {
  if @progress == seen and edit @progress is some(progress) { progress.make(move, screen) }
}

// Whether this is the same screen of the same life, whatever hunches have been made on it since.
pub fn Save.is_still_at(self, seen: Save) -> Bool {
  claim result
    == (@progress is some(it)
      and seen.progress is some(was)
      and @lives_begun == seen.lives_begun
      and it == Progress { ..was, hunches: it.hunches })

  (some(now), some(then)) = (@progress, seen.progress) else return false
  @lives_begun == seen.lives_begun
    and now.house == then.house
    and now.answers == then.answers
    and now.step == then.step
}

// If another tab has moved on, or begun another life, the hunch was meant for a scene that has
// gone.
pub fn Save.set_hunch(edit self, seen: Save, face: Face, hunch: Hunch?) {
  claim @lives_begun == old @lives_begun and @older_lives_begun == old @older_lives_begun
  claim if old @progress is some(before) and (old self).is_still_at(seen) {
    @progress is some(after)
      and identical(after, with_hunch(before, face, hunch))
      and identical(after, Progress { ..before, hunches: after.hunches })
  } else {
    identical(self, old self)
  }

  if @is_still_at(seen) and edit @progress is some(progress) { progress.set_hunch(face, hunch) }
}
