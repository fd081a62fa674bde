// How a life is taken over from an older version of the game, which kept its save elsewhere.
import ./save { Save }

// A killed browser can put an older version's save back as it was, at this life or an earlier one.
pub fn has_taken_over(save: Save, older: Save) -> Bool {
  claim result == (save.older_lives_begun is some(count) and older.lives_begun <= count)

  older.lives_begun <= (save.older_lives_begun else return false)
}

// Carries on the older save's life, unless there's one here already.
pub fn take_over(edit save: Save, older: Save) {
  spec is_due =
    old save.progress is none and older.progress is not none and not has_taken_over(old save, older)
  claim if is_due {
    identical(save.progress, older.progress)
      and has_taken_over(save, older)
      and save.lives_begun == old save.lives_begun + 1
  } else {
    identical(save, old save)
  }

  // A life is never taken over twice, so one that was left can't return.
  claim every other: Save {
    has_taken_over(save, other) or not has_taken_over(old save, other)
  }

  // And no life counts as taken over unless it, or a later one, really was.
  claim every other: Save {
    other.lives_begun <= older.lives_begun
      or has_taken_over(save, other) == has_taken_over(old save, other)
  }

  if save.progress is not none or older.progress is none or has_taken_over(save, older) { return }
  save.progress = older.progress
  save.lives_begun += 1
  save.older_lives_begun = older.lives_begun
}
