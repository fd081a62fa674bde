import ./samples { progress_in }

test "an older version's life is taken over once, and never in place of another" (count: u8) {
  older = Save { progress: progress_in(7, [1946, 1962, 1969, 2004], :musing), lives_begun: count }
  var save = Save {}
  _ = save.begin(9)
  take_over(edit save, older)
  expect save.progress?.house == 9 and not has_taken_over(save, older)
  save.leave(copy save)
  take_over(edit save, older)
  expect save.progress == older.progress
  save.leave(copy save)
  take_over(edit save, older)
  expect save.progress is none

  // The older version has begun another life since, in a tab that was still open.
  take_over(edit save, Save { ..older, lives_begun: older.lives_begun + 1 })
  expect save.progress == older.progress
}
