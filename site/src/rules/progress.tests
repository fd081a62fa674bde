import ./samples { progress_in }

// In 2004, faces 0 to 3 are old ones, and 4 to 6 are in the room.
fn musing_in_2004() -> Progress { progress_in(7, [1946, 1962, 1969, 2004], :musing) }

test "a face has one hunch, which can be changed or withdrawn" {
  var progress = musing_in_2004()
  progress.set_hunch(4, Hunch.same_as(3))
  progress.set_hunch(4, Hunch.someone_new)
  expect progress.hunches.size == 1 and progress.hunches.get(4) == Hunch.someone_new
  progress.set_hunch(4, none)
  expect progress == musing_in_2004()
}

test "an old face can be chosen for one face of a scene, and anyone can be new" {
  var progress = musing_in_2004()
  for face in [4, 5] { progress.set_hunch(face, Hunch.same_as(3)) }
  expect progress.hunches.keys() == [4]
  for face in [4, 5] { progress.set_hunch(face, Hunch.someone_new) }
  progress.set_hunch(6, Hunch.same_as(3))
  expect progress.hunches.keys() == [4, 5, 6]
}

test "a hunch is about a face in the room, and a face from an earlier waking" {
  var progress = musing_in_2004()
  for face in [-1, 0, 3, 7] { progress.set_hunch(face, Hunch.someone_new) }
  for other in [-1, 4, 5, 7] { progress.set_hunch(4, Hunch.same_as(other)) }
  expect progress == musing_in_2004()

  var first_waking = Progress { house: 7, answers: [true], step: :musing }
  first_waking.set_hunch(1, Hunch.someone_new)
  expect first_waking.hunches.is_empty()
}
