fn stage(cue: Cue) -> Stage { Stage { cue, season: :spring, wakings: 0 } }

fn run(edit motion: Motion, cue: Cue, seconds: Int) {
  for _ in 0..seconds * 20 { motion.advance(stage(cue), 0.05) }
}

test "the moss greens only once the drop has hit it, and then it sees" {
  var motion = Motion {}
  run(edit motion, :omen(:tea, 1), 2)
  motion.advance(stage(:awake), 0.3)
  expect motion.drop?.fall?.is_hit == true and motion.wetness == 0.0
  run(edit motion, :awake, 3)
  expect motion.drop is none and motion.wetness == 1.0 and motion.sight == 1.0
}

test "a drop that's slept through misses, and shows nothing" {
  var motion = Motion {}
  run(edit motion, :omen(:tea, 1), 2)
  run(edit motion, :drifting, 1)
  expect motion.drop?.fall?.is_hit == false and motion.wetness == 0.0 and motion.sight == 0.0
}

test "at rest, an omen's drop is hanging and a scene is in full view" {
  expect at_rest(stage(:omen(:rain, 2))).drop is some(drop) and drop.fall is none and drop.age > 1.0
  expect at_rest(stage(:awake)).sight == 1.0
}
