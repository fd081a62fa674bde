import random

// A question that some tab has open, and which life it was asked about, counting from 1.
data Question { seen: Saved, nth_life: Int }

// There are only two houses, so that a new life often looks just like one that was left.
test "however tabs take turns, leaving erases just the life that was asked about" (seed: u32) {
  var dice = random.new(seed), saved = Saved {}, lives = 0, questions = List<Question>()
  splash = Screen.omen(Entry { year: 1946, event: :arrival })
  for _ in 0..60 {
    before = copy saved
    match dice.below(4) {
      0 => {
        saved.begin(House(dice.between(1, 2)))
        if before.progress is none { lives += 1 } else { expect saved == before }
      }
      1 => if edit saved.progress is some(progress) {
        progress.make(if dice.chance(0.5) { :wake } else { :sleep }, splash)
      }
      2 => if saved.progress is not none {
        questions.push(Question { seen: saved, nth_life: lives })
      }
      else => {
        if questions.is_empty() { continue }
        question = questions.remove(dice.below(questions.size))
        saved.leave(question.seen)
        expect saved.progress == if question.nth_life == lives { none } else { before.progress }
      }
    }
  }
}
