// Moves a life out of the place where older versions of the game saved it. rules/takeover.stet says
// when one is taken over.
import storage
import ./keeping
import ./rules/save { Save }
import ./rules/takeover { has_taken_over, take_over }

live slot = storage.slot("moss", Save {}, area: :local, shows_notice: false)

task watch {
  restart on @slot.value

  take_over_its_life()
}

// The older copy goes only once its life is safely kept.
pub fn take_over_its_life() {
  older = copy @slot.value
  if older.progress is none { return }
  keeping.change(it => take_over(edit it, older))
  if not keeping.has_failed { erase_if_taken_over() }
}

// If there was no room to move a life, it's still here when the player leaves it.
pub fn erase_if_left() {
  if keeping.save.progress is none { erase_if_taken_over() }
}

fn erase_if_taken_over() {
  older = copy @slot.value
  if has_taken_over(keeping.save, older) { @slot.change(it => it.leave(older)) }
}
