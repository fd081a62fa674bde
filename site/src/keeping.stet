// Where a life is kept in the browser. rules/save.stet says what each change does to it.
import storage
import ./pauses
import ./rules/save { Save }

// Each change is saved as it's made, so reloading the page doesn't turn back time. Nor does killing
// the browser, since :unsent is the one area that outlasts that.
live slot = storage.slot("moss", Save {}, area: :unsent, on.outside_change: pauses.cut_short())

pub live save: Save = @slot.value

// If the last change couldn't be stored, the game goes on with it, but a reload will undo it.
pub live has_failed = @slot.has_failed

// The closure is given the newest save, which another tab may have changed.
pub fn change<R: Owned>(make_change: pure fn(edit Save) -> R) -> R { @slot.change(make_change) }
