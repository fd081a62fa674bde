// The life that's being played: what's on show, and what the player can do. It all follows from the
// save and the address.
import router
import ./keeping
import ./older_save
import ./pauses
import ./rules/family { first_year, last_year }
import ./rules/hunches { Face, Hunch, Hunches, possible }
import ./rules/life { Life, replay }
import ./rules/link { Invitation, invitation_in, without_invitation }
import ./rules/memory { Memory }
import ./rules/progress { House, Move, Progress, Screen, screen_for }
import ./rules/save { Save }

pub live invitation: Invitation? = invitation_in(router.url)

// A link opens the title screen, and any saved life waits behind it.
live progress: Progress? = if @invitation is none { keeping.save.progress } else { none }

pub live life: Life = replay(@progress?.house else 1, @progress?.answers else [])

pub live hunches: Hunches = possible(@life.memory, @progress?.hunches else Map())

pub live screen: Screen = if @progress is some(progress) {
  screen_for(progress.step, @life)
} else {
  :title
}

// While a scene plays, the moss hasn't yet thought about who is in it.
pub live known: Memory = match @progress {
  some(progress) if @screen is :scene(_) =>
    replay(progress.house, progress.answers[..progress.answers.size - 1]).memory
  else => @life.memory
}

live true_year = match @screen {
  :title => first_year
  :omen(entry) | :scene(entry) | :musing(entry) => entry.year
  :last_sleep | :memoir => last_year
}

pub live year = pauses.drifting_year else @true_year
pub live is_ready = not pauses.is_running

// If another tab has just begun a life, that one is kept, and so is the invitation.
pub fn begin(house: House) {
  has_begun = keeping.change(it => it.begin(house))
  if has_begun { drop_invitation() }
  pauses.start(first_year, @true_year)
}

pub fn drop_invitation() {
  if @invitation is none { return }

  // A browser's address may begin with two slashes or have a backslash, and an Href may not. These
  // spellings lead to the same place.
  address = "/.{without_invitation(router.url)}".replace(`\`, "%5C")
  router.replace(Href.on_this_site(address) else panic("the page's own address is on this site"))
}

pub fn leave_the_house(meant: Save) {
  pauses.cut_short()
  keeping.change(it => it.leave(meant))
  older_save.erase_if_left()
}

// Returns false if the move doesn't belong on this screen, or comes too soon after the last.
pub fn make(move: Move) -> Bool {
  if not @is_ready { return false }
  (seen, before, from) = (@progress, @screen, @year)
  keeping.change(it => it.make(seen, move, before))
  if @screen == before { return false }
  pauses.start(from, @true_year)
  true
}

pub fn set_hunch(seen: Save, face: Face, hunch: Hunch?) {
  keeping.change(it => it.set_hunch(seen, face, hunch))
}
