// The page's state: the game in hand, and the short pauses in which time is seen to pass.
import router
import storage
import ./rules/family { first_year, last_year }
import ./rules/hunches { Face, Hunch, Hunches, possible }
import ./rules/life { Life, replay }
import ./rules/link { Invitation, invitation_in, without_invitation }
import ./rules/memory { Memory }
import ./rules/progress { House, Move, Progress, Screen, screen_for }
import ./rules/save { Save }
import ./rules/takeover { has_taken_over, take_over }

// This is long enough that a double click can't answer two screens.
const shortest_pause = 700ms
const slowest_year = 350ms
const longest_drift = 4s

// Each answer is saved as it's given, so reloading the page doesn't turn back time. Nor does
// killing the browser, since :unsent is the one area that outlasts that.
live saved = storage.slot("moss", Save {}, area: :unsent, on.outside_change: stop_drifting())

// Older versions of the game saved here.
live older_save = storage.slot("moss", Save {}, shows_notice: false)

pub live save: Save = @saved.value
pub live invitation: Invitation? = invitation_in(router.url)

// A link opens the title screen, and any saved life waits behind it.
live progress: Progress? = if @invitation is none { @save.progress } else { none }

pub live life: Life = replay(@progress?.house else 1, @progress?.answers else [])

pub live hunches: Hunches = possible(@life.memory, @progress?.hunches else Map())

pub live screen: Screen = if @progress is some(progress) {
  screen_for(progress.step, @life)
} else {
  :title
}

// While a scene plays, the moss hasn't yet thought about who is in it.
pub live known: Memory = match @progress {
  some(progress) if @screen is :scene(_) =>
    replay(progress.house, progress.answers[..progress.answers.size - 1]).memory
  else => @life.memory
}

live true_year = match @screen {
  :title => first_year
  :omen(entry) | :scene(entry) | :musing(entry) => entry.year
  :last_sleep | :memoir => last_year
}

// While the years drift by, this is the one on show.
var drifting_year: Int? = none

pub live year = @drifting_year else @true_year
pub live is_drifting = @drifting_year is not none
pub live is_ready = not pause.running

task watch_older_save {
  restart on @older_save.value

  take_over_older_life()
}

// The older save goes only once its life is safe here.
pub fn take_over_older_life() {
  older = copy @older_save.value
  if older.progress is none { return }
  @saved.change(it => take_over(edit it, older))
  if not @saved.has_failed { erase_older_copy() }
}

fn erase_older_copy() {
  older = copy @older_save.value
  if has_taken_over(@save, older) { @older_save.change(it => it.leave(older)) }
}

// If another tab has just begun a life, that one is kept, and so is the invitation.
pub fn begin(house: House) {
  has_begun = @saved.change(it => it.begin(house))
  if has_begun { drop_invitation() }
  pause(first_year)
}

pub fn drop_invitation() {
  if @invitation is none { return }

  // A browser's address may begin with two slashes or have a backslash, and an Href may not. These
  // spellings lead to the same place.
  address = "/.{without_invitation(router.url)}".replace(`\`, "%5C")
  router.replace(Href.on_this_site(address) else panic("the page's own address is on this site"))
}

pub fn leave_the_house(meant: Save) {
  stop_drifting()
  @saved.change(it => it.leave(meant))

  // If there was no room to move the life here, it's still in the older save.
  if @save.progress is none { erase_older_copy() }
}

// Returns false if the move doesn't belong on this screen, or comes too soon after the last.
pub fn make(move: Move) -> Bool {
  if not @is_ready { return false }
  (seen, before, from) = (@progress, @screen, @year)
  @saved.change(it => it.make(seen, move, before))
  if @screen == before { return false }
  pause(from)
  true
}

pub fn set_hunch(seen: Save, face: Face, hunch: Hunch?) {
  @saved.change(it => it.set_hunch(seen, face, hunch))
}

action pause(from: Int) {
  restart if running

  gap = @true_year - from
  @drifting_year = if gap > 0 { from } else { none }
  await sleep(shortest_pause)
  for year in from + 1..=from + gap {
    @drifting_year = year
    await sleep(min(slowest_year, longest_drift / gap))
  }

  @drifting_year = none
}

fn stop_drifting() {
  pause.stop()
  @drifting_year = none
}
