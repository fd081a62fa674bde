// The short pauses between screens, in which time is seen to pass.

// This is long enough that a double click can't answer two screens.
const shortest_pause = 700ms
const slowest_year = 350ms
const longest_drift = 4s

// While the years drift by, this is the one on show.
pub var drifting_year: Int? = none

pub live is_drifting = @drifting_year is not none
pub live is_running = start.running

pub action start(from: Int, to: Int) {
  restart if running

  gap = to - from
  @drifting_year = if gap > 0 { from } else { none }
  await sleep(shortest_pause)
  for year in from + 1..=to {
    @drifting_year = year
    await sleep(min(slowest_year, longest_drift / gap))
  }

  @drifting_year = none
}

pub fn cut_short() {
  start.stop()
  @drifting_year = none
}
