// The two things that a player has to weigh: the wakings that are left, and the years.
import ../rules/family { first_year, last_year }
import ../rules/life { most_wakings }
import ../session

pub view WakingsLeft() {
  live left = session.life.wakings_left()

  <p class="wakings">
    <span class="drops" aria-hidden="true">
      for i in 0..most_wakings { <i class.spent={i >= @left}></i> }
    </span>
    <span>"{@left.with_noun("waking", "wakings")} left"</span>
  </p>
}

fn percent_through(year: Int) -> F64 {
  100.0 * F64(year - first_year) / F64(last_year - first_year)
}

pub view Timeline() {
  // The family has already lived on to the next splash, which mustn't show yet.
  live splashes =
    session.life.family.chronicle.filter(it => it.has_splash and it.year <= session.year)

  <div class="timeline">
    <span>"{first_year}"</span>
    <div class="track" role="img" aria-label="Year {session.year - first_year + 1} of 80">
      <b style.width="{percent_through(session.year)}%"></b>
      for entry in @splashes key entry.year {
        <i
          class.woke={session.life.wakings.has(entry.year)}
          style.left="{percent_through(entry.year)}%"
        ></i>
      }
    </div>
    <span>"{last_year}"</span>
  </div>
}
