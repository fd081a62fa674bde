// The Moss on the Sill. This file has the page's frame, and picks the panel for each screen.
import icons { Icon }
import widgets/dialog
import ./session
import ./views/panels { Asleep, LastSleep, Omen, Scene, Title }
import ./views/gauges { Timeline, WakingsLeft }
import ./views/ending { Ending }
import ./views/musings { Acquaintances, Musings }
import ./views/window { Picture }

action ask_to_leave() {
  skip if running

  detail = "This family's years can't be turned back. You'd begin again from 1946, here or in another house."
  if await dialog.confirm(
    "Leave this sill?",
    detail: detail,
    accept: "Leave",
    decline: "Stay",
    is_destructive: true,
  ) {
    session.leave_the_house()
  }
}

view Page() {
  <div class="page dark">
    <header>
      <h1>"The Moss on the Sill"</h1>
      if session.screen is not (:title | :memoir) {
        <WakingsLeft/>
        <button
          class="ghost icon"
          aria-label="Start over"
          title="Start over"
          on.click={ask_to_leave()}
        >
          <Icon name={icons.door_open}/>
        </button>
      }
    </header>
    if session.screen == :memoir { <Ending life={session.life}/> } else { <Game/> }
    <dialog.ConfirmDialog/>
  </div>
}

view Game() {
  <main class="game">
    <div class="window">
      <Picture/>
      <Timeline/>
    </div>
    <section id="panel" class="panel" tabindex="-1" aria-live="polite">
      if session.is_drifting {
        <Asleep/>
      } else {
        match session.screen {
          :title => <Title/>
          :omen(entry) => <Omen entry={entry}/>
          :scene(entry) => <Scene entry={entry}/>
          :musing(_) => <Musings/>
          :last_sleep | :memoir => <LastSleep/>
        }
      }
    </section>
    if session.screen != :title { <Acquaintances/> }
  </main>
}
