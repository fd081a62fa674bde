// The Moss on the Sill. This file has the page's frame, and picks the panel for each screen.
import ./session
import ./views/panels { Asleep, LastSleep, Omen, Scene, Title }
import ./views/gauges { Timeline, WakingsLeft }
import ./views/musings { Acquaintances, Musings }
import ./views/window { Picture }

view Page() {
  <div class="page dark">
    <header>
      <h1>"The Moss on the Sill"</h1>
      if session.screen != :title { <WakingsLeft/> }
    </header>
    <main class="game">
      <div class="window">
        <Picture/>
        <Timeline/>
      </div>
      <section id="panel" class="panel" tabindex="-1" aria-live="polite">
        if session.is_drifting {
          <Asleep/>
        } else {
          match session.screen {
            :title => <Title/>
            :omen(entry) => <Omen entry={entry}/>
            :scene(entry) => <Scene entry={entry}/>
            :musing(_) => <Musings/>
            :last_sleep | :memoir => <LastSleep/>
          }
        }
      </section>
      if session.screen != :title { <Acquaintances/> }
    </main>
  </div>
}
