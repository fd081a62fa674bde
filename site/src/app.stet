// The Moss on the Sill. This file has the page's frame, and picks the panel for each screen.
import icons { Icon }
import site
import widgets/dialog
import widgets/tooltips
import ./keeping
import ./older_save
import ./pauses
import ./rules/progress { House }
import ./rules/verdict
import ./session
import ./sound
import ./views/controls { hear_key }
import ./views/panels { Asleep, LastSleep, Omen, Scene, Title }
import ./views/gauges { Timeline, WakingsLeft }
import ./views/ending { Ending }
import ./views/musings { Acquaintances, Foretaste, Musings }
import ./views/sending { BrowserCopier, Copier }
import ./views/window { Picture }

// One release works in any folder. A page test then can't open the page inside a folder, so
// test/any_folder.mjs does.
const config = site.Config { base: "./" }

with Copier = BrowserCopier {}

// On every screen, a saved life is erased only once the player has agreed to leave. The only other
// ways to its save are beginning, making a move, having a hunch and taking over an older version's
// life, and none of those loses a life.
claim before session.leave_the_house(_) { dialog.confirm("Leave this sill?") returned true }

claim never uses Storage.set except [
  session.begin,
  session.make,
  session.set_hunch,
  session.leave_the_house,
  older_save.take_over_its_life,
  sound.toggle,
]

// Only the ending asks who a face really was, so no other screen can tell a right hunch from a
// wrong one.
claim never uses verdict.guesses except [Ending]

fn agrees_to_leave(detail: Str) -> Bool {
  await dialog.confirm(
    "Leave this sill?",
    detail: detail,
    accept: "Leave",
    decline: "Stay",
    is_destructive: true,
  )
}

action ask_to_leave(warning: Text) {
  skip if running

  asked_about = copy keeping.save
  detail = "{warning} You'd begin again from 1946, here or in another house."
  if await agrees_to_leave(detail) { session.leave_the_house(asked_about) }
}

// Someone who came by a link may have a saved life, which has to be left first.
action settle(house: House) {
  skip if running

  asked_about = copy keeping.save
  if asked_about.progress is some(saved) {
    lost = if saved.step == :reading { "memoir of" } else { "life in" }
    detail =
      "Your {lost} house {saved.house} will be lost. You'd begin again from 1946, in house {house}."
    if not await agrees_to_leave(detail) {
      session.drop_invitation()
      return
    }

    session.leave_the_house(asked_about)
  }

  session.begin(house)
}

// Each new screen is read from the top, which on a phone may have been scrolled away.
task return_to_top {
  restart on session.screen

  await next_draw()
  if session.screen != :title { Window.focus("panel") }
  Window.scroll_to("top")
}

view Page() {
  <div id="top" class="page dark" on.keydown={hear_key(event)}>
    <Header/>
    if session.screen == :memoir {
      <Ending
        life={session.life}
        hunches={session.hunches}
        on.leave={ask_to_leave("This memoir will be lost.")}
      />
    } else {
      <Game/>
    }
    <dialog.ConfirmDialog/>
    <tooltips.Tooltips/>
  </div>
}

view Header() {
  live is_playing = session.screen is not (:title | :memoir)
  live sound_label = if sound.is_muted { "Turn the sound on" } else { "Turn the sound off" }

  <header>
    <h1>"The Moss on the Sill"</h1>
    if @is_playing { <WakingsLeft/> }
    <button
      class="ghost icon"
      aria-label={@sound_label}
      data-tip={@sound_label}
      on.click={sound.toggle()}
    >
      <Icon name={if sound.is_muted { icons.volume_x } else { icons.volume_2 }}/>
    </button>
    if @is_playing {
      <button
        class="ghost icon"
        aria-label="Start over"
        data-tip="Start over"
        on.click={ask_to_leave("This family's years can't be turned back.")}
      >
        <Icon name={icons.door_open}/>
      </button>
    }
  </header>
}

view Game() {
  <main class="game">
    <div class="window">
      <Picture/>
      <Timeline/>
    </div>
    <section id="panel" class="panel" tabindex="-1" aria-live="polite">
      if pauses.is_drifting {
        <Asleep/>
      } else {
        match session.screen {
          :title => <Title
            key={session.invitation}
            invitation={session.invitation}
            on.settle={settle(value)}
          />
          :omen(entry) => <Omen entry={entry}/>
          :scene(entry) => <Scene entry={entry}/>
          :musing(_) => <Musings/>
          :last_sleep | :memoir => <LastSleep/>
        }
      }
    </section>
    if session.screen == :title { <Foretaste/> } else { <Acquaintances/> }
  </main>
}
