// The words and buttons beside the picture, one view for each screen.
import ../keeping
import ../rules/event { Entry }
import ../rules/family { last_year }
import ../rules/link { Invitation }
import ../rules/progress { House }
import ../session
import ../words/script { Season, Splash }
import ../words/telling { true_script }
import ./controls { MoveButton }
import ./portrait { Portrait }

pub view Title(invitation: Invitation?, on.settle: House) {
  var house: House? = if invitation is some(:to(invited)) {
    invited
  } else {
    House(1 + Random.below(9999))
  }

  <h2>"Eighty years. Twelve wakings."</h2>
  <p>
    "You are a patch of moss on a kitchen windowsill. Dry, you can wait for years. Wet, you turn green in moments, and see the room."
  </p>
  <p>
    "You'll feel about thirty-five splashes coming, and can wake for only twelve. Someone who notices you may think again. And you know people only by their faces, which run in families."
  </p>
  <p>
    "If you think that the moss has the wrong person, say so with a hunch, and learn at the end who did better."
  </p>

  // This keeps its place when it's empty, so that the field doesn't move as you type.
  if invitation is some(link) {
    <p class="invitation">
      match link {
        :to(invited) => if @house == invited { "You've been invited to house {invited}." }
        :nowhere => "That link doesn't name a house."
      }
    </p>
  }
  <form class="begin" on.submit={if @house is some(house) { on.settle(house) }}>
    <label>
      "House number"
      <input inputmode="numeric" value={edit @house}/>
    </label>
    <button class="primary" disabled={@house is none}>"Settle on the sill"</button>
  </form>
  if keeping.save.progress is some(saved) {
    <button on.click={session.drop_invitation()}>"Go back to house {saved.house}"</button>
  }
  <p class="hint">"Each number from 1 to 9999 has its own family, so a friend can try yours."</p>
}

table season_name(season: Season) -> Str {
  :spring => "Spring"
  :summer => "Summer"
  :autumn => "Autumn"
  :winter => "Winter"
}

table warning(splash: Splash) -> Str {
  :rain  => "Rain is coming"
  :tea   => "Tea is coming"
  :tears => "Tears are coming"
  :suds  => "Warm water is coming"
  :wine  => "Wine is coming"
  :milk  => "Milk is coming"
  :snow  => "Snow is coming"
}

pub view Omen(entry: Entry) {
  live script = true_script(session.life.family, entry)

  <p class="when">"{season_name(@script.season)} {entry.year}"</p>
  <h2>{warning(@script.splash)}</h2>
  <p class="omen">{@script.omen}</p>
  <ul class="signs">
    <li>
      if entry.cast.size == 1 {
        "One person is near, alone."
      } else {
        "{entry.cast.size} people are near."
      }
    </li>
    if entry.mind() is not none {
      <li class="decision">"Someone is making up their mind. Green might sway them."</li>
    }
    if entry.year == last_year { <li>"This is the last splash of all."</li> }
    if session.life.wakings_left() == 1 { <li>"You can wake only once more."</li> }
  </ul>
  <footer>
    <MoveButton move={:sleep} label="Sleep on"/>
    <MoveButton move={:wake} label="Wake"/>
  </footer>
}

pub view Scene(entry: Entry) {
  live script = true_script(session.life.family, entry)

  <p class="when">"{season_name(@script.season)} {entry.year}"</p>
  <h2>"Awake, and green"</h2>
  <ol class="lines">
    for i, line in @script.lines key i {
      <li class.deed={line.speaker is none}>
        if line.speaker is some(speaker) {
          <Portrait look={session.life.family.people[entry.cast[speaker]].look_in(entry.year)}/>
        }
        <p>{line.text}</p>
      </li>
    }
  </ol>
  if session.life.wakings.size == 1 {
    <p class="hint">
      "You can follow their words. To the moss, even their names are only weather."
    </p>
  }
  <footer><MoveButton move={:go_on} label="Who were they?"/></footer>
}

pub view Asleep() { <p class="asleep">"Dry, and asleep. The years go by."</p> }

pub view LastSleep() {
  <p class="when">"The end of {last_year}"</p>
  <h2>"Eighty years have passed"</h2>
  <p class="omen">
    "I have been thinking it all over, and I believe that I understood nearly everything. It's time that I set it down."
  </p>
  <footer><MoveButton move={:go_on} label="Read the memoir"/></footer>
}
