// "Who was this?", where the player says who a face really was, and the hunch that comes of it.
import icons { Icon }
import widgets/dialog
import ../keeping
import ../rules/hunches { Face, Hunch, faces_before, is_offered, is_taken }
import ../rules/save { Save }
import ../session
import ../words/nicknames { nickname }
import ./portrait { Portrait }

// This goes under the moss's thought about a face in the room. The thought's heading has the id
// that tells a screen reader whose button this is.
pub view HunchControls(face: Face) {
  // While the question is open, this is the save that it was asked about.
  var asked_in: Save? = none

  memory = session.life.memory

  if session.hunches.get(face) is some(hunch) {
    <div class="hunch">
      match hunch {
        :someone_new => <p>"Your hunch: someone new."</p>
        :same_as(other) => {
          <p>"Your hunch: seen in {memory.sightings[other].year}."</p>
          <Portrait look={memory.sightings[other].look}/>
        }
      }
    </div>
  }
  if is_offered(memory, face, :someone_new) {
    <button
      class="ask small"
      aria-haspopup="dialog"
      aria-describedby="face-{face}"
      on.click={@asked_in = copy keeping.save}
    >
      "I know better"
    </button>
  }
  if @asked_in is some(seen) and keeping.save.is_still_at(seen) {
    <WhoWasThis
      face={face}
      on.close={@asked_in = none}
      on.choose={
        session.set_hunch(seen, face, value)
        @asked_in = none
      }
    />
  }
}

view WhoWasThis(face: Face, on.choose: Hunch?, on.close) {
  live memory = session.life.memory
  live sighting = @memory.sightings[face]

  // The panel around this is read out as it changes, which mustn't include every face here.
  <dialog.Dialog class="who" aria-label="Who was this?" aria-live="off" on.close={on.close()}>
    <div class="question">
      <Portrait look={@sighting.look}/>
      <div>
        <h2>"Who was this?"</h2>
        <p>"{nickname(@memory, @sighting.figure)} {@sighting.year}"</p>
      </div>
      <button class="ghost icon" aria-label="Close" on.click={on.close()}>
        <Icon name={icons.x}/>
      </button>
    </div>
    <div class="answers">
      <Answer face={face} hunch={Hunch.someone_new} on.choose={on.choose(value)}>
        "Someone new"
      </Answer>
      <div class="old-faces">
        for other in faces_before(@memory, @sighting.year) {
          then = @memory.sightings[other]
          <Answer face={face} hunch={Hunch.same_as(other)} on.choose={on.choose(value)}>
            <Portrait look={then.look}/>
            <span>{nickname(@memory, then.figure)} " " <small>"{then.year}"</small></span>
          </Answer>
        }
      </div>
      <Answer face={face} hunch={none} on.choose={on.choose(value)}>
        "Go along with the moss"
      </Answer>
    </div>
  </dialog.Dialog>
}

view Answer(face: Face, hunch: Hunch?, children: view(), on.choose: Hunch?) {
  <button
    aria-current={session.hunches.get(face) == hunch}
    disabled={hunch is some(it) and is_taken(session.life.memory, session.hunches, face, it)}
    on.click={on.choose(hunch)}
  >
    children()
  </button>
}
