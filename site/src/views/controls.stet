// The player's three moves, each of which has a button and a key.
import widgets/shortcuts { Command, KeyCaps, Keys, Listener }
import ../rules/progress { Move }
import ../session
import ../sound

table key_for(move: Move) -> Keys {
  :wake  => "w"
  :sleep => "s"
  :go_on => "n"
}

var listener = Listener()

fn perform(move: Move) {
  if session.make(move) { sound.play(move) }
}

// A key that's held down counts once, since no answer can be taken back.
pub fn hear_key(event: KeyEvent) {
  if event.repeat { return }
  commands = Move.all.map(move => Command { id: move, label: move.name, keys: key_for(move) })
  if @listener.press(event, commands) is some(move) { perform(move) }
}

pub view MoveButton(move: Move, label: Str) {
  <button
    class.primary={move != :sleep}
    aria-label={label}
    aria-keyshortcuts={key_for(move)}
    disabled={not session.is_ready}
    on.click={perform(move)}
  >
    {label}
    <KeyCaps keys={key_for(move)}/>
  </button>
}
