// What the keys of a real keyboard do.
import widgets/shortcuts { Command }
import ./carriage { holder_count }
import ./flavor { Flavor }
import ./game
import ./panels
import ./shift { Move }

pub type Action = play(Move) | undo | end_showing

pub live commands = Flavor.all.map(pour_command)
  + [
    Command { id: Action.play(:space), label: "Move without pouring", keys: "space" },
    Command { id: Action.play(:carriage_return), label: "Return the carriage", keys: "enter" },
    Command { id: Action.undo, label: "Take back a stroke", keys: "backspace" },
  ]
  + List.filled_by(holder_count, holder => {
    Command {
      id: Action.play(:rinse(holder)),
      label: "Rinse glass {holder + 1}",
      keys: "{holder + 1}",
    }
  })
  + [Command { id: Action.end_showing, label: "End a showing", keys: "escape" }].filter(
    _ => game.is_showing
  )

fn pour_command(flavor: Flavor) -> Command<Action> {
  Command { id: :play(:key(flavor)), label: flavor.label, keys: flavor.letter.lower_ascii() }
}

var listener = shortcuts.Listener()

pub fn hear_key(event: KeyEvent) {
  // The keys show capitals, so Shift makes no difference.
  action = @listener.press(KeyEvent { ..event, shift: false }, @commands) else return

  // Once someone is typing, Space and Enter mustn't go to a button that they clicked earlier.
  panels.focus_typewriter()
  match action {
    // A key that's held down strikes only once, as on a real typewriter.
    :play(move) => if not event.repeat { game.play(move) }
    :undo => game.undo()
    // An Escape that's still held from closing a dialog isn't meant for the showing.
    :end_showing => if not event.repeat { game.end_showing() }
  }
}
