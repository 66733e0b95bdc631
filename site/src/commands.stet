// What the keys of a real keyboard do.
import widgets/shortcuts { Command }
import ./carriage { holder_count }
import ./flavor { Flavor }
import ./game
import ./panels
import ./shift { Move }

pub type Action = play(Move) | undo | end_showing

pub live commands = Flavor.all.map(pour_command)
  + [
    Command { id: Action.play(:space), label: "Move without pouring", keys: "space" },
    Command { id: Action.play(:carriage_return), label: "Return the carriage", keys: "enter" },
    Command { id: Action.undo, label: "Take back a stroke", keys: "backspace" },
  ]
  + List.filled_by(holder_count, holder => {
    Command {
      id: Action.play(:rinse(holder)),
      label: "Rinse glass {holder + 1}",
      keys: "{holder + 1}",
    }
  })
  + [Command { id: Action.end_showing, label: "End a showing", keys: "escape" }].filter(
    _ => game.is_showing
  )

fn pour_command(flavor: Flavor) -> Command<Action> {
  Command { id: :play(:key(flavor)), label: flavor.label, keys: flavor.letter.lower_ascii() }
}

var listener = shortcuts.Listener()

pub fn hear_key(event: KeyEvent) {
  // The keys show capitals, so Shift makes no difference.
  action = @listener.press(KeyEvent { ..event, shift: false }, @commands) else return

  // Once someone is typing, Space and Enter mustn't go to a button that they clicked earlier.
  panels.focus_typewriter()
  match action {
    // A key that's held down strikes only once, as on a real typewriter.
    :play(move) => if not event.repeat { game.play(move) }
    :undo => game.undo()
    // An Escape that's still held from closing a dialog isn't meant for the showing.
    :end_showing => if not event.repeat { game.end_showing() }
  }
}

// A key that was clicked keeps the focus, and the browser would press it again for a Space or Enter
// that isn't a command, such as Ctrl+Space.
pub fn release_clicked_key(event: KeyEvent) {
  if is_space_or_enter(event) { panels.focus_typewriter() }
}

// An ordinary button that has the focus needs Space and Enter for itself.
pub fn keep_button_keys(event: KeyEvent) {
  if is_button_key(event) { event.stop_propagation() }
}

// Whether it's Space or Enter. With Ctrl, Alt or Meta they're the browser's.
pub fn is_button_key(event: KeyEvent) -> Bool {
  is_space_or_enter(event) and not (event.ctrl or event.alt or event.meta)
}

fn is_space_or_enter(event: KeyEvent) -> Bool { event.key == " " or event.key == "Enter" }
