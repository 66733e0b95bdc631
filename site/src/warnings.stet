// What the player is told when the browser's storage lets them down.

pub table Warning | text: Str {
  unreadable      | "Your saved menu and stars couldn't be read, so you're starting afresh."
  unsaved         | "Your menu and stars couldn't be saved on this device."
  sound_unsaved   | "Your sound setting couldn't be saved."
}

var raised = Set<Warning>()

// They're in the table's order, whichever came first.
pub live shown = Warning.all.filter(warning => @raised.has(warning))

pub fn raise(warning: Warning) { _ = @raised.add(warning) }

pub fn withdraw(warning: Warning) { _ = @raised.swap_remove(warning) }

pub fn dismiss_all() { @raised.clear() }
