// What the player is told when the browser's storage lets them down.
import ./commands
import ./panels
import ./saved
import ./sound

pub table Warning | text: Str {
  unreadable      | "Your saved menu and stars couldn't be read, so you're starting afresh."
  unsaved         | "Your menu and stars couldn't be saved on this device."
  sound_unsaved   | "Your sound setting couldn't be saved."
}

pub live shown = Warning.all.filter(warning => match warning {
  :unreadable => saved.shows_loss
  :unsaved => saved.shows_failure
  :sound_unsaved => sound.shows_failure
})

// There's room for only one notice, so the warnings share it, and its Dismiss.
pub view Notice() {
  <div class="notice" style.--count="{@shown.size}">
    <div role="alert">
      for warning in @shown { <span>"{warning.text} "</span> }
    </div>
    <button
      class="small"
      on.keydown={commands.keep_button_keys(event)}
      on.click={
        saved.dismiss_warnings()
        sound.dismiss_warning()
        panels.focus_typewriter()
      }
    >
      "Dismiss"
    </button>
  </div>
}
