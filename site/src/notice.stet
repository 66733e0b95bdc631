// The notice that shows the warnings, in the lesson's place.
import ./commands
import ./panels
import ./warnings

// There's room for only one notice, so the warnings share it, and its Dismiss.
pub view Notice() {
  <div class="notice" style.--count="{warnings.shown.size}">
    <div role="alert">
      for warning in warnings.shown { <span>"{warning.text} "</span> }
    </div>
    <button
      class="small"
      on.keydown={commands.keep_button_keys(event)}
      on.click={
        warnings.dismiss_all()
        panels.focus_typewriter()
      }
    >
      "Dismiss"
    </button>
  </div>
}
