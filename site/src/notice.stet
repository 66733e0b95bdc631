// The notice that shows the warnings, in the lesson's place.
import ./button { Button }
import ./warnings

// There's room for only one notice, so the warnings share it, and its Dismiss.
pub view Notice() {
  <div class="notice" style.--count="{warnings.shown.size}">
    <div role="alert">
      for warning in warnings.shown { <span>"{warning.text} "</span> }
    </div>
    <Button class="small" on.press={warnings.dismiss_all()}>"Dismiss"</Button>
  </div>
}
