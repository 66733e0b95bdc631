// A button of the machine. A browser sends no click for taps that overlap, so this one follows each
// finger, and the mouse, by itself.
import ./panels

// A finger that has moved no more than this many pixels has stayed where it was.
const tap_slack = 10.0

// A pointer's own click comes within this many milliseconds of its lift. It may come after the next
// press has begun, or go to the button next door, so all the buttons share the time of the last
// lift.
const click_delay = 1000.0
var lifted_at: F64? = none

// Each has a shortcut, so Tab skips them, and Space and Enter always mean the same thing.
pub view MachineButton(children: view(), on.press, ...button) {
  // Where each pointer that's down on the button began.
  var starts = Map<Int, PointerEvent>()

  fn lift(end: PointerEvent) {
    start = @starts.swap_remove(end.id) else return
    @lifted_at = end.time_stamp

    // A dialog may have opened since the press began.
    if ends_on_button(start, end) and panels.current is none { on.press() }
  }

  <button
    type="button"
    tabindex="-1"
    on.pointerdown={if event.button == 0 { @starts[event.id] = event }}
    // With this handler, the mouse is followed when it leaves the button, as a finger is.
    on.pointermove={}
    on.pointerup={lift(event)}
    // The browser has taken the finger, to scroll or zoom.
    on.pointercancel={_ = @starts.swap_remove(event.id)}
    // A button that was clicked keeps the focus, and the browser would press it again for a Space
    // or Enter that isn't a command, such as Ctrl+Space.
    on.keydown={if event.key is " " | "Enter" { panels.focus_typewriter() }}
    // A screen reader, for one, can click without a pointer.
    on.click={if not follows_lift(event) { on.press() }}
    ...
  >
    children()
  </button>
}

fn follows_lift(click: PointerEvent) -> Bool {
  click.click_count > 0 and @lifted_at is some(time) and click.time_stamp - time < click_delay
}

// A browser gives a button the taps that just miss it, and those count unless they slide.
fn ends_on_button(start: PointerEvent, end: PointerEvent) -> Bool {
  has_stayed = max((end.x - start.x).abs(), (end.y - start.y).abs()) <= tap_slack
  is_over_button(end) or (has_stayed and not is_over_button(start))
}

fn is_over_button(event: PointerEvent) -> Bool {
  0.0 <= event.x <= event.width and 0.0 <= event.y <= event.height
}
