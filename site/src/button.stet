// An ordinary button of the shop. The whole page hears Space and Enter as moves, so use this in
// place of a plain <button>. A dialog doesn't need it, since no key that's typed there leaves it.
import ./panels

// It has Space and Enter while it has the focus, and hands them back once it has been pressed.
pub view Button(children: view(), on.press, ...button) {
  <button
    on.keydown={if is_button_key(event) { event.stop_propagation() }}
    on.click={
      on.press()

      // A dialog that it has opened takes the focus, and hands that back when it's closed.
      if panels.current is none { panels.focus_typewriter() }
    }
    ...
  >
    children()
  </button>
}

// Whether it's Space or Enter. With Ctrl, Alt or Meta they're the browser's.
pub fn is_button_key(event: KeyEvent) -> Bool {
  event.key is " " | "Enter" and not (event.ctrl or event.alt or event.meta)
}
