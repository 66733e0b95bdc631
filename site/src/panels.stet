// Which dialog is open over the shop.

pub type Panel = summary | menu | help

pub var current: Panel? = none

pub fn open(panel: Panel) { @current = panel }

pub fn close() {
  @current = none
  focus_typewriter()
}

// Otherwise the next Space or Enter would press whichever button was used last.
pub fn focus_typewriter() { Window.focus("typewriter") }
