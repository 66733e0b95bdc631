// What the page tests share: opening the page, playing it, and reading it back.
import json
import test_tabs { BrowserTab, css, open_blank_tab, wait }
import ./flavor { Flavor }
import ./keepsakes { Entry, Keepsakes }
import ./moves { move_for }
import ./shift { Move }
import ./speaker { Speaker, Tone }

pub table Screen | width: Int | height: Int {
  laptop         | 1366       | 650
  phone          | 390        | 664
}

// A touch screen gets larger buttons, so the phone has one.
pub fn open_on(screen: Screen) -> BrowserTab {
  tab = open_blank_tab()
  if screen == :phone { tab.add_touch_screen() }
  tab.visit("/")
  tab.resize(screen.width, screen.height)
  tab
}

// For a test that measures the page or aims at it, so that nothing is caught halfway through a
// slide. Chromium runs every frame of a wait, and with nothing moving, a few a second are enough.
pub fn open_still(screen: Screen) -> BrowserTab {
  tab = open_on(screen)
  tab.set_reduced_motion(true)
  tab.set_frame_rate(4)
  tab
}

// This isn't taken from saved.stet, so that a change there, which would lose people's menus, fails.
pub const keepsakes_key = "soda-fountain-keepsakes"

pub fn open_with_saved(text: Str) -> BrowserTab {
  tab = open_blank_tab()
  tab.store(:local, keepsakes_key, text)
  tab.visit("/")
  tab
}

pub fn open_with_menu(menu: List<Entry>) -> BrowserTab {
  open_with_saved(json.encode(Keepsakes { menu }))
}

// The layers that are drawn in a holder's glass, from the bottom up. Holders count from 1.
pub fn drawn_layers(tab: BrowserTab, holder: Int) -> List<Text> {
  glass = ".holder:nth-of-type({holder}) .glass"
  count = tab.count(css("{glass} .layer"))
  List.filled_by(count, i => {
    layer = css("{glass} :nth-child({count - i} of .layer)")

    // The floor is 16 units up, and each measure is 23 high.
    expect (tab.attribute(layer, "style") else "").contains(" -{39 + 23 * i}px")
    classes = tab.attribute(layer, "class") else ""
    (classes.cut_text("flavor-").1 else panic("a layer has no flavor")).cut(' ').0
  })
}

pub fn place(tab: BrowserTab) -> Int {
  label = tab.attribute(css(".machine"), "aria-label") else panic("the machine has no label")
  label.words().list()[4].to_int() else panic("the label has no place in it")
}

// What one of the machine's keys does.
pub type Stroke = play(Move) | undo

// What to click for it.
pub fn Stroke.label(self) -> Text {
  match self {
    :play(:key(flavor)) => flavor.label
    :play(:space) => "Space"
    :play(:carriage_return) => "Return"
    :play(:rinse(holder)) => "Rinse glass {holder + 1}"
    :play(:wait) => panic("no key waits")
    :undo => "Undo"
  }
}

// What to type for it.
pub fn Stroke.typed(self) -> Text {
  match self {
    :play(:key(flavor)) => flavor.letter.lower_ascii()
    :play(:space) => "space"
    :play(:carriage_return) => "enter"
    :play(:rinse(holder)) => "{holder + 1}"
    :play(:wait) => panic("no key waits")
    :undo => "backspace"
  }
}

pub fn key_for(letter: Char) -> Text { Stroke.play(move_for(letter)).typed() }

// Types moves that are written as in moves.tests, and waits out each return.
pub fn type_moves(tab: BrowserTab, letters: Str) {
  for letter in letters.chars {
    tab.press(key_for(letter))
    if letter == '/' or place(tab) == 10 { wait(2100ms) }
  }
}

// Sunday's orders are random, but the first has three measures at most, so no return sloshes it.
// Each is poured on a line of its own.
pub fn serve_first_on_sunday(tab: BrowserTab) {
  for label in tab.texts(css("#ticket-1 .flavor")).reversed() {
    flavor = Flavor.all.first_where(it => it.label == label) else panic("no flavor has this label")
    type_moves(tab, "_".repeat(6 - flavor.spout()) + flavor.letter + "/")
  }
}

// These two fail if something else would take the press.
pub fn point_at_middle(tab: BrowserTab, label: Str) {
  box = tab.bounding_box(label)
  tab.point_at(label, box.width / 2.0, box.height / 2.0)
}

pub fn put_finger_on(tab: BrowserTab, label: Str, finger: Int = 1) {
  box = tab.bounding_box(label)
  tab.finger_down(label, box.width / 2.0, box.height / 2.0, finger: finger)
}

// Such as "Monday" or "Special 212".
pub fn heading(tab: BrowserTab) -> Text { tab.texts(css(".lesson small")).join("") }

// Types in the Specials' box, and presses Enter.
pub fn enter_number(tab: BrowserTab, text: Str) {
  tab.type("Special number", text)
  tab.press("enter")
}

pub fn open_special(tab: BrowserTab, number: Int) {
  tab.click("Specials")
  enter_number(tab, "{number}")
}

// Presses the one key that's lit, and waits out any return. It gives the key as `type_moves` takes
// it, or none if no key is lit.
pub fn press_lit_key(tab: BrowserTab) -> Text? {
  if tab.count(css(".lit")) == 0 { return none }
  expect tab.count(css(".lit")) == 1
  letter: Text = match try tab.attribute(css(".lit"), "aria-keyshortcuts") {
    "Space" => "_"
    "Enter" => "/"
    other => other
  }

  type_moves(tab, letter)
  letter
}

pub fn remarks(tab: BrowserTab) -> Text { tab.texts(css(".remarks")).join("") }

// The chalkboard's ticks, drinks served and measures spilled.
pub fn figures(tab: BrowserTab) -> List<Text> { tab.texts(css(".figures :not(.best) > dd")) }

pub fn best(tab: BrowserTab) -> Text? { tab.texts(css(".figures .best dd")).first() }

// Opens the keepsake menu, reads its names and closes it again.
pub fn menu_names(tab: BrowserTab) -> List<Text> {
  tab.click("Keepsake menu")
  names = tab.texts(css(".items h3"))
  tab.click("Close")
  names
}

// With the real speaker, a test has to move from the simulated browser to a much slower Chromium.
pub data Silence {}

pub Silence is Speaker {
  fn play(self, _tones: List<Tone>) {}
}
