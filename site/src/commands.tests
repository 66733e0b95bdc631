import test_tabs { BrowserTab, css, open_tab, wait }
import ./player { Silence, drawn_layers, figures, menu_names, place, remarks, type_moves }
import ./speaker { Speaker }

with test_tabs, Speaker = Silence {}

test "letters pour, Space advances, Enter returns and a digit rinses" {
  tab = open_tab("/")
  type_moves(tab, "JJ_G")
  expect drawn_layers(tab, 2) == ["julep", "ginger"] and place(tab) == 4
  expect remarks(tab) == "Ginger into glass 2. Glass 2 is spoiled, so rinse it."
  type_moves(tab, "2/")
  expect drawn_layers(tab, 2).is_empty() and place(tab) == 0
}

test "Space after clicking a key is the space bar, and not that key again" {
  tab = open_tab("/")
  tab.click("Julep")
  tab.press("space")
  expect place(tab) == 2 and drawn_layers(tab, 2).is_empty()
}

test "a browser's shortcut doesn't pour" {
  tab = open_tab("/")
  tab.press("ctrl+f")
  expect place(tab) == 0
}

test "no key works the machine from behind a dialog" {
  tab = open_tab("/")
  type_moves(tab, "J")
  tab.click(each("Keepsake menu", "How to play"))
  for key in ["h", "1", "backspace"] { tab.press(key) }
  tab.press("escape")
  expect figures(tab) == ["1", "0/5", "0"]
}

test "a key that's held down strikes only once" {
  tab = open_tab("/")
  tab.key_down("j")
  tab.key_repeat("j")
  tab.key_up("j")
  expect place(tab) == 1
}

test "Shift with a letter pours, and with Backspace takes a move back" {
  tab = open_tab("/")
  tab.press("shift+j")
  tab.press("shift+h")
  expect remarks(tab) == "Hazelnut into glass 1. One Jibhum for Mabel!"
  expect figures(tab) == ["2", "1/5", "0"]
  tab.press("shift+backspace")
  expect figures(tab) == ["1", "0/5", "0"]
}

test "Shift with Space or Enter, after clicking a key, doesn't press that key again" {
  (key, ticks, position) = each(("shift+space", "2", 2), ("shift+enter", "6", 0))
  tab = open_tab("/")
  tab.click("Julep")
  tab.press(key)
  expect figures(tab) == [ticks, "0/5", "0"] and place(tab) == position
  expect drawn_layers(tab, 1) == ["julep"] and drawn_layers(tab, 2).is_empty()
}

test "Ctrl, Alt or Meta with Space, after clicking a key, doesn't press that key again" {
  tab = open_tab("/")
  tab.click("Julep")
  tab.press(each("ctrl+space", "alt+space", "meta+space"))
  expect drawn_layers(tab, 1) == ["julep"] and figures(tab) == ["1", "0/5", "0"]
}

// Glass 1 is spoiled, so there's a Rinse to click, and every key has a move to make.
fn open_and_click(label: Str, browser: Str) -> BrowserTab {
  tab = open_tab("/", browser: browser)
  tab.click("Sat")
  type_moves(tab, "JJ")
  tab.click(label)
  if tab.is_visible("Close") { tab.click("Close") }
  wait(2s)
  tab
}

// The twin gets the plain key, with the focus on no button.
test "whatever was clicked, a key makes its own move with or without Shift, and none with Ctrl, Alt or Meta" {
  set_time_limit(120s)
  clicked = each(
    "Hazelnut",
    "Space",
    "Return",
    "Undo",
    "Rinse glass 1",
    "Start over",
    "Sound",
    "Sat",
    "Keepsake menu",
    "How to play",
  )
  held = each("", "shift+", "ctrl+", "alt+", "meta+", "ctrl+shift+")
  first = each("space", "enter", "backspace", "a")
  tab = open_and_click(clicked, "player")
  twin = open_and_click(clicked, "twin")
  for key in if first == "a" { "a s d f g h j".words().list() } else { [first] } {
    tab.press("{held}{key}")
    if held == "" or held == "shift+" { twin.press_in(css("#typewriter"), key) }
    expect tab.screen() == twin.screen()
  }
}

test "Backspace repeats when it's held, and takes no drink off the menu" {
  tab = open_tab("/")
  type_moves(tab, "JH_G__S")
  tab.key_down("backspace")
  for _ in 0..2 { tab.key_repeat("backspace") }
  tab.key_up("backspace")
  expect figures(tab)[..2] == ["4", "1/5"] and drawn_layers(tab, 2) == ["ginger"]
  expect menu_names(tab) == ["Glosip", "Jibhum"]
}
