// Show me, as the page plays it.
import random
import test_tabs { BrowserTab, css, open_tab, wait }
import ./day { Day }
import ./player {
  Silence, best, enter_number, figures, keepsakes_key, menu_names, open_special, place,
  press_lit_key, remarks, type_moves,
}
import ./speaker { Speaker }

with test_tabs, Speaker = Silence {}

fn follow_showing(tab: BrowserTab) -> Text {
  var keys = ""
  while press_lit_key(tab) is some(letter) { keys.add(letter) }
  keys
}

fn is_showing(tab: BrowserTab) -> Bool {
  expect tab.is_visible("Back to my game") == tab.is_visible("This is a showing")
  tab.is_visible("Back to my game")
}

test "a special's showing ends two ticks under par, and earns nothing" {
  tab = open_tab("/")
  open_special(tab, 212)
  expect tab.is_visible("Finish in 53 ticks")
  tab.click("Show me")
  expect is_showing(tab) and remarks(tab) == "This is a showing. Press the lit key."
  _ = follow_showing(tab)
  wait(5s)
  expect figures(tab) == ["51", "8/8", "0"] and tab.count(css("dialog")) == 0
  expect remarks(tab).ends_with("The showing is over. It took 51 ticks.")
  expect tab.count(css(".goal.earned")) == 0

  tab.click("Back to my game")
  wait(5s)
  expect figures(tab) == ["0", "0/8", "0"] and tab.count(css("dialog, .lit")) == 0
  expect tab.stored_keys(:local).is_empty()
  tab.reload()
  open_special(tab, 212)
  expect menu_names(tab).is_empty() and best(tab) is none
  expect tab.texts(css(".tab-stars"))[7] == "☆☆☆"
}

test "the keys of a showing earn three stars when the player types them" {
  set_time_limit(120s)
  tab = open_tab("/")
  choice = each(0..9)
  if choice < 6 { tab.click(Day.all[choice].label[..3]) } else { open_special(tab, 205 + choice) }
  tab.click("Show me")
  keys = follow_showing(tab)
  expect tab.stored_keys(:local).is_empty()
  tab.press("escape")
  type_moves(tab, keys)
  wait(2s)
  expect tab.count(css("dialog .stars .earned")) == 3
}

test "a showing takes only its lit key and Undo, and Escape gives the game back with its Undo" {
  tab = open_tab("/")
  tab.click("Sat")
  type_moves(tab, "_H__GSA__AJJ")
  expect figures(tab) == ["17", "1/12", "0"]
  tab.click("Show me")
  expect figures(tab)[0] == "0" and tab.count(css(".lit")) == 1
  type_moves(tab, "J")
  expect figures(tab)[0] == "0"
  expect press_lit_key(tab) == "_" and figures(tab)[0] == "1"
  tab.press("backspace")
  tab.press("backspace")
  expect figures(tab)[0] == "0" and is_showing(tab)

  tab.press("escape")
  expect figures(tab) == ["17", "1/12", "0"] and not is_showing(tab)
  tab.press("backspace")
  expect figures(tab)[0] == "16" and menu_names(tab) == ["Humsipaloo"]
}

test "no other key, rinse or Start over does anything in a showing, even on a day with lamps" {
  tab = open_tab("/")
  tab.click("Show me")
  tab.click("Julep")
  before = tab.screen()
  type_moves(tab, "ASDFGHJ/1234")
  expect tab.screen() == before and tab.is_disabled("Start over")
  expect tab.texts(css(".lit")) == ["Space"] and tab.is_disabled("Hazelnut")
}

test "going to another puzzle ends a showing, and staying on this one doesn't" {
  tab = open_tab("/")
  open_special(tab, 2)
  type_moves(tab, "__")
  tab.click("Show me")
  tab.click("Specials")
  enter_number(tab, "2")
  enter_number(tab, "0")
  expect is_showing(tab)

  way = each("Mon", "Sun", "Previous", "Next", "box")
  if way == "box" { enter_number(tab, "9") } else { tab.click(way) }
  expect not is_showing(tab) and tab.is_visible("Show me") == (way != "Sun")
  open_special(tab, 2)
  expect not is_showing(tab) and figures(tab)[0] == "2"
}

test "Escape closes a dialog and leaves the showing on, even if it's held" {
  tab = open_tab("/")
  tab.click("Show me")
  tab.click("How to play")
  tab.key_down("escape")
  tab.key_repeat("escape")
  tab.key_up("escape")
  expect tab.count(css("dialog")) == 0 and is_showing(tab)
}

test "a game that's left at the bell waits out the showing, and a showing's bell isn't the game's" {
  tab = open_tab("/")
  tab.click("Sat")
  for _ in 0..10 { tab.press("space") }
  tab.click("Show me")
  wait(3s)
  expect figures(tab)[0] == "0"
  type_moves(tab, "_H__GSA__")
  tab.press("a")
  wait(400ms)
  tab.press("escape")
  wait(400ms)
  expect figures(tab) == ["10", "0/12", "0"] and place(tab) == 10
  wait(2s)
  expect figures(tab) == ["15", "0/12", "0"]
}

test "Undo in a showing takes back the margin's return with the stroke that set it off" {
  tab = open_tab("/")
  tab.click("Sat")
  tab.click("Show me")
  type_moves(tab, "_H__GSA__A")
  expect figures(tab)[0] == "15"
  tab.press("backspace")
  expect figures(tab)[0] == "9" and press_lit_key(tab) == "A" and press_lit_key(tab) == "J"
}

// The twin plays the same game, and is never shown anything.
test "whatever is done in a showing, the game, its Undo and what's saved are as they were" {
  set_time_limit(120s)
  length = each(0, 1, 4, 9, 14, 18)
  keys = day.solution(:monday).first_bytes(length)
  (tab, twin) = (open_tab("/"), open_tab("/", browser: "twin"))
  type_moves(tab, keys)
  type_moves(twin, keys)
  tab.click("Show me")
  var rng = random.new(length)
  for _ in 0..40 {
    match rng.below(8) {
      0 => tab.press("backspace")
      1 => wait(3s)
      2 | 3 => tab.press(player.key_for(Char("ASDFGHJ_/1234"[rng.below(13)])))
      else => _ = press_lit_key(tab)
    }
  }

  tab.click("Back to my game")
  for _ in 0..3 {
    for each_tab in [tab, twin] { each_tab.press("backspace") }
    expect tab.screen() == twin.screen()
  }

  expect tab.stored(:local, keepsakes_key) == twin.stored(:local, keepsakes_key)
}
