import test_tabs { css, open_tab, wait }
import ./player { Silence, enter_number, figures, heading, open_special, type_moves }
import ./speaker { Speaker }

with test_tabs, Speaker = Silence {}

const refusal = "Specials run from 1 to 999."

test "the box refuses all but a special's number, and then hands the keys back to the machine" {
  tab = open_tab("/")
  open_special(tab, 1)
  expect figures(tab) == ["0", "0/5", "0"] and tab.count(css(".lit")) > 0
  expect tab.is_disabled("Previous") and tab.is_enabled("Next")
  type_moves(tab, "_")

  tab.click("Special number")
  for text in ["0", "1000", "2.5", "jh", ""] {
    for letter in text.chars { tab.press("{letter}") }
    expect tab.value("Special number") == text and not tab.is_visible(refusal)
    tab.press("enter")
    expect tab.is_visible(refusal)
    for _ in text.chars { tab.press("backspace") }
    expect heading(tab) == "Special 1" and figures(tab) == ["1", "0/5", "0"]
  }

  enter_number(tab, "999")
  expect heading(tab) == "Special 999" and not tab.is_visible(refusal)
  expect tab.is_enabled("Previous") and tab.is_disabled("Next")
  enter_number(tab, "1")
  tab.press("space")
  expect figures(tab)[0] == "2"
  tab.press("backspace")
  tab.press("backspace")
  expect figures(tab)[0] == "0"
}

test "no key that's typed in the box works the machine" {
  tab = open_tab("/")
  open_special(tab, 2)
  type_moves(tab, "J")
  before = figures(tab)
  for key in [
    "backspace", "shift+backspace", "space", "shift+j", "a", "1", "enter", "shift+enter",
  ] {
    tab.press_in("Special number", key)
    expect figures(tab) == before
  }
}

test "entering the number that's already open hands the keys back, even if Enter is held" {
  tab = open_tab("/")
  open_special(tab, 2)
  type_moves(tab, "_")
  tab.type("Special number", "2")
  tab.key_down("enter")
  tab.key_repeat("enter")
  tab.key_up("enter")
  expect figures(tab)[0] == "1" and tab.value("Special number") == ""
  type_moves(tab, "_")
  expect figures(tab)[0] == "2"
}

test "Previous and Next go one number at a time, and each special keeps its own game" {
  tab = open_tab("/")
  tab.click("Specials")
  type_moves(tab, "_")
  tab.click("Next")
  type_moves(tab, "__")
  expect heading(tab) == "Special 61" and figures(tab) == ["2", "0/5", "0"]
  tab.press_in("Previous", each("space", "enter"))
  expect heading(tab) == "Special 60" and figures(tab) == ["1", "0/11", "0"]
  tab.click("Next")
  tab.click("Mon")
  expect not tab.is_visible("Next")
  tab.click("Specials")
  expect heading(tab) == "Special 61" and figures(tab) == ["2", "0/5", "0"]
}

test "resting the pointer on an arrow doesn't keep Escape from ending a showing" {
  tab = open_tab("/")
  tab.click("Specials")
  tab.click("Show me")
  tab.hover("Next")
  wait(1s)
  tab.press("escape")
  expect tab.is_visible("Show me")
}
