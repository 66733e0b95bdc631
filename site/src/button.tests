import test_tabs { css, open_tab }
import ./player { Silence, figures, place, type_moves }
import ./speaker { Speaker }

with test_tabs, Speaker = Silence {}

test "a button that has the focus takes one Space or Enter, and the next is the typewriter's" {
  tab = open_tab("/")
  type_moves(tab, "J")
  tab.press_in("Sound", "space")
  expect tab.attribute("Sound", "aria-pressed") == "false" and figures(tab)[0] == "1"
  tab.press("space")
  expect tab.attribute("Sound", "aria-pressed") == "false" and figures(tab)[0] == "2"

  tab.press_in("Show me", "enter")
  expect tab.is_visible("This is a showing") and figures(tab)[0] == "0"
  type_moves(tab, "J")
  tab.press_in("Back to my game", "space")
  expect not tab.is_visible("This is a showing") and figures(tab)[0] == "2"
  tab.press("space")
  expect not tab.is_visible("This is a showing") and figures(tab)[0] == "3"
}

test "Space or Enter on one of the header's buttons presses it, and doesn't move the carriage" {
  tab = open_tab("/")
  type_moves(tab, "J")
  tab.press_in("Keepsake menu", each("space", "enter"))
  expect tab.count(css("dialog")) == 1 and place(tab) == 1
}

test "Enter on the Start over button presses it, and doesn't return the carriage" {
  tab = open_tab("/")
  type_moves(tab, "J")
  tab.press_in("Start over", "enter")
  expect figures(tab)[0] == "0"
}
