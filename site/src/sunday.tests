// Sunday as the page plays it: its clock, its end, and what it leaves on the menu.
import test_tabs { css, open_tab, wait }
import ./player {
  Silence, figures, open_with_saved, place, remarks, serve_first_on_sunday, type_moves,
}
import ./speaker { Speaker }

with test_tabs, Speaker = Silence {}

test "only Sunday's clock ticks by itself, from the first stroke, and only while it's watched" {
  tab = open_tab("/")
  type_moves(tab, "_")
  wait(5s)
  expect figures(tab)[0] == "1"

  tab.click("Sun")
  wait(5s)
  expect figures(tab) == ["0", "0", "0/3"]
  type_moves(tab, "_")
  wait(5500ms)
  expect figures(tab)[0] == "6" and tab.is_disabled("Undo")
  tab.hide()
  wait(60s)
  tab.show()
  tab.click("Mon")
  wait(60s)
  tab.click("Sun")
  expect figures(tab)[0] == "6"
}

test "nothing but a dialog, another day or a hidden tab stops the rush" {
  tab = open_tab("/")
  tab.click("Sun")
  type_moves(tab, "A")
  tab.press("backspace")
  tab.click("Sun")
  wait(3500ms)
  expect figures(tab)[0] == "4"
  expect remarks(tab) == "No glass was there, so the apricot went in the tray."
  wait(96s)
  expect remarks(tab).starts_with("Mabel got tired of waiting, and left. Otis got tired")
}

test "the rush stands still behind the menu" {
  tab = open_tab("/")
  tab.click("Sun")
  type_moves(tab, "_")
  tab.click("Keepsake menu")
  wait(60s)
  tab.press("escape")
  wait(2500ms)
  expect figures(tab)[0] == "3"
}

test "the rush stands still at the bell too, behind a dialog or in a hidden tab" {
  tab = open_tab("/")
  is_hidden = each(false, true)
  tab.click("Sun")
  for _ in 0..10 { tab.press("space") }
  if is_hidden { tab.hide() } else { tab.click("How to play") }
  wait(30s)
  expect figures(tab)[0] == "10"
  if is_hidden { tab.show() } else { tab.click("Close") }
  wait(700ms)
  expect place(tab) == 0
}

test "a rush that was left at the bell waits for a stroke, once its carriage has come home" {
  tab = open_tab("/")
  tab.click("Sun")
  for _ in 0..10 { tab.press("space") }
  tab.click("Mon")
  tab.click("Sun")
  wait(30s)
  expect figures(tab)[0] == "15"
  type_moves(tab, "_")
  wait(2500ms)
  expect figures(tab)[0] == "18"
}

test "the rush ends when three customers have walked out" {
  tab = open_tab("/")
  tab.click("Sun")
  type_moves(tab, "_")
  wait(110s)
  expect figures(tab) == ["100", "0", "3/3"]
  expect tab.is_visible("0 drinks in 100 ticks, with 0 measures spilled and 3 walkouts.")
  expect tab.is_focused("Play again")
}

test "each rush has new orders" {
  tab = open_tab("/")
  tab.click("Sun")
  first = tab.texts(css(".slip .flavor"))
  type_moves(tab, "_")
  tab.click("Start over")
  expect tab.texts(css(".slip .flavor")) != first
}

test "Sunday's Start over can't be taken back" {
  tab = open_tab("/")
  tab.click("Sun")
  type_moves(tab, "_")
  tab.click("Start over")
  tab.press("backspace")
  expect figures(tab)[0] == "0" and tab.is_disabled("Undo")
}

test "a drink from the rush goes on the menu, and counts toward the best rush" {
  tab = open_tab("/")
  tab.click("Sun")
  serve_first_on_sunday(tab)
  expect figures(tab)[1] == "1"
  wait(5m)
  expect tab.is_visible("Your best rush is 1 drink.")
  tab.reload()
  tab.click("Keepsake menu")
  expect tab.texts(css(".items .credit")) == ["First poured for Mabel, on a Sunday"]
}

test "the rush's summary gives the best rush so far, even after a worse one" {
  tab = open_with_saved(`{"best_rush": 14}`)
  tab.click("Sun")
  type_moves(tab, "_")
  wait(110s)
  expect tab.is_visible("Your best rush is 14 drinks.")
}
