import test_tabs { css, open_tab, wait }
import ./player { Silence, drawn_layers, figures, menu_names, place, remarks, type_moves }
import ./speaker { Speaker }

with test_tabs, Speaker = Silence {}

test "at the margin the carriage returns by itself, and the keys are locked until it's home" {
  tab = open_tab("/")
  for _ in 0..10 { tab.click("Space") }
  expect place(tab) == 10 and tab.is_disabled("Julep")
  wait(1900ms)
  expect place(tab) == 0 and tab.is_disabled("Julep")
  wait(200ms)
  tab.click("Julep")
  expect place(tab) == 1
}

test "each digit rinses its own glass, and Undo takes back a rinse or a return by itself" {
  tab = open_tab("/")
  tab.click("Sat")
  type_moves(tab, "JJJJ")
  for holder in 1..=4 {
    type_moves(tab, "{holder}")
    expect tab.count(css(".holder:nth-of-type({holder}) .layer")) == 0
    expect tab.count(css(".holder .layer")) == 4 - holder
  }

  type_moves(tab, "/")
  tab.press("backspace")
  expect figures(tab) == ["12", "0/12", "4"]
  tab.press("backspace")
  expect figures(tab) == ["10", "0/12", "3"]
}

test "keys do nothing while the carriage rolls back, and a second Enter costs nothing" {
  tab = open_tab("/")
  for key in ["space", "enter", "enter", "j"] { tab.press(key) }
  wait(2s)
  tab.press("enter")
  expect place(tab) == 0 and drawn_layers(tab, 1).is_empty()
  expect tab.texts(css("#ticket-1 .patience")) == ["54 ticks of patience"]
}

test "the lit key is the one that the glass beneath needs" {
  tab = open_tab("/")
  expect tab.attribute(css(".lit"), "aria-label") == "Julep"
  type_moves(tab, "JH")
  expect tab.attribute(css(".lit"), "aria-label") == "Space"
  expect remarks(tab) == "Hazelnut into glass 1. One Jibhum for Mabel!"
}

test "at the bell a rinse is dropped too, and no lamp is lit until the carriage is home" {
  tab = open_tab("/")
  type_moves(tab, "J________")
  tab.press("space")
  tab.press("1")
  expect figures(tab) == ["10", "0/5", "0"] and tab.count(css(".lit")) == 0
  wait(1s)
  expect tab.count(css(".lit")) == 0
  wait(1100ms)
  expect tab.count(css(".lit")) == 1
}

test "the remarks tell of a rinse and of the bell, and the margin's return takes its five ticks" {
  tab = open_tab("/")
  type_moves(tab, "JJ2")
  expect figures(tab) == ["4", "0/5", "1"] and remarks(tab) == "Glass 2 is clean again."
  for _ in 0..8 { tab.press("space") }
  expect figures(tab)[0] == "12" and remarks(tab) == "Ding! That's the margin, so back it goes."
  wait(2100ms)
  expect figures(tab)[0] == "17" and place(tab) == 0
}

test "each day keeps its own game until it's started over" {
  tab = open_tab("/")
  type_moves(tab, "J")
  tab.click("Thu")
  expect figures(tab) == ["0", "0/8", "0"]
    and tab.is_disabled("Undo")
    and tab.count(css(".lit")) == 0
  expect tab.texts(css("#ticket-1 .flavor")) == ["Hazelnut", "Ice", "Ginger"]
  expect tab.texts(css("#ticket-1 .style")) == ["stack as shown"]
  type_moves(tab, "__")
  expect place(tab) == 2
  tab.click("Mon")
  expect drawn_layers(tab, 1) == ["julep"]
  tab.click("Start over")
  expect figures(tab) == ["0", "0/5", "0"] and tab.is_enabled("Undo")
}

test "leaving a day at the bell doesn't return another day's carriage, or strand this one" {
  tab = open_tab("/")
  tab.click("Tue")
  type_moves(tab, "_")
  tab.click("Mon")
  for _ in 0..10 { tab.press("space") }
  tab.click("Tue")
  wait(3s)
  expect place(tab) == 1
  tab.click("Mon")
  wait(3s)
  expect place(tab) == 0 and figures(tab)[0] == "15"
}

test "two days that were both left at the bell each get their own return" {
  tab = open_tab("/")
  for day in ["Mon", "Tue"] {
    tab.click(day)
    for _ in 0..10 { tab.press("space") }
  }

  wait(400ms)
  tab.click("Mon")
  wait(400ms)
  expect place(tab) == 10
  wait(200ms)
  expect place(tab) == 0
}

test "Start over frees the keys at once, and leaves the other days alone" {
  tab = open_tab("/")
  type_moves(tab, "J")
  tab.click("Tue")
  tab.press("j")
  tab.press("enter")
  tab.click("Start over")
  expect tab.is_enabled("Julep") and remarks(tab) == "Click a key, or type its letter."
  tab.click("Mon")
  expect figures(tab)[0] == "1"
}

test "Undo takes back a serving, a spill and the time they took" {
  tab = open_tab("/")
  expect tab.is_disabled("Undo")
  type_moves(tab, "JHA")
  expect remarks(tab) == "No glass was there, so the apricot went in the tray."
  tab.click("Undo")
  tab.press("backspace")
  expect drawn_layers(tab, 1) == ["julep"] and tab.count(css(".puddle")) == 0
  expect tab.texts(css("#ticket-1 .patience")) == ["59 ticks of patience"]
}

test "Undo at the margin goes back one stroke, before, during or after the return" {
  for delay in [100ms, 1s, 3s] {
    tab = open_tab("/")
    for _ in 0..10 { tab.press("space") }
    wait(delay)
    tab.press("backspace")
    expect not tab.is_disabled("Space")
    wait(3s)
    expect place(tab) == 9
  }
}

test "Undo takes back Start over, and then the moves that came before it" {
  tab = open_tab("/")
  tab.click("Sat")
  type_moves(tab, "_H__GSA__AJJ")
  tab.click("Start over")
  expect figures(tab) == ["0", "0/12", "0"] and menu_names(tab) == ["Humsipaloo"]

  tab.press("backspace")
  expect figures(tab) == ["17", "1/12", "0"] and place(tab) == 2
  expect [1, 2, 3, 4].map(holder => drawn_layers(tab, holder))
    == [["julep"], ["julep"], ["ginger"], ["apricot"]]
  expect menu_names(tab) == ["Humsipaloo"]

  tab.press("backspace")
  expect figures(tab)[0] == "16" and drawn_layers(tab, 2).is_empty()
  expect menu_names(tab) == ["Humsipaloo"]
}

test "moves that were made after Start over are taken back first" {
  tab = open_tab("/")
  tab.click("Sat")
  type_moves(tab, "_H__GSA__AJJ")
  tab.click("Start over")
  type_moves(tab, "_")
  expect figures(tab)[0] == "1"
  tab.press("backspace")
  expect figures(tab)[0] == "0"
  tab.press("backspace")
  expect figures(tab)[0] == "17"
}

test "a day that was started over at the bell comes back at the bell, and its carriage returns" {
  tab = open_tab("/")
  for _ in 0..10 { tab.press("space") }
  tab.click("Start over")
  wait(3s)
  tab.click("Undo")
  expect figures(tab)[0] == "10" and place(tab) == 10
  wait(2100ms)
  expect figures(tab)[0] == "15" and place(tab) == 0
  tab.click("Undo")
  expect figures(tab)[0] == "9"
}
