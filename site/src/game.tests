import test_tabs { css, open_tab, wait }
import ./player { Silence, drawn_layers, figures, menu_words, place, remarks, type_moves }
import ./speaker { Speaker }

with test_tabs, Speaker = Silence {}

test "each digit rinses its own glass, and Undo takes back a rinse or a return by itself" {
  tab = open_tab("/")
  tab.click("Sat")
  type_moves(tab, "JJJJ")
  for holder in 1..=4 {
    type_moves(tab, "{holder}")
    expect tab.count(css(".holder:nth-of-type({holder}) .layer")) == 0
    expect tab.count(css(".holder .layer")) == 4 - holder
  }

  type_moves(tab, "/")
  tab.press("backspace")
  expect figures(tab) == ["12", "0/12", "4"]
  tab.press("backspace")
  expect figures(tab) == ["10", "0/12", "3"]
}

test "at the bell a rinse is dropped too, and no lamp is lit until the carriage is home" {
  tab = open_tab("/")
  type_moves(tab, "J________")
  tab.press("space")
  tab.press("1")
  expect figures(tab) == ["10", "0/5", "0"] and tab.count(css(".lit")) == 0
  wait(1s)
  expect tab.count(css(".lit")) == 0
  wait(1100ms)
  expect tab.count(css(".lit")) == 1
}

test "Start over frees the keys at once, and leaves the other days alone" {
  tab = open_tab("/")
  type_moves(tab, "J")
  tab.click("Tue")
  tab.press("j")
  tab.press("enter")
  tab.click("Start over")
  expect tab.is_enabled("Julep") and remarks(tab) == "Click a key, or type its letter."
  tab.click("Mon")
  expect figures(tab)[0] == "1"
}

test "no key works the machine from behind a dialog" {
  tab = open_tab("/")
  type_moves(tab, "J")
  tab.click(each("Keepsake menu", "How to play"))
  for key in ["h", "1", "backspace"] { tab.press(key) }
  tab.press("escape")
  expect figures(tab) == ["1", "0/5", "0"]
}

test "Undo takes back Start over, and then the moves that came before it" {
  tab = open_tab("/")
  tab.click("Sat")
  type_moves(tab, "_H__GSA__AJJ")
  tab.click("Start over")
  expect figures(tab) == ["0", "0/12", "0"] and menu_words(tab) == ["Humsipaloo"]

  tab.press("backspace")
  expect figures(tab) == ["17", "1/12", "0"] and place(tab) == 2
  expect [1, 2, 3, 4].map(holder => drawn_layers(tab, holder))
    == [["julep"], ["julep"], ["ginger"], ["apricot"]]
  expect menu_words(tab) == ["Humsipaloo"]

  tab.press("backspace")
  expect figures(tab)[0] == "16" and drawn_layers(tab, 2).is_empty()
  expect menu_words(tab) == ["Humsipaloo"]
}

test "moves that were made after Start over are taken back first" {
  tab = open_tab("/")
  tab.click("Sat")
  type_moves(tab, "_H__GSA__AJJ")
  tab.click("Start over")
  type_moves(tab, "_")
  expect figures(tab)[0] == "1"
  tab.press("backspace")
  expect figures(tab)[0] == "0"
  tab.press("backspace")
  expect figures(tab)[0] == "17"
}

test "a day that was started over at the bell comes back at the bell, and its carriage returns" {
  tab = open_tab("/")
  for _ in 0..10 { tab.press("space") }
  tab.click("Start over")
  wait(3s)
  tab.click("Undo")
  expect figures(tab)[0] == "10" and place(tab) == 10
  wait(2100ms)
  expect figures(tab)[0] == "15" and place(tab) == 0
  tab.click("Undo")
  expect figures(tab)[0] == "9"
}

test "the remarks tell of a rinse and of the bell, and the margin's return takes its five ticks" {
  tab = open_tab("/")
  type_moves(tab, "JJ2")
  expect figures(tab) == ["4", "0/5", "1"] and remarks(tab) == "Glass 2 is clean again."
  for _ in 0..8 { tab.press("space") }
  expect figures(tab)[0] == "12" and remarks(tab) == "Ding! That's the margin, so back it goes."
  wait(2100ms)
  expect figures(tab)[0] == "17" and place(tab) == 0
}
