import test_tabs { BrowserTab, becomes_true, css, open_tab, wait }
import ./day { solution }
import ./player { Silence, figures, remarks, type_moves }
import ./speaker { Speaker }

with test_tabs, Speaker = Silence {}

test "a perfect Monday gets three stars, lists its drinks' names, and leads on to Tuesday" {
  tab = open_tab("/")
  type_moves(tab, solution(:monday))
  expect not tab.is_visible("Letter perfect!")
  wait(2s)
  expect tab.is_visible("Letter perfect!") and tab.count(css(".stars .earned")) == 3
  expect tab.is_visible("5 drinks in 27 ticks, with 0 measures spilled and 0 walkouts.")
  expect tab.texts(css(".drinks span"))
    == ["Jib-hum", "Jibdeesip", "Glo-sip", "Hum-dee", "Jib-aloo"]

  wait(1s)
  tab.press("enter")
  type_moves(tab, "J_")
  expect figures(tab) == ["2", "0/7", "0"]
}

test "the summary leaves off a name's last hyphen, and keeps one between syllables" {
  tab = open_tab("/")
  tab.click("Tue")
  type_moves(tab, "___G_DSA/JHGHH_DD_AJJ_GD_SS/___HG")
  wait(2s)
  expect tab.count(css(".stars .earned")) == 1
  expect tab.is_visible("7 drinks in 46 ticks, with 1 measure spilled and 0 walkouts.")
  expect tab.texts(css(".drinks span"))
    == ["Glodeesipaloo", "Jibhumglo", "Humdee", "Humdeealoo", "Jibdee", "Jibglosip", "Sip-humglo"]

  // The menu has the newest first.
  tab.press("escape")
  tab.click("Keepsake menu")
  expect tab.texts(css(".recipe")).map(recipe => recipe.contains("Finished by a slosh."))
    == [false, false, false, false, false, false, true]
}

test "a spill costs a star, and Play again starts afresh" {
  tab = open_tab("/")
  type_moves(tab, "JA_/_HJGH/J___DSSDA")
  wait(2s)
  expect tab.texts(css(".stars .missed .aim")) == ["Spill nothing"]
  expect tab.is_visible("5 drinks in 27 ticks, with 1 measure spilled and 0 walkouts.")
  tab.click("Play again")
  expect figures(tab) == ["0", "0/5", "0"] and tab.count(css("dialog")) == 0
  expect tab.is_disabled("Undo")
}

test "taking back the last stroke reopens the shop, before or after the summary" {
  tab = open_tab("/")
  type_moves(tab, solution(:monday))
  tab.press("backspace")
  wait(3s)
  expect tab.count(css("dialog")) == 0
  type_moves(tab, "A")
  wait(2s)
  tab.press("escape")
  type_moves(tab, "J")
  expect figures(tab) == ["27", "5/5", "0"] and tab.count(css("dialog")) == 0
  tab.press("backspace")
  expect figures(tab) == ["26", "4/5", "0"]
}

test "the summary's headline follows the stars, and its glasses have the layers that were poured" {
  tab = open_tab("/")
  type_moves(tab, "JA_/_HJGH/J___DSSDA")
  wait(2s)
  expect tab.texts(css("dialog h2")) == ["Very nicely poured"]
  expect tab.attribute(css(".drinks li:first-child .standalone"), "aria-label")
    == "hazelnut and julep"
}

test "the summary doesn't push aside a menu that has just been opened" {
  tab = open_tab("/")
  type_moves(tab, solution(:monday))
  tab.click("Keepsake menu")
  wait(2s)
  expect tab.texts(css("dialog h2")) == ["Keepsake Menu"]
}

fn wait_for_summary(tab: BrowserTab) {
  expect becomes_true(110s, () => tab.count(css("dialog.summary")) == 1)
}

test "a late Enter or Space leaves the summary open, and a second later Enter goes on" {
  tab = open_tab("/")
  type_moves(tab, "J__/_HJGH/J___DSSDA")
  wait_for_summary(tab)
  wait(500ms)
  tab.press("enter")
  tab.press("space")
  expect tab.has_text(css("body"), "5 drinks in 27 ticks")
  wait(1s)
  tab.press("enter")
  expect tab.count(css("dialog")) == 0 and tab.texts(css(".lesson small")) == ["Tuesday"]
}

test "a late Space that's held leaves the rush's summary open, and the next one plays again" {
  tab = open_tab("/")
  tab.click("Sun")
  type_moves(tab, "_")
  wait_for_summary(tab)
  wait(500ms)
  tab.key_down("space")
  for _ in 0..30 {
    wait(100ms)
    tab.key_repeat("space")
  }

  tab.key_up("space")
  expect tab.count(css("dialog")) == 1 and figures(tab) == ["100", "0", "3/3"]
  tab.press("space")
  expect tab.count(css("dialog")) == 0 and figures(tab) == ["0", "0", "0/3"]
}

// The summary opens 1400 ms after the last stroke.
test "Space or Enter closes the summary just when it went down after the first second" {
  set_time_limit(120s)
  key = each("space", "enter")
  since_opening = each(-1000, 10, 990, 1010)
  repeats = each(0, 6)
  is_shifted = each(false, true)
  tab = open_tab("/")
  type_moves(tab, solution(:monday))
  if is_shifted { tab.key_down("shift") }
  wait(Duration.from_ms(1400 + since_opening))
  tab.key_down(key)
  for _ in 0..repeats {
    wait(500ms)
    tab.key_repeat(key)
  }

  tab.key_up(key)
  wait(2s)
  if since_opening > 1000 {
    expect tab.count(css("dialog")) == 0 and figures(tab) == ["0", "0/7", "0"]
  } else {
    expect tab.count(css("dialog.summary")) == 1 and figures(tab) == ["27", "5/5", "0"]
  }
}

test "a click or Escape closes the summary at once, and the next summary has its own second" {
  tab = open_tab("/")
  type_moves(tab, solution(:monday))
  wait(each(1410ms, 3s))
  expect tab.count(css("dialog.summary")) == 1
  if each(true, false) {
    tab.click("Play again")
    type_moves(tab, solution(:monday))
  } else {
    tab.press("escape")
    tab.press("backspace")
    type_moves(tab, "A")
  }

  expect tab.count(css("dialog")) == 0
  wait(1410ms)
  tab.press_in(each("See the whole menu", "Play again"), "enter")
  expect tab.count(css("dialog.summary")) == 1
}

test "a day on which everyone walks out misses every goal, and leads to a blank menu" {
  tab = open_tab("/")
  type_moves(tab, "_/".repeat(12))
  expect remarks(tab)
    == "Dot got tired of waiting, and left. Gus got tired of waiting, and left. The shop is closed."
  expect tab.texts(css("dialog h2")) == ["What a sticky day"]
  expect tab.count(css(".stars .missed")) == 3
  expect tab.is_visible("0 drinks in 72 ticks, with 0 measures spilled and 5 walkouts.")
  tab.click("See the whole menu")
  expect tab.has_text(css("dialog"), "The menu is blank.")
  tab.click("Close")
  wait(5s)
  expect tab.count(css("dialog")) == 0 and figures(tab)[0] == "72"
}
