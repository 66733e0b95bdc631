import test_tabs { BrowserTab, css, open_blank_tab, open_tab, wait }
import ./player { Silence, figures, menu_words, type_moves }
import ./speaker { Speaker }

with test_tabs, Speaker = Silence {}

const menu_key = "soda-fountain-keepsakes"
const notice = "Your saved menu and stars couldn't be read, so you're starting afresh."

fn open_with(saved_text: Str) -> BrowserTab {
  tab = open_blank_tab()
  tab.store(:local, menu_key, saved_text)
  tab.visit("/")
  tab
}

fn is_in_storage(tab: BrowserTab, text: Str) -> Bool {
  tab.stored_keys(:local).any(key => tab.stored(:local, key) == text)
}

test "a menu that can't be read gets a notice, which outlasts a new drink but not a reload" {
  tab = open_with("not a menu")
  expect tab.is_visible(notice)
  type_moves(tab, "JH")
  expect menu_words(tab) == ["Jibhum"] and tab.is_visible(notice)
  expect is_in_storage(tab, "not a menu")
  tab.reload()
  expect menu_words(tab) == ["Jibhum"] and not tab.is_visible(notice)
}

type Arrival = before_opening | from_another_tab | unheard

test "whenever saved text can't be read, the player is told until they dismiss it, and the text is kept" {
  text = each("", "[]", `{"menu": [{"word": [`, `{"stars": {"monday": 9}}`, `{"best_rush": "many"}`)
  arrival = Arrival.all[each(0..3)]
  tab = if arrival == :before_opening { open_with(text) } else { open_tab("/") }
  if arrival != :before_opening {
    tab.store(:local, menu_key, text, is_heard: arrival == :from_another_tab)
  }

  expect tab.is_visible(notice) == (arrival != :unheard)

  type_moves(tab, "JH")
  tab.click("Tue")
  wait(1h)
  expect tab.is_visible(notice) and is_in_storage(tab, text)

  tab.click("Dismiss")
  type_moves(tab, "JHG_")
  expect not tab.is_visible(notice) and is_in_storage(tab, text)
  expect figures(tab) == ["4", "1/7", "0"] and menu_words(tab) == ["Jibhumglo", "Jibhum"]
}

test "there's no notice on a first visit, or for a menu that can be read" {
  tab = open_tab("/")
  expect not tab.is_visible(notice)
  type_moves(open_tab("/"), "JH")
  expect not tab.is_visible(notice)
  tab.reload()
  expect not tab.is_visible(notice) and menu_words(tab) == ["Jibhum"]
}

test "Space or Enter on Dismiss presses it, and makes no move" {
  tab = open_with("not a menu")
  type_moves(tab, "J")
  tab.press_in("Dismiss", each("space", "enter"))
  expect not tab.is_visible(notice) and figures(tab)[0] == "1"
}

test "the notice is each tab's own to dismiss, and a later save doesn't bring it back" {
  first = open_with("not a menu")
  second = open_tab("/")
  first.click("Dismiss")
  type_moves(first, "JH")
  expect not first.is_visible(notice)
  expect second.is_visible(notice) and menu_words(second) == ["Jibhum"]
}
