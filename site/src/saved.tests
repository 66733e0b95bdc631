import test_tabs { BrowserTab, css, open_blank_tab, open_tab, wait }
import ./player { Silence, figures, menu_words, type_moves }
import ./speaker { Speaker }

with test_tabs, Speaker = Silence {}

const menu_key = "soda-fountain-keepsakes"
const notice = "Your saved menu and stars couldn't be read, so you're starting afresh."

fn open_with(saved_text: Str) -> BrowserTab {
  tab = open_blank_tab()
  tab.store(:local, menu_key, saved_text)
  tab.visit("/")
  tab
}

fn is_in_storage(tab: BrowserTab, text: Str) -> Bool {
  tab.stored_keys(:local).any(key => tab.stored(:local, key) == text)
}

test "a menu that can't be read gets a notice, which outlasts a new drink but not a reload" {
  tab = open_with("not a menu")
  expect tab.is_visible(notice)
  type_moves(tab, "JH")
  expect menu_words(tab) == ["Jibhum"] and tab.is_visible(notice)
  expect is_in_storage(tab, "not a menu")
  tab.reload()
  expect menu_words(tab) == ["Jibhum"] and not tab.is_visible(notice)
}
