// What the player is told when the storage fails. layout.tests checks where the notice is drawn.
import json
import test_tabs { BrowserTab, css, open_tab, wait }
import ./glass { spell }
import ./keepsakes { Keepsakes }
import ./player {
  Screen, Silence, figures, keepsakes_key, menu_names, open_on, open_with_saved, point_at_middle,
  remarks, type_moves,
}
import ./speaker { Speaker }

with test_tabs, Speaker = Silence {}

const unreadable = "Your saved menu and stars couldn't be read, so you're starting afresh."
const unsaved = "Your menu and stars couldn't be saved on this device."
const sound_unsaved = "Your sound setting couldn't be saved."

fn is_in_storage(tab: BrowserTab, text: Str) -> Bool {
  tab.stored_keys(:local).any(key => tab.stored(:local, key) == text)
}

test "a menu that can't be read gets a notice, which outlasts a new drink but not a reload" {
  tab = open_with_saved("not a menu")
  expect tab.is_visible(unreadable)
  type_moves(tab, "JH")
  expect menu_names(tab) == ["Jibhum"] and tab.is_visible(unreadable)
  expect is_in_storage(tab, "not a menu")
  tab.reload()
  expect menu_names(tab) == ["Jibhum"] and not tab.is_visible(unreadable)
}

type Arrival = before_opening | from_another_tab | unheard

test "whenever saved text can't be read, the player is told until they dismiss it, and the text is kept" {
  text = each("", "[]", `{"menu": [{"word": [`, `{"stars": {"monday": 9}}`, `{"best_rush": "many"}`)
  arrival = Arrival.all[each(0..3)]
  tab = if arrival == :before_opening { open_with_saved(text) } else { open_tab("/") }
  if arrival != :before_opening {
    tab.store(:local, keepsakes_key, text, is_heard: arrival == :from_another_tab)
  }

  expect tab.is_visible(unreadable) == (arrival != :unheard)

  type_moves(tab, "JH")
  expect tab.texts(css(".count")) == ["1"]
  tab.click("Tue")
  wait(1h)
  expect tab.is_visible(unreadable) and is_in_storage(tab, text)

  tab.click("Dismiss")
  type_moves(tab, "JHG_")
  expect not tab.is_visible(unreadable) and is_in_storage(tab, text)
  expect figures(tab) == ["4", "1/7", "0"] and menu_names(tab) == ["Jibhumglo", "Jibhum"]
}

test "there's no notice on a first visit, or for a menu that can be read" {
  tab = open_tab("/")
  expect not tab.is_visible(unreadable)
  type_moves(open_tab("/"), "JH")
  expect not tab.is_visible(unreadable)
  tab.reload()
  expect not tab.is_visible(unreadable) and menu_names(tab) == ["Jibhum"]
}

test "Space or Enter on Dismiss presses it, and makes no move" {
  tab = open_with_saved("not a menu")
  type_moves(tab, "J")
  tab.press_in("Dismiss", each("space", "enter"))
  expect not tab.is_visible(unreadable) and figures(tab)[0] == "1"
}

test "the notice is each tab's own to dismiss, and a later save doesn't bring it back" {
  first = open_with_saved("not a menu")
  second = open_tab("/")
  first.click("Dismiss")
  type_moves(first, "JH")
  expect not first.is_visible(unreadable)
  expect second.is_visible(unreadable) and menu_names(second) == ["Jibhum"]
}

fn serve_with_storage_full(screen: Screen) -> BrowserTab {
  tab = open_on(screen)
  tab.click("Tue")
  tab.set_storage_full(true)
  type_moves(tab, "JHG")
  tab
}

test "the game goes on when nothing can be saved, and each drink brings the warning, dismissed or not" {
  set_time_limit(120s)
  tab = serve_with_storage_full(each(Screen.laptop, Screen.phone))
  is_dismissed = each(true, false)
  if is_dismissed { tab.click("Dismiss") }
  type_moves(tab, "H_D")
  expect tab.is_visible("Dismiss") == not is_dismissed
  type_moves(tab, "D")
  expect figures(tab) == ["7", "2/7", "0"] and remarks(tab).contains("One Humdee for Pearl!")
  expect tab.is_visible("Dismiss") and tab.is_visible(unsaved)
}

test "the warning leaves the remarks to be read, and goes when a save works, which misses nothing" {
  set_time_limit(120s)
  tab = serve_with_storage_full(each(Screen.laptop, Screen.phone))
  expect remarks(tab) == "Ginger into glass 1. One Jibhumglo for Mabel!"
  point_at_middle(tab, css(".remarks"))
  wait(1m)
  expect tab.is_visible(unsaved)

  tab.set_storage_full(false)
  type_moves(tab, "H_DD")
  expect not tab.is_visible(unsaved)
  tab.reload()
  expect menu_names(tab) == ["Humdee", "Jibhumglo"]
}

test "the warnings share one notice and its Dismiss, and only one that happens again comes back" {
  tab = open_with_saved("not a menu")
  tab.set_storage_full(true)
  tab.click("Sound")
  type_moves(tab, "JH")
  expect tab.texts(css(".notice [role=alert]")) == ["{unreadable} {unsaved} {sound_unsaved}"]
  tab.click("Dismiss")
  expect tab.count(css(".notice")) == 0
  type_moves(tab, "_G__S")
  expect figures(tab)[0] == "7" and remarks(tab).contains("One Glosip for Otis!")
  expect tab.texts(css(".notice [role=alert]")) == [unsaved]
}

type Event = serve | serve_again | serve_in_other_tab | fill | free | dismiss | toggle_sound
type Events = List<Event> where it.size <= 8

fn saved_names(tab: BrowserTab) -> List<Text> {
  text = tab.stored(:local, keepsakes_key) else return []
  json.decode<Keepsakes>(text).menu.map(entry => spell(entry.word))
}

// Serves Mabel on a fresh Monday, and gives the drink's name. There are four names to go round.
fn serve_numbered(tab: BrowserTab, number: Size) -> Text {
  if tab.is_enabled("Start over") { tab.click("Start over") }
  (keys, name) =
    [("JH", "Jibhum"), ("J/_H", "Jib-hum"), ("_H/J", "Hum-jib"), ("JH_G__S", "Glosip")][number % 4]
  type_moves(tab, keys)
  name
}

test "whatever happens to the storage, each drink is saved or brings the warning" (events: Events) {
  set_time_limit(120s)
  tab = open_tab("/")
  other = open_tab("/")
  other.click("Tue")
  var served = List<Text>(), number = 0, is_full = true, is_warned = false
  var is_sound_warned = false, has_other_served = false
  tab.set_storage_full(is_full)
  for event in events {
    match event {
      :serve | :serve_again => {
        if event == :serve { number += 1 }
        served.push(serve_numbered(tab, number))
        is_warned = not served.all(name => saved_names(tab).has(name))

        // The one save that may fail with room to spare would erase what another tab has saved.
        expect is_full or has_other_served or not is_warned
      }
      :serve_in_other_tab => if not has_other_served and not is_full {
        type_moves(other, "JHG")
        has_other_served = true
      }
      :fill | :free => {
        is_full = event == :fill
        tab.set_storage_full(is_full)
      }
      :dismiss => if is_warned or is_sound_warned {
        tab.click("Dismiss")
        (is_warned, is_sound_warned) = (false, false)
      }
      :toggle_sound => {
        tab.click("Sound")
        is_muted = tab.attribute("Sound", "aria-pressed") == "false"
        is_sound_warned = tab.stored(:local, "soda-fountain-muted") != "{is_muted}"
      }
    }

    expect tab.is_visible(unsaved) == is_warned
    expect tab.is_visible(sound_unsaved) == is_sound_warned
    expect saved_names(tab).has("Jibhumglo") == has_other_served
  }
}
