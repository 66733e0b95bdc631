// The Specials, as the page offers them.
import test_tabs { BrowserTab, css, open_blank_tab, open_tab, wait }
import ./player { Silence, figures, heading, type_moves }
import ./speaker { Speaker }

with test_tabs, Speaker = Silence {}

fn open_in(zone: Str) -> BrowserTab {
  tab = open_blank_tab(browser: zone)
  tab.set_time_zone(zone)
  tab.visit("/")
  tab
}

// The clock starts at 09:00 UTC on 1 March 2027.
test "the Specials tab shows today's special, by the player's own calendar" {
  (zone, label, served) =
    each(("Europe/London", "Special 60", "0/11"), ("Pacific/Honolulu", "Special 59", "0/8"))
  tab = open_in(zone)
  expect heading(tab) == "Monday"
  tab.click("Specials")
  expect heading(tab) == label and figures(tab) == ["0", served, "0"]
  expect tab.count(css(".lit")) == 0
}

test "Special 1 is the day after Special 999, and the page still opens on Monday" {
  tab = open_in("Europe/London")
  wait(939 * 24h + 3h)
  tab.reload()
  tab.click("Specials")
  expect heading(tab) == "Special 999"
  wait(24h)
  tab.reload()
  expect heading(tab) == "Monday"
  tab.click("Specials")
  expect heading(tab) == "Special 1" and tab.count(css(".lit")) > 0
}

test "a page that was left open overnight shows the new day's special, and then stays with it" {
  tab = open_in("Europe/London")
  wait(24h)
  tab.click("Specials")
  expect heading(tab) == "Special 61"
  tab.click("Mon")
  wait(24h)
  tab.click("Specials")
  expect heading(tab) == "Special 61"
}

test "a special that's under way is kept with its Undo, but not over a reload" {
  tab = open_tab("/")
  tab.click("Specials")
  type_moves(tab, "__")
  tab.click("Start over")
  type_moves(tab, "_")
  tab.click("Tue")
  tab.click("Specials")
  expect figures(tab) == ["1", "0/11", "0"]
  tab.press("backspace")
  tab.press("backspace")
  expect figures(tab) == ["2", "0/11", "0"]
  tab.reload()
  tab.click("Specials")
  expect figures(tab) == ["0", "0/11", "0"] and tab.is_disabled("Undo")
}
