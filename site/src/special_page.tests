// The Specials, as the page offers them. special.tests has the puzzles themselves.
import test_tabs { BrowserTab, css, open_blank_tab, open_tab, wait }
import ./day { Day }
import ./player { Silence, best, figures, heading, open_special, type_moves }
import ./speaker { Speaker }
import ./special { Special }

with test_tabs, Speaker = Silence {}

fn open_in(zone: Str) -> BrowserTab {
  tab = open_blank_tab(browser: zone)
  tab.set_time_zone(zone)
  tab.visit("/")
  tab
}

// The clock starts at 09:00 UTC on 1 March 2027.
test "the Specials tab shows today's special, by the player's own calendar" {
  (zone, label, served) =
    each(("Europe/London", "Special 60", "0/11"), ("Pacific/Honolulu", "Special 59", "0/8"))
  tab = open_in(zone)
  expect heading(tab) == "Monday"
  tab.click("Specials")
  expect heading(tab) == label and figures(tab) == ["0", served, "0"]
  expect tab.count(css(".lit")) == 0
}

test "Special 1 is the day after Special 999, and the page still opens on Monday" {
  tab = open_in("Europe/London")
  wait(939 * 24h + 3h)
  tab.reload()
  tab.click("Specials")
  expect heading(tab) == "Special 999"
  wait(24h)
  tab.reload()
  expect heading(tab) == "Monday"
  tab.click("Specials")
  expect heading(tab) == "Special 1" and tab.count(css(".lit")) > 0
}

test "a page that was left open overnight shows the new day's special, and then stays with it" {
  tab = open_in("Europe/London")
  wait(24h)
  tab.click("Specials")
  expect heading(tab) == "Special 61"
  tab.click("Mon")
  wait(24h)
  tab.click("Specials")
  expect heading(tab) == "Special 61"
}

test "a special that's under way is kept with its Undo, but not over a reload" {
  tab = open_tab("/")
  tab.click("Specials")
  type_moves(tab, "__")
  tab.click("Start over")
  type_moves(tab, "_")
  tab.click("Tue")
  tab.click("Specials")
  expect figures(tab) == ["1", "0/11", "0"]
  tab.press("backspace")
  tab.press("backspace")
  expect figures(tab) == ["2", "0/11", "0"]
  tab.reload()
  tab.click("Specials")
  expect figures(tab) == ["0", "0/11", "0"] and tab.is_disabled("Undo")
}

// This is as the tests' own build makes it, so it also shows that a browser makes the same one.
fn expect_opens_as_ever(tab: BrowserTab, number: Int) {
  made = Special(number)
  open_special(tab, number)
  expect tab.texts(css(".goal .aim"))[2] == "Finish in {made.par()} ticks"
  expect tab.texts(css(".slip .flavor")) == made.opening.tickets.flat_map(ticket => {
    (ticket?.customer.order.layers else []).reversed().map(flavor => Text(flavor.label))
  })
}

test "a number is the same puzzle in another browser and time zone, a year later" {
  expect_opens_as_ever(open_in("Europe/London"), 212)
  wait(366 * 24h)
  expect_opens_as_ever(open_in("Asia/Tokyo"), 212)
}

const keys_for_212 = "JHH_DGFDS/JJ___DDDSA/_H__FFFAA/___J_SAD"

test "a special earns its own stars and best, credits its drinks, and leads on to the next number" {
  tab = open_tab("/")
  open_special(tab, 212)
  type_moves(tab, keys_for_212)
  wait(2s)
  expect tab.is_visible("Special 212, closing time") and tab.count(css(".stars .earned")) == 3
  tab.click("On to Special 213")
  expect heading(tab) == "Special 213" and figures(tab) == ["0", "0/11", "0"]
  expect tab.texts(css(".tab-stars")).all(stars => stars == "☆☆☆")

  tab.reload()
  for day in Day.all {
    tab.click(day.label[..3])
    expect best(tab) is none
  }

  open_special(tab, 213)
  expect best(tab) is none
  tab.click("Previous")
  expect best(tab) == "51" and tab.is_visible("Finish in 53 ticks")
  expect tab.texts(css(".tab-stars")) == List.filled(7, Text("☆☆☆")) + [Text("★★★")]
  tab.click("Keepsake menu")
  credits = tab.texts(css(".credit"))
  expect credits.size == 8 and credits.all(credit => credit.ends_with(", in Special 212"))
  expect credits.has("First poured for Mabel, in Special 212")
}

test "the last special's summary offers no next one" {
  tab = open_tab("/")
  open_special(tab, 999)
  type_moves(tab, "_/".repeat(30))
  expect tab.texts(css("dialog footer button")) == ["See the whole menu", "Play again"]
}
