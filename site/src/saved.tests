// What outlasts a reload, what two tabs share, and what older pages saved.
import test_tabs { BrowserTab, css, open_tab, wait }
import ./day { Day, solution }
import ./glass { spell }
import ./layers { describe }
import ./moves { after }
import ./player { Silence, best, figures, menu_names, open_special, open_with_saved, type_moves }
import ./speaker { Speaker }

with test_tabs, Speaker = Silence {}

test "a day keeps its best stars, and the next visit starts on the first day that has none" {
  tab = open_tab("/")
  type_moves(tab, "JA_/_HJGH/J___DSSDA")
  expect tab.texts(css(".tab-stars"))[..2] == ["★★☆", "☆☆☆"]
  expect tab.texts(css(".lines b")) == ["Jibdeesip", "Glo-sip", "Hum-dee", "Jib-aloo"]
  tab.click("Start over")
  type_moves(tab, "JH")
  tab.reload()
  expect tab.texts(css(".tab-stars"))[0] == "★★☆"
  expect tab.texts(css(".lesson small")) == ["Tuesday"]
}

test "a perfect day puts each of its drinks on the menu, and saves three stars for that day alone" {
  set_time_limit(120s)
  day = Day.all[each(0..6)]
  tab = open_tab("/")
  tab.click(day.label[..3])
  type_moves(tab, solution(day))
  tab.reload()
  expect tab.texts(css(".tab-stars"))
    == Day.all.map(it => Text(if it == day { "★★★" } else { "☆☆☆" })) + [Text("☆☆☆")]

  drinks = after(day, solution(day)).drinks.reversed()
  tab.click("Keepsake menu")
  expect tab.texts(css(".items h3")) == drinks.map(drink => spell(drink.glass.word))
  expect tab.texts(css(".items .recipe"))
    == drinks.map(drink => "From the bottom: {describe(drink.glass.layers)}.")
  expect tab.texts(css(".items .credit"))
    == drinks.map(drink => "First poured for {drink.customer.name()}, on a {day.label}")
}

test "the best is the fewest ticks without a spill, and neither Undo nor a reload loses it" {
  tab = open_tab("/")
  expect best(tab) is none
  for (keys, ticks) in [
    ("_/JHJ___S_A/_HJGD_DS", "28"),
    ("JA_/_HJGH/J___DSSDA", "28"),
    ("J__/_HJGH/J___DSSDA", "27"),
    ("_/JHJ___S_A/_HJGD_DS", "27"),
  ] {
    if tab.is_visible("Play again") { tab.click("Play again") }
    type_moves(tab, keys)
    wait(2s)
    expect best(tab) == ticks and tab.is_visible("Your best without a spill is {ticks} ticks.")
  }

  tab.press("escape")
  tab.press("backspace")
  tab.reload()
  expect best(tab) is none
  tab.click("Mon")
  expect best(tab) == "27"
}

test "a first finish with a spill shows no best" {
  tab = open_tab("/")
  type_moves(tab, "JA_/_HJGH/J___DSSDA")
  wait(2s)
  expect best(tab) is none and tab.count(css("dialog .tally")) == 1
}

test "two tabs add to one menu, and neither loses the other's drinks" {
  first = open_tab("/")
  second = open_tab("/")
  second.click("Tue")
  type_moves(first, "J")
  type_moves(second, "JH")
  type_moves(first, "H")
  type_moves(second, "G")
  first.click("Keepsake menu")
  expect first.texts(css(".items h3")) == ["Jibhumglo", "Jibhum"]
}

test "two tabs that play at once keep the better best, and each other's specials" {
  first = open_tab("/")
  second = open_tab("/")
  third = open_tab("/")
  open_special(third, 212)
  type_moves(first, "J__/_HJGH/J___DSSD")
  type_moves(second, "_/JHJ___S_A/_HJGD_D")
  type_moves(third, "JHH_DGFDS/JJ___DDDSA/_H__FFFAA/___J_SA")
  type_moves(first, "A")
  type_moves(third, "D")
  type_moves(second, "S")
  expect figures(second) == ["28", "5/5", "0"] and best(second) == "27"
  open_special(second, 212)
  expect best(second) == "51"
}

// The page wrote this before it had the Specials, after J__/_HJGH/J___DSSDA on Monday.
const old_save = """
  \{"menu":[
  \{"word":[\{"syllable":"julep"},"hyphen",\{"syllable":"hazelnut"}],"customer":"Mabel","day":"monday"},
  \{"word":[\{"syllable":"julep"},\{"syllable":"damson"},\{"syllable":"strawberry"}],"customer":"Dot","day":"monday"},
  \{"word":[\{"syllable":"ginger"},"hyphen",\{"syllable":"strawberry"}],"customer":"Otis","day":"monday"},
  \{"word":[\{"syllable":"hazelnut"},"hyphen",\{"syllable":"damson"}],"customer":"Gus","day":"monday"},
  \{"word":[\{"syllable":"julep"},"hyphen",\{"syllable":"apricot"}],"customer":"Pearl","day":"monday"}
  ],"stars":\{"monday":3},"best_rush":0}
  """

fn expect_old_keepsakes(tab: BrowserTab, new_names: List<Text>) {
  tab.click("Mon")
  expect tab.count(css(".notice")) == 0 and best(tab) is none
  expect tab.texts(css(".tab-stars"))[0] == "★★★"
  expect menu_names(tab) == new_names + ["Jib-aloo", "Hum-dee", "Glo-sip", "Jibdeesip", "Jib-hum"]
  tab.click("Keepsake menu")
  expect tab.texts(css(".credit")).last() == "First poured for Mabel, on a Monday"
  tab.click("Close")
}

test "what was saved before the Specials opens whole, and outlasts a special's drink" {
  tab = open_with_saved(old_save)
  expect_old_keepsakes(tab, [])
  open_special(tab, 212)
  type_moves(tab, "JHH_D")
  tab.reload()
  expect_old_keepsakes(tab, ["Jibhumdee"])
}

// The page wrote this while it still named the drink "Glodeesipaloo-", after ___G_DSA/ on Tuesday.
const old_sloshed_save = """
  \{"menu":[\{"word":[
  \{"syllable":"ginger"},\{"syllable":"damson"},\{"syllable":"strawberry"},\{"syllable":"apricot"},"hyphen"
  ],"customer":"Otis","day":"tuesday"}],"stars":\{"tuesday":0},"bests":\{},"best_rush":0}
  """

test "a sloshed drink that was already saved gets the new name and the sentence" {
  tab = open_with_saved(old_sloshed_save)
  expect tab.count(css(".notice")) == 0
  tab.click("Keepsake menu")
  expect tab.texts(css(".items :is(h3, p)")) == [
    "Glodeesipaloo",
    "From the bottom: damson, strawberry and apricot. Finished by a slosh.",
    "First poured for Otis, on a Tuesday",
  ]
  expect tab.texts(css(".items .layer")) == ["A", "S", "D"]
}
