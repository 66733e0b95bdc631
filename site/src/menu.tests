import test_tabs { BrowserTab, css, open_tab, wait }
import ./glass { Mark }
import ./player {
  Silence, figures, open_special, open_with_menu, open_with_saved, remarks, type_moves,
}
import ./speaker { Speaker }

with test_tabs, Speaker = Silence {}

test "the menu starts blank, and says how to fill it" {
  tab = open_tab("/")
  tab.click("Keepsake menu")
  expect tab.has_text(css("dialog"), "The menu is blank.") and tab.is_disabled("Print")
}

test "the menu prints each name with its real layers, newest first, and outlasts a reload" {
  tab = open_tab("/")
  type_moves(tab, "JH_G/______S")
  expect tab.texts(css(".lines b")) == ["Jibhum", "Glo-sip"]
  expect tab.texts(css(".lines span")) == ["Mabel", "Otis"]
  tab.reload()
  expect tab.texts(css(".count")) == ["2"]
  tab.click("Keepsake menu")
  expect tab.texts(css(".items h3")) == ["Glo-sip", "Jibhum"]
  expect tab.texts(css(".items .recipe"))
    == ["From the bottom: strawberry and ginger.", "From the bottom: hazelnut and julep."]
  expect tab.texts(css(".items .credit"))[0] == "First poured for Otis, on a Monday"
  expect tab.texts(css(".items .layer")) == ["G", "S", "J", "H"]
}

test "a word that's made twice is printed once" {
  tab = open_tab("/")
  type_moves(tab, "JH")
  tab.press("backspace")
  type_moves(tab, "H")
  expect tab.texts(css(".count")) == ["1"]
}

test "keys don't pour behind the menu, and Space is the space bar again once it's closed" {
  tab = open_tab("/")
  tab.click("Keepsake menu")
  tab.press("j")
  tab.click("Close")
  tab.press("space")
  expect figures(tab) == ["1", "0/5", "0"] and tab.count(css("dialog")) == 0
}

test "a drink that a slosh finishes has no last hyphen, whether Return or the margin set it off" {
  (keys, ticks) = each(("___G_DSA/", "13"), ("___G_DSA__", "15"))
  tab = open_tab("/")
  tab.click("Tue")
  type_moves(tab, keys)
  expect figures(tab) == [ticks, "1/7", "1"]
  expect remarks(tab) == "Glass 2 sloshed out its ginger. One Glodeesipaloo for Otis!"
  expect tab.texts(css(".lines :is(b, span)")) == ["Glodeesipaloo", "Otis"]

  tab.reload()
  tab.click("Keepsake menu")
  expect tab.texts(css(".items :is(h3, p)")) == [
    "Glodeesipaloo",
    "From the bottom: damson, strawberry and apricot. Finished by a slosh.",
    "First poured for Otis, on a Tuesday",
  ]
  expect tab.texts(css(".items .layer")) == ["A", "S", "D"]
}

test "two drinks that one return sloshes right both go on the menu, without what sloshed out" {
  tab = open_tab("/")
  tab.click("Tue")
  type_moves(tab, "__G/__G/JH_G_DSA")
  expect tab.texts(css(".count")) == ["0"]
  type_moves(tab, "/")
  expect tab.texts(css(".remarks span"))[0]
    .ends_with("One Glo-glo-jibhum for Mabel! One Glodeesipaloo for Otis!")
  tab.click("Keepsake menu")
  expect tab.texts(css(".items h3")) == ["Glodeesipaloo", "Glo-glo-jibhum"]
  expect tab.texts(css(".items .recipe")) == [
    "From the bottom: damson, strawberry and apricot. Finished by a slosh.",
    "From the bottom: hazelnut, julep and ginger. Finished by a slosh.",
  ]
}

test "the menu says nothing of a slosh along the way, if a pour finished the drink" {
  tab = open_tab("/")
  tab.click("Fri")
  type_moves(tab, "JHGF/__JFD")
  expect figures(tab) == ["14", "1/8", "1"]
  tab.click("Keepsake menu")
  expect tab.texts(css(".items :is(h3, .recipe)"))
    == ["Jibhumglofriz-frizdee", "From the bottom: hazelnut, julep, ginger, ice and damson."]
}

test "a poured drink and a sloshed one that share a name are each on the menu once" {
  tab = open_tab("/")
  for _ in 0..2 {
    tab.click("Tue")
    type_moves(tab, "___G_DSA/")
    open_special(tab, 3)
    type_moves(tab, "____G_DSA")
    tab.reload()
  }

  tab.click("Keepsake menu")
  expect tab.texts(css(".items :is(h3, p)")) == [
    "Glodeesipaloo",
    "From the bottom: damson, strawberry, apricot and ginger.",
    "First poured for Pearl, in Special 3",
    "From the bottom: damson, strawberry and apricot. Finished by a slosh.",
    "First poured for Otis, on a Tuesday",
  ]
}

const pearls_drink: List<Text> = [
  "From the bottom: damson, strawberry, apricot and ginger.",
  "First poured for Pearl, in Special 3",
]

const otiss_drink: List<Text> = [
  "From the bottom: damson, strawberry and apricot. Finished by a slosh.",
  "First poured for Otis, on a Tuesday",
]

fn expect_shared_name(tab: BrowserTab, is_pearls_newer: Bool) {
  tab.click("Keepsake menu")
  for is_printing in [true, false] {
    tab.set_printing(is_printing)
    expect tab.is_visible("3 drinks, typed fresh at the Soda Fountain")
    expect tab.texts(css(".items h3")) == ["Glodeesipaloo", "Jib-hum"]
    shared = ".items li:first-child"
    expect tab.texts(css("{shared} p"))
      == if is_pearls_newer { pearls_drink + otiss_drink } else { otiss_drink + pearls_drink }
    expect tab.texts(css("{shared} .layer")).join("")
      == if is_pearls_newer { "GASDASD" } else { "ASDGASD" }

    name = tab.bounding_box(css("{shared} h3"))
    pictures = tab.bounding_boxes(css("{shared} svg"))
    expect pictures.size == 2 and pictures.all(picture => picture.y >= name.y + name.height)
  }

  tab.click("Close")
}

test "a name that two drinks share stands over both, where the newer one would" {
  set_time_limit(120s)
  is_pearls_newer = each(true, false)
  tab = open_tab("/")
  for day in if is_pearls_newer { ["Tue", "Mon", "Specials"] } else { ["Specials", "Mon", "Tue"] } {
    if day == "Specials" { open_special(tab, 3) } else { tab.click(day) }
    type_moves(tab, match day {
      "Tue" => "___G_DSA/"
      "Mon" => "J__/_H"
      else => "____G_DSA"
    })
  }

  expect_shared_name(tab, is_pearls_newer)
  tab.reload()
  expect_shared_name(tab, is_pearls_newer)
}

// The page wrote this while it still printed a shared name twice.
const old_save = """
  \{"menu":[\{"word":[
  \{"syllable":"ginger"},\{"syllable":"damson"},\{"syllable":"strawberry"},\{"syllable":"apricot"},"hyphen"
  ],"customer":"Otis","day":"tuesday"},\{"word":[
  \{"syllable":"julep"},"hyphen",\{"syllable":"hazelnut"}
  ],"customer":"Mabel","day":"monday"},\{"word":[
  \{"syllable":"ginger"},\{"syllable":"damson"},\{"syllable":"strawberry"},\{"syllable":"apricot"}
  ],"customer":"Pearl","day":"saturday","special":3}],
  "stars":\{"tuesday":0,"monday":0,"3":0},"bests":\{},"best_rush":0}
  """

test "a menu that was already saved prints a shared name once, with no notice" {
  set_time_limit(120s)
  tab = open_with_saved(old_save)
  expect tab.count(css(".notice")) == 0
  expect_shared_name(tab, true)
}

// There are few of these, so that names are often shared. A hand-edited menu could repeat a word.
data Recipe { has_julep: Bool, rode_back: Bool, is_sloshed: Bool }
type Recipes = List<Recipe> where it.size <= 12

fn word_for(recipe: Recipe) -> List<Mark> {
  var word: List<Mark> = [:syllable(:ginger), :syllable(:damson), :syllable(:strawberry)]
  if recipe.rode_back { word.push(:hyphen) }
  word.push(:syllable(if recipe.has_julep { :julep } else { :apricot }))
  if recipe.is_sloshed { word.push(:hyphen) }
  word
}

test "whatever was served, each name is printed once, over just its own drinks, newest first" (
  recipes: Recipes,
) {
  menu = List.filled_by(recipes.size, i => {
    Entry { word: word_for(recipes[i]), customer: "number {i}", day: :monday }
  })

  tab = open_with_menu(menu)
  tab.click("Keepsake menu")
  expect tab.texts(css(".count")) == ["{menu.size}"]

  var unprinted = menu.reversed()
  for i, name in tab.texts(css(".items h3")) {
    expect unprinted.first().map(entry => spell(entry.word)) == name
    drinks = unprinted.filter(entry => spell(entry.word) == name)
    unprinted.retain(entry => spell(entry.word) != name)

    item = ".items li:nth-child({i + 1})"
    expect tab.texts(css("{item} .credit"))
      == drinks.map(entry => "First poured for {entry.customer}, on a Monday")
    expect tab.texts(css("{item} .layer")) == drinks.flat_map(entry => {
      Glass.from_word(entry.word).layers.reversed().map(flavor => Text(flavor.letter))
    })
  }

  expect unprinted.is_empty()
}
