import test_tabs { css, open_tab, wait }
import ./player { Silence, drawn_layers, figures, menu_names, place, remarks, type_moves }
import ./speaker { Speaker }

with test_tabs, Speaker = Silence {}

test "a ticket lists its order from the top down, and checks off what has been poured" {
  tab = open_tab("/")
  expect tab.texts(css(".slip b")) == ["Mabel", "Otis"]
  expect tab.texts(css("#ticket-2 .flavor")) == ["Strawberry", "Ginger"]
  expect tab.texts(css("#ticket-2 .style")) == ["any order"]
  tab.click("Julep")
  expect tab.texts(css(".done .flavor")) == ["Julep"]
  expect tab.texts(css("#ticket-1 .patience")) == ["59 ticks of patience"]
}

test "a finished ticket is stamped with its drink's name, and the next customer gets its holder" {
  tab = open_tab("/")
  tab.click("Julep")
  tab.click("Hazelnut")
  expect tab.texts(css("#ticket-1 p")) == ["Served", "Jibhum"]
  tab.click("Return")
  expect tab.texts(css(".slip b")) == ["Pearl", "Otis"]
}

test "a spoiled glass offers a rinse, which takes two ticks and doesn't move the carriage" {
  tab = open_tab("/")
  tab.click("Julep")
  expect not tab.is_visible("Rinse glass 1") and not tab.is_visible("Rinse glass 2")
  tab.click("Julep")
  expect drawn_layers(tab, 2) == ["julep"]
  tab.click("Rinse glass 2")
  expect drawn_layers(tab, 2).is_empty() and drawn_layers(tab, 1) == ["julep"]
  expect tab.texts(css("#ticket-2 .patience")) == ["56 ticks of patience"]
  expect place(tab) == 2
}

test "a customer who's kept waiting frowns, and then walks out" {
  tab = open_tab("/")
  expect tab.count(css("#ticket-1 .mouth.content")) == 1
  for _ in 0..9 {
    tab.click("Space")
    tab.click("Return")
    wait(2s)
  }

  expect tab.count(css("#ticket-1 .mouth.cross")) == 1
  for _ in 0..6 { tab.click("Space") }
  expect tab.texts(css("#ticket-1 p")) == ["Walked out"]
  expect tab.count(css(".glass")) == 2
}

test "the patience bar is the share that's left, and the face falls at 28 ticks" {
  tab = open_tab("/")
  type_moves(tab, "_/".repeat(5))
  expect (tab.attribute(css("#ticket-1 .patience"), "style") else "").contains("50%")
  type_moves(tab, "_")
  expect tab.count(css("#ticket-1 .mouth.content")) == 1
  type_moves(tab, "_")
  expect tab.count(css("#ticket-1 .mouth.restless")) == 1
}

test "a glass that a return would serve isn't sent to be rinsed" {
  tab = open_tab("/")
  tab.click("Tue")

  // Glasses 1 and 2 each hold their order, with a measure of ginger on top.
  type_moves(tab, "__G/__G/JH_G_DS")
  expect tab.is_visible("Rinse glass 2")
  type_moves(tab, "A")
  expect tab.count(css(".rinse")) == 0
  expect tab.texts(css(".style"))[..2] == ["return to serve", "return to serve"]
  expect remarks(tab)
    == "Apricot into glass 2. Glass 1 is right up to the red line, so a return will serve it."
  type_moves(tab, "/")
  expect figures(tab)[1] == "2/7"
}

test "a glass that's offered a rinse is still served if running over makes it right" {
  tab = open_tab("/")
  tab.click("Sat")
  type_moves(tab, "_J__FD/_JH_F/___G__S")
  expect figures(tab)[0] == "28" and tab.is_visible("Rinse glass 2")
  type_moves(tab, "A")
  expect figures(tab) == ["29", "2/12", "1"]
  expect remarks(tab) == "Glass 2 ran over, and lost its ginger. One Jibhumfriz-glosipaloo for Dot!"
  tab.click("Keepsake menu")
  expect tab.texts(css(".items li:first-child :is(h3, .recipe)"))
    == ["Jibhumfriz-glosipaloo", "From the bottom: hazelnut, julep, ice, strawberry and apricot."]
}

test "a ticket shows a name of 30 characters whole, and cuts one of 31, which the menu has whole" {
  tab = open_tab("/")
  tab.click("Fri")
  type_moves(tab, "JHGF/___F__A/___FD")
  expect figures(tab)[0] == "26"
  expect tab.texts(css("#ticket-1 :is(b, .drink-name)"))
    == ["Mabel", "Jibhumglofriz-frizaloo-frizdee"]
  tab.click("Start over")
  type_moves(tab, "JHG/__GFDS/___FD")
  expect figures(tab)[0] == "24"
  expect tab.texts(css("#ticket-1 :is(b, .drink-name)"))
    == ["Mabel", "Jibhumglo-glofrizdeesip-friz…"]
  expect menu_names(tab) == ["Jibhumglo-glofrizdeesip-frizdee", "Jibhumglofriz-frizaloo-frizdee"]
}
