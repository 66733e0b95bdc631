// The page as a whole, from the first click. Each part has a file of its own.
import test_tabs { css, open_tab, wait }
import ./player { Silence, drawn_layers, figures, place, remarks, type_moves }

with test_tabs, Speaker = Silence {}

test "the first day goes as README.md shows it" {
  tab = open_tab("/")
  expect tab.texts(css(".slip :is(b, .flavor)"))
    == ["Mabel", "Hazelnut", "Julep", "Otis", "Strawberry", "Ginger"]
  for (keys, ticks, said) in [
    ("J", "1", "Julep into glass 1."),
    ("H", "2", "Hazelnut into glass 1. One Jibhum for Mabel!"),
    ("_G", "4", "Ginger into glass 2."),
    ("__S", "7", "Strawberry into glass 2. One Glosip for Otis!"),
    ("/", "12", ""),
    ("J_H__DAS", "20", "Strawberry into glass 3."),
    ("/", "25", ""),
    ("__J___D", "32", "Damson into glass 3. One Sip-jibdee for Dot!"),
  ] {
    type_moves(tab, keys)
    expect figures(tab)[0] == ticks and tab.texts(css(".remarks span")).join("") == said
    if ticks == "12" { expect tab.texts(css(".slip b")) == ["Pearl", "Gus", "Dot"] }
  }

  wait(2s)
  expect tab.count(css("dialog .stars .earned")) == 3 and tab.is_visible("Finish in 32 ticks")
  tab.click("See the whole menu")
  expect tab.texts(css(".items h3")) == ["Sip-jibdee", "Jibaloo", "Humdee", "Glosip", "Jibhum"]
}

test "a key pours into the glass under its spout, where the heavier syrup sinks" {
  tab = open_tab("/")
  tab.click("Julep")
  expect drawn_layers(tab, 1) == ["julep"] and place(tab) == 1
  tab.click("Space")
  tab.click("Hazelnut")
  tab.click("Ice")
  tab.click("Damson")
  expect drawn_layers(tab, 1) == ["julep", "ice", "damson"]
  tab.click("Strawberry")
  tab.click("Return")
  expect drawn_layers(tab, 2) == ["hazelnut"]
}

test "a key with no glass under it pours into the tray, and still advances" {
  tab = open_tab("/")
  expect tab.count(css(".puddle")) == 0
  tab.click("Apricot")
  expect tab.count(css(".puddle.flavor-apricot")) == 1 and place(tab) == 1
  expect drawn_layers(tab, 1).is_empty()
}

test "a return sloshes a tall drink down to the red line" {
  tab = open_tab("/")
  tab.click("Fri")
  type_moves(tab, "JHGF/")
  expect drawn_layers(tab, 1) == ["hazelnut", "julep", "ginger"]
    and figures(tab) == ["9", "0/8", "1"]
  expect remarks(tab) == "Glass 1 sloshed out its ice."
}

test "clicking and typing at random never breaks the page" {
  set_time_limit(180s)
  tab = open_tab("/")
  tab.run_random_steps(100)
}
