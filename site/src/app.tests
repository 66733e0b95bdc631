// The page as a whole, from the first click. Each part has a file of its own.
import test_tabs { css, open_tab }
import ./player { Silence, drawn_layers, figures, place, remarks, type_moves }

with test_tabs, Speaker = Silence {}

test "a key pours into the glass under its spout, where the heavier syrup sinks" {
  tab = open_tab("/")
  tab.click("Julep")
  expect drawn_layers(tab, 1) == ["julep"] and place(tab) == 1
  tab.click("Space")
  tab.click("Hazelnut")
  tab.click("Ice")
  tab.click("Damson")
  expect drawn_layers(tab, 1) == ["julep", "ice", "damson"]
  tab.click("Strawberry")
  tab.click("Return")
  expect drawn_layers(tab, 2) == ["hazelnut"]
}

test "a key with no glass under it pours into the tray, and still advances" {
  tab = open_tab("/")
  expect tab.count(css(".puddle")) == 0
  tab.click("Apricot")
  expect tab.count(css(".puddle.flavor-apricot")) == 1 and place(tab) == 1
  expect drawn_layers(tab, 1).is_empty()
}

test "a return sloshes a tall drink down to the red line" {
  tab = open_tab("/")
  tab.click("Fri")
  type_moves(tab, "JHGF/")
  expect drawn_layers(tab, 1) == ["hazelnut", "julep", "ginger"]
    and figures(tab) == ["9", "0/8", "1"]
  expect remarks(tab) == "Glass 1 sloshed out its ice."
}

test "clicking and typing at random never breaks the page" {
  set_time_limit(180s)
  tab = open_tab("/")
  tab.run_random_steps(100)
}
