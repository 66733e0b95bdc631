import test_tabs { css, open_tab, wait }
import ./player { Silence, type_moves }
import ./speaker { Speaker }

with test_tabs, Speaker = Silence {}

test "the carriage and its tickets are drawn one column further left after each stroke" {
  tab = open_tab("/")
  type_moves(tab, "JA_")

  // The first glass starts under the seventh spout, at 1000, and is now under the fourth.
  expect (tab.attribute(css(".carriage"), "style") else "").contains("700px 340px")
  expect (tab.attribute(css(".tickets"), "style") else "").contains("--column: 3")
  expect tab.attribute(css(".bottle.flavor-ice"), "transform") == "translate(700 0)"
}

test "a stream falls from the key's own spout, into the glass or all the way to the tray" {
  tab = open_tab("/")
  type_moves(tab, "J")
  expect tab.attribute(css(".stream.flavor-julep"), "d") == "M 1000 178 V 310"
  type_moves(tab, "S")
  expect tab.attribute(css(".stream.flavor-strawberry"), "d") == "M 500 178 V 382"
  expect tab.attribute(css(".puddle"), "cx") == "500"
  type_moves(tab, "_")
  expect tab.count(css(".stream")) == 0
}

test "a bottle has a dot for each step of its weight" {
  tab = open_tab("/")
  dots = Flavor.all.map(flavor => tab.count(css(".bottle.flavor-{flavor.name} .weight")))
  expect dots == [2, 4, 5, 0, 1, 6, 3]
}

test "the red line is drawn at the top of the third measure, and drops fly from the glass that's over it" {
  tab = open_tab("/")
  tab.click("Fri")
  expect tab.attribute(css(".holder:nth-of-type(1) .slosh-line"), "d") == "M -36 -85 H 36"
  type_moves(tab, "JHGF")
  tab.press("enter")
  wait(100ms)
  expect tab.count(css(".holder:nth-of-type(1) .drop.flavor-ice")) == 5
    and tab.count(css(".drop")) == 5
}

test "a new name rises from the glass that was served" {
  tab = open_tab("/")
  type_moves(tab, "J__G__S")
  expect tab.texts(css(".holder:nth-of-type(2) .drink-name")) == ["Glosip!"]
  expect tab.count(css(".holder .drink-name")) == 1
}

test "a puddle grows with each measure of its own flavor" {
  tab = open_tab("/")
  type_moves(tab, "AAS")
  expect tab.attribute(css(".puddle.flavor-apricot"), "rx") == "28"
  expect tab.attribute(css(".puddle.flavor-strawberry"), "rx") == "21"
}

test "the glasses stand one spout apart" {
  tab = open_tab("/")
  for holder in 0..4 {
    expect tab.attribute(css(".holder:nth-of-type({holder + 1})"), "transform")
      == "translate({holder * 100} 0)"
  }

  for i, flavor in Flavor.all {
    expect tab.attribute(css(".bottle.flavor-{flavor.name}"), "transform")
      == "translate({400 + i * 100} 0)"
  }
}

test "drops fly from the glass that runs over" {
  tab = open_tab("/")
  type_moves(tab, "_JHGFD")
  expect tab.count(css(".drop")) == 0
  type_moves(tab, "S")
  expect tab.count(css(".holder:nth-of-type(2) .drop.flavor-strawberry")) == 5
    and tab.count(css(".drop")) == 5
}
