import test_tabs { css, open_tab, wait }
import ./player { Silence, figures, type_moves }
import ./speaker { Speaker }

with test_tabs, Speaker = Silence {}

test "the chalkboard counts ticks, drinks and spills, and strikes out a goal that's lost" {
  tab = open_tab("/")
  expect figures(tab) == ["0", "0/5", "0"]
  expect tab.texts(css(".goal .aim")) == ["Serve everyone", "Spill nothing", "Finish in 32 ticks"]
  type_moves(tab, "JHAA/")
  expect figures(tab) == ["9", "1/5", "2"]
  expect tab.texts(css(".goal.missed .aim")) == ["Spill nothing"]
}

test "the queue shows who has arrived and what they want" {
  tab = open_tab("/")
  expect tab.count(css(".stools")) == 1 and tab.is_visible("3 still to come.")
  type_moves(tab, "________")
  expect tab.texts(css(".queue b")) == ["Pearl", "Gus"]
  expect tab.texts(css(".queue .patience")) == ["57 ticks of patience", "60 ticks of patience"]
  expect tab.attribute(css(".queue li:last-child .wish"), "aria-label") == "hazelnut and damson"
  expect tab.count(css(".queue li:last-child .flavor-hazelnut:first-child")) == 1
  expect tab.is_visible("1 still to come.")
}

test "the queue's chips carry their keys' letters, from the bottom of the drink" {
  tab = open_tab("/")
  tab.click("Sat")
  type_moves(tab, "_H__GSA__AJJ")
  expect tab.texts(css(".queue b")) == ["Rufus", "Opal"]
  expect tab.texts(css(".queue li:first-child .wish i")) == ["J", "D"]
  expect tab.texts(css(".queue li:last-child .wish i")) == ["G", "F", "J", "F", "S"]
}

test "a queue that's too long for its board says how many more there are" {
  tab = open_tab("/")
  tab.click("Sat")
  type_moves(tab, "_/".repeat(7))
  expect tab.count(css(".queue li")) == 4
  expect tab.texts(css(".more")) == ["3 more at the door. 1 still to come."]
}

test "the chart lists the syrups as they'd settle" {
  tab = open_tab("/")
  expect tab.texts(css(".weights li"))
    == ["Ginger", "Apricot", "Julep", "Strawberry", "Damson", "Hazelnut"]
}
