// Pressing the keys on the screen, with a mouse or with fingers.
import test_tabs { BrowserTab, css, wait }
import ./flavor { Flavor }
import ./player {
  Screen, Silence, drawn_layers, figures, open_on, place, point_at_middle, remarks, type_moves,
}
import ./speaker { Speaker }

with test_tabs, Speaker = Silence {}

fn open_day(screen: Screen, day: Str) -> BrowserTab {
  tab = open_on(screen)
  tab.set_reduced_motion(true)
  tab.set_frame_rate(4)
  tab.click(day)
  tab
}

fn hold_mouse_on(tab: BrowserTab, label: Str) {
  point_at_middle(tab, label)
  tab.pointer_down()
}

test "a second click counts though Space is typed during it, but not if it moves to another key" {
  set_time_limit(120s)
  tab = open_day(:laptop, "Tue")
  tab.click("Julep")
  hold_mouse_on(tab, "Julep")
  tab.press("space")
  tab.pointer_up()
  expect figures(tab)[0] == "3"
  expect [1, 2, 3].map(holder => drawn_layers(tab, holder)) == [["julep"], [], ["julep"]]

  hold_mouse_on(tab, "Julep")
  point_at_middle(tab, "Ginger")
  tab.pointer_up()
  expect figures(tab)[0] == "3"
}

test "a second click counts though customers walk out during it" {
  set_time_limit(120s)
  tab = open_day(:laptop, "Sun")
  for label in tab.texts(css("#ticket-1 .flavor")).reversed() {
    flavor = Flavor.all.first_where(it => it.label == label) else panic("no flavor has this label")
    type_moves(tab, "_".repeat(6 - flavor.spout()) + flavor.letter + "/")
  }

  tab.click("Space")
  while figures(tab)[0] != "99" { wait(1s) }
  expect figures(tab) == ["99", "1", "0/3"] and place(tab) == 1
  hold_mouse_on(tab, "Space")
  wait(1s)
  expect remarks(tab).starts_with("Otis got tired of waiting, and left. Pearl got tired")
  tab.pointer_up()
  expect figures(tab) == ["101", "1", "2/3"] and place(tab) == 2
}
