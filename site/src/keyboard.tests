// Pressing the keys on the screen, with a mouse or with fingers.
import random
import test_tabs { BrowserTab, css, wait }
import ./moves { move_for }
import ./player {
  Screen, Silence, Stroke, drawn_layers, figures, open_still, place, point_at_middle, put_finger_on,
  remarks, serve_first_on_sunday, type_moves,
}
import ./shadow { Shadow }
import ./speaker { Speaker }

with test_tabs, Speaker = Silence {}

fn open_day(screen: Screen, day: Str) -> BrowserTab {
  tab = open_still(screen)
  tab.click(day)
  tab
}

fn hold_mouse_on(tab: BrowserTab, label: Str) {
  point_at_middle(tab, label)
  tab.pointer_down()
}

test "a second click counts though Space is typed during it, but not if it moves to another key" {
  set_time_limit(120s)
  tab = open_day(:laptop, "Tue")
  tab.click("Julep")
  hold_mouse_on(tab, "Julep")
  tab.press("space")
  tab.pointer_up()
  expect figures(tab)[0] == "3"
  expect [1, 2, 3].map(holder => drawn_layers(tab, holder)) == [["julep"], [], ["julep"]]

  hold_mouse_on(tab, "Julep")
  point_at_middle(tab, "Ginger")
  tab.pointer_up()
  expect figures(tab)[0] == "3"
}

test "a second click counts though customers walk out during it" {
  set_time_limit(120s)
  tab = open_day(:laptop, "Sun")
  serve_first_on_sunday(tab)
  tab.click("Space")
  while figures(tab)[0] != "99" { wait(1s) }
  expect figures(tab) == ["99", "1", "0/3"] and place(tab) == 1
  hold_mouse_on(tab, "Space")
  wait(1s)
  expect remarks(tab).starts_with("Otis got tired of waiting, and left. Pearl got tired")
  tab.pointer_up()
  expect figures(tab) == ["101", "1", "2/3"] and place(tab) == 2
}

test "two taps that overlap each count, in the order that they lift" {
  set_time_limit(120s)
  (first, second, glass) = each((1, 2, 1), (2, 1, 2))
  tab = open_day(:phone, "Tue")
  put_finger_on(tab, "Julep", finger: 1)
  put_finger_on(tab, "Space", finger: 2)
  expect figures(tab)[0] == "0"
  tab.finger_up(finger: first)
  tab.finger_up(finger: second)
  expect figures(tab)[0] == "2"
  expect drawn_layers(tab, glass) == ["julep"] and drawn_layers(tab, 3 - glass).is_empty()
}

test "a finger that rests on a key counts once, as it lifts, and so does each of two on one key" {
  set_time_limit(120s)
  tab = open_day(:phone, "Sat")
  put_finger_on(tab, "Space")
  wait(3s)
  expect figures(tab)[0] == "0"
  tab.finger_up()
  expect figures(tab)[0] == "1"

  tab.finger_down("Space", 40.0, 18.0, finger: 1)
  tab.finger_down("Space", 140.0, 18.0, finger: 2)
  tab.finger_up(finger: 1)
  tab.finger_up(finger: 2)
  expect figures(tab)[0] == "3"
}

test "a tap on Undo or Rinse counts though it overlaps another" {
  set_time_limit(120s)
  (label, ticks) = each(("Undo", "6"), ("Rinse glass 1", "9"))
  tab = open_day(:phone, "Sat")
  type_moves(tab, "JJ")
  put_finger_on(tab, label, finger: 1)
  put_finger_on(tab, "Return", finger: 2)
  tab.finger_up(finger: 1)
  tab.finger_up(finger: 2)
  expect figures(tab)[0] == ticks
}

test "a finger that scrolls the page, slides off its key or is interrupted makes no move" {
  set_time_limit(120s)
  tab = open_day(:phone, "Tue")
  julep = tab.bounding_box("Julep")
  (x, y) = (julep.width / 2.0, julep.height / 2.0)
  put_finger_on(tab, "Julep")
  tab.finger_move("Julep", x - julep.width, y)
  tab.finger_up()
  put_finger_on(tab, "Julep")
  tab.cancel_touch()
  put_finger_on(tab, "Julep")
  tab.finger_move("Julep", x, y - 150.0)
  tab.finger_up()
  expect figures(tab)[0] == "0" and tab.bounding_box("Julep").y < julep.y

  tab.tap("Julep")
  expect figures(tab)[0] == "1"
}

test "two fingers that pinch make no move, even if they stay on their key" {
  set_time_limit(120s)
  tab = open_day(:phone, "Tue")
  tab.finger_down("Space", 80.0, 18.0, finger: 1)
  tab.finger_down("Space", 120.0, 18.0, finger: 2)
  tab.finger_move("Space", 200.0, 18.0, finger: 2)
  tab.finger_up(finger: 1)
  tab.finger_up(finger: 2)
  expect figures(tab)[0] == "0"
}

test "a finger that slides along its key counts" {
  set_time_limit(120s)
  tab = open_day(:phone, "Tue")
  tab.finger_down("Space", 80.0, 18.0)
  tab.finger_move("Space", 140.0, 18.0)
  tab.finger_up()
  expect figures(tab)[0] == "1"
}

test "a finger that rolls down its key counts, unless the page scrolls with it" {
  set_time_limit(120s)
  is_at_top = each(true, false)
  tab = open_day(:phone, "Tue")
  if not is_at_top { tab.scroll_by(css(".remarks"), 0.0, 100.0) }
  wait(1s)
  before = tab.bounding_box("Julep")
  tab.finger_down("Julep", 25.0, 5.0)
  tab.finger_move("Julep", 25.0, 40.0)
  tab.finger_up()
  expect (tab.bounding_box("Julep") == before) == is_at_top
  expect figures(tab)[0] == if is_at_top { "1" } else { "0" }
}

test "a click counts though a showing ends during it" {
  set_time_limit(120s)
  tab = open_day(:laptop, "Tue")
  tab.click("Show me")
  hold_mouse_on(tab, "Julep")
  tab.press("escape")
  tab.pointer_up()
  expect tab.is_visible("Show me") and drawn_layers(tab, 1) == ["julep"]
}

test "a tap is dropped if the keys are locked when it lifts, and counts if they're free again" {
  set_time_limit(120s)
  tab = open_day(:phone, "Tue")
  type_moves(tab, "_")
  put_finger_on(tab, "Return", finger: 1)
  put_finger_on(tab, "Julep", finger: 2)
  tab.finger_up(finger: 1)
  put_finger_on(tab, "Space", finger: 3)
  tab.finger_up(finger: 2)
  wait(2s)
  expect figures(tab)[0] == "6"
  tab.finger_up(finger: 3)
  expect figures(tab) == ["7", "0/7", "0"] and drawn_layers(tab, 1).is_empty()
}

test "a key that's held while a dialog opens makes no move behind it" {
  set_time_limit(120s)
  tab = open_day(:phone, "Mon")
  type_moves(tab, "J__/_HJGH/J___DSSDA")
  put_finger_on(tab, "Undo")
  wait(2s)
  tab.finger_up()
  expect tab.is_visible("Play again") and figures(tab)[0] == "27"
}

test "a click that no pointer made counts, and the mouse's other button doesn't" {
  set_time_limit(120s)
  tab = open_day(:laptop, "Tue")
  tab.fire_event("Julep", "click")
  tab.right_click("Julep")
  expect figures(tab)[0] == "1"
}

test "a click that leaves its key and comes back counts, and one that began elsewhere doesn't" {
  set_time_limit(120s)
  tab = open_day(:laptop, "Tue")
  for (start, stops) in [
    ("Julep", ["Ginger", "Julep"]),
    ("Julep", ["Ice", "Ginger"]),
    ("Ginger", ["Ice", "Julep"]),
  ] {
    hold_mouse_on(tab, start)
    for label in stops { point_at_middle(tab, label) }
    tab.pointer_up()
    expect figures(tab)[0] == "1"
  }
}

type Pointer = mouse | finger(Int)

const keys: List<Stroke> =
  "ASDFGHJ_/".chars.list().map(letter => Stroke.play(move_for(letter))) + [Stroke.undo]

fn follow_and_wait_out_return(edit shadow: Shadow, key: Stroke) {
  shadow.follow(key)
  if key != :undo and shadow.shift.carriage.position == 0 { wait(2100ms) }
}

// Puts the pointers down on keys and lifts them in any order, and types in between. Half the time
// it's the key that was struck last, which is the one that the page redraws.
fn expect_each_press_to_count(screen: Screen, pointers: [Pointer], seed: Int) {
  tab = open_day(screen, "Sat")
  var rng = random.new(seed), shadow = Shadow(:saturday)
  var held = Map<Pointer, Stroke>(), last = keys[0]
  for _ in 0..60 {
    pointer = pointers[rng.below(pointers.size)]
    key = if rng.chance(0.5) { last } else { keys[rng.below(keys.size)] }
    if rng.chance(0.25) {
      tab.press(key.typed())
      last = key
      follow_and_wait_out_return(edit shadow, last)
    } else if held.swap_remove(pointer) is some(lifted) {
      if pointer is :finger(number) { tab.finger_up(finger: number) } else { tab.pointer_up() }
      last = lifted
      follow_and_wait_out_return(edit shadow, last)
    } else {
      match pointer {
        :mouse => hold_mouse_on(tab, key.label())
        :finger(number) => put_finger_on(tab, key.label(), finger: number)
      }

      held[pointer] = key
    }

    expect figures(tab)[0] == "{shadow.shift.clock}"
      and place(tab) == shadow.shift.carriage.position
  }

  for holder, glass in shadow.shift.carriage.glasses {
    if glass is some(it) {
      expect drawn_layers(tab, holder + 1) == it.layers.map(flavor => Text(flavor.name))
    }
  }
}

test "whatever is typed during a press, it makes its key's move once, when it's let go" {
  set_time_limit(240s)
  (screen, pointer) = each((Screen.laptop, Pointer.mouse), (Screen.phone, Pointer.finger(1)))
  expect_each_press_to_count(screen, [pointer], each(0..4))
}

test "however several fingers overlap, each makes its key's move once, in the order that they lift" {
  set_time_limit(240s)
  expect_each_press_to_count(:phone, [:finger(1), :finger(2), :finger(3)], each(0..4))
}
