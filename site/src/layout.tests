// What a player needs is in view together, on a laptop's short window and on a phone.
import random
import test_tabs { BoundingBox, BrowserTab, css, open_tab, wait }
import ./day { Day, solution }
import ./flavor { Flavor }
import ./glass { spell }
import ./moves { play_all }
import ./player {
  Screen, Silence, drawn_layers, figures, keepsakes_key, key_for, menu_names, open_on, open_special,
  open_still, place, point_at_middle, press_lit_key, put_finger_on, remarks, type_moves,
}
import ./speaker { Speaker }

with test_tabs, Speaker = Silence {}

fn expect_in_view(tab: BrowserTab, screen: Screen, selector: Str) {
  for box in tab.bounding_boxes(css(selector)) {
    expect box.y >= 0.0 and box.y + box.height <= F64(screen.height)
    expect box.x >= 0.0 and box.x + box.width <= F64(screen.width)
  }
}

test "the remarks are in view with the spouts, the four glasses, their tickets and the keys" {
  set_time_limit(120s)
  screen = each(Screen.laptop, Screen.phone)
  tab = open_on(screen)
  tab.click("Tue")
  type_moves(tab, "__G/__G/JH_G_DSA")
  wait(1s)
  expect remarks(tab)
    == "Apricot into glass 2. Glass 1 is right up to the red line, so a return will serve it."
  for (selector, count) in [
    (".remarks", 1), (".tap", 7), (".glass", 4), (".slip", 4), (".key", 10),
  ] {
    expect tab.count(css(selector)) == count
    expect_in_view(tab, screen, selector)
  }
}

fn middle(tab: BrowserTab, selector: Str) -> F64 {
  box = tab.bounding_box(css(selector))
  box.x + box.width / 2.0
}

test "each key is straight below its spout, and the first glass and its ticket line up with them" {
  set_time_limit(120s)
  tab = open_tab("/")
  tab.resize(each(1024, 1920), 800)
  for flavor in Flavor.all {
    spout = middle(tab, ".bottle.flavor-{flavor.name} .tap")
    expect (middle(tab, ".key.flavor-{flavor.name}") - spout).abs() < 1.0
  }

  spout = middle(tab, ".bottle.flavor-julep .tap")
  expect (middle(tab, ".holder:nth-of-type(1) .coaster") - spout).abs() < 1.0
  expect (middle(tab, "#ticket-1") - spout).abs() < 1.0
}

test "on a phone nothing runs off the side, and the tallest ticket leaves the keys clear" {
  set_time_limit(120s)
  tab = open_tab("/")
  tab.resize(390, 800)
  tab.click("Fri")
  type_moves(tab, "JHGF_S")
  wait(1s)
  expect not tab.overflows_horizontally(css("html"))
  tickets = tab.bounding_box(css(".tickets"))
  keys = tab.bounding_box(css(".flavors"))
  expect tab.is_visible("Rinse glass 1") and tickets.y + tickets.height <= keys.y
  expect tickets.x >= 0.0 and tickets.x + tickets.width <= 390.0
  expect keys.x >= 0.0 and keys.x + keys.width <= 390.0
}

// Careless play, which takes the carriage to both ends and spoils the tallest tickets. Each
// puzzle's ends with the longest remark that a search of 6,000 such games found, of 318 to 377
// letters.
table careless_play(day: Day) -> Str {
  :monday               => "J/JHJGF/JHJHHSDDSAJHHJGGSSS/JJHFGGSDAA"
  :tuesday              => "JHJFGSASAAJHJFHSDASAJJJGDGDSSAJHJHFSSDSA"
  :wednesday or :friday => "JJGGHGF/JJGFGGSSAAJHGJDDAASAJJHFDDAASAJHHJGDSSAAJHHHGFDD/JHHJHSSSAA"
  :thursday             => "JJJFDSSSSAJHHHDFSSSAJHGJHGAASAJJJGGD/J/JHGFHGFSSAJHHHHSAAAA"
  :saturday             => "JJGFGSDAAAJHGGGSFSAAJHJJDDFDAAJJJJDSSSAAJJHFDFFDAAJHHFFDSASAJ/JJGGHGDDAA"
  :sunday               => "JHJFGSASAAJHJFHSDASA"
}

fn expect_playable(tab: BrowserTab, screen: Screen, keys: BoundingBox) {
  expect_in_view(tab, screen, ".tap, .glass, .slip, .key, .remarks, .remarks *, .lesson button")
  expect_in_view(tab, screen, if screen == :phone { ".slate dd" } else { ".figures dd, .goal" })

  // The keys stay under the player's fingers, and nothing lies over them.
  expect tab.bounding_box(css(".flavors")) == keys
  expect tab.bounding_boxes(css(".tickets, .remarks")).all(box => not box.overlaps(keys))
}

fn expect_playable_throughout(tab: BrowserTab, screen: Screen, letters: Str) {
  keys = tab.bounding_box(css(".flavors"))
  for letter in letters.chars {
    tab.press(key_for(letter))
    expect_playable(tab, screen, keys)
    if letter == '/' or place(tab) == 10 {
      wait(2100ms)
      expect_playable(tab, screen, keys)
    }
  }
}

test "after any stroke of any day, all that a player needs is in view" {
  set_time_limit(240s)
  screen = each(Screen.laptop, Screen.phone)
  day = Day.all[each(0..7)]
  tab = open_still(screen)
  tab.click(day.label[..3])
  expect_playable_throughout(tab, screen, careless_play(day))
  expect day == :sunday or remarks(tab).size > 300
}

// These end with remarks of 370 to 396 letters, which were found in the same way.
test "after any stroke of a special, all that a player needs is in view" {
  set_time_limit(240s)
  screen = each(Screen.laptop, Screen.phone)
  (number, letters) = each(
    (1, "JJJJFFADAAJHJJHFDSSAJHJJFFD/JJJGFFF/JJHFDDFDAAJJJHGGFSAA"),
    (2, "JHJGDGFASAJHHF/JJHHH/JJGHD/J/J/JHGJG/JHJGFGSSAAJHJ/JHHHHSAAAA"),
  )
  tab = open_still(screen)
  open_special(tab, number)
  expect_playable_throughout(tab, screen, letters)
  expect remarks(tab).size >= 370
}

test "after every stroke of a showing, so are Back to my game and all eight tabs" {
  set_time_limit(240s)
  screen = each(Screen.laptop, Screen.phone)
  tab = open_still(screen)
  open_special(tab, 3)
  tab.click("Show me")
  keys = tab.bounding_box(css(".flavors"))
  loop {
    expect_playable(tab, screen, keys)
    expect tab.texts(css(".show-me")) == ["Back to my game"]
    expect_in_view(tab, screen, "[role=tab], [role=tab] span")
    expect not tab.overflows_horizontally(css("html"))
    if screen == :phone {
      expect tab.texts(css(".slate dd")) == [figures(tab)[0], "112"]
    }

    // On a phone these two stand beside the bottles.
    for box in tab.bounding_boxes(css(".show-me, .slate")) {
      expect tab.bounding_boxes(css(".bottle, .glass")).all(other => not other.overlaps(box))
    }

    if press_lit_key(tab) is none { break }
  }

  expect figures(tab) == ["110", "11/11", "0"]
  tabs = tab.bounding_boxes(css("[role=tab]"))
  expect tabs.size == 8 and tabs.all(box => box.y == tabs[0].y)
}

test "a phone's slate has the ticks, and a par only on a puzzle" {
  set_time_limit(120s)
  tab = open_on(:phone)
  type_moves(tab, "J/")
  expect tab.texts(css(".slate dt, .slate dd")) == ["Ticks", "6", "Par", "32"]
  tab.click("Sun")
  expect tab.texts(css(".slate dt, .slate dd")) == ["Ticks", "0"]
}

test "a full queue's chips are large enough to read, and stay on their board" {
  set_time_limit(120s)
  tab = open_still(each(Screen.laptop, Screen.phone))
  tab.click("Sat")
  type_moves(tab, "_/".repeat(8))
  expect tab.is_visible("4 more at the door. Nobody else is coming.")
  board = tab.bounding_box(css(".waiting"))
  chips = tab.bounding_boxes(css(".wish i"))
  expect chips.size == 15 and chips.all(chip => chip.width >= 15.0 and chip.height >= 15.0)
  for box in tab.bounding_boxes(css(".waiting *")) {
    expect box.x >= board.x and box.x + box.width <= board.x + board.width
    expect box.y >= board.y and box.y + box.height <= board.y + board.height
  }
}

test "no warning, alone or with others, covers anything or moves it" {
  set_time_limit(240s)
  screen = each(Screen.laptop, Screen.phone)
  (is_lost, is_unsaved, is_sound_unsaved) =
    (each(false, true), each(false, true), each(false, true))
  tab = open_still(screen)
  labels = "Tue Mon Wed Thu Fri Sat Sun Specials Next Next".words().list() + ["Show me"]
  places = labels.map(label => {
    tab.click(label)
    tab.bounding_boxes(css(".key, .remarks"))
  })

  if is_lost { tab.store(:local, keepsakes_key, "not a menu") }
  tab.reload()
  tab.set_storage_full(true)
  if is_unsaved { type_moves(tab, "JH") }
  if is_sound_unsaved { tab.click("Sound") }
  count = [is_lost, is_unsaved, is_sound_unsaved].count(it => it)
  if count == 0 { return }

  for i, label in labels {
    tab.click(label)
    expect_playable(tab, screen, tab.bounding_box(css(".flavors")))
    expect tab.bounding_boxes(css(".key, .remarks")) == places[i]

    warnings = "[role=alert], [role=alert] *, .notice, .notice button"
    expect_in_view(tab, screen, warnings)
    others = tab.bounding_boxes(
      css(".bottle, .glass, .slip, .key, .remarks, .board, .lesson h2, .controls button")
    )
    for box in tab.bounding_boxes(css(warnings)) {
      expect others.all(other => not other.overlaps(box))
    }

    // The words stay on their paper.
    (words, paper) = (tab.bounding_box(css("[role=alert]")), tab.bounding_box(css(".notice")))
    expect paper.y <= words.y and words.y + words.height <= paper.y + paper.height
    expect tab.texts(css("[role=alert]")).join("").split('.').list().size == count + 1
  }
}

test "the summary repeats the warning that it hides, and its buttons stay in view" {
  set_time_limit(120s)
  screen = each(Screen.laptop, Screen.phone)
  is_full = each(false, true)
  tab = open_still(screen)
  tab.click("Sat")
  letters = solution(:saturday)
  type_moves(tab, letters[..letters.size - 1])
  tab.set_storage_full(is_full)
  type_moves(tab, letters[letters.size - 1..])
  wait(2s)
  expect tab.has_text(css("dialog"), "couldn't be saved on this device.") == is_full
  card = tab.bounding_box(css("dialog"))
  expect_in_view(tab, screen, "dialog, dialog p")
  expect tab.bounding_boxes(css("dialog button"))
    .all(box => box.y + box.height <= card.y + card.height)
}

// Mabel's glass is overfilled on each of `lines` lines before it's finished.
fn serve_long_name(screen: Screen, lines: Size) -> BrowserTab {
  tab = open_still(screen)
  tab.click("Fri")
  type_moves(tab, "JHGF_SA/" + "__GFDSA/".repeat(lines) + "___FD")
  tab
}

test "a name of 64 characters leaves the keys clear on a phone, and is whole on the menu" {
  set_time_limit(120s)
  name = "Jibhumglofrizsipaloo-glofrizdeesipaloo-glofrizdeesipaloo-frizdee"
  tab = serve_long_name(:phone, 2)
  expect figures(tab)[..2] == ["41", "1/8"]
  expect_playable(tab, :phone, tab.bounding_box(css(".flavors")))
  put_finger_on(tab, "Ginger")
  tab.finger_up()
  expect figures(tab)[0] == "42" and drawn_layers(tab, 4) == ["ginger"]
  expect menu_names(tab) == [name]
  tab.click("Keepsake menu")
  tab.set_printing(true)
  expect tab.texts(css(".items h3")) == [name] and not tab.overflows_horizontally(css("dialog"))
}

test "a longer name doesn't block Return on a phone" {
  set_time_limit(120s)
  tab = serve_long_name(:phone, 4)
  expect figures(tab)[0] == "65"
  put_finger_on(tab, "Return")
  tab.finger_up()
  expect figures(tab)[0] == "70"
}

test "a long name doesn't block Ginger on a laptop" {
  set_time_limit(120s)
  tab = serve_long_name(:laptop, 3)
  expect figures(tab)[0] == "53"
  expect_playable(tab, :laptop, tab.bounding_box(css(".flavors")))
  point_at_middle(tab, "Ginger")
  tab.click("Ginger")
  expect figures(tab)[0] == "54"
}

// Draws the keys of a Friday on which Mabel's glass rides back `returns` times before it's served.
// Each line pours whatever it likes into it, so long as the return leaves the right three layers.
fn draw_long_drink(edit rng: random.Rng, returns: Int) -> (Text, Text) {
  var keys = "", shift = Day.friday.open(0)
  for line_number in 0..returns {
    loop {
      var line = if line_number == 0 { Text("JHG") } else { Text("___") }, tried = copy shift
      for letter in "FDSA".chars {
        line.push_char(if rng.chance(0.7) { letter } else { '_' })
      }

      play_all(edit tried, "{line}/")
      if (tried.carriage.glasses[0]?.layers else []) != [:hazelnut, :julep, :ginger] { continue }
      (keys, shift) = ("{keys}{line}/", tried)
      break
    }
  }

  play_all(edit shift, "___FD")
  ("{keys}___FD", spell(shift.drinks[0].glass.word))
}

test "however long a name is, its ticket shows it or its start, and every key is clear of it" {
  set_time_limit(240s)
  screen = each(Screen.laptop, Screen.phone)
  seed = each(0..10)
  var rng = random.new(seed)
  (letters, name) = draw_long_drink(edit rng, max(seed - 2, 1))
  tab = open_still(screen)
  tab.click("Fri")
  keys = tab.bounding_box(css(".flavors"))
  type_moves(tab, letters)

  shown = tab.texts(css("#ticket-1 .drink-name")).join("")
  start = shown.strip_suffix("…")
  expect shown == name or (name.size > 30 and start is some(it) and name.starts_with(it))
  expect menu_names(tab) == [name] and not tab.overflows_horizontally(css(".slip"))

  expect_playable(tab, screen, keys)
  for label in "Apricot Strawberry Damson Ice Ginger Hazelnut Julep Undo Space Return".words() {
    // This fails if anything lies over the key's top edge.
    tab.point_at(label, tab.bounding_box(label).width / 2.0, 1.0)
  }
}
