// Plays the page and the rules side by side, and reads the whole machine back after every move.
import random
import test_tabs { BrowserTab, css, open_tab, wait }
import ./coach
import ./day { Day, solution }
import ./flavor { Flavor }
import ./moves { move_for }
import ./player { Silence, figures, place }
import ./shift { Move, Shift }
import ./speaker { Speaker }

with test_tabs, Speaker = Silence {}

fn strike(tab: BrowserTab, move: Move, is_click: Bool) {
  (label, key): (Str?, Text) = match move {
    :key(flavor) => (flavor.label, flavor.letter.lower_ascii())
    :space => ("Space", "space")
    :carriage_return => ("Return", "enter")
    :rinse(holder) => (none, "{holder + 1}")
    :wait => panic("no key waits")
  }

  if is_click and label is some(name) and tab.is_enabled(name) {
    tab.click(name)
  } else {
    tab.press(key)
  }

  wait(2100ms)
}

// Makes a move on the page and in `shift`. `earlier` has what Undo should bring back.
fn play_both(
  tab: BrowserTab,
  edit shift: Shift,
  edit earlier: List<Shift>,
  move: Move,
  is_click: Bool = false,
) {
  strike(tab, move, is_click)
  if shift.allows(move) { earlier.push(shift) }
  _ = shift.play(move)
  if shift.carriage.is_at_margin() { _ = shift.play(:carriage_return) }
}

fn expect_shows(tab: BrowserTab, shift: Shift, has_lamps: Bool) {
  expect place(tab) == shift.carriage.position
  expect figures(tab)
    == ["{shift.clock}", "{shift.drinks.size}/{shift.customer_count}", "{shift.carriage.tray.size}"]
  expect tab.texts(css(".flavors .lit b"))
    == Flavor.all
      .filter(flavor => has_lamps and coach.is_lit(shift, :key(flavor)))
      .map(flavor => Text(flavor.letter))
  for holder in 0..4 { expect_shows_holder(tab, shift, holder) }
}

fn expect_shows_holder(tab: BrowserTab, shift: Shift, holder: Int) {
  slip = "#ticket-{holder + 1}"
  glass = shift.carriage.glasses[holder] else {
    expect tab.count(css("{slip} .layers")) == 0
    return
  }

  // Both the layers and a ticket's lines are drawn from the top down.
  drawn = ".holder:nth-of-type({holder + 1}) .glass"
  expect tab.count(css("{drawn} .layer")) == glass.layers.size
  for i, flavor in glass.layers.reversed() {
    expect tab.count(css("{drawn} .flavor-{flavor.name}:nth-child({i + 1} of .layer)")) == 1
  }

  order = shift.tickets[holder]?.customer.order else panic("a glass has a ticket")
  checks = order.checklist(glass.layers)
  var lines = List<Text>(), ticked = List<Text>()
  for i, flavor in reverse order.layers {
    lines.push(if checks[i] { "{flavor.label}(poured)" } else { "{flavor.letter}{flavor.label}" })
    if checks[i] { ticked.push(flavor.label) }
  }

  expect tab.texts(css("{slip} li")).map(line => line.replace(" ", "")) == lines
  expect tab.texts(css("{slip} .done .flavor")) == ticked

  is_right_below_line = order.accepts(glass.layers[..min(glass.layers.size, 3)])
  expect tab.is_visible("Rinse glass {holder + 1}")
    == (not order.is_within_reach(glass.layers) and not is_right_below_line)
}

// Half of these are good pours, where there is one, and most of the rest go into some glass.
fn random_move(edit rng: random.Rng, shift: Shift) -> Move {
  good = Flavor.all.filter(flavor => coach.is_lit(shift, :key(flavor)))
  match rng.below(10) {
    0 => :carriage_return
    1 => :rinse(rng.below(4))
    2..=6 if not good.is_empty() => :key(good[rng.below(good.size)])
    2..=4 => :space
    else => :key(Flavor.all[rng.below(7)])
  }
}

test "whatever is clicked, typed or taken back, the page shows what the rules make of it" {
  set_time_limit(120s)
  day = Day.all[each(0..6)]
  tab = open_tab("/")
  tab.click(day.label[..3])
  var rng = random.new(Int(day)), shift = day.open(0), earlier = List<Shift>()
  for _ in 0..40 {
    if shift.is_over() { break }
    if rng.chance(0.15) {
      tab.press("backspace")
      if earlier.pop() is some(last) { shift = last }
    } else {
      move = random_move(edit rng, shift)
      play_both(tab, edit shift, edit earlier, move, is_click: rng.chance(0.5))
    }

    expect_shows(tab, shift, day is :monday | :tuesday | :wednesday)
  }
}

type Step = strike(Flavor) | start_over | undo | look_away
type Steps = List<Step> where it.size <= 8

fn keepsakes_shown(tab: BrowserTab) -> List<Text> { tab.texts(css(".count, .tab-stars")) }

// The day is first played well, for a while or to its end, so that there's something to lose.
test "Undo goes back through every move and Start over, and neither touches the keepsakes" (
  puzzle: u8,
  length: u8,
  steps: Steps,
) {
  set_time_limit(120s)
  day = Day.all[puzzle % 6]
  has_lamps = day is :monday | :tuesday | :wednesday
  tab = open_tab("/")
  tab.click(day.label[..3])
  var shift = day.open(0), earlier = List<Shift>()
  for letter in solution(day).first_bytes(length % 24).chars {
    play_both(tab, edit shift, edit earlier, move_for(letter))
  }

  if tab.is_visible("Play again") { tab.press("escape") }
  for step in steps + List.filled(steps.size, Step.undo) {
    keepsakes = keepsakes_shown(tab)
    match step {
      :strike(flavor) => play_both(tab, edit shift, edit earlier, :key(flavor))
      :start_over => if shift.clock > 0 {
        tab.click("Start over")
        earlier.push(replace(edit shift, day.open(0)))
      }
      :undo => {
        tab.press("backspace")
        if earlier.pop() is some(last) { shift = last }
      }
      :look_away => {
        tab.click("Sun")
        tab.click(day.label[..3])
      }
    }

    if tab.is_visible("Play again") { tab.press("escape") }
    expect_shows(tab, shift, has_lamps)
    expect tab.is_disabled("Undo") == earlier.is_empty()
    if step is not :strike(_) { expect keepsakes_shown(tab) == keepsakes }
  }
}
