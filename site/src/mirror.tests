// Plays the page and the rules side by side, and reads the whole machine back after every move.
import random
import test_tabs { BrowserTab, css, open_tab, wait }
import ./coach
import ./day { Day, solution }
import ./flavor { Flavor }
import ./moves { move_for }
import ./player { Silence, Stroke, figures, place }
import ./shadow { Shadow }
import ./shift { Move, Shift }
import ./speaker { Speaker }

with test_tabs, Speaker = Silence {}

// A rinse is always typed, since only a spoiled glass has a button for it.
fn play_both(tab: BrowserTab, edit shadow: Shadow, stroke: Stroke, is_click: Bool = false) {
  if is_click and stroke is not :play(:rinse(_)) and tab.is_enabled(stroke.label()) {
    tab.click(stroke.label())
  } else {
    tab.press(stroke.typed())
  }

  shadow.follow(stroke)

  // This is long enough for a return, or for the summary to open.
  if stroke != :undo { wait(2100ms) }
}

fn expect_shows(tab: BrowserTab, shift: Shift, has_lamps: Bool) {
  expect place(tab) == shift.carriage.position
  expect figures(tab)
    == ["{shift.clock}", "{shift.drinks.size}/{shift.customer_count}", "{shift.carriage.tray.size}"]
  expect tab.texts(css(".flavors .lit b"))
    == Flavor.all
      .filter(flavor => has_lamps and coach.is_lit(shift, :key(flavor)))
      .map(flavor => Text(flavor.letter))
  for holder in 0..4 { expect_shows_holder(tab, shift, holder) }
}

fn expect_shows_holder(tab: BrowserTab, shift: Shift, holder: Int) {
  slip = "#ticket-{holder + 1}"
  glass = shift.carriage.glasses[holder] else {
    expect tab.count(css("{slip} .layers")) == 0
    return
  }

  // Both the layers and a ticket's lines are drawn from the top down.
  drawn = ".holder:nth-of-type({holder + 1}) .glass"
  expect tab.count(css("{drawn} .layer")) == glass.layers.size
  for i, flavor in glass.layers.reversed() {
    expect tab.count(css("{drawn} .flavor-{flavor.name}:nth-child({i + 1} of .layer)")) == 1
  }

  order = shift.tickets[holder]?.customer.order else panic("a glass has a ticket")
  checks = order.checklist(glass.layers)
  var lines = List<Text>(), checked = List<Text>()
  for i, flavor in reverse order.layers {
    lines.push(if checks[i] { "{flavor.label}(poured)" } else { "{flavor.letter}{flavor.label}" })
    if checks[i] { checked.push(flavor.label) }
  }

  expect tab.texts(css("{slip} li")).map(line => line.replace(" ", "")) == lines
  expect tab.texts(css("{slip} .done .flavor")) == checked

  is_right_below_line = order.accepts(glass.layers[..min(glass.layers.size, 3)])
  expect tab.is_visible("Rinse glass {holder + 1}")
    == (not order.is_within_reach(glass.layers) and not is_right_below_line)
}

// Half of these are good pours, where there is one, and most of the rest go into some glass.
fn random_move(edit rng: random.Rng, shift: Shift) -> Move {
  good = Flavor.all.filter(flavor => coach.is_lit(shift, :key(flavor)))
  match rng.below(10) {
    0 => :carriage_return
    1 => :rinse(rng.below(4))
    2..=6 if not good.is_empty() => :key(good[rng.below(good.size)])
    2..=4 => :space
    else => :key(Flavor.all[rng.below(7)])
  }
}

test "whatever is clicked, typed or taken back, the page shows what the rules make of it" {
  set_time_limit(120s)
  day = Day.all[each(0..6)]
  tab = open_tab("/")
  tab.click(day.label[..3])
  var rng = random.new(Int(day)), shadow = Shadow(day)
  for _ in 0..40 {
    if shadow.shift.is_over() { break }
    if rng.chance(0.15) {
      play_both(tab, edit shadow, :undo)
    } else {
      move = random_move(edit rng, shadow.shift)
      play_both(tab, edit shadow, :play(move), is_click: rng.chance(0.5))
    }

    expect_shows(tab, shadow.shift, day is :monday | :tuesday | :wednesday)
  }
}

type Step = strike(Flavor) | start_over | undo | look_away
type Steps = List<Step> where it.size <= 8

fn keepsakes_shown(tab: BrowserTab) -> List<Text> { tab.texts(css(".count, .tab-stars")) }

// The day is first played well, for a while or to its end, so that there's something to lose.
test "Undo goes back through every move and Start over, and neither touches the keepsakes" (
  puzzle: u8,
  length: u8,
  steps: Steps,
) {
  set_time_limit(120s)
  day = Day.all[puzzle % 6]
  has_lamps = day is :monday | :tuesday | :wednesday
  tab = open_tab("/")
  tab.click(day.label[..3])
  var shadow = Shadow(day)
  for letter in solution(day).first_bytes(length % 24).chars {
    play_both(tab, edit shadow, :play(move_for(letter)))
  }

  if tab.is_visible("Play again") { tab.press("escape") }
  for step in steps + List.filled(steps.size, Step.undo) {
    keepsakes = keepsakes_shown(tab)
    match step {
      :strike(flavor) => play_both(tab, edit shadow, :play(:key(flavor)))
      :start_over => if shadow.shift.clock > 0 {
        tab.click("Start over")
        shadow.start_over()
      }
      :undo => play_both(tab, edit shadow, :undo)
      :look_away => {
        tab.click("Sun")
        tab.click(day.label[..3])
      }
    }

    if tab.is_visible("Play again") { tab.press("escape") }
    expect_shows(tab, shadow.shift, has_lamps)
    expect tab.is_disabled("Undo") == not shadow.can_undo()
    if step is not :strike(_) { expect keepsakes_shown(tab) == keepsakes }
  }
}
