import ./coach
import ./day { Day, solution }
import ./flavor { Flavor }
import ./layers { with_measure }
import ./moves { after, play_all }
import ./shift { Ticket }

fn standings(day: Day, letters: Str) -> List<Standing> {
  shift = after(day, letters)
  goals_for(:day(day)).map(goal => goal.standing(shift))
}

test "every day up to Saturday can be played for three stars" {
  for i, ticks in [27, 35, 60, 69, 71, 100] {
    day = Day.all[i]
    shift = after(day, solution(day))
    expect shift.is_over() and shift.clock == ticks and stars(:day(day), shift) == 3

    // Par is only a little above the best play that's known.
    expect day.par is some(par) and par <= ticks * 13 / 10
  }
}

test "no star is earned before the day is done" {
  expect standings(:monday, "JH_G__S") == [:possible, :possible, :possible]
}

test "a spill loses only its own star" {
  expect standings(:monday, "JA_/_HJGH/J___DSSDA") == [:earned, :missed, :earned]
}

test "par may be met exactly" {
  expect standings(:monday, "J__/_HJGH/J___DSSD.....A") == [:earned, :earned, :earned]
  expect standings(:monday, "J__/_HJGH/J___DSSD......A") == [:earned, :earned, :missed]
}

test "a day on which everyone walks out earns nothing, though nothing was spilled" {
  expect standings(:monday, ".".repeat(80)) == [:missed, :missed, :missed]
}

test "the rush gives a star as soon as the drinks are served" {
  shift = after(:monday, "JH")
  expect Goal.serve(1).standing(shift) == :earned and Goal.serve(2).standing(shift) == :possible
  expect standings(:sunday, ".".repeat(101)) == [:missed, :missed, :missed]
}

// Pours for the oldest ticket that can take a pour, unless a return would then slosh it.
fn sensible_move(shift: Shift) -> Move {
  pours = Flavor.all.filter(flavor => coach.is_lit(shift, :key(flavor)) and is_safe(shift, flavor))
  if pours.min_by(flavor => ticket_under(shift, flavor).customer.id) is some(flavor) {
    return :key(flavor)
  }

  if shift.allows(:carriage_return) and coach.is_lit(shift, :carriage_return) {
    :carriage_return
  } else {
    :space
  }
}

fn holder_under(shift: Shift, flavor: Flavor) -> Int {
  shift.carriage.holder_under(flavor) else panic("a lit key has a glass beneath it")
}

fn ticket_under(shift: Shift, flavor: Flavor) -> Ticket {
  shift.tickets[holder_under(shift, flavor)] else panic("a glass has a ticket")
}

fn is_safe(shift: Shift, flavor: Flavor) -> Bool {
  order = ticket_under(shift, flavor).customer.order
  glass = shift.carriage.glasses[holder_under(shift, flavor)] else panic("a ticket has a glass")
  layers = with_measure(glass.layers, flavor)
  layers.size != 4
    or order.accepts(layers)
    or Flavor.all[..flavor.spout()].any(next => order.accepts(with_measure(layers, next)))
}

// The clock ticks by itself once in every two strokes, and twice in a return.
fn drinks_in_rush(seed: Int) -> Size {
  var shift = Day.sunday.open(seed), strokes = 0
  while not shift.is_over() {
    move = sensible_move(shift)
    _ = shift.play(move)
    strokes += 1
    play_all(edit shift, if move is :carriage_return { ".." } else { ".".repeat(strokes % 2) })
  }

  shift.drinks.size
}

test "a sensible player who types two strokes a second can earn every star in the rush" {
  for seed in 0..10 { expect 30 <= drinks_in_rush(seed) < 120 }
}
