// The three stars that a day or a special can earn.
import ./level { Setup }
import ./shift { Move, Shift }

pub type Goal = serve_everyone | spill_nothing | make_par(ticks: Int) | serve(drinks: Int)

pub fn goals_for(setup: Setup) -> List<Goal> {
  if setup.par() is some(par) {
    [:serve_everyone, :spill_nothing, :make_par(par)]
  } else {
    [:serve(10), :serve(20), :serve(30)]
  }
}

pub fn Goal.label(self) -> Text {
  match self {
    :serve_everyone => "Serve everyone"
    :spill_nothing => "Spill nothing"
    :make_par(ticks) => "Finish in {ticks} ticks"
    :serve(drinks) => "Serve {drinks} drinks"
  }
}

pub type Standing = possible | earned | missed

pub fn Goal.standing(self, shift: Shift) -> Standing {
  // Pouring nothing, or letting people leave, is no way to earn a star.
  claim if result == :earned and self is not :serve(_) { shift.drinks.size == shift.customer_count }

  if self is :serve(drinks) {
    if shift.drinks.size >= drinks { return :earned }
    return if shift.is_over() { :missed } else { :possible }
  }

  is_over_limit = match self {
    :spill_nothing => not shift.carriage.tray.is_empty()
    :make_par(ticks) => shift.clock > ticks
    :serve_everyone | :serve(_) => false
  }

  if is_over_limit or shift.walkouts > 0 { return :missed }
  if shift.drinks.size == shift.customer_count { :earned } else { :possible }
}

pub fn stars(setup: Setup, shift: Shift) -> Size {
  claim result <= 3
  claim if result > 0 and not setup.is_rush() { shift.drinks.size == shift.customer_count }

  // A puzzle gives a star for serving everyone, and then one each for a dry tray and for par.
  claim if not setup.is_rush() and shift.drinks.size == shift.customer_count {
    setup.par() is some(par)
      and result == 1 + Int(shift.carriage.tray.is_empty()) + Int(shift.clock <= par)
  }

  // The rush gives one for every ten drinks.
  claim if setup.is_rush() { result == min(shift.drinks.size / 10, 3) }

  goals_for(setup).count(goal => goal.standing(shift) == :earned)
}

// This is only here to be proved. The page saves stars just when a drink is served, which is
// enough, since no other move changes them.
pub fn stars_wait_for_a_drink(setup: Setup, before: Shift, move: Move) -> Bool {
  claim result

  var after = copy before
  _ = after.play(move)
  after.drinks.size > before.drinks.size or stars(setup, after) == stars(setup, before)
}

// So is this. A goal that the chalkboard has lit or struck out stays that way, whatever is typed.
pub fn standing_is_final(goal: Goal, before: Shift, move: Move) -> Bool {
  claim result

  var after = copy before
  _ = after.play(move)
  goal.standing(before) == :possible or goal.standing(after) == goal.standing(before)
}
