import ./moves { play_all, solution }

fn after(day: Day, letters: Str) -> Shift {
  var shift = day.open(0)
  play_all(edit shift, letters)
  shift
}

fn standings(day: Day, letters: Str) -> List<Standing> {
  shift = after(day, letters)
  goals_for(day).map(goal => goal.standing(shift))
}

test "every day up to Saturday can be played for three stars" {
  for i, ticks in [27, 35, 60, 69, 71, 100] {
    day = Day.all[i]
    shift = after(day, solution(day))
    expect shift.is_over() and shift.clock == ticks and stars(day, shift) == 3
  }
}

test "no star is earned before the day is done" {
  expect standings(:monday, "JH_G__S") == [:possible, :possible, :possible]
}

test "a spill loses only its own star" {
  expect standings(:monday, "JA_/_HJGH/J___DSSDA") == [:earned, :missed, :earned]
}

test "par may be met exactly" {
  expect standings(:monday, "J__/_HJGH/J___DSSD.....A") == [:earned, :earned, :earned]
  expect standings(:monday, "J__/_HJGH/J___DSSD......A") == [:earned, :earned, :missed]
}

test "a day on which everyone walks out earns nothing, though nothing was spilled" {
  expect standings(:monday, ".".repeat(80)) == [:missed, :missed, :missed]
}

test "the rush gives a star as soon as the drinks are served" {
  shift = after(:monday, "JH")
  expect Goal.serve(1).standing(shift) == :earned and Goal.serve(2).standing(shift) == :possible
  expect standings(:sunday, ".".repeat(101)) == [:missed, :missed, :missed]
}
