test "however often the day is started over, Undo goes all the way back" {
  var session = Session(:day(:saturday), 0)
  _ = session.play(:key(:julep))
  first_try = copy session.shift
  for _ in 0..600 {
    session.start_over(0)
    _ = session.play(:space)
  }

  for _ in 0..1200 { session.undo() }
  expect session.shift == first_try
  session.undo()
  expect session.shift.clock == 0 and not session.can_undo()
}
