import ./day { Day }
import ./goals { stars }
import ./level { Level }
import ./moves { move_for }

fn booth_for(level: Level) -> Booth { Booth(Session(level.set_up(), 0)) }

const every_move: List<Move> = "ASDFGHJ_/1234.".chars.list().map(move_for)

test "every puzzle's showing takes one move at a time, and ends in a three-star finish" {
  set_time_limit(120s)
  levels = Day.all[..6].map(day => Level.day(day)) + List.filled_by(999, i => Level.special(i + 1))
  for level in levels.chunks(335).list()[each(0..3)] {
    var booth = booth_for(level)
    booth.start_showing()
    while booth.key_to_show() is some(key) {
      expect every_move.filter(move => booth.allows(move)) == [key]
      _ = booth.play(key)
    }

    expect stars(booth.own.setup, booth.front().shift) == 3
    expect every_move.all(move => not booth.allows(move))
  }
}

test "Sunday has no showing" {
  var booth = booth_for(:day(:sunday))
  booth.start_showing()
  expect not booth.is_showing() and booth.key_to_show() is none
}

test "a showing starts from the beginning, and Undo steps back no further than that" {
  var booth = booth_for(:day(:monday))
  for letter in "JH".chars { _ = booth.play(move_for(letter)) }
  booth.start_showing()
  expect booth.front().shift.clock == 0 and booth.key_to_show() == :key(:julep)
  _ = booth.play(:key(:julep))
  expect booth.key_to_show() == :space
  for _ in 0..3 { booth.undo() }
  expect booth.key_to_show() == :key(:julep) and not booth.front().can_undo()

  booth.end_showing()
  expect booth.front().shift.clock == 2
  booth.undo()
  expect booth.front().shift.clock == 1
}
