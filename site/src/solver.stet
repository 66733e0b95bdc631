// Looks for a quick way to serve everyone without a spill. It plays by the real rules, and at each
// tick it goes on with only the few attempts that have got furthest. A change here can change the
// Specials, so read the top of special.stet first.
import ./coach
import ./flavor { Flavor }
import ./shift { Move, Shift }

// More would find slightly quicker answers, and make a special slower to open.
const attempts_kept = 12

const pours: List<Move> = Flavor.all.map(flavor => Move.key(flavor))

data Attempt { shift: Shift, moves: List<Move> }

// The answer has a return wherever the margin sets one off. None means that it found no answer, and
// not that there isn't one.
pub fn find_answer(opening: Shift) -> List<Move>? {
  var by_tick = Map<Int, List<Attempt>>(), tick = opening.clock
  by_tick[tick] = [Attempt { shift: opening, moves: [] }]
  while not by_tick.is_empty() {
    var attempts = by_tick.swap_remove(tick) else []
    if attempts.first_where(it => it.shift.is_over()) is some(done) { return done.moves }

    attempts.sort_by(it => -progress(it.shift))
    attempts.truncate(attempts_kept)
    for attempt in attempts {
      for move in choices(attempt) {
        next = attempt.after(move) else continue
        by_tick.get_or_insert(next.shift.clock, []).push(next)
      }
    }

    tick += 1
  }

  none
}

// Room that's left on the line counts too, since it puts off the next return.
fn progress(shift: Shift) -> Int {
  4 * (shift.carriage.poured + shift.drinks.size) - shift.carriage.position
}

// A Space just before a return would be wasted.
fn choices(attempt: Attempt) -> List<Move> {
  var moves = pours.filter(move => coach.is_lit(attempt.shift, move))
  if coach.has_work_ahead(attempt.shift) { moves.push(:space) }
  if attempt.moves.last() is some(:key(_)) { moves.push(:carriage_return) }
  moves
}

// This is none if the move spills something, or someone walks out.
fn Attempt.after(self, move: Move) -> Attempt? {
  var shift = copy @shift
  _ = shift.play(move)
  if not shift.carriage.tray.is_empty() or shift.walkouts > 0 { return none }
  Attempt { shift, moves: @moves + [move] }
}
