// The game of one day or special, and what Undo can bring back of it.
import extra/undo { History }
import ./level { Setup }
import ./shift { Move, News, Shift }

// Other files can't write `shift`, so whatever the player does to it has to be one of these
// methods.
pub type Session { pub readonly setup: Setup, pub readonly shift: Shift, history: History<Shift> }
  claim @history.max_steps > 0

pub fn Session.new(take setup: Setup, seed: Int) -> Session {
  claim identical(result.setup, setup) and not result.can_undo()

  // Every try at the day adds to the one history, so it has no limit.
  history = History<Shift>.new(max_steps: Size.max_items())
  Session { shift: setup.open(seed), setup, history }
}

pub fn Session.can_undo(self) -> Bool {
  claim if @setup.is_rush() { not result }

  not @setup.is_rush() and @history.can_undo()
}

pub fn Session.undo(edit self) {
  if @can_undo() { @history.undo(edit @shift) }
}

pub fn Session.play(edit self, move: Move) -> List<News> {
  claim @setup.is_rush() or @undoes_to(old @shift)

  @remember()
  @shift.play(move)
}

// For a tick of the rush's clock, or a return that the margin set off. Undo takes back such a
// return along with the stroke that reached the margin.
pub fn Session.play_by_itself(edit self, move: Move) -> List<News> { @shift.play(move) }

pub fn Session.start_over(edit self, seed: Int) {
  claim @setup.is_rush() or @undoes_to(old @shift)

  @remember()
  @shift = @setup.open(seed)
}

fn Session.remember(edit self) {
  if not @setup.is_rush() { @history.record(@shift) }
}

// Whether Undo is on offer, and would give back exactly this.
spec fn Session.undoes_to(self, shift: Shift) -> Bool {
  var session = self
  session.undo()
  @can_undo() and identical(session.shift, shift)
}
