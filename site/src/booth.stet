// The level that's open: the player's own game, and any showing that's on in front of it.
import ./session { Session }
import ./shift { Move, News, Shift, ticks_for }

// A showing is a second game of the same puzzle, which takes only its answer's keys.
pub type Booth { pub readonly own: Session, showing: Session? }
  claim @showing is none or not @own.setup.is_rush()

pub fn Booth.new(take own: Session) -> Booth {
  claim identical(result.own, own) and not result.is_showing()

  Booth { own, showing: none }
}

pub fn Booth.is_showing(self) -> Bool { @showing is not none }

// The game that's on the screen.
pub fn Booth.front(self) -> read Session {
  if @showing is some(showing) { showing } else { @own }
}

pub fn Booth.start_showing(edit self) {
  claim identical(@own, old @own) and @is_showing() == not @own.setup.is_rush()

  if not @own.setup.is_rush() { @showing = Session(@own.setup, 0) }
}

pub fn Booth.end_showing(edit self) {
  claim identical(@own, old @own) and not @is_showing()

  @showing = none
}

// The key that a showing waits for. Every move takes time, so the clock tells how far it has got.
pub fn Booth.key_to_show(self) -> Move? {
  showing = try @showing
  var tick = 0
  for move in showing.setup.answer() {
    if tick == showing.shift.clock { return move }
    tick += ticks_for(move)
  }

  none
}

pub fn Booth.allows(self, move: Move) -> Bool {
  claim if not @is_showing() { result == @own.shift.allows(move) }

  @front().shift.allows(move) and (not @is_showing() or @key_to_show() == move)
}

pub fn Booth.play(edit self, move: Move) -> List<News> {
  claim @spares_own_game(old self)
  claim if not (old self).allows(move) { identical(self, old self) }
  claim if (old self).allows(move) and not @own.setup.is_rush() { @undoes_to(old self) }

  if not @allows(move) { return [] }
  if edit @showing is some(showing) { showing.play(move) } else { @own.play(move) }
}

pub fn Booth.play_by_itself(edit self, move: Move) -> List<News> {
  claim @spares_own_game(old self)

  if edit @showing is some(showing) { return showing.play_by_itself(move) }
  @own.play_by_itself(move)
}

pub fn Booth.undo(edit self) {
  claim @spares_own_game(old self)

  if edit @showing is some(showing) { showing.undo() } else { @own.undo() }
}

pub fn Booth.start_over(edit self, seed: Int) {
  claim if (old self).is_showing() { identical(self, old self) }
  claim @is_showing() or @own.setup.is_rush() or @undoes_to(old self)

  if not @is_showing() { @own.start_over(seed) }
}

// Whether Undo is on offer, and would put exactly what was there back on the screen.
spec fn Booth.undoes_to(self, before: Booth) -> Bool {
  var booth = self
  booth.undo()
  @front().can_undo() and identical(booth.front().shift, before.front().shift)
}

// A showing stays on, and leaves the player's own game and its Undo exactly as they were.
spec fn Booth.spares_own_game(self, before: Booth) -> Bool {
  @is_showing() == before.is_showing() and (not @is_showing() or identical(@own, before.own))
}
