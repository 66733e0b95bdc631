// The game that's being played, and how its moves play out in real time.
import extra/undo { History }
import ./day { Day }
import ./shift { Move, News, Shift }

// The bell rings at the margin, and this much later the carriage sets off by itself.
const bell_pause = 500ms

// machine.css slides the carriage back in the same time.
const return_time = 1500ms

// A move and what came of it. Each has a new number, so that its animations start afresh.
pub data Stroke { key number: Int, move: Move, news: List<News> }

pub var shift = Day.monday.open(0)
pub var stroke: Stroke? = none
var stroke_count = 0
var history = History<Shift>.new()

pub live can_undo = @history.can_undo()

// The keys are locked from the bell until the carriage is home.
pub live is_locked = @shift.carriage.is_at_margin() or roll_back.running
pub live is_rolling_back = roll_back.running

pub fn can_play(move: Move) -> Bool { not @is_locked and @shift.allows(move) }

pub fn play(move: Move) {
  if not can_play(move) { return }
  @history.record(@shift)
  apply(move)
}

// A return that the margin set off is taken back along with the stroke that reached the margin.
pub fn undo() {
  if @history.undo(edit @shift) { come_to_rest() }
}

fn come_to_rest() {
  roll_back.stop()
  @stroke = none
}

fn apply(move: Move) {
  news = @shift.play(move)
  @stroke_count += 1
  @stroke = Stroke { number: @stroke_count, move, news }
  if move is :carriage_return { roll_back() }
}

action roll_back() {
  restart if running

  await sleep(return_time)
}

task return_at_margin {
  run while @shift.carriage.is_at_margin() and not @shift.is_over()

  await sleep(bell_pause)
  apply(:carriage_return)
}
