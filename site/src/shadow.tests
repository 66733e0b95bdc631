// A puzzle and its Undo, which a test keeps beside the page to know what that should show. It
// doesn't use Session, since that's part of what is being checked.
import ./day { Day }
import ./player { Stroke }
import ./shift { Shift }

// `earlier` has what Undo should bring back.
pub type Shadow { day: Day, pub readonly shift: Shift, earlier: List<Shift> }

pub fn Shadow.new(day: Day) -> Shadow { Shadow { day, shift: day.open(0), earlier: [] } }

pub fn Shadow.can_undo(self) -> Bool { not @earlier.is_empty() }

// A stroke that reaches the margin takes the return with it.
pub fn Shadow.follow(edit self, stroke: Stroke) {
  match stroke {
    :play(move) => {
      if @shift.allows(move) { @earlier.push(@shift) }
      _ = @shift.play(move)
      if @shift.carriage.is_at_margin() { _ = @shift.play(:carriage_return) }
    }
    :undo => if @earlier.pop() is some(last) { @shift = last }
  }
}

pub fn Shadow.start_over(edit self) { @earlier.push(replace(edit @shift, @day.open(0))) }
