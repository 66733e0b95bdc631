// The line on the counter, which says what the last stroke did and what to do next.
import ./coach
import ./game

pub view Remarks() {
  live news = (game.stroke?.news else []).map(coach.remark).join(" ")
  live advice: Text? = if game.is_showing {
    coach.showing_advice(game.shift)
  } else {
    coach.advice(game.shift)
  }

  live length = @news.size + (@advice?.size else 0)

  // One return can bring a dozen sentences. Smaller type keeps them in view, and the keys in place.
  <p class="remarks" class.long={@length > 180} class.longest={@length > 270} role="status">
    if game.stroke is not none { <span>"{@news} "</span> }
    if @advice is some(advice) {
      <strong>{advice}</strong>
    } else if game.shift.clock == 0 {
      <strong>"Click a key, or type its letter."</strong>
    }
  </p>
}
