// The strip above the machine: the level's name, its lesson or the warnings, and its buttons.
import icons { Icon }
import ./button { Button }
import ./game
import ./notice { Notice }
import ./picker { Picker }
import ./warnings

pub view Lesson() {
  <div class="lesson" class.special={game.level is :special(_)}>
    <h2><small>{game.level.label()}</small> " {game.level.title()}"</h2>
    // A short window has no room for both, and nothing that's needed for play may be covered. The
    // lesson keeps its space, so that a warning doesn't move the keys.
    <div class="message" class.warned={not warnings.shown.is_empty()}>
      if game.is_showing {
        <p class="showing">
          <b>"This is a showing"</b>
          " of a three-star answer. It earns nothing, and your own game is kept as you left it."
        </p>
      } else {
        <p>{game.level.lesson()}</p>
      }
      if not warnings.shown.is_empty() { <Notice/> }
    </div>
    <Controls/>
  </div>
}

view Controls() {
  <div class="controls">
    if game.level is :special(number) { <Picker number={number}/> }
    if not game.level.is_rush() { <ShowMe/> }
    <Button
      class="small"
      disabled={game.shift.clock == 0 or game.is_showing}
      on.press={game.start_over()}
    >
      <Icon name={icons.rotate_ccw}/>
      "Start over"
    </Button>
  </div>
}

view ShowMe() {
  <Button
    class="small show-me"
    class.primary={game.is_showing}
    on.press={if game.is_showing { game.end_showing() } else { game.start_showing() }}
  >
    if game.is_showing {
      "Back to my game"
    } else {
      <Icon name={icons.lightbulb}/>
      "Show me"
    }
  </Button>
}
