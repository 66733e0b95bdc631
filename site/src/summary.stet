// The card that sums up a day once the shop has closed.
import icons { Icon }
import widgets/dialog { Dialog }
import ./button { is_button_key }
import ./game
import ./glass_picture { Standalone }
import ./goals { goals_for, stars }
import ./name { Name }
import ./panels
import ./saved
import ./warnings { Warning }

const headlines: List<Text> = [
  "What a sticky day", "The doors are shut", "Very nicely poured", "Letter perfect!",
]

// Someone may still be typing when the card appears, so Space and Enter do nothing for this long.
const grace_time = 1s

pub view Summary() {
  var has_just_opened = true
  live shift = game.shift

  task wait_out_grace {
    await sleep(grace_time)
    @has_just_opened = false
  }

  fn drop_late_stroke(event: KeyEvent) {
    if is_button_key(event) and (@has_just_opened or event.repeat) { event.prevent_default() }
  }

  <Dialog
    class="summary"
    aria-label="Closing time"
    on.close={panels.close()}
    on.keydown={drop_late_stroke(event)}
  >
    <p class="day">"{game.level.label()}, closing time"</p>
    <h2>{headlines[stars(game.setup, @shift)]}</h2>
    <ul class="stars">
      for i, goal in goals_for(game.setup) key i {
        standing = goal.standing(@shift)
        <li class={standing.name} style.--order="{i}">
          <Icon name={icons.star} class="star"/>
          <span class="aim">{goal.label()}</span>
          <span class="sr-only">"({standing.name})"</span>
        </li>
      }
    </ul>
    <p class="tally">{tally()}</p>
    if game.level.is_rush() {
      <p class="tally">
        "Your best rush is {saved.keepsakes.best_rush.with_noun("drink", "drinks")}."
      </p>
    }
    if saved.keepsakes.best_for(game.level) is some(best) {
      <p class="tally">"Your best without a spill is {best} ticks."</p>
    }
    // The card hides the notice just after the last drink, which may be the first that wasn't
    // saved.
    if warnings.shown.has(:unsaved) { <p class="warning">{Warning.unsaved.text}</p> }
    <ul class="drinks">
      for drink in @shift.drinks key drink.customer.id {
        <li>
          <Standalone layers={drink.glass.layers}/><span><Name word={drink.glass.word}/></span>
        </li>
      }
    </ul>
    <Choices/>
  </Dialog>
}

fn tally() -> Text {
  shift = game.shift
  work = "{shift.drinks.size.with_noun("drink", "drinks")} in {shift.clock} ticks"
  spills = "{shift.carriage.tray.size.with_noun("measure", "measures")} spilled"
  "{work}, with {spills} and {shift.walkouts.with_noun("walkout", "walkouts")}."
}

view Choices() {
  <footer>
    <button on.click={panels.open(:menu)}>"See the whole menu"</button>
    <button
      autofocus={game.level.next() is none}
      on.click={
        game.play_again()
        panels.close()
      }
    >
      "Play again"
    </button>
    if game.level.next() is some(next) {
      <button
        class="primary"
        autofocus
        on.click={
          game.choose(next)
          panels.close()
        }
      >
        "On to {next.label()}"
      </button>
    }
  </footer>
}
