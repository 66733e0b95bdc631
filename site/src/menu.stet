// The keepsake menu: a card with every drink that has been served, under the word that made it.
import icons { Icon }
import widgets/dialog { Dialog }
import ./game
import ./glass { Glass, is_finished_by_slosh, spell }
import ./glass_picture { Standalone }
import ./keepsakes { Entry }
import ./layers { describe }
import ./level { Level }
import ./panels
import ./printer { Printer }
import ./saved
import ./word { Word }

// The small card on the counter has room for this many lines.
const lines_on_card = 4

pub view Menu() {
  live entries = saved.keepsakes.menu

  <Dialog class="menu" aria-label="Keepsake menu" on.close={panels.close()}>
    <header>
      <hgroup>
        <h2>"Keepsake Menu"</h2>
        <p>"{@entries.size.with_noun("drink", "drinks")}, typed fresh at the Soda Fountain"</p>
      </hgroup>
      <div class="actions">
        <button disabled={@entries.is_empty()} on.click={Printer.print_page()}>
          <Icon name={icons.printer}/>"Print"
        </button>
        <button autofocus on.click={panels.close()}>"Close"</button>
      </div>
    </header>
    if @entries.is_empty() {
      <p class="blank">
        "The menu is blank. Serve a drink, and the word that made it is printed here."
      </p>
    }
    <ul class="items">
      for i, entry in reverse @entries key i { <Item entry={entry}/> }
    </ul>
  </Dialog>
}

view Item(entry: Entry) {
  live layers = Glass.from_word(entry.word).layers
  live finish = if is_finished_by_slosh(entry.word) { " Finished by a slosh." } else { "" }

  <li>
    <Standalone layers={@layers} aria-hidden="true"/>
    <div>
      <h3><Word marks={entry.word}/></h3>
      <p class="recipe">"From the bottom: {describe(@layers)}.{@finish}"</p>
      <p class="credit">"First poured for {entry.customer}, {occasion(entry.level())}"</p>
    </div>
  </li>
}

fn occasion(level: Level) -> Text {
  if level is :day(_) { "on a {level.label()}" } else { "in {level.label()}" }
}

// The card that stands on the counter, on which today's latest drinks are typed.
pub view TodaysCard(...section) {
  live drinks = game.shift.drinks

  <section class="today" aria-label="Typed today" ...>
    <h2>"Typed today"</h2>
    if @drinks.is_empty() {
      <p class="blank">"Each drink is named by the keys that poured it."</p>
    }
    <ul class="lines">
      for drink in @drinks[max(@drinks.size - lines_on_card, 0)..] key drink.customer.id {
        <li>
          <b>{spell(drink.glass.word)}</b>
          <span>{drink.customer.name()}</span>
        </li>
      }
    </ul>
  </section>
}
