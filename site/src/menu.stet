// The keepsake menu: a card with every drink that has been served, under its name.
import icons { Icon }
import widgets/dialog { Dialog }
import ./game
import ./glass { Glass, is_finished_by_slosh, spell }
import ./glass_picture { Standalone }
import ./keepsakes { Entry }
import ./layers { describe }
import ./level { Level }
import ./name { Name }
import ./panels
import ./printer { Printer }
import ./saved

// The small card on the counter has room for this many lines.
const lines_on_card = 4

pub view Menu() {
  live entries = saved.keepsakes.menu

  <Dialog class="menu" aria-label="Keepsake menu" on.close={panels.close()}>
    <header>
      <hgroup>
        <h2>"Keepsake Menu"</h2>
        <p>"{@entries.size.with_noun("drink", "drinks")}, typed fresh at the Soda Fountain"</p>
      </hgroup>
      <div class="actions">
        <button disabled={@entries.is_empty()} on.click={Printer.print_page()}>
          <Icon name={icons.printer}/>"Print"
        </button>
        <button autofocus on.click={panels.close()}>"Close"</button>
      </div>
    </header>
    if @entries.is_empty() {
      <p class="blank">
        "The menu is blank. Serve a drink, and the word that made it is printed here."
      </p>
    }
    <ul class="items">
      for name, drinks in saved.keepsakes.menu_by_name() key name { <Item drinks={drinks}/> }
    </ul>
  </Dialog>
}

// A name, and the drinks that have it.
view Item(drinks: [Entry]) {
  <li class.shared={drinks.size > 1}>
    if drinks.first() is some(newest) { <h3><Name word={newest.word}/></h3> }
    for i, entry in drinks key i { <PictureAndRecipe entry={entry}/> }
  </li>
}

view PictureAndRecipe(entry: Entry) {
  live layers = Glass.from_word(entry.word).layers
  live finish = if is_finished_by_slosh(entry.word) { " Finished by a slosh." } else { "" }

  <Standalone class="picture" layers={@layers} aria-hidden="true"/>
  <div class="about">
    <p class="recipe">"From the bottom: {describe(@layers)}.{@finish}"</p>
    <p class="credit">"First poured for {entry.customer}, {occasion(entry.level())}"</p>
  </div>
}

fn occasion(level: Level) -> Text {
  if level is :day(_) { "on a {level.label()}" } else { "in {level.label()}" }
}

// The card that stands on the counter, on which today's latest drinks are typed.
pub view TodaysCard(...section) {
  live drinks = game.shift.drinks

  <section class="today" aria-label="Typed today" ...>
    <h2>"Typed today"</h2>
    if @drinks.is_empty() {
      <p class="blank">"Each drink is named by the keys that poured it."</p>
    }
    <ul class="lines">
      for drink in @drinks[max(@drinks.size - lines_on_card, 0)..] key drink.customer.id {
        <li>
          <b>{spell(drink.glass.word)}</b>
          <span>{drink.customer.name()}</span>
        </li>
      }
    </ul>
  </section>
}
