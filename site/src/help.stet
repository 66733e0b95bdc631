// How to play. Its pictures are poured by the game's own rules.
import icons { Icon }
import widgets/dialog { Dialog }
import widgets/shortcuts
import ./commands
import ./flavor { Flavor }
import ./glass { Glass, Mark }
import ./glass_picture { Standalone }
import ./panels
import ./shift { return_ticks, rinse_ticks }

pub view Help() {
  <Dialog class="help" aria-label="How to play" on.close={panels.close()}>
    <header>
      <h2>"How to play"</h2>
      <button autofocus on.click={panels.close()}>"Close"</button>
    </header>
    <p>
      "Each key pours one measure from its own spout, and then the carriage moves one place, "
      "even if no glass was there. A drink is served the moment that its layers match its ticket."
    </p>
    <div class="examples">
      <Example before={[:ginger, :julep]} then={:syllable(:hazelnut)}>
        <b>"Heavy sinks. "</b>
        "The more dots on the bottle, the further it goes."
      </Example>
      <Example before={[:ginger, :ice]} then={:syllable(:hazelnut)}>
        <b>"Ice holds. "</b>
        "It stays where it lands, and nothing gets past it."
      </Example>
      <Example before={[:damson, :strawberry, :julep, :apricot, :ginger]} then={:hyphen}>
        <b>"Returns slosh. "</b>
        "Whatever is above the red line is lost."
      </Example>
    </div>
    <p>
      "Until Sunday, time only passes when you type. A key or a space takes 1 tick, a rinse takes "
      "{rinse_ticks} and a return takes {return_ticks}. The number beside a face is how many ticks "
      "that customer will wait. New glasses are loaded when the carriage is back at the start."
    </p>
    <shortcuts.Sheet class="keys" commands={commands.commands}/>
  </Dialog>
}

view Example(before: [Flavor], then: Mark, children: view()) {
  live word = before.map(flavor => Mark.syllable(flavor))

  <figure>
    <div class="pair">
      <Standalone layers={Glass.from_word(@word).layers} is_garnished={false}/>
      <span>
        if then is :syllable(flavor) { {flavor.label} } else { "Return" }
        <Icon name={icons.arrow_right}/>
      </span>
      <Standalone layers={Glass.from_word(@word + [then]).layers} is_garnished={false}/>
    </div>
    <figcaption>children()</figcaption>
  </figure>
}
