// How to play. Its pictures are poured by the game's own rules.
import icons { Icon }
import widgets/dialog { Dialog }
import widgets/shortcuts
import ./commands
import ./flavor { Flavor }
import ./glass { Glass, Mark }
import ./glass_picture { Standalone }
import ./panels
import ./shift { return_ticks, rinse_ticks }
import ./special { last_number }

pub view Help() {
  <Dialog class="help" aria-label="How to play" on.close={panels.close()}>
    <header>
      <h2>"How to play"</h2>
      <button autofocus on.click={panels.close()}>"Close"</button>
    </header>
    <p>
      "Each key pours one measure from its own spout, and then the carriage moves one place, "
      "even if no glass was there. A drink is served the moment that its layers match its ticket."
    </p>
    <div class="examples">
      <Example before={[:ginger, :julep]} then={:syllable(:hazelnut)}>
        <b>"Heavy sinks. "</b>
        "The more dots on the bottle, the further it goes."
      </Example>
      <Example before={[:ginger, :ice]} then={:syllable(:hazelnut)}>
        <b>"Ice holds. "</b>
        "It stays where it lands, and nothing gets past it."
      </Example>
      <Example before={[:damson, :strawberry, :julep, :apricot, :ginger]} then={:hyphen}>
        <b>"Returns slosh. "</b>
        "Whatever is above the red line is lost."
      </Example>
    </div>
    <p>
      "In a puzzle, time only passes when you type. A key or a space takes 1 tick, a rinse takes "
      "{rinse_ticks} and a return takes {return_ticks}. The number beside a face is how many ticks "
      "that customer will wait. New glasses are loaded when the carriage is back at the start."
    </p>
    <p>
      <b>"Specials "</b>
      "are {last_number} more puzzles, and a number is always the same one. The tab opens on "
      "today's. For another, use the Previous and Next arrows, or type its number in the box and "
      "press Enter. Par takes planning, so read ahead in the queue, where each chip has its key's "
      "letter and a drink runs from its bottom to its top. Round chips can go in any order."
    </p>
    <p>
      <b>"Show me "</b>
      "starts a showing of a three-star answer, on any puzzle. Press each key as it lights, and use "
      "Undo to step back. A showing earns nothing. Back to my game, or Escape, returns you to your "
      "own game as you left it."
    </p>
    <p>
      <b>"Your best "</b>
      "on a puzzle is the fewest ticks in which you've served everyone without a spill. It's saved "
      "with your stars, and the chalkboard shows it."
    </p>
    <shortcuts.Sheet class="keys" commands={commands.commands}/>
  </Dialog>
}

view Example(before: [Flavor], then: Mark, children: view()) {
  live word = before.map(flavor => Mark.syllable(flavor))

  <figure>
    <div class="pair">
      <Standalone layers={Glass.from_word(@word).layers} is_garnished={false}/>
      <span>
        if then is :syllable(flavor) { {flavor.label} } else { "Return" }
        <Icon name={icons.arrow_right}/>
      </span>
      <Standalone layers={Glass.from_word(@word + [then]).layers} is_garnished={false}/>
    </div>
    <figcaption>children()</figcaption>
  </figure>
}
