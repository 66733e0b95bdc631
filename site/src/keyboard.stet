// The typewriter's keys. In a wide window, each flavor's is straight below its spout.
import ./flavor { Flavor }
import ./game
import ./press { MachineButton }
import ./shift { Move }

pub view Keyboard() {
  <div class="keyboard" class.locked={game.is_locked} role="group" aria-label="Keys">
    <Typebars/>
    <div class="flavors">
      for flavor in Flavor.all {
        <Key
          move={:key(flavor)}
          label={flavor.label}
          shortcut={flavor.letter}
          class="round flavor-{flavor.name}"
        >
          <b>{flavor.letter}</b>
          <small>{flavor.syllable}</small>
        </Key>
      }
    </div>
    <div class="bars">
      <MachineButton
        class="plain key bar"
        aria-label="Undo"
        aria-keyshortcuts="Backspace"
        aria-disabled={not game.can_undo}
        on.press={game.undo()}
      >
        <span class="cap">"← Undo"</span>
      </MachineButton>
      <Key move={:space} label="Space" shortcut="Space" class="bar space">"Space"</Key>
      <Key move={:carriage_return} label="Return" shortcut="Enter" class="bar">"Return ↵"</Key>
    </div>
  </div>
}

// The fan of typebars. The one that a key works swings up toward its spout.
view Typebars() {
  <svg class="typebars" viewBox="-350 0 700 112" aria-hidden="true">
    <path class="well" d="M -300 0 A 300 108 0 0 0 300 0 Z"/>
    for i in -13..=13 { <path class="typebar" d="M {i * 5} 2 L {typebar_tip(i)}"/> }
    for flavor in Flavor.all {
      i = (flavor.spout() - 3) * 4
      number = stroke_number(:key(flavor))
      <path
        class="typebar flavor-{flavor.name}"
        class.swung={number > 0}
        key={number}
        d="M {i * 5} 2 L {typebar_tip(i)}"
      />
    }
    <path class="segment" d="M -112 0 A 112 38 0 0 0 112 0 Z"/>
    <text y="22">"Sodamatic No. 7"</text>
  </svg>
}

fn typebar_tip(index: Int) -> Text {
  angle = F64(index) * 0.105
  "{(280.0 * angle.sin()).to_fixed(1)} {(98.0 * angle.cos()).to_fixed(1)}"
}

// The number of the latest stroke if it was this move, and otherwise 0.
fn stroke_number(move: Move) -> Int {
  if game.stroke is some(stroke) and stroke.move == move { stroke.number } else { 0 }
}

view Key(move: Move, label: Str, shortcut: Str, children: view(), ...button) {
  live number = stroke_number(move)

  <MachineButton
    class="plain key"
    class.lit={game.is_lit(move)}
    aria-label={label}
    aria-keyshortcuts={shortcut}
    aria-disabled={not game.can_play(move)}
    on.press={game.play(move)}
    ...
  >
    <span class="cap" class.struck={@number > 0} key={@number}>children()</span>
  </MachineButton>
}
