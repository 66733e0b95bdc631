// Previous, Next and the box, which choose a special.
import icons { Icon }
import ./button { Button }
import ./game
import ./panels
import ./special { Number, last_number, parse_number }

pub view Picker(number: Number) {
  <div class="picker" role="group" aria-label="Choose a special">
    <Step label="Previous" to={Number.of(number - 1)}><Icon name={icons.chevron_left}/></Step>
    <NumberBox key={number}/>
    <Step label="Next" to={Number.of(number + 1)}><Icon name={icons.chevron_right}/></Step>
  </div>
}

view Step(label: Str, to: Number?, children: view()) {
  <Button
    class="small"
    aria-label={label}
    title={label}
    disabled={to is none}
    on.press={if to is some(number) { game.choose(:special(number)) }}
  >
    children()
  </Button>
}

view NumberBox() {
  var text = ""
  var is_refused = false

  fn enter() {
    number = parse_number(@text) else {
      @is_refused = true
      return
    }

    @text = ""
    game.choose(:special(number))
    panels.focus_typewriter()
  }

  <form on.submit={enter()}>
    // It doesn't ask for a keypad of digits, since an iPhone's has no Enter.
    <input
      aria-label="Special number"
      aria-invalid={@is_refused}
      placeholder="No."
      autocomplete="off"
      enterkeyhint="go"
      value={edit @text}
      on.input={@is_refused = false}
      on.blur={
        if @is_refused { @text = "" }
        @is_refused = false
      }
    />
    if @is_refused {
      <p class="refusal" role="alert">"Specials run from 1 to {last_number}."</p>
    }
  </form>
}
