// The shop's awning: its name, the tabs of the week, and the buttons for the menu, help and sound.
import icons { Icon }
import widgets/tabs
import ./button { Button }
import ./day { Day }
import ./game
import ./level { Level }
import ./panels
import ./saved
import ./sound

pub view Header() {
  <header>
    <h1>"The Soda Fountain " <span>"Typewriter"</span></h1>
    <Week/>
    <Tools/>
  </header>
}

view Week() {
  <tabs.Tabs
    id="days"
    class="week"
    aria-label="Days"
    items={Day.all.map(day => Level.day(day)) + [Level.special(game.special_number)]}
    selected={game.level}
    on.select={game.choose_tab(value)}
  >
    view label(level) {
      stars = saved.keepsakes.stars_for(level)
      <span>
        if level is :day(day) { {day.label[..3]} } else { "Specials" }
      </span>
      <span class="tab-stars" aria-hidden="true">"{"★".repeat(stars)}{"☆".repeat(3 - stars)}"</span>
    }
  </tabs.Tabs>
}

view Tools() {
  <div class="tools">
    <Button class="tool" aria-label="Keepsake menu" on.press={panels.open(:menu)}>
      <Icon name={icons.scroll_text}/>
      <span class="words">"Menu"</span>
      <span class="count">"{saved.keepsakes.menu.size}"</span>
    </Button>
    <Button class="tool" aria-label="How to play" on.press={panels.open(:help)}>
      <Icon name={icons.circle_question_mark}/>
      <span class="words">"How to play"</span>
    </Button>
    <Button class="tool" aria-label="Sound" aria-pressed={sound.is_on} on.press={sound.toggle()}>
      <Icon name={if sound.is_on { icons.volume_2 } else { icons.volume_x }}/>
    </Button>
  </div>
}
