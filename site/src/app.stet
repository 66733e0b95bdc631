// The Soda Fountain Typewriter. This file lays out the page.
import icons { Icon }
import widgets/tabs
import ./boards
import ./button { Button }
import ./coach
import ./commands
import ./day { Day }
import ./game
import ./help { Help }
import ./keyboard { Keyboard }
import ./level { Level }
import ./machine { Machine }
import ./menu { Menu, TodaysCard }
import ./notice { Notice }
import ./panels
import ./picker { Picker }
import ./printer { PrintDialog, Printer }
import ./saved
import ./sound
import ./speaker { Speaker, WebAudio }
import ./summary { Summary }
import ./tickets { Tickets }
import ./warnings

with Speaker = WebAudio {}, Printer = PrintDialog {}

view Page() {
  <div class="page light" on.keydown={commands.hear_key(event)}>
    <header>
      <h1>"The Soda Fountain " <span>"Typewriter"</span></h1>
      <Week/>
      <Tools/>
    </header>
    <main>
      <tabs.Panel id="days" class="shop">
        <Lesson/>
        <Stage/>
        <div class="counter"><Remarks/></div>
        <Boards/>
      </tabs.Panel>
    </main>
    match panels.current {
      some(:summary) => <Summary/>
      some(:menu) => <Menu/>
      some(:help) => <Help/>
      none => {}
    }
  </div>
}

view Week() {
  <tabs.Tabs
    id="days"
    class="week"
    aria-label="Days"
    items={Day.all.map(day => Level.day(day)) + [Level.special(game.special_number)]}
    selected={game.level}
    on.select={game.choose_tab(value)}
  >
    view label(level) {
      stars = saved.keepsakes.stars_for(level)
      <span>
        if level is :day(day) { {day.label[..3]} } else { "Specials" }
      </span>
      <span class="tab-stars" aria-hidden="true">"{"★".repeat(stars)}{"☆".repeat(3 - stars)}"</span>
    }
  </tabs.Tabs>
}

view Tools() {
  <div class="tools">
    <Button class="tool" aria-label="Keepsake menu" on.press={panels.open(:menu)}>
      <Icon name={icons.scroll_text}/>
      <span class="words">"Menu"</span>
      <span class="count">"{saved.keepsakes.menu.size}"</span>
    </Button>
    <Button class="tool" aria-label="How to play" on.press={panels.open(:help)}>
      <Icon name={icons.circle_question_mark}/>
      <span class="words">"How to play"</span>
    </Button>
    <Button class="tool" aria-label="Sound" aria-pressed={sound.is_on} on.press={sound.toggle()}>
      <Icon name={if sound.is_on { icons.volume_2 } else { icons.volume_x }}/>
    </Button>
  </div>
}

view Lesson() {
  <div class="lesson" class.special={game.level is :special(_)}>
    <h2><small>{game.level.label()}</small> " {game.level.title()}"</h2>
    // A short window has no room for both, and nothing that's needed for play may be covered. The
    // lesson keeps its space, so that a warning doesn't move the keys.
    <div class="message" class.warned={not warnings.shown.is_empty()}>
      if game.is_showing {
        <p class="showing">
          <b>"This is a showing"</b>
          " of a three-star answer. It earns nothing, and your own game is kept as you left it."
        </p>
      } else {
        <p>{game.level.lesson()}</p>
      }
      if not warnings.shown.is_empty() { <Notice/> }
    </div>
    <Controls/>
  </div>
}

view Controls() {
  <div class="controls">
    if game.level is :special(number) { <Picker number={number}/> }
    if not game.level.is_rush() { <ShowMe/> }
    <Button
      class="small"
      disabled={game.shift.clock == 0 or game.is_showing}
      on.press={game.start_over()}
    >
      <Icon name={icons.rotate_ccw}/>
      "Start over"
    </Button>
  </div>
}

view ShowMe() {
  <Button
    class="small show-me"
    class.primary={game.is_showing}
    on.press={if game.is_showing { game.end_showing() } else { game.start_showing() }}
  >
    if game.is_showing {
      "Back to my game"
    } else {
      <Icon name={icons.lightbulb}/>
      "Show me"
    }
  </Button>
}

view Stage() {
  // Another game is drawn afresh, but the keys stay, since a press may be under way.
  live shown = (game.level, game.is_showing)

  <div class="stage" id="typewriter" tabindex="-1" role="group" aria-label="Typewriter">
    <div class="scene"><Machine key={@shown}/><boards.Slate/></div>
    <Tickets key={@shown}/>
    <div class="body"><Keyboard/></div>
  </div>
}

view Boards() {
  <div class="boards">
    <boards.Goals class="corner top left"/>
    <boards.Queue class="corner top right"/>
    <boards.Weights class="corner bottom left"/>
    <TodaysCard class="corner bottom right"/>
  </div>
}

view Remarks() {
  live news = (game.stroke?.news else []).map(coach.remark).join(" ")
  live advice: Text? = if game.is_showing {
    coach.showing_advice(game.shift)
  } else {
    coach.advice(game.shift)
  }

  live length = @news.size + (@advice?.size else 0)

  // One return can bring a dozen sentences. Smaller type keeps them in view, and the keys in place.
  <p class="remarks" class.long={@length > 180} class.longest={@length > 270} role="status">
    if game.stroke is not none { <span>"{@news} "</span> }
    if @advice is some(advice) {
      <strong>{advice}</strong>
    } else if game.shift.clock == 0 {
      <strong>"Click a key, or type its letter."</strong>
    }
  </p>
}
