// The Soda Fountain Typewriter. This file lays out the page.
import widgets/tabs
import ./boards
import ./commands
import ./game
import ./header { Header }
import ./help { Help }
import ./keyboard { Keyboard }
import ./lesson { Lesson }
import ./machine { Machine }
import ./menu { Menu, TodaysCard }
import ./panels
import ./printer { PrintDialog, Printer }
import ./remarks { Remarks }
import ./speaker { Speaker, WebAudio }
import ./summary { Summary }
import ./tickets { Tickets }

with Speaker = WebAudio {}, Printer = PrintDialog {}

view Page() {
  <div class="page light" on.keydown={commands.hear_key(event)}>
    <Header/>
    <main>
      <tabs.Panel id="days" class="shop">
        <Lesson/>
        <Stage/>
        <div class="counter"><Remarks/></div>
        <Boards/>
      </tabs.Panel>
    </main>
    match panels.current {
      some(:summary) => <Summary/>
      some(:menu) => <Menu/>
      some(:help) => <Help/>
      none => {}
    }
  </div>
}

view Stage() {
  // Another game is drawn afresh, but the keys stay, since a press may be under way.
  live shown = (game.level, game.is_showing)

  <div class="stage" id="typewriter" tabindex="-1" role="group" aria-label="Typewriter">
    <div class="scene"><Machine key={@shown}/><boards.Slate/></div>
    <Tickets key={@shown}/>
    <div class="body"><Keyboard/></div>
  </div>
}

view Boards() {
  <div class="boards">
    <boards.Goals class="corner top left"/>
    <boards.Queue class="corner top right"/>
    <boards.Weights class="corner bottom left"/>
    <TodaysCard class="corner bottom right"/>
  </div>
}
