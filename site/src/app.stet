// The Soda Fountain Typewriter. This file lays out the page.
import ./coach
import ./commands
import ./game
import ./keyboard { Keyboard }
import ./machine { Machine }
import ./tickets { Tickets }

view Page() {
  <div class="page light" on.keydown={commands.hear_key(event)}>
    <header>
      <h1>"The Soda Fountain " <span>"Typewriter"</span></h1>
    </header>
    <main>
      <div class="stage" id="typewriter" tabindex="0" role="group" aria-label="Typewriter">
        <div class="scene"><Machine/></div>
        <Tickets/>
        <div class="body">
          <Keyboard/>
        </div>
      </div>
      <div class="counter"><Remarks/></div>
    </main>
  </div>
}

view Remarks() {
  <p class="remarks" role="status">
    if game.stroke is some(stroke) { <span>"{stroke.news.map(coach.remark).join(" ")} "</span> }
    if coach.advice(game.shift) is some(advice) {
      <strong>{advice}</strong>
    } else if game.shift.clock == 0 {
      <strong>"Click a key, or type its letter."</strong>
    }
  </p>
}
