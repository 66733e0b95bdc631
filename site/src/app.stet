// The Soda Fountain Typewriter. This file lays out the page.
import ./keyboard { Keyboard }
import ./machine { Machine }
import ./tickets { Tickets }

view Page() {
  <div class="page light">
    <header>
      <h1>"The Soda Fountain " <span>"Typewriter"</span></h1>
    </header>
    <main>
      <div class="stage">
        <div class="scene"><Machine/></div>
        <Tickets/>
        <div class="body">
          <Keyboard/>
        </div>
      </div>
    </main>
  </div>
}
