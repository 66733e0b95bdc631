// The boards on the wall: today's goals, who's waiting, and which syrup sinks through which.
import icons { Icon }
import ./customer { Customer }
import ./flavor { Flavor }
import ./game
import ./goals { Goal, Standing, goals_for }
import ./layers { describe }
import ./portrait { Portrait }
import ./saved
import ./tickets { Patience, mood_of }

// The board has room for this many faces.
const queue_shown = 4

pub view Goals(...section) {
  <section class="board chalk" aria-label="Goals" ...>
    <Figures/>
    <GoalList/>
  </section>
}

view Figures() {
  live shift = game.shift

  <dl class="figures">
    <div><dt>"Ticks"</dt><dd>"{@shift.clock}"</dd></div>
    if @shift.walkout_limit is some(limit) {
      <div><dt>"Served"</dt><dd>"{@shift.drinks.size}"</dd></div>
      <div><dt>"Walked out"</dt><dd>"{@shift.walkouts}/{limit}"</dd></div>
    } else {
      <div><dt>"Served"</dt><dd>"{@shift.drinks.size}/{@shift.customer_count}"</dd></div>
      <div><dt>"Spilled"</dt><dd>"{@shift.carriage.tray.size}"</dd></div>
    }
    if saved.keepsakes.best_for(game.level) is some(best) {
      <div class="best"><dt>"Best"</dt><dd>"{best}"</dd></div>
    }
  </dl>
}

// In a narrow window the chalkboard is below the edge, so this stands beside the bottles.
pub view Slate() {
  <dl class="board chalk slate" aria-hidden="true">
    <div><dt>"Ticks"</dt><dd>"{game.shift.clock}"</dd></div>
    if game.setup.par() is some(par) { <div><dt>"Par"</dt><dd>"{par}"</dd></div> }
  </dl>
}

view GoalList() {
  <ul class="goals">
    for i, goal in goals_for(game.setup) key i { <GoalLine goal={goal}/> }
  </ul>
}

view GoalLine(goal: Goal) {
  live standing: Standing = if game.is_showing { :possible } else { goal.standing(game.shift) }

  <li class="goal {@standing.name}">
    <Icon name={icons.star} class="star"/>
    <span class="aim">{goal.label()}</span>
    <span class="sr-only">"({@standing.name})"</span>
  </li>
}

pub view Queue(...section) {
  live queue = game.shift.queue
  live unseen = @queue.size - min(@queue.size, queue_shown)
  live to_come = game.shift.expected.size

  <section class="board waiting" aria-label="Waiting" ...>
    <h2>"Waiting for a glass"</h2>
    if @queue.is_empty() {
      <Stools/>
    } else {
      <ol class="queue">
        for customer in @queue[..@queue.size - @unseen] { <InQueue customer={customer}/> }
      </ol>
    }
    <p class="more">
      if @unseen > 0 { "{@unseen} more at the door. " }
      if @to_come == 0 {
        "Nobody else is coming."
      } else if game.level.is_rush() {
        "They keep coming."
      } else {
        "{@to_come} still to come."
      }
    </p>
  </section>
}

view Stools() {
  <svg class="stools" viewBox="0 0 240 76" role="img" aria-label="Nobody is waiting.">
    for i in 0..queue_shown {
      <g transform="translate({30 + i * 60} 0)">
        <path class="leg" d="M 0 24 V 70 M -14 71 H 14 M -10 52 H 10"/>
        <rect class="cushion" x="-21" y="8" width="42" height="14" rx="7"/>
        <path class="leg" d="M -18 23 H 18"/>
      </g>
    }
  </svg>
}

view InQueue(customer: Customer) {
  <li>
    <Portrait class="face" regular={customer.regular()} mood={mood_of(customer)}/>
    <b>{customer.name()}</b>
    <span
      class="wish {customer.order.style.name}"
      role="img"
      aria-label={describe(customer.order.layers)}
    >
      for i, flavor in customer.order.layers key i {
        <i class="flavor-{flavor.name}">{flavor.letter}</i>
      }
    </span>
    <Patience customer={customer}/>
  </li>
}

const lightest_first =
  Flavor.all.filter(flavor => flavor != :ice).sorted_by(flavor => flavor.weight else 0)

pub view Weights(...section) {
  <section class="board weights" aria-label="Weights" ...>
    <ol>
      for flavor in lightest_first { <li class="flavor-{flavor.name}">{flavor.label}</li> }
    </ol>
    <p><b>"Light floats."</b><span>"Nothing gets past ice."</span><b>"Heavy sinks."</b></p>
  </section>
}
