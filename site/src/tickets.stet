// The order tickets, each of which hangs from the carriage below its glass.
import icons { Icon }
import ./carriage { Holder, column_of, holder_count }
import ./coach
import ./customer { Customer }
import ./game
import ./glass { start_that_fits }
import ./name { Name }
import ./order { Order }
import ./portrait { Mood, Portrait }
import ./press { MachineButton }
import ./shift { Ticket }

// A name of this many characters takes at most five lines, which is all that fits above the keys.
const room_for_name = 30

pub view Tickets() {
  live column = column_of(0, game.shift.carriage.position)

  <ol
    class="tickets"
    class.rolling={game.is_rolling_back}
    style.--column="{@column}"
    aria-label="Orders"
  >
    for holder in 0..holder_count {
      <li id="ticket-{holder + 1}">
        if game.shift.tickets[holder] is some(ticket) {
          <Slip key={ticket.customer.id} ticket={ticket} holder={holder}/>
        }
      </li>
    }
  </ol>
}

view Slip(ticket: Ticket, holder: Holder) {
  live customer = ticket.customer
  live mood: Mood = match ticket.status {
    :open => mood_of(@customer)
    :served(_) => :delighted
    :walked_out => :cross
  }

  <article class="slip" class.closed={ticket.status is not :open} aria-label="Glass {holder + 1}">
    <div class="who">
      <Portrait class="face" regular={@customer.regular()} mood={@mood}/>
      <b>{@customer.name()}</b>
      if ticket.status is :open { <Patience customer={@customer}/> }
    </div>
    match ticket.status {
      :open => <Progress order={@customer.order} holder={holder}/>
      :served(glass) => {
        shown = start_that_fits(glass.word, room_for_name)
        <p class="stamp">"Served"</p>
        <p class="drink-name">
          <Name word={shown}/>
          if shown.size < glass.word.size { "…" }
        </p>
      }
      :walked_out => <p class="stamp gone">"Walked out"</p>
    }
  </article>
}

pub fn mood_of(customer: Customer) -> Mood {
  match customer.ticks_left(game.shift.clock) {
    ..=12 => :cross
    13..=28 => :restless
    else => :content
  }
}

pub view Patience(customer: Customer) {
  live ticks = customer.ticks_left(game.shift.clock)

  <span
    class="patience {mood_of(customer).name}"
    style.--left="{@ticks * 100 / customer.patience}%"
  >
    "{@ticks}"
    <span class="sr-only">" ticks of patience"</span>
  </span>
}

view Progress(order: Order, holder: Holder) {
  live layers = game.shift.carriage.glasses[holder]?.layers else []
  live checklist = order.checklist(@layers)

  <ul class="layers {order.style.name}">
    for i, flavor in reverse order.layers key i {
      <li class="flavor-{flavor.name}" class.done={@checklist[i]}>
        <span class="mark">
          if @checklist[i] {
            <Icon name={icons.check}/>
          } else {
            {flavor.letter}
          }
        </span>
        <span class="flavor">{flavor.label}</span>
        if @checklist[i] { <span class="sr-only">"(poured)"</span> }
      </li>
    }
  </ul>
  if order.is_within_reach(@layers) {
    <p class="style">
      if order.style == :layered { "stack as shown" } else { "any order" }
    </p>
  } else if coach.is_served_by_return(game.shift, holder) {
    <p class="style">"return to serve"</p>
  } else {
    <MachineButton
      class="plain rinse"
      aria-label="Rinse glass {holder + 1}"
      aria-keyshortcuts="{holder + 1}"
      aria-disabled={not game.can_play(:rinse(holder))}
      on.press={game.play(:rinse(holder))}
    >
      "Rinse"
      <kbd>"{holder + 1}"</kbd>
    </MachineButton>
  }
}
