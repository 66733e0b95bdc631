// What the page tells the player: which keys to light, what just happened, and what to do next.
import ./carriage { Holder, column_of, holder_count }
import ./flavor { Flavor }
import ./glass { spell }
import ./layers { with_measure }
import ./rulebook
import ./shift { Move, News, Shift }

// Whether a measure of this flavor would bring the holder's glass closer to its order.
fn needs(shift: Shift, holder: Holder, flavor: Flavor) -> Bool {
  glass = shift.carriage.glasses[holder] else return false
  ticket = shift.tickets[holder] else return false
  ticket.customer.order.is_within_reach(with_measure(glass.layers, flavor))
}

fn is_needed_now(shift: Shift, flavor: Flavor) -> Bool {
  shift.carriage.holder_under(flavor) is some(holder) and needs(shift, holder, flavor)
}

// Whether any glass has yet to pass a spout that it needs.
pub fn has_work_ahead(shift: Shift) -> Bool {
  any holder in 0..holder_count {
    Flavor.all.any(flavor => {
      flavor.spout() <= column_of(holder, shift.carriage.position) and needs(shift, holder, flavor)
    })
  }
}

fn holder_to_rinse(shift: Shift) -> Holder? {
  claim if result is some(holder) {
    needs_a_rinse(shift, holder)
  } else {
    every holder: Holder { not needs_a_rinse(shift, holder) }
  }

  // Nobody is told to pour away a drink that a return would serve.
  claim if result is some(holder) { rulebook.outcome(shift, :carriage_return, holder) != :served }

  for holder in 0..holder_count {
    glass = shift.carriage.glasses[holder] else continue
    order = shift.tickets[holder]?.customer.order else continue
    if not order.is_within_reach(glass.layers) and not order.is_within_reach(glass.below_line()) {
      return holder
    }
  }

  none
}

// Whether the holder's glass is spoiled, and would still be after a return.
spec fn needs_a_rinse(shift: Shift, holder: Holder) -> Bool {
  sloshed = rulebook.layers_after(shift, :carriage_return, holder)
  shift.carriage.glasses[holder] is some(glass)
    and shift.tickets[holder] is some(ticket)
    and not ticket.customer.order.is_within_reach(glass.layers)
    and not ticket.customer.order.is_within_reach(sloshed)
}

pub fn is_served_by_return(shift: Shift, holder: Holder) -> Bool {
  claim result == (rulebook.outcome(shift, :carriage_return, holder) == :served)

  glass = shift.carriage.glasses[holder] else return false
  ticket = shift.tickets[holder] else return false
  ticket.customer.order.accepts(glass.below_line())
}

fn is_spoiled(shift: Shift, holder: Holder) -> Bool {
  glass = shift.carriage.glasses[holder] else return false
  ticket = shift.tickets[holder] else return false
  not ticket.customer.order.is_within_reach(glass.layers)
}

// Whether the flavor's key would pour into a glass, and leave it unspoiled.
spec fn is_good_pour(shift: Shift, flavor: Flavor) -> Bool {
  any holder: Holder {
    rulebook.is_beneath(shift, holder, flavor)
      and shift.carriage.glasses[holder] is some(glass)
      and shift.tickets[holder] is some(ticket)
      and ticket.customer.order.is_within_reach(with_measure(glass.layers, flavor))
  }
}

// The lamps look only one stroke ahead. They lead to right drinks, but not by the quickest way.
// The Specials are made with this and `has_work_ahead`, so a change to either can change them.
pub fn is_lit(shift: Shift, move: Move) -> Bool {
  claim if move is :key(flavor) {
    result == (shift.allows(move) and is_good_pour(shift, flavor))
  }

  // The lamps never pass up a good pour.
  claim if result and move is not :key(_) {
    every flavor: Flavor { not is_good_pour(shift, flavor) }
  }

  if not shift.allows(move) { return false }
  match move {
    :key(flavor) => is_needed_now(shift, flavor)
    :space => has_work_ahead(shift) and not Flavor.all.any(flavor => is_needed_now(shift, flavor))
    :carriage_return => not has_work_ahead(shift)
    :rinse(_) | :wait => false
  }
}

const margin_advice = "Ding! That's the margin, so back it goes."

pub fn advice(shift: Shift) -> Text? {
  if shift.is_over() { return "The shop is closed." }
  if shift.carriage.is_at_margin() { return margin_advice }
  if holder_to_rinse(shift) is some(holder) { return "Glass {holder + 1} is spoiled, so rinse it." }

  if shift.carriage.glasses.find_where(held => held?.is_too_full() == true) is some(holder) {
    return "Glass {holder + 1} {slosh_advice(shift, holder)}."
  }

  if not shift.has_open_ticket() { return "Press Return to load the next glasses." }
  if not has_work_ahead(shift) {
    return "There's nothing more to pour on this line. Press Return."
  }

  none
}

// A showing has this in place of the advice, which doesn't know what the answer has in mind.
pub fn showing_advice(shift: Shift) -> Text {
  if shift.is_over() { return "The showing is over. It took {shift.clock} ticks." }
  if shift.carriage.is_at_margin() { return margin_advice }
  "This is a showing. Press the lit key."
}

// This is for a glass that's over the red line, and doesn't need a rinse.
fn slosh_advice(shift: Shift, holder: Holder) -> Str {
  if is_served_by_return(shift, holder) {
    "is right up to the red line, so a return will serve it"
  } else if is_spoiled(shift, holder) {
    "is spoiled only above the red line, and a return will slosh that out"
  } else {
    "is over the red line, and a return would slosh it"
  }
}

pub fn remark(news: News) -> Text {
  match news {
    :poured(flavor, :in_tray) => "No glass was there, so the {flavor.name} went in the tray."
    :poured(_, :in_glass(holder, some(lost))) =>
      "Glass {holder + 1} ran over, and lost its {lost.name}."
    :poured(flavor, :in_glass(holder, none)) => "{flavor.label} into glass {holder + 1}."
    :sloshed(holder, lost) => "Glass {holder + 1} sloshed out its {layers.describe(lost)}."
    :rinsed(holder) => "Glass {holder + 1} is clean again."
    :served(drink) => "One {spell(drink.glass.word)} for {drink.customer.name()}!"
    :walked_out(customer) => "{customer.name()} got tired of waiting, and left."
  }
}
