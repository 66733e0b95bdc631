// What a move should do, in the terms that the claims on Shift.play use. None of this runs.
// `before` is always the shift just before the move.
import ./carriage { Holder, column_of, holder_count }
import ./flavor { Flavor }
import ./glass { Glass, Mark, capacity, hyphenated, lowest, slosh_line }
import ./layers { with_measure }
import ./shift { Drink, Move, News, Shift }

pub spec fn position_after(before: Shift, move: Move) -> Int {
  match move {
    :key(_) | :space => before.carriage.position + 1
    :carriage_return => 0
    :rinse(_) | :wait => before.carriage.position
  }
}

pub spec fn is_beneath(before: Shift, holder: Holder, flavor: Flavor) -> Bool {
  column_of(holder, before.carriage.position) == flavor.spout()
}

// The measure that the move pours with no glass beneath it, if there is one.
pub spec fn missed_by(before: Shift, move: Move) -> [Flavor] {
  :key(flavor) = move else return []
  is_caught = any holder: Holder {
    is_beneath(before, holder, flavor) and before.carriage.glasses[holder] is not none
  }

  if is_caught { [] } else { [flavor] }
}

pub spec fn is_start_of(start: [Flavor], whole: [Flavor]) -> Bool {
  start.size <= whole.size and whole[..start.size] == start
}

// What the move makes of the layers in a holder's glass, before that's judged.
pub spec fn layers_after(before: Shift, move: Move, holder: Holder) -> [Flavor] {
  glass = before.carriage.glasses[holder] else return []
  match move {
    :key(flavor) if is_beneath(before, holder, flavor) =>
      lowest(with_measure(glass.layers, flavor), capacity)
    :carriage_return => lowest(glass.layers, slosh_line)
    :rinse(rinsed) if rinsed == holder => []
    else => glass.layers
  }
}

pub spec fn word_after(before: Shift, move: Move, holder: Holder) -> [Mark] {
  glass = before.carriage.glasses[holder] else return []
  match move {
    :key(flavor) if is_beneath(before, holder, flavor) => glass.word + [Mark.syllable(flavor)]
    :carriage_return => hyphenated(glass.word)
    :rinse(rinsed) if rinsed == holder => []
    else => glass.word
  }
}

// Whether this is the holder's glass, as the move leaves it.
pub spec fn is_glass_after(before: Shift, move: Move, holder: Holder, glass: Glass) -> Bool {
  glass.layers == layers_after(before, move, holder)
    and glass.word == word_after(before, move, holder)
}

// `vacant` is for a holder that had no glass.
pub type Outcome = vacant | served | walked_out | still_waiting

// A drink that's finished on its customer's last tick is in time.
pub spec fn outcome(before: Shift, move: Move, holder: Holder) -> Outcome {
  ticket = before.tickets[holder] else return :vacant
  if ticket.status is not :open { return :vacant }
  if ticket.customer.order.accepts(layers_after(before, move, holder)) { return :served }
  deadline = ticket.customer.arrives + ticket.customer.patience
  if before.clock + shift.ticks_for(move) >= deadline { :walked_out } else { :still_waiting }
}

// Whether this is the holder's own glass, handed to the holder's own customer.
pub spec fn is_drink_from(before: Shift, move: Move, holder: Holder, drink: Drink) -> Bool {
  outcome(before, move, holder) == :served
    and before.tickets[holder]?.customer == drink.customer
    and is_glass_after(before, move, holder, drink.glass)
}

// The drinks that the page hears of, and so puts on the menu.
pub spec fn announced(news: [News]) -> [Drink] {
  news.flat_map(item => if item is :served(drink) { [drink] } else { [] })
}

pub spec fn holders_with(before: Shift, move: Move, wanted: Outcome) -> [Int] {
  range_list(0, holder_count).filter(holder => outcome(before, move, holder) == wanted)
}
