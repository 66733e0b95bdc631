// The Specials. Each is made up from its number alone, when it's first opened.
//
// Players have stars and bests saved by number, so nothing may ever change what a number makes.
// That depends on this file, recipes.stet, solver.stet, the lamps in coach.stet, and the rules of a
// move, but not on rush.stet. special.tests has a fingerprint of all 999.
import random { Rng }
import time { Date }
import ./carriage
import ./coach
import ./customer { Customer }
import ./flavor { Flavor }
import ./order { Order }
import ./recipes { can_be_topped_off, poured_onto }
import ./shift { Move, Shift, ticks_for }
import ./solver

pub const last_number = 999
pub type Number = Int where 1 <= it <= last_number

pub fn parse_number(text: Str) -> Number? { Number.of(try text.trim().parse_digits(10)) }

const first_day = Date { year: 2027, month: 1, day: 1 }

pub fn number_on(date: Date) -> Number {
  claim if date.day_number() <= first_day.day_number() { result == 1 }

  max(Int(date.day_number()) - first_day.day_number(), 0) % last_number + 1
}

const ticks_to_spare = 2
const ticks_between_arrivals = 4

// A drink has from `shortest` to `tallest` measures.
pub table Tier | customers: Int | shortest: Int | tallest: Int | patience: Int | has_lamps: Bool {
  small        | 5              | 2             | 3            | 80            | true
  medium       | 8              | 2             | 4            | 100           | false
  large        | 11             | 3             | 5            | 150           | false
}

pub table title(tier: Tier) -> Str {
  :small  => "A quick one"
  :medium => "The regulars"
  :large  => "A big crowd"
}

pub table lesson(tier: Tier) -> Str {
  :small  => "Five customers. The lamps will get everyone served, but par takes planning."
  :medium => "Eight customers, and no lamps. Look at the queue before you return."
  :large  => "Eleven customers, and no lamps. Mind the red line on the tall orders."
}

pub fn tier_of(number: Number) -> Tier { Tier.all[(number - 1) % 3] }

pub type Special {
  pub readonly number: Number,
  pub readonly opening: Shift,
  pub readonly answer: List<Move>,
}

pub fn Special.par(self) -> Int { @answer.sum(ticks_for) + ticks_to_spare }

// Customers are drawn until they make a puzzle that has an answer, and takes planning.
pub fn Special.new(number: Number) -> Special {
  claim result.number == number

  var rng = random.new(number)
  loop {
    customers = draw_customers(edit rng, tier_of(number))
    if customers.all(it => it.order.style == customers[0].order.style) { continue }

    opening = Shift(customers)
    answer = solver.find_answer(opening) else continue
    special = Special { number, opening, answer }
    if special.takes_planning() { return special }
  }
}

// Only `below` and `sample` are used, which Stet promises to keep the same in every release.
fn draw_customers(edit rng: Rng, tier: Tier) -> List<Customer> {
  List.filled_by(tier.customers, id => {
    size = tier.shortest + rng.below(tier.tallest - tier.shortest + 1)
    arrives = max(id + 1 - carriage.holder_count, 0) * ticks_between_arrivals
    Customer { id, order: draw_order(edit rng, size), arrives, patience: tier.patience }
  })
}

fn draw_order(edit rng: Rng, size: Int) -> Order {
  loop {
    layers = poured_onto([], rng.sample(Flavor.all, size))
    if can_be_topped_off(layers) {
      return Order { style: if rng.below(5) < 3 { :layered } else { :mixed }, layers }
    }
  }
}

const keys_from_left: List<Move> =
  Flavor.all.map(flavor => Move.key(flavor)) + [Move.space, :carriage_return]

// Whether someone who always presses the leftmost lit key runs past par.
fn Special.takes_planning(self) -> Bool {
  var shift = copy @opening
  par = @par()
  while shift.clock <= par {
    move = keys_from_left.first_where(key => coach.is_lit(shift, key)) else return false
    _ = shift.play(move)
  }

  true
}
