// Sunday's customers, who are made up at random, and come ever faster with ever taller orders.
import random { Rng }
import ./customer { Customer }
import ./flavor { Flavor }
import ./glass { capacity, slosh_line }
import ./layers { with_measure }
import ./order { Order }

pub const walkout_limit = 3

// By the end they come far faster than anyone could pour.
const customer_count = 120
const patience = 100

pub fn customers(seed: Int) -> List<Customer> {
  var rng = random.new(seed), list = List<Customer>(), arrives = 0
  for id in 0..customer_count {
    size = rng.between(2, min(3 + id / 8, capacity))
    list.push(Customer { id, order: random_order(edit rng, size), arrives, patience })
    if id >= 2 { arrives += max(15 - id / 4, 2) }
  }

  list
}

// An order is worked out from a way to pour it, so that it can always be made.
fn random_order(edit rng: Rng, size: Int) -> Order {
  var pours = rng.sample(Flavor.all, size)
  if size >= 3 and not pours.has(:ice) and rng.chance(0.4) { pours[1] = :ice }

  // What goes above the slosh line has to be poured in one line, so from right to left.
  if size > slosh_line { pours[slosh_line..].sort_by(flavor => -flavor.spout()) }

  var layers = List<Flavor>()
  for flavor in pours { layers = with_measure(layers, flavor) }
  Order { style: if rng.chance(0.6) { :layered } else { :mixed }, layers }
}
