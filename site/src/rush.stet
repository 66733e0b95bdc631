// Sunday's customers, who are made up at random, and come ever faster with ever taller orders.
import random { Rng }
import ./customer { Customer }
import ./flavor { Flavor }
import ./glass { capacity }
import ./order { Order }
import ./recipes { can_be_topped_off, poured_onto }

pub const walkout_limit = 3

// By the end they come far faster than anyone could pour.
const customer_count = 120
const patience = 100

pub fn customers(seed: Int) -> List<Customer> {
  var rng = random.new(seed), list = List<Customer>(), arrives = 0
  for id in 0..customer_count {
    size = rng.between(2, min(3 + id / 8, capacity))
    list.push(Customer { id, order: random_order(edit rng, size), arrives, patience })
    if id >= 2 { arrives += max(15 - id / 4, 2) }
  }

  list
}

fn random_order(edit rng: Rng, size: Int) -> Order {
  loop {
    var pours = rng.sample(Flavor.all, size)
    if size >= 3 and not pours.has(:ice) and rng.chance(0.4) { pours[1] = :ice }

    layers = poured_onto([], pours)
    if can_be_topped_off(layers) {
      return Order { style: if rng.chance(0.6) { :layered } else { :mixed }, layers }
    }
  }
}
