// Sunday's customers, who are made up at random, and come ever faster with ever taller orders.
import random { Rng }
import ./customer { Customer }
import ./flavor { Flavor }
import ./glass { capacity, slosh_line }
import ./layers { with_measure }
import ./order { Order }

pub const walkout_limit = 3

// By the end they come far faster than anyone could pour.
const customer_count = 120
const patience = 100

pub fn customers(seed: Int) -> List<Customer> {
  var rng = random.new(seed), list = List<Customer>(), arrives = 0
  for id in 0..customer_count {
    size = rng.between(2, min(3 + id / 8, capacity))
    list.push(Customer { id, order: random_order(edit rng, size), arrives, patience })
    if id >= 2 { arrives += max(15 - id / 4, 2) }
  }

  list
}

fn random_order(edit rng: Rng, size: Int) -> Order {
  loop {
    var pours = rng.sample(Flavor.all, size)
    if size >= 3 and not pours.has(:ice) and rng.chance(0.4) { pours[1] = :ice }

    layers = poured_onto([], pours)
    if can_be_topped_off(layers) {
      return Order { style: if rng.chance(0.6) { :layered } else { :mixed }, layers }
    }
  }
}

// A return can leave a glass with just the drink's lowest layers, whichever were poured first. The
// rest then has to go in on one line, so from right to left.
pub fn can_be_topped_off(layers: [Flavor]) -> Bool {
  if layers.size <= slosh_line { return true }
  rest = layers[slosh_line..].sorted_by(flavor => -flavor.spout())
  poured_onto(layers[..slosh_line], rest) == layers
}

pub fn poured_onto(start: [Flavor], pours: [Flavor]) -> List<Flavor> {
  var layers = start.list()
  for flavor in pours { layers = with_measure(layers, flavor) }
  layers
}
