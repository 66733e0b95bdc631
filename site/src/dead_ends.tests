// No order leads to a dead end: a glass that isn't called spoiled, but can never be finished.
import ./day { Day }
import ./flavor { Flavor }
import ./glass { slosh_line }
import ./layers { with_measure }
import ./moves { customers_of }
import ./order { Order, layered }
import ./special { Special }

type Layers = List<Flavor>

// Every glass that one line can make of this one, without its ticket calling it spoiled.
fn after_a_line(order: Order, start: Layers) -> List<Layers> {
  var glasses: List<Layers> = [start]
  for flavor in Flavor.all.reversed() {
    poured = glasses.map(layers => with_measure(layers, flavor))
    glasses.append(poured.filter(layers => order.is_within_reach(layers)))
  }

  glasses
}

fn after_a_return(layers: [Flavor]) -> Layers { layers[..min(layers.size, slosh_line)].list() }

// The glasses that someone who follows the ticket can start a line with, and then never finish.
fn dead_ends(order: Order) -> List<Layers> {
  var lines = Map<Layers, List<Layers>>(), starts: List<Layers> = [[]]
  while starts.pop() is some(start) {
    if lines.has(start) { continue }
    glasses = after_a_line(order, start)
    starts.append(glasses.map(layers => after_a_return(layers)))
    lines[start] = glasses
  }

  loop {
    stuck = Set.of(lines.keys())
    lines.retain((_, glasses) => {
      glasses.all(layers => not order.accepts(layers) and stuck.has(after_a_return(layers)))
    })

    if lines.size == stuck.size { return lines.keys() }
  }
}

test "a glass is at a dead end when its last two measures can't share a line" {
  expect Set.of(dead_ends(layered([:hazelnut, :damson, :julep, :apricot, :ice])))
    == Set<Layers>.of([
      [:hazelnut, :julep],
      [:hazelnut, :damson, :julep],
      [:hazelnut, :julep, :apricot],
    ])
  expect dead_ends(layered([:hazelnut, :damson, :julep, :ginger, :ice])).is_empty()
}

test "on every day, a glass that isn't called spoiled can be finished on the real machine" {
  var orders = Set<Order>()
  for day in Day.all {
    for seed in 0..(if day.is_rush() { 300 } else { 1 }) {
      for customer in customers_of(day.open(seed)) { orders.add(customer.order) }
    }
  }

  expect orders.filter(order => not dead_ends(order).is_empty()) == Set()
}

test "in every special, a glass that isn't called spoiled can be finished on the real machine" {
  set_time_limit(120s)
  var orders = Set<Order>()
  for number in 1..=999 {
    for customer in customers_of(Special(number).opening) { orders.add(customer.order) }
  }

  expect orders.filter(order => not dead_ends(order).is_empty()) == Set()
}
