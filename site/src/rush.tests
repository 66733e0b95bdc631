import ./glass { Glass, slosh_line }

// Tries every way to take one glass past the spouts, line after line, without spilling.
fn can_make(order: Order, glass: Glass, spouts_ahead: Int) -> Bool {
  if order.accepts(glass.layers) { return true }
  Flavor.all.any(flavor => {
    if flavor.spout() >= spouts_ahead and glass.is_too_full() { return false }
    var next = copy glass
    next.pour(flavor) is none
      and order.is_within_reach(next.layers)
      and can_make(order, next, flavor.spout())
  })
}

test "an order whose last two layers can't share a line is impossible" {
  expect not can_make(order.layered([:damson, :ice, :strawberry, :ice, :hazelnut]), Glass(), 7)
}

test "every order in a rush can be made" (seed: Int) {
  for customer in customers(seed) { expect can_make(customer.order, Glass(), 7) }
}

test "a rush begins with three short orders, and gets faster and taller" {
  list = customers(1)
  expect list[..5].map(customer => customer.arrives) == [0, 0, 0, 15, 30]
  expect list[100].arrives - list[99].arrives == 2
  expect list[..8].all(customer => customer.order.layers.size <= 3)
  expect list.any(customer => customer.order.layers.size == 5)
  expect list != customers(2)
}

// Such a drink has to get its apricot early, since the spout comes after the ice's. Once the three
// heavier syrups are in, every return throws the apricot out again.
test "no rush asks for a full glass that's topped with apricot and then ice" {
  for seed in 0..100 {
    for customer in customers(seed) {
      layers = customer.order.layers
      expect layers.size < capacity or layers[slosh_line..] != [:apricot, :ice]
    }
  }
}
