import ./day { Day }
import ./glass { capacity }
import ./moves { customers_of }

test "a layered order wants its exact sequence, and a mixed one takes any" {
  wanted: List<Flavor> = [:julep, :ice, :damson]
  expect layered(wanted).accepts([:julep, :ice, :damson])
  expect not layered(wanted).accepts([:damson, :julep, :ice])
  expect mixed(wanted).accepts([:damson, :julep, :ice])
}

test "a mixed order counts its measures" {
  order = mixed([:julep, :julep, :ginger])
  expect not order.accepts([:julep, :ginger])
  expect not order.accepts([:julep, :ginger, :ginger])
  expect not order.accepts([:julep, :julep, :ginger, :ginger])
}

test "the checklist checks one line for each measure" {
  expect mixed([:julep, :julep, :ginger]).checklist([:julep, :ginger]) == [true, false, true]
  expect layered([:damson, :ginger, :ice, :damson]).checklist([:ginger])
    == [false, true, false, false]
}

test "ice that comes too soon puts a layered order out of reach" {
  order = layered([:damson, :ginger, :ice, :hazelnut])
  expect order.is_within_reach([:damson, :ginger, :ice])
  expect not order.is_within_reach([:ginger, :ice])
  expect not order.is_within_reach([:hazelnut])
}

// Three flavors are enough for anything to sink, float or be held up, and they often coincide.
type FewFlavors = Flavor where it == :ice or it == :hazelnut or it == :ginger
type Pours = List<FewFlavors> where it.size <= 5

fn settled(poured: [FewFlavors]) -> List<Flavor> {
  var layers = List<Flavor>()
  for flavor in poured { layers = with_measure(layers, flavor) }
  layers
}

fn can_finish_by_trying_everything(order: Order, layers: [Flavor]) -> Bool {
  if layers.size >= order.layers.size { return order.accepts(layers) }
  [Flavor.ice, :hazelnut, :ginger].any(flavor => {
    can_finish_by_trying_everything(order, with_measure(layers, flavor))
  })
}

test "within reach means that some more pours finish the drink" (
  style: Style,
  wanted: Pours,
  poured: Pours,
) {
  order = Order { style, layers: settled(wanted) }
  layers = settled(poured)
  expect order.is_within_reach(layers) == can_finish_by_trying_everything(order, layers)
}

// Every glass from which more pours can make the order, found by pouring its measures in every
// sequence.
fn glasses_on_the_way(order: Order, layers: [Flavor], unpoured: [Flavor]) -> List<List<Flavor>> {
  if unpoured.is_empty() {
    return if order.accepts(layers) { [layers.list()] } else { [] }
  }

  var glasses = List<List<Flavor>>()
  for i, flavor in unpoured {
    glasses.append(
      glasses_on_the_way(
        order,
        with_measure(layers, flavor),
        unpoured[..i].list() + unpoured[i + 1..].list(),
      )
    )
  }

  if not glasses.is_empty() { glasses.push(layers.list()) }
  glasses
}

// Tries every pour into every glass that's on the way, and so every first mistake.
fn expect_true_ticket(order: Order) {
  on_the_way = Set.of(glasses_on_the_way(order, [], order.layers))
  expect on_the_way.has([])
  for layers in on_the_way {
    checks = order.checklist(layers)
    var checked = List<Flavor>()
    for i, flavor in order.layers {
      if checks[i] { checked.push(flavor) }
    }

    expect Order { style: order.style, layers: checked }.accepts(layers)

    for flavor in Flavor.all {
      next = with_measure(layers, flavor)
      expect order.is_within_reach(next) == on_the_way.has(next)
    }
  }
}

test "with all seven flavors, the check marks and Rinse are right for every order of up to four" {
  var stacks: List<List<Flavor>> = [[]]
  for count in [7, 34, 153, 686] {
    stacks = stacks
      .flat_map(stack => Flavor.all.map(flavor => stack + [flavor]))
      .filter(stack => is_settled(stack))
    expect stacks.size == count
    for layers in stacks {
      expect_true_ticket(layered(layers))
      expect_true_ticket(mixed(layers))
    }
  }
}

test "they're right for the week's own orders too, none of which is too tall or would sink" {
  for day in Day.all {
    for customer in customers_of(day.open(0)) {
      expect customer.order.style == :mixed or is_settled(customer.order.layers)
      expect 2 <= customer.order.layers.size <= capacity
      expect_true_ticket(customer.order)
    }
  }
}
