import ./layers { with_measure }

test "a layered order wants its exact sequence, and a mixed one takes any" {
  wanted: List<Flavor> = [:julep, :ice, :damson]
  expect layered(wanted).accepts([:julep, :ice, :damson])
  expect not layered(wanted).accepts([:damson, :julep, :ice])
  expect mixed(wanted).accepts([:damson, :julep, :ice])
}

test "a mixed order counts its measures" {
  order = mixed([:julep, :julep, :ginger])
  expect not order.accepts([:julep, :ginger])
  expect not order.accepts([:julep, :ginger, :ginger])
  expect not order.accepts([:julep, :julep, :ginger, :ginger])
}

test "the checklist ticks one line for each measure" {
  expect mixed([:julep, :julep, :ginger]).checklist([:julep, :ginger]) == [true, false, true]
  expect layered([:damson, :ginger, :ice, :damson]).checklist([:ginger])
    == [false, true, false, false]
}

test "ice that comes too soon puts a layered order out of reach" {
  order = layered([:damson, :ginger, :ice, :hazelnut])
  expect order.is_within_reach([:damson, :ginger, :ice])
  expect not order.is_within_reach([:ginger, :ice])
  expect not order.is_within_reach([:hazelnut])
}

// Three flavors are enough for anything to sink, float or be held up, and they often coincide.
type FewFlavors = Flavor where it == :ice or it == :hazelnut or it == :ginger
type Pours = List<FewFlavors> where it.size <= 5

fn settled(poured: [FewFlavors]) -> List<Flavor> {
  var layers = List<Flavor>()
  for flavor in poured { layers = with_measure(layers, flavor) }
  layers
}

fn can_finish_by_trying_everything(order: Order, layers: [Flavor]) -> Bool {
  if layers.size >= order.layers.size { return order.accepts(layers) }
  [Flavor.ice, :hazelnut, :ginger].any(flavor => {
    can_finish_by_trying_everything(order, with_measure(layers, flavor))
  })
}

test "within reach means that some more pours finish the drink" (
  style: Style,
  wanted: Pours,
  poured: Pours,
) {
  order = Order { style, layers: settled(wanted) }
  layers = settled(poured)
  expect order.is_within_reach(layers) == can_finish_by_trying_everything(order, layers)
}
