test "a heavy syrup sinks through lighter ones, and stops at a heavier one" {
  expect with_measure([:hazelnut, :apricot, :ginger], :damson)
    == [:hazelnut, :damson, :apricot, :ginger]
}

test "a light syrup stays on top" {
  expect with_measure([:damson], :ginger) == [:damson, :ginger]
}

test "ice stays where it lands, and holds up the heaviest syrup" {
  expect with_measure([:ginger], :ice) == [:ginger, :ice]
  expect with_measure([:ginger, :ice], :hazelnut) == [:ginger, :ice, :hazelnut]
  expect with_measure([:ginger, :ice, :julep], :hazelnut) == [:ginger, :ice, :hazelnut, :julep]
}

// A plain version: stack everything up, and then swap neighbors until nothing moves.
fn settle_slowly(poured: [Flavor]) -> List<Flavor> {
  heaviest_first: List<Flavor> = [:hazelnut, :damson, :strawberry, :julep, :apricot, :ginger]
  var layers = poured.list()
  for _ in 0..layers.size {
    for i in 1..layers.size {
      below = heaviest_first.find(layers[i - 1]) else continue
      above = heaviest_first.find(layers[i]) else continue
      if above < below { layers.swap(i - 1, i) }
    }
  }

  layers
}

test "pouring one at a time matches a plain version" (poured: List<Flavor>) {
  var layers = List<Flavor>()
  for flavor in poured { layers = with_measure(layers, flavor) }
  expect layers == settle_slowly(poured)
}
