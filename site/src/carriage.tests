fn layers_in(carriage: Carriage, holder: Holder) -> List<Flavor>? {
  carriage.glasses[holder]?.layers
}

fn press_all(edit carriage: Carriage, flavors: [Flavor]) {
  for flavor in flavors {
    if carriage.is_at_margin() { panic("the line is too long") }
    _ = carriage.press(flavor)
  }
}

test "one key pressed again and again fills each glass in turn" {
  var carriage = Carriage()
  carriage.load(0)
  carriage.load(2)
  expect carriage.press(:julep) == :in_glass(0, none)
  expect carriage.press(:julep) == :in_tray
  expect carriage.press(:julep) == :in_glass(2, none)
  expect layers_in(carriage, 0) == [:julep] and layers_in(carriage, 2) == [:julep]
  expect carriage.tray == [:julep] and carriage.position == 3
}

test "a key pours and advances when no glass is anywhere near" (flavor: Flavor) {
  var carriage = Carriage()
  expect carriage.press(flavor) == :in_tray
  expect carriage.position == 1 and carriage.tray == [flavor]
}

test "the last glass meets the last spout on the line's last stroke" {
  var carriage = Carriage()
  carriage.load(3)
  press_all(edit carriage, List.filled(10, Flavor.apricot))
  expect layers_in(carriage, 3) == [:apricot] and carriage.tray.size == 9
  expect carriage.is_at_margin()
}

test "overflow and slosh both end up in the tray" {
  var carriage = Carriage()
  carriage.load(0)
  press_all(edit carriage, [:julep, :hazelnut, :ginger, :ice, :damson, :strawberry])
  expect carriage.tray == [:strawberry]
  expect carriage.go_back() == [[:ice, :damson], [], [], []]
  expect carriage.tray == [:strawberry, :ice, :damson]
  expect layers_in(carriage, 0) == [:hazelnut, :julep, :ginger] and carriage.position == 0
}
