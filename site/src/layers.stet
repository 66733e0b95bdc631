// How syrup settles. A list of layers always runs from the bottom of the glass to the top.
import ./flavor { Flavor }

// Whether everything has sunk as far as it can.
pub fn is_settled(layers: [Flavor]) -> Bool {
  every i in 1..layers.size { not layers[i].sinks_through(layers[i - 1]) }
}

// The position at which a new measure comes to rest.
pub fn resting_place(layers: [Flavor], flavor: Flavor) -> Size {
  claim result <= layers.size
  claim every i in result..layers.size { flavor.sinks_through(layers[i]) }
  claim result == 0 or not flavor.sinks_through(layers[result - 1])

  // Nothing ever gets beneath ice.
  claim every i in 0..layers.size { layers[i] != :ice or i < result }

  var place = layers.size
  while place > 0 and flavor.sinks_through(layers[place - 1]) { place -= 1 }
  place
}

// The layers once one more measure has settled among them.
pub fn with_measure(layers: [Flavor], flavor: Flavor) -> List<Flavor> {
  spec place = resting_place(layers, flavor)
  claim result == layers[..place] + [flavor] + layers[place..]
  claim if is_settled(layers) { is_settled(result) }

  var settled = layers.list()
  settled.insert(resting_place(layers, flavor), flavor)
  settled
}

// Such as "julep, ice and damson".
pub fn describe(layers: [Flavor]) -> Text {
  names = layers.map(flavor => flavor.name)
  if names.size < 2 { return names.join("") }
  "{names[..names.size - 1].join(", ")} and {names[names.size - 1]}"
}
