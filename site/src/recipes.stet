// Which drinks a made-up customer can ask for. Both Sunday and the Specials are drawn with these,
// and a special must never change. So to tune Sunday, change rush.stet, and leave these alone.
import ./flavor { Flavor }
import ./glass { slosh_line }
import ./layers { with_measure }

pub fn poured_onto(start: [Flavor], pours: [Flavor]) -> List<Flavor> {
  var layers = start.list()
  for flavor in pours { layers = with_measure(layers, flavor) }
  layers
}

// A return can leave a glass with just the drink's lowest layers, whichever were poured first. The
// rest then has to go in on one line, so from right to left.
pub fn can_be_topped_off(layers: [Flavor]) -> Bool {
  if layers.size <= slosh_line { return true }
  rest = layers[slosh_line..].sorted_by(flavor => -flavor.spout())
  poured_onto(layers[..slosh_line], rest) == layers
}
