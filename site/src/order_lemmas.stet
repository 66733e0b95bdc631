part of order

// Whether `layers` is `wanted` with some syrups left out, and no ice above anything that's left
// out.
spec fn fits(wanted: [Flavor], layers: [Flavor], has_gap: Bool) -> Bool {
  if layers.is_empty() { return true }
  if wanted.is_empty() { return false }
  if wanted[0] == :ice and (has_gap or layers[0] != :ice) { return false }
  if wanted[0] == layers[0] {
    fits(wanted[1..], layers[1..], has_gap)
  } else {
    fits(wanted[1..], layers, true)
  }
}

spec fn Order.has_room_for(self, layers: [Flavor]) -> Bool {
  match @style {
    :layered => fits(@layers, layers, false)
    :mixed => is_part_of(layers, @layers)
  }
}

spec fn is_part_of(layers: [Flavor], wanted: [Flavor]) -> Bool {
  every flavor: Flavor { measures_of(layers, flavor) <= measures_of(wanted, flavor) }
}

spec fn shared(flavor: Flavor, wanted: [Flavor], layers: [Flavor]) -> Int {
  min(measures_of(wanted, flavor), measures_of(layers, flavor))
}

spec fn all_shared(wanted: [Flavor], layers: [Flavor]) -> Int {
  Flavor.all.sum(flavor => shared(flavor, wanted, layers))
}

spec fn is_checked_by_count(wanted: [Flavor], layers: [Flavor], checks: [Bool]) -> Bool {
  checks.size == wanted.size and every i in 0..wanted.size {
    checks[i] == (measures_of(wanted[..i], wanted[i]) < measures_of(layers, wanted[i]))
  }
}

proof fn counts_checks_of(
  flavor: Flavor,
  wanted: [Flavor],
  layers: [Flavor],
  checks: [Bool],
  lines: Size,
) {
  require is_checked_by_count(wanted, layers, checks), lines <= wanted.size
  claim range_list(0, lines).count(i => checks[i] and wanted[i] == flavor)
    == shared(flavor, wanted[..lines], layers)

  if lines > 0 { counts_checks_of(flavor, wanted, layers, checks, lines - 1) }
}

proof fn counts_all_checks(wanted: [Flavor], layers: [Flavor], checks: [Bool], lines: Size) {
  require is_checked_by_count(wanted, layers, checks), lines <= wanted.size
  claim checks[..lines].count(it => it) == all_shared(wanted[..lines], layers)

  if lines > 0 { counts_all_checks(wanted, layers, checks, lines - 1) }
}

proof fn every_measure_has_a_flavor(layers: [Flavor]) {
  claim layers.size == Flavor.all.sum(flavor => measures_of(layers, flavor))

  if layers.size > 0 { every_measure_has_a_flavor(layers[..layers.size - 1]) }
}

proof fn shares_all(wanted: [Flavor], layers: [Flavor]) {
  claim (all_shared(wanted, layers) == layers.size) == is_part_of(layers, wanted)

  every_measure_has_a_flavor(layers)
}

proof fn fits_itself(wanted: [Flavor]) {
  claim fits(wanted, wanted, false)

  if wanted.size > 0 { fits_itself(wanted[1..]) }
}

proof fn fits_in_size(wanted: [Flavor], layers: [Flavor], has_gap: Bool) {
  require fits(wanted, layers, has_gap)
  claim layers.size < wanted.size or layers == wanted

  if layers.size > 0 {
    if wanted[0] == layers[0] {
      fits_in_size(wanted[1..], layers[1..], has_gap)
    } else {
      fits_in_size(wanted[1..], layers, true)
    }
  }
}

// A gap only matters to ice.
proof fn gap_is_for_ice(wanted: [Flavor], layers: [Flavor]) {
  claim fits(wanted, layers, true) == (fits(wanted, layers, false) and not layers.has(:ice))

  if wanted.size > 0 and layers.size > 0 {
    gap_is_for_ice(wanted[1..], layers[1..])
    gap_is_for_ice(wanted[1..], layers)
  }
}

proof fn fits_without_lowest(wanted: [Flavor], layers: [Flavor]) {
  require layers.size > 0, fits(wanted, layers, true)
  claim fits(wanted[1..], layers[1..], true) and fits(wanted, layers[1..], true)

  if wanted[0] != layers[0] { fits_without_lowest(wanted[1..], layers) }
  if layers.size > 1 { fits_without_lowest(wanted[1..], layers[1..]) }
}

// Taking out a measure that has sunk through `above` leaves layers that still fit.
proof fn fits_without(
  wanted: [Flavor],
  below: [Flavor],
  flavor: Flavor,
  above: [Flavor],
  has_gap: Bool,
) {
  require every layer in above { flavor.sinks_through(layer) }
  claim if fits(wanted, below + [flavor] + above, has_gap) { fits(wanted, below + above, has_gap) }

  if wanted.size > 0 and below.size > 0 {
    fits_without(wanted[1..], below[1..], flavor, above, has_gap)
    fits_without(wanted[1..], below, flavor, above, true)
  } else if wanted.size > 0 and above.size > 0 and fits(wanted, [flavor] + above, has_gap) {
    fits_without_lowest(wanted, [flavor] + above)
    gap_is_for_ice(wanted, above)
  }
}

// How many layers at the bottom are already as they're wanted.
spec fn first_gap(wanted: [Flavor], layers: [Flavor]) -> Int {
  claim 0 <= result <= min(wanted.size, layers.size)
  claim wanted[..result] == layers[..result]

  if wanted.is_empty() or layers.is_empty() or wanted[0] != layers[0] { return 0 }
  1 + first_gap(wanted[1..], layers[1..])
}

// The lowest missing layer sinks through all that's above its place, and then the layers still fit.
proof fn fills_first_gap(wanted: [Flavor], layers: [Flavor]) {
  require is_settled(wanted), fits(wanted, layers, false), layers.size < wanted.size

  spec place = first_gap(wanted, layers)
  claim every i in place..layers.size { wanted[place].sinks_through(layers[i]) }
  claim fits(wanted, layers[..place] + [wanted[place]] + layers[place..], false)

  if place > 0 {
    fills_first_gap(wanted[1..], layers[1..])
  } else {
    gap_is_for_ice(wanted[1..], layers)
    if layers.size > 0 { only_gets_lighter(wanted, layers) }
  }
}

proof fn only_gets_lighter(wanted: [Flavor], layers: [Flavor]) {
  require is_settled(wanted), layers.size > 0, fits(wanted, layers, true)
  claim every layer in layers { layer == layers[0] or layers[0].sinks_through(layer) }
  claim wanted[0] == layers[0] or wanted[0].sinks_through(layers[0])

  if wanted[0] != layers[0] {
    only_gets_lighter(wanted[1..], layers)
  } else if layers.size > 1 {
    only_gets_lighter(wanted[1..], layers[1..])
  }
}
