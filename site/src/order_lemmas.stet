part of order

// Whether `layers` is `wanted` with some syrups left out, and no ice above anything that's left
// out.
spec fn fits(wanted: [Flavor], layers: [Flavor], has_gap: Bool) -> Bool {
  if layers.is_empty() { return true }
  if wanted.is_empty() { return false }
  if wanted[0] == :ice and (has_gap or layers[0] != :ice) { return false }
  if wanted[0] == layers[0] {
    fits(wanted[1..], layers[1..], has_gap)
  } else {
    fits(wanted[1..], layers, true)
  }
}

spec fn Order.has_room_for(self, layers: [Flavor]) -> Bool {
  match @style {
    :layered => fits(@layers, layers, false)
    :mixed => is_part_of(layers, @layers)
  }
}

spec fn is_part_of(layers: [Flavor], wanted: [Flavor]) -> Bool {
  every flavor: Flavor { measures_of(layers, flavor) <= measures_of(wanted, flavor) }
}

spec fn shared(flavor: Flavor, wanted: [Flavor], layers: [Flavor]) -> Int {
  min(measures_of(wanted, flavor), measures_of(layers, flavor))
}

spec fn all_shared(wanted: [Flavor], layers: [Flavor]) -> Int {
  Flavor.all.sum(flavor => shared(flavor, wanted, layers))
}

spec fn is_ticked_by_count(wanted: [Flavor], layers: [Flavor], checks: [Bool]) -> Bool {
  checks.size == wanted.size and every i in 0..wanted.size {
    checks[i] == (measures_of(wanted[..i], wanted[i]) < measures_of(layers, wanted[i]))
  }
}

proof fn counts_ticks_of(
  flavor: Flavor,
  wanted: [Flavor],
  layers: [Flavor],
  checks: [Bool],
  lines: Size,
) {
  require is_ticked_by_count(wanted, layers, checks), lines <= wanted.size
  claim range_list(0, lines).count(i => checks[i] and wanted[i] == flavor)
    == shared(flavor, wanted[..lines], layers)

  if lines > 0 { counts_ticks_of(flavor, wanted, layers, checks, lines - 1) }
}

proof fn counts_all_ticks(wanted: [Flavor], layers: [Flavor], checks: [Bool], lines: Size) {
  require is_ticked_by_count(wanted, layers, checks), lines <= wanted.size
  claim checks[..lines].count(it => it) == all_shared(wanted[..lines], layers)

  if lines > 0 { counts_all_ticks(wanted, layers, checks, lines - 1) }
}

proof fn every_measure_has_a_flavor(layers: [Flavor]) {
  claim layers.size == Flavor.all.sum(flavor => measures_of(layers, flavor))

  if layers.size > 0 { every_measure_has_a_flavor(layers[..layers.size - 1]) }
}

proof fn shares_all(wanted: [Flavor], layers: [Flavor]) {
  claim (all_shared(wanted, layers) == layers.size) == is_part_of(layers, wanted)

  every_measure_has_a_flavor(layers)
}
