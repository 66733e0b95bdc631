// What a customer asks for, and how a glass is judged against it.
import ./flavor { Flavor }
import ./layers { is_settled, resting_place, with_measure }

part order_lemmas

// A layered order's layers have to be in this sequence, from the bottom up. A mixed order's may be
// in any.
pub type Style = mixed | layered
pub data Order { style: Style, layers: List<Flavor> }

pub fn mixed(take layers: List<Flavor>) -> Order { Order { style: :mixed, layers } }
pub fn layered(take layers: List<Flavor>) -> Order { Order { style: :layered, layers } }

fn measures_of(layers: [Flavor], flavor: Flavor) -> Size { layers.count(layer => layer == flavor) }

// A drink is judged on its layers alone. How they got there doesn't matter.
pub fn Order.accepts(self, layers: [Flavor]) -> Bool {
  claim if @style == :layered { result == (layers == @layers) }
  claim if @style == :mixed {
    result == every flavor: Flavor {
      layers.count(it => it == flavor) == @layers.count(it => it == flavor)
    }
  }

  match @style {
    :layered => layers == @layers
    :mixed => Flavor.all.all(flavor => measures_of(layers, flavor) == measures_of(@layers, flavor))
  }
}

// For each of the order's layers, whether the glass has it yet.
pub fn Order.checklist(self, layers: [Flavor]) -> List<Bool> {
  claim result.size == @layers.size

  // On a mixed ticket, a flavor has a check mark for each of its measures in the glass, while lines
  // last.
  claim if @style == :mixed {
    every flavor: Flavor {
      checks_of(flavor, @layers, result)
        == min(measures_of(@layers, flavor), measures_of(layers, flavor))
    }
  }

  // On a layered one, the checked lines are the glass's lowest layers, in their real sequence.
  claim if @style == :layered { are_lowest_layers(@layers, result, layers) }

  claim (result.count(it => it) == layers.size) == @has_room_for(layers)

  match @style {
    :layered => checklist_in_sequence(@layers, layers)
    :mixed => checklist_in_any_order(@layers, layers)
  }
}

fn checklist_in_any_order(wanted: [Flavor], layers: [Flavor]) -> List<Bool> {
  claim result.size == wanted.size
  claim every flavor: Flavor {
    checks_of(flavor, wanted, result) == shared(flavor, wanted, layers)
  }

  claim (result.count(it => it) == layers.size) == is_part_of(layers, wanted)

  checks = List.filled_by(wanted.size, i => {
    measures_of(wanted[..i], wanted[i]) < measures_of(layers, wanted[i])
  })

  prove every flavor: Flavor {
    checks_of(flavor, wanted, checks) == shared(flavor, wanted, layers)
  } by {
    counts_checks_of(flavor, wanted, layers, checks, wanted.size)
  }

  proof counts_all_checks(wanted, layers, checks, wanted.size)
  proof shares_all(wanted, layers)
  checks
}

spec fn checks_of(flavor: Flavor, wanted: [Flavor], checks: [Bool]) -> Int {
  range_list(0, min(wanted.size, checks.size)).count(i => checks[i] and wanted[i] == flavor)
}

spec fn are_lowest_layers(wanted: [Flavor], checks: [Bool], layers: [Flavor]) -> Bool {
  every i, is_checked in checks {
    if is_checked {
      wanted.get(i) is some(flavor) and layers.get(checks[..i].count(it => it)) == flavor
    }
  }
}

// A missing syrup can still sink into place, so it's skipped. But nothing gets past ice, so ice
// only counts once everything beneath it is there.
fn checklist_in_sequence(wanted: [Flavor], layers: [Flavor]) -> List<Bool> {
  claim result.size == wanted.size and are_lowest_layers(wanted, result, layers)
  claim (result.count(it => it) == layers.size) == fits(wanted, layers, false)

  var checks = List.filled(wanted.size, false), found = 0
  for i, flavor in wanted {
    // The check marks so far stand for the glass's lowest `found` layers.
    invariant are_lowest_layers(wanted, checks, layers)
    invariant checks.count(it => it) == found and checks[..i].count(it => it) == found
    invariant fits(wanted, layers, false) == fits(wanted[i..], layers[found..], found < i)

    is_there = layers.get(found) == flavor
    if flavor == :ice and not (is_there and found == i) { break }
    if is_there {
      checks[i] = true
      found += 1
    }
  }

  checks
}

// Whether more pouring, and nothing else, can turn these layers into the order.
pub fn Order.is_within_reach(self, layers: [Flavor]) -> Bool {
  claim result == @has_room_for(layers)

  @checklist(layers).count(is_checked => is_checked) == layers.size
}

// A glass that's called spoiled isn't right, and no pour mends it.
pub proof fn spoiled_stays_spoiled(order: Order, layers: [Flavor], flavor: Flavor) {
  require not order.is_within_reach(layers)
  claim not order.accepts(layers)
  claim not order.is_within_reach(with_measure(layers, flavor))

  if order.style == :layered {
    fits_itself(order.layers)
    place = resting_place(layers, flavor)
    fits_without(order.layers, layers[..place], flavor, layers[place..], false)
  }
}

// Any other glass is right if it has as many measures as its order. If it has fewer, some pour
// brings it closer. An order whose syrups would sink out of sequence can't be made at all.
pub proof fn unspoiled_can_be_finished(order: Order, layers: [Flavor]) {
  require order.is_within_reach(layers), order.style == :mixed or is_settled(order.layers)
  claim layers.size <= order.layers.size
  claim order.accepts(layers) == (layers.size == order.layers.size)
  claim order.accepts(layers)
    or any flavor: Flavor { order.is_within_reach(with_measure(layers, flavor)) }

  if order.style == :layered {
    fits_in_size(order.layers, layers, false)
    if layers != order.layers {
      place = first_gap(order.layers, layers)
      flavor = order.layers[place]
      fills_first_gap(order.layers, layers)
      prove resting_place(layers, flavor) == place
      prove order.is_within_reach(with_measure(layers, flavor))
    }
  } else {
    every_measure_has_a_flavor(layers)
    every_measure_has_a_flavor(order.layers)
    prove every flavor: Flavor {
      if measures_of(layers, flavor) < measures_of(order.layers, flavor) {
        order.is_within_reach(with_measure(layers, flavor))
      }
    }
  }
}
