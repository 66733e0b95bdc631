// What a customer asks for, and how a glass is judged against it.
import ./flavor { Flavor }

// A layered order's layers have to be in this sequence, from the bottom up. A mixed order's may be
// in any.
pub type Style = mixed | layered
pub data Order { style: Style, layers: List<Flavor> }

pub fn mixed(take layers: List<Flavor>) -> Order { Order { style: :mixed, layers } }
pub fn layered(take layers: List<Flavor>) -> Order { Order { style: :layered, layers } }

fn measures_of(layers: [Flavor], flavor: Flavor) -> Size { layers.count(layer => layer == flavor) }

// A drink is judged on its layers alone. How they got there doesn't matter.
pub fn Order.accepts(self, layers: [Flavor]) -> Bool {
  claim if @style == :layered { result == (layers == @layers) }
  claim if @style == :mixed {
    result == every flavor: Flavor {
      layers.count(it => it == flavor) == @layers.count(it => it == flavor)
    }
  }

  match @style {
    :layered => layers == @layers
    :mixed => Flavor.all.all(flavor => measures_of(layers, flavor) == measures_of(@layers, flavor))
  }
}

// For each of the order's layers, whether the glass has it yet.
pub fn Order.checklist(self, layers: [Flavor]) -> List<Bool> {
  match @style {
    :layered => checklist_in_sequence(@layers, layers)
    :mixed => List.filled_by(@layers.size, i => {
      measures_of(@layers[..i], @layers[i]) < measures_of(layers, @layers[i])
    })
  }
}

// A missing syrup can still sink into place, so it's skipped. But nothing gets past ice, so ice
// only counts once everything beneath it is there.
fn checklist_in_sequence(wanted: [Flavor], layers: [Flavor]) -> List<Bool> {
  var checks = List.filled(wanted.size, false), found = 0
  for i, flavor in wanted {
    is_there = layers.get(found) == flavor
    if flavor == :ice and not (is_there and found == i) { break }
    if is_there {
      checks[i] = true
      found += 1
    }
  }

  checks
}

// Whether more pouring, and nothing else, can turn these layers into the order.
pub fn Order.is_within_reach(self, layers: [Flavor]) -> Bool {
  @checklist(layers).count(is_checked => is_checked) == layers.size
}
