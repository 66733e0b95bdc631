// The carriage, which takes a row of glasses leftward under the fixed spouts.
import ./flavor { Flavor, spout_count }
import ./glass { Glass, slosh_line }
import ./layers { with_measure }

pub const holder_count = 4

// At position 0 the first glass is under the last spout. At the margin, every glass has passed
// every spout.
pub const margin = spout_count + holder_count - 1

pub type Holder = Int where 0 <= it < holder_count
pub type Position = Int where 0 <= it <= margin

// Where a holder stands, in the spouts' numbering. It's under no spout if this is below 0 or
// above 6.
pub fn column_of(holder: Holder, position: Position) -> Int { spout_count - 1 + holder - position }

// Where a measure went. `overflow` is what it pushed out of a full glass.
pub type Landing = in_glass(holder: Holder, overflow: Flavor?) | in_tray

pub type Carriage {
  pub readonly position: Position,
  pub readonly glasses: List<Glass?>,
  pub readonly poured: Int,
  pub readonly tray: List<Flavor>,
  pub readonly handed_out: Int,
}
  claim @glasses.size == holder_count
  // Every measure that has been poured is in a glass, in the drip tray or with a customer.
  claim @poured == @glasses.sum(measures_in) + @tray.size + @handed_out

fn measures_in(held: Glass?) -> Int {
  if held is some(glass) { glass.layers.size } else { 0 }
}

pub fn Carriage.new() -> Carriage {
  Carriage { position: 0, glasses: [none, none, none, none], poured: 0, tray: [], handed_out: 0 }
}

pub fn Carriage.is_at_margin(self) -> Bool { @position == margin }

// The holder that's under this flavor's spout, whether or not it has a glass.
pub fn Carriage.holder_under(self, flavor: Flavor) -> Holder? {
  claim every holder: Holder {
    (result == holder) == (column_of(holder, @position) == flavor.spout())
  }

  Holder.of(flavor.spout() + @position - (spout_count - 1))
}

// Pours one measure from a spout, and then advances one place.
pub fn Carriage.press(edit self, flavor: Flavor) -> Landing {
  proved require not @is_at_margin()
  claim @position == old @position + 1
  claim @poured == old @poured + 1
  claim @handed_out == old @handed_out

  // A glass that's beneath the spout gets the measure, and no other glass changes.
  claim every holder: Holder {
    if column_of(holder, old @position) == flavor.spout() and old @glasses[holder] is some(before) {
      @glasses[holder] is some(after) and got_measure(before, after, flavor)
    } else {
      identical(@glasses[holder], old @glasses[holder])
    }
  }

  // Otherwise it lands in the drip tray.
  spec is_glass_beneath = any holder: Holder {
    column_of(holder, old @position) == flavor.spout() and old @glasses[holder] is not none
  }

  claim if not is_glass_beneath { result == :in_tray and @tray == old @tray + [flavor] }

  beneath = @holder_under(flavor)
  @poured += 1
  @position += 1
  if beneath is some(holder) and edit @glasses[holder] is some(glass) {
    overflow = glass.pour(flavor)
    if overflow is some(lost) { @tray.push(lost) }
    return :in_glass(holder, overflow)
  }

  @tray.push(flavor)
  :in_tray
}

spec fn got_measure(before: Glass, after: Glass, flavor: Flavor) -> Bool {
  after.word == before.word + [glass.Mark.syllable(flavor)]
    and after.layers
      == with_measure(before.layers, flavor)[..min(before.layers.size + 1, glass.capacity)]
}

// Advances one place without pouring, as the space bar does.
pub fn Carriage.advance(edit self) {
  proved require not @is_at_margin()
  claim identical(self, Carriage { ..old self, position: old @position + 1 })

  @position += 1
}

// Sends the carriage back to the start, and gives what sloshed out of each holder.
pub fn Carriage.go_back(edit self) -> List<List<Flavor>> {
  claim @position == 0 and @poured == old @poured and @handed_out == old @handed_out
  claim result.size == holder_count
  claim every holder: Holder {
    if old @glasses[holder] is some(before) {
      @glasses[holder] is some(after) and kept_up_to_line(before, after)
    } else {
      @glasses[holder] is none
    }
  }

  @position = 0
  [@slosh(0), @slosh(1), @slosh(2), @slosh(3)]
}

spec fn kept_up_to_line(before: Glass, after: Glass) -> Bool {
  after.layers == before.layers[..min(before.layers.size, slosh_line)]
    and after.word == glass.hyphenated(before.word)
}

fn Carriage.slosh(edit self, holder: Holder) -> List<Flavor> {
  if edit @glasses[holder] is some(glass) {
    sloshed = glass.ride_back()
    @tray.extend(sloshed)
    return sloshed
  }

  []
}

// Puts a clean glass in a holder. Whatever was there goes down the drain.
pub fn Carriage.load(edit self, holder: Holder) {
  @discard(holder)
  @glasses[holder] = Glass()
}

pub fn Carriage.discard(edit self, holder: Holder) {
  if @glasses[holder].take() is some(glass) { @tray.extend(glass.layers) }
}

pub fn Carriage.hand_out(edit self, holder: Holder) {
  @handed_out += measures_in(@glasses[holder])
  @glasses[holder] = none
}
