// The seven things that the typewriter can pour.
import json { Json }

// The rows are in the order of the spouts from left to right, which is also the order of their
// letters on a keyboard's home row. Ice never sinks, so it has no weight.
pub table Flavor | label: Str   | letter: Str | syllable: Str | weight: Int? {
  apricot        | "Apricot"    | "A"         | "aloo"        | 2
  strawberry     | "Strawberry" | "S"         | "sip"         | 4
  damson         | "Damson"     | "D"         | "dee"         | 5
  ice            | "Ice"        | "F"         | "friz"        | none
  ginger         | "Ginger"     | "G"         | "glo"         | 1
  hazelnut       | "Hazelnut"   | "H"         | "hum"         | 6
  julep          | "Julep"      | "J"         | "jib"         | 3
}

Flavor is Json

pub const spout_count = 7

// The flavor's spout, counting from 0 at the left.
pub fn Flavor.spout(self) -> Int {
  claim 0 <= result < spout_count

  Int(self)
}

pub fn Flavor.sinks_through(self, other: Flavor) -> Bool {
  claim if self == :ice or other == :ice { not result }
  claim if @weight is some(mine) and other.weight is some(theirs) { result == (mine > theirs) }

  (@weight else return false) > (other.weight else return false)
}

// Of any two different syrups, exactly one sinks through the other.
claim every a: Flavor {
  every b: Flavor {
    a == b or a == :ice or b == :ice or a.sinks_through(b) != b.sinks_through(a)
  }
}

pub fn Flavor.from_letter(letter: Str) -> Flavor? {
  Flavor.all.first_where(flavor => flavor.letter.equals_no_case_ascii(letter))
}

expect Flavor.all.size == spout_count
expect Flavor.all.map(flavor => flavor.letter).join("") == "ASDFGHJ"
expect Flavor.from_letter("f") == :ice and Flavor.from_letter("K") is none
