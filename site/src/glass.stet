// A glass, and the word that made what's in it. A word is a list of marks, from which the layers
// can be made again. A name is the text that `spell` makes of it, and two words can have the same
// one.
import json { Json }
import ./flavor { Flavor }
import ./layers { is_settled, with_measure }

pub const capacity = 5

// A carriage return throws out everything above this many measures.
pub const slosh_line = 3

// One piece of a word: the syllable of a key that poured into the glass, or the hyphen that a
// carriage return leaves.
pub type Mark = syllable(Flavor) | hyphen
Mark is Json

pub spec fn lowest(layers: [Flavor], count: Size) -> [Flavor] { layers[..min(layers.size, count)] }

// What a word makes when it's typed into an empty glass.
pub spec fn drink_of(word: [Mark]) -> [Flavor] {
  last = word.last() else return []
  earlier = drink_of(word[..word.size - 1])
  match last {
    :syllable(flavor) => lowest(with_measure(earlier, flavor), capacity)
    :hyphen => lowest(earlier, slosh_line)
  }
}

pub type Glass { pub readonly layers: List<Flavor>, pub readonly word: List<Mark> }
  claim @layers.size <= capacity
  claim is_settled(@layers)
  claim @layers == drink_of(@word)

pub fn Glass.new() -> Glass {
  claim result.layers.is_empty() and result.word.is_empty()

  Glass { layers: [], word: [] }
}

// Adds one measure. If the glass was already full, this returns the measure that runs over the rim.
pub fn Glass.pour(edit self, flavor: Flavor) -> Flavor? {
  spec settled = with_measure(old @layers, flavor)
  claim (result is none) == (old @layers.size < capacity)
  claim if result is some(lost) { @layers + [lost] == settled } else { @layers == settled }
  claim @word == old @word + [Mark.syllable(flavor)]

  @word.push(:syllable(flavor))
  @layers = with_measure(@layers, flavor)
  if @layers.size > capacity { @layers.pop() } else { none }
}

// Whether a return would throw anything out.
pub fn Glass.is_too_full(self) -> Bool {
  claim result == (lowest(@layers, slosh_line) != @layers)

  @layers.size > slosh_line
}

// The layers that a return would leave.
pub fn Glass.below_line(self) -> [Flavor] {
  claim result == lowest(@layers, slosh_line)

  @layers[..min(@layers.size, slosh_line)]
}

// Takes the glass through a carriage return, and gives the measures that slosh out.
pub fn Glass.ride_back(edit self) -> List<Flavor> {
  claim @layers + result == old @layers
  claim @layers.size == min(old @layers.size, slosh_line)
  claim @word == hyphenated(old @word)

  if @word.last() is not some(:syllable(_)) { return [] }

  kept = min(@layers.size, slosh_line)
  sloshed = @layers[kept..].list()
  @layers.truncate(kept)
  @word.push(:hyphen)
  sloshed
}

// A word doesn't begin with a hyphen, or have two in a row.
pub spec fn hyphenated(word: [Mark]) -> [Mark] {
  if word.is_empty() or word[word.size - 1] == :hyphen { word } else { word + [Mark.hyphen] }
}

// Makes a drink again from its word.
pub fn Glass.from_word(word: [Mark]) -> Glass {
  claim result.layers == drink_of(word)

  var glass = Glass()
  for mark in word {
    match mark {
      :syllable(flavor) => _ = glass.pour(flavor)
      :hyphen => _ = glass.ride_back()
    }
  }

  glass
}

// Whether a slosh finished the drink that was served with this word. A drink is served as soon as
// it's right, so one that last rode back was made right by what it lost on the way.
pub fn is_finished_by_slosh(word: [Mark]) -> Bool { word.last() == :hyphen }

// The pieces of a drink's name, with a capital at the start. A last hyphen isn't printed, but it
// stays in the word, which wouldn't make the same layers without it.
pub fn spell_pieces(word: [Mark]) -> List<Text> {
  claim result.size <= word.size
  claim every i, mark in word {
    (i >= result.size) == (mark == :hyphen and i == word.size - 1)
  }

  // No syllable is cut off, and nor is a hyphen that leads to one.
  claim every i in 1..word.size {
    if word[i] is :syllable(flavor) {
      result.get(i) == flavor.syllable and (word[i - 1] != :hyphen or result[i - 1] == "-")
    }
  }

  count = if is_finished_by_slosh(word) { word.size - 1 } else { word.size }
  List.filled_by(count, i => match word[i] {
    :syllable(flavor) if i == 0 => flavor.syllable[..1].upper_ascii() + flavor.syllable[1..]
    :syllable(flavor) => flavor.syllable
    :hyphen => "-"
  })
}

// Such as "Jibfriz-hum".
pub fn spell(word: [Mark]) -> Text { spell_pieces(word).join("") }

// The longest start of a word whose name has at most `room` characters.
pub fn start_that_fits(word: [Mark], room: Size) -> [Mark] {
  claim word[..result.size] == result and spell(result).size <= room
  claim every size in result.size + 1..=word.size { spell(word[..size]).size > room }

  var size = word.size
  while size > 0 and spell(word[..size]).size > room { size -= 1 }
  word[..size]
}
