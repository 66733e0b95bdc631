// A short way for tests to write a run of moves.
import ./flavor { Flavor }
import ./shift { Move, Shift }

// A letter is a flavor's key, "_" is the space bar, "/" is a return, "." is a tick of waiting, and
// a digit rinses that glass.
pub fn move_for(letter: Char) -> Move {
  match letter {
    '_' => :space
    '/' => :carriage_return
    '.' => :wait
    '1'..='4' => :rinse(Int(letter) - Int('1'))
    else => :key(Flavor.from_letter("{letter}") else panic("no key has this letter"))
  }
}

pub fn play_all(edit shift: Shift, letters: Str) {
  for letter in letters.chars { _ = shift.play(move_for(letter)) }
}
