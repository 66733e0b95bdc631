// What the tests of the rules share: a short way to write a run of moves, and to read a shift.
import ./customer { Customer }
import ./day { Day }
import ./flavor { Flavor }
import ./shift { Move, Shift }

// A letter is a flavor's key, "_" is the space bar, "/" is a return, "." is a tick of waiting, and
// a digit rinses that glass.
pub fn move_for(letter: Char) -> Move {
  match letter {
    '_' => :space
    '/' => :carriage_return
    '.' => :wait
    '1'..='4' => :rinse(Int(letter) - Int('1'))
    else => :key(Flavor.from_letter("{letter}") else panic("no key has this letter"))
  }
}

pub fn play_all(edit shift: Shift, letters: Str) {
  for letter in letters.chars { _ = shift.play(move_for(letter)) }
}

pub fn after(day: Day, letters: Str) -> Shift {
  var shift = day.open(0)
  play_all(edit shift, letters)
  shift
}

// Everyone who is seated, waiting or yet to come. Before the first move, that's the whole day's.
pub fn customers_of(shift: Shift) -> List<Customer> {
  shift.tickets.filter_map(ticket => ticket?.customer) + shift.queue + shift.expected
}
