// The fountain's regulars, and a visit from one of them.
import ./order { Order }

pub type Animal = bear | cat | fox | frog | mouse | owl | pig | rabbit

pub table Regular | label: Str | animal: Animal | coat: Literal {
  mabel           | "Mabel"    | :rabbit        | "#f6e9dc"
  otis            | "Otis"     | :bear          | "#b07a4f"
  pearl           | "Pearl"    | :cat           | "#b9bfcb"
  gus             | "Gus"      | :frog          | "#8cc56f"
  dot             | "Dot"      | :mouse         | "#cbb8ae"
  rufus           | "Rufus"    | :fox           | "#e8834a"
  opal            | "Opal"     | :owl           | "#a88bb8"
  wilbur          | "Wilbur"   | :pig           | "#f5b1b4"
  ines            | "Ines"     | :cat           | "#f0bd6b"
  bruno           | "Bruno"    | :bear          | "#efe8df"
  hattie          | "Hattie"   | :rabbit        | "#c79f7d"
  lyle            | "Lyle"     | :owl           | "#b98c62"
}

// Times are in ticks of the shop's clock.
pub data Customer { key id: Size, order: Order, arrives: Int, patience: Int } where patience > 0

pub fn Customer.regular(self) -> Regular { Regular.all[@id % Regular.all.size] }

pub fn Customer.name(self) -> Str { @regular().label }

pub fn Customer.ticks_left(self, clock: Int) -> Int { @arrives + @patience - clock }
