// What the player can choose to play: a day of the week, or a special.
import ./day { Day }
import ./shift { Move, Shift }
import ./special { Number, Special, tier_of }

pub type Level = day(Day) | special(Number)

pub fn Level.is_rush(self) -> Bool { self is :day(weekday) and weekday.is_rush() }

pub fn Level.label(self) -> Text {
  match self {
    :day(weekday) => weekday.label
    :special(number) => "Special {number}"
  }
}

pub fn Level.title(self) -> Str {
  match self {
    :day(weekday) => weekday.title
    :special(number) => special.title(tier_of(number))
  }
}

pub fn Level.lesson(self) -> Str {
  match self {
    :day(weekday) => day.lesson(weekday)
    :special(number) => special.lesson(tier_of(number))
  }
}

pub fn Level.has_lamps(self) -> Bool {
  match self {
    :day(weekday) => weekday.has_lamps
    :special(number) => tier_of(number).has_lamps
  }
}

pub fn Level.next(self) -> Level? {
  match self {
    :day(weekday) => :day(try weekday.next())
    :special(number) => :special(try Number.of(number + 1))
  }
}

// A level that's ready to play. A special takes a search to make, so that's done once, and kept.
pub type Setup = day(Day) | special(Special)

pub fn Level.set_up(self) -> Setup {
  claim result.level() == self

  match self {
    :day(weekday) => :day(weekday)
    :special(number) => :special(Special(number))
  }
}

pub fn Setup.level(self) -> Level {
  match self {
    :day(weekday) => :day(weekday)
    :special(made) => :special(made.number)
  }
}

pub fn Setup.is_rush(self) -> Bool {
  claim result == (self is :day(:sunday))

  @level().is_rush()
}

pub fn Setup.par(self) -> Int? {
  claim (result is none) == @is_rush()

  match self {
    :day(weekday) => weekday.par
    :special(made) => made.par()
  }
}

// A way to earn three stars, with a return wherever the margin sets one off. Sunday's is empty.
pub fn Setup.answer(self) -> List<Move> {
  match self {
    :day(weekday) => weekday.answer()
    :special(made) => made.answer
  }
}

// Only Sunday's customers depend on the seed.
pub fn Setup.open(self, seed: Int) -> Shift {
  match self {
    :day(weekday) => weekday.open(seed)
    :special(made) => made.opening
  }
}
