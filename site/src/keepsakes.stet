// What outlasts a day: the menu of every drink that has been served, and the best results.
import json { Json }
import ./day { Day }
import ./glass { Mark, spell }
import ./goals { Goal }
import ./level { Level, Setup }
import ./shift { Drink, Shift }
import ./special { Number }

// The layers aren't kept, since the word makes them again.
pub data Entry { word: List<Mark>, customer: Text, day: Day, special: Number? = none }
Entry is Json

// A special's entry has a day too, which is never shown. Without one, a tab that still had the page
// from before the Specials would find the whole menu unreadable, and save a blank one over it.
fn entry_for(level: Level, drink: Drink) -> Entry {
  claim result.word == drink.glass.word and result.customer == drink.customer.name()
  claim result.level() == level

  (word, customer) = (drink.glass.word, drink.customer.name())
  match level {
    :day(day) => Entry { word, customer, day }
    :special(number) => Entry { word, customer, day: :saturday, special: number }
  }
}

pub fn Entry.level(self) -> Level {
  if @special is some(number) { :special(number) } else { :day(@day) }
}

pub type Stars = Int where 0 <= it <= 3

pub data Keepsakes {
  menu: List<Entry> = [],
  stars: Map<Text, Stars> = Map(),
  bests: Map<Text, Int> = Map(),
  best_rush: Int = 0,
}

Keepsakes is Json

// What a level's results are saved under.
fn key_of(level: Level) -> Text {
  match level {
    :day(day) => day.name
    :special(number) => "{number}"
  }
}

pub fn Keepsakes.stars_for(self, level: Level) -> Stars { @stars.get(key_of(level)) else 0 }

// The fewest ticks in which everyone has been served without a spill.
pub fn Keepsakes.best_for(self, level: Level) -> Int? { @bests.get(key_of(level)) }

// A word is kept once, with whoever had it first.
pub fn Keepsakes.add_drink(edit self, level: Level, drink: Drink) {
  // A new word gets one entry, and nothing else changes.
  spec is_new = every entry in old @menu { entry.word != drink.glass.word }
  claim @menu == if is_new { old @menu + [entry_for(level, drink)] } else { old @menu }
  claim identical(self, Keepsakes { ..old self, menu: @menu })

  claim if has_each_word_once(old @menu) { has_each_word_once(@menu) }

  if @menu.any(entry => entry.word == drink.glass.word) { return }
  @menu.push(entry_for(level, drink))
}

// This isn't a claim on the type, since a saved menu that broke it would be thrown away whole.
spec fn has_each_word_once(menu: [Entry]) -> Bool {
  every later in 0..menu.size {
    every earlier in 0..later { menu[earlier].word != menu[later].word }
  }
}

// The menu as it's printed, newest first. Two words have one name if they differ by a last hyphen.
pub fn Keepsakes.menu_by_name(self) -> Map<Text, List<Entry>> {
  claim every entry in @menu { result.has(spell(entry.word)) }
  claim every name, entries in result {
    not entries.is_empty() and entries == @menu.reversed().filter(it => spell(it.word) == name)
  }

  var named = Map<Text, List<Entry>>()
  newest_first = @menu.reversed()
  for at, entry in newest_first {
    invariant every name: Text {
      (named.get(name) else []) == newest_first[..at].filter(it => spell(it.word) == name)
    }

    invariant every _, entries in named { not entries.is_empty() }

    named.get_or_insert(spell(entry.word), []).push(entry)
  }

  named
}

// The level keeps the better of its old and new results, and nothing else changes.
pub fn Keepsakes.add_result(edit self, setup: Setup, shift: Shift) {
  claim every level: Level {
    @stars_for(level) == stars_after(old self, setup, shift, level)
  }

  claim every level: Level {
    @best_for(level) == best_after(old self, setup, shift, level)
  }

  claim @best_rush == best_rush_after(old self, setup, shift)
  claim identical(self, Keepsakes {
    ..old self,
    stars: @stars,
    bests: @bests,
    best_rush: @best_rush,
  })

  level = setup.level()
  @stars[key_of(level)] = max(@stars_for(level), goals.stars(setup, shift))
  if setup.is_rush() {
    @best_rush = max(@best_rush, shift.drinks.size)
  } else if Goal.spill_nothing.standing(shift) == :earned {
    @bests[key_of(level)] = min(@best_for(level) else shift.clock, shift.clock)
  }
}

spec fn stars_after(before: Keepsakes, setup: Setup, shift: Shift, level: Level) -> Int {
  had = before.stars_for(level)
  if level == setup.level() { max(had, goals.stars(setup, shift)) } else { had }
}

// A puzzle's best changes just when it's beaten, with everyone served and nothing spilled.
spec fn best_after(before: Keepsakes, setup: Setup, shift: Shift, level: Level) -> Int? {
  had = before.best_for(level)
  if level != setup.level() or setup.is_rush() { return had }
  is_clean = shift.drinks.size == shift.customer_count and shift.carriage.tray.is_empty()
  is_quicker = if had is some(ticks) { shift.clock < ticks } else { true }
  if is_clean and is_quicker { some(shift.clock) } else { had }
}

spec fn best_rush_after(before: Keepsakes, setup: Setup, shift: Shift) -> Int {
  if setup.is_rush() { max(before.best_rush, shift.drinks.size) } else { before.best_rush }
}

// This is only here to be proved. However the rules above may change, no star can be lost, and no
// best can get worse.
pub fn playing_again_loses_nothing(before: Keepsakes, setup: Setup, shift: Shift) -> Keepsakes {
  claim every level: Level { result.stars_for(level) >= before.stars_for(level) }
  claim every level: Level {
    if before.best_for(level) is some(was) { result.best_for(level) is some(now) and now <= was }
  }

  claim result.best_rush >= before.best_rush

  var after = copy before
  after.add_result(setup, shift)
  after
}

// The day that someone who comes back should start on.
pub fn Keepsakes.day_to_resume(self) -> Day {
  Day.all.first_where(day => @stars_for(:day(day)) == 0) else :sunday
}
