// What outlasts a day: the menu of every drink that has been served, and the best results.
import json { Json }
import ./day { Day }
import ./glass { Mark }
import ./goals
import ./shift { Drink, Shift }

// The layers aren't kept, since the word makes them again.
pub data Entry { word: List<Mark>, customer: Text, day: Day }
Entry is Json

pub type Stars = Int where 0 <= it <= 3

pub data Keepsakes { menu: List<Entry> = [], stars: Map<Text, Stars> = Map(), best_rush: Int = 0 }
Keepsakes is Json

pub fn Keepsakes.stars_for(self, day: Day) -> Stars { @stars.get(day.name) else 0 }

// A word is printed once, under the name of whoever had it first.
pub fn Keepsakes.add_drink(edit self, day: Day, drink: Drink) {
  claim @menu.any(entry => entry.word == drink.glass.word)
  claim @menu.size >= old @menu.size and @menu[..old @menu.size] == old @menu

  // A new word gets one entry, and nothing else changes.
  spec entry_for_drink = Entry { word: drink.glass.word, customer: drink.customer.name(), day }
  spec is_new = every entry in old @menu { entry.word != drink.glass.word }
  claim @menu == if is_new { old @menu + [entry_for_drink] } else { old @menu }
  claim identical(self, Keepsakes { ..old self, menu: @menu })

  claim if has_each_word_once(old @menu) { has_each_word_once(@menu) }

  if @menu.any(entry => entry.word == drink.glass.word) { return }
  @menu.push(Entry { word: drink.glass.word, customer: drink.customer.name(), day })
}

// This isn't a claim on the type, since a saved menu that broke it would be thrown away whole.
spec fn has_each_word_once(menu: [Entry]) -> Bool {
  every later in 0..menu.size {
    every earlier in 0..later { menu[earlier].word != menu[later].word }
  }
}

pub fn Keepsakes.add_result(edit self, day: Day, shift: Shift) {
  // Playing a day again can't lose anything.
  claim every other: Day { @stars_for(other) >= (old self).stars_for(other) }
  claim @best_rush >= old @best_rush

  // The better result is kept, for this day alone, and nothing else changes.
  claim @stars_for(day) == max((old self).stars_for(day), goals.stars(day, shift))
  claim every other: Day {
    other == day or @stars_for(other) == (old self).stars_for(other)
  }

  claim @best_rush
    == if day == :sunday { max(old @best_rush, shift.drinks.size) } else { old @best_rush }
  claim identical(self, Keepsakes { ..old self, stars: @stars, best_rush: @best_rush })

  @stars[day.name] = max(@stars_for(day), goals.stars(day, shift))
  if day.is_rush() { @best_rush = max(@best_rush, shift.drinks.size) }
}

// The day that someone who comes back should start on.
pub fn Keepsakes.day_to_resume(self) -> Day {
  Day.all.first_where(day => @stars_for(day) == 0) else :sunday
}
