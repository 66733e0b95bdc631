// What outlasts a day: the menu of every drink that has been served, and the best results.
import json { Json }
import ./day { Day }
import ./glass { Mark }
import ./goals
import ./shift { Drink, Shift }

// The layers aren't kept, since the word makes them again.
pub data Entry { word: List<Mark>, customer: Text, day: Day }
Entry is Json

pub type Stars = Int where 0 <= it <= 3

pub data Keepsakes { menu: List<Entry> = [], stars: Map<Text, Stars> = Map(), best_rush: Int = 0 }
Keepsakes is Json

pub fn Keepsakes.stars_for(self, day: Day) -> Stars { @stars.get(day.name) else 0 }

// A word is printed once, under the name of whoever had it first.
pub fn Keepsakes.add_drink(edit self, day: Day, drink: Drink) {
  claim @menu.any(entry => entry.word == drink.glass.word)
  claim @menu.size >= old @menu.size and @menu[..old @menu.size] == old @menu

  if @menu.any(entry => entry.word == drink.glass.word) { return }
  @menu.push(Entry { word: drink.glass.word, customer: drink.customer.name(), day })
}

pub fn Keepsakes.add_result(edit self, day: Day, shift: Shift) {
  // Playing a day again can't lose anything.
  claim every other: Day { @stars_for(other) >= (old self).stars_for(other) }
  claim @best_rush >= old @best_rush

  @stars[day.name] = max(@stars_for(day), goals.stars(day, shift))
  if day.is_rush() { @best_rush = max(@best_rush, shift.drinks.size) }
}

// The day that someone who comes back should start on.
pub fn Keepsakes.day_to_resume(self) -> Day {
  Day.all.first_where(day => @stars_for(day) == 0) else :sunday
}
