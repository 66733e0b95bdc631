import ./glass { spell }
import ./moves { play_all, solution }

test "only Sunday's drinks count toward the best rush" {
  var keepsakes = Keepsakes {}, shift = Day.monday.open(0)
  play_all(edit shift, "JH_G__S")
  keepsakes.add_result(:monday, shift)
  expect keepsakes.best_rush == 0
  keepsakes.add_result(:sunday, shift)
  expect keepsakes.best_rush == 2
}

test "someone who has stars for the whole week comes back to the rush" {
  keepsakes = Keepsakes { stars: Map.of(Day.all, day => (day.name, 1)) }
  expect keepsakes.day_to_resume() == :sunday
}

test "a word keeps its first credit, and the same layers by another word get an entry too" {
  var keepsakes = Keepsakes {}, monday = Day.monday.open(0), again = Day.monday.open(0)
  play_all(edit monday, "JH")
  play_all(edit again, "J/_H")
  keepsakes.add_drink(:monday, monday.drinks[0])
  keepsakes.add_drink(:friday, monday.drinks[0])
  keepsakes.add_drink(:friday, again.drinks[0])
  expect keepsakes.menu.map(entry => (spell(entry.word), entry.day))
    == [("Jibhum", :monday), ("Jib-hum", :friday)]
}

test "a day's stars go up with a better result, and stay with a worse one" {
  var keepsakes = Keepsakes {}, sticky = Day.monday.open(0), perfect = Day.monday.open(0)
  play_all(edit sticky, "JA_/_HJGH/J___DSSDA")
  play_all(edit perfect, solution(:monday))
  keepsakes.add_result(:monday, sticky)
  expect keepsakes.stars_for(:monday) == 2
  keepsakes.add_result(:monday, perfect)
  keepsakes.add_result(:monday, sticky)
  expect Day.all.map(day => keepsakes.stars_for(day)) == [3, 0, 0, 0, 0, 0, 0]
}
