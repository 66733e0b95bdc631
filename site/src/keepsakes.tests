import ./glass { spell }
import ./moves { play_all, solution }

test "only Sunday's drinks count toward the best rush" {
  var keepsakes = Keepsakes {}, shift = Day.monday.open(0)
  play_all(edit shift, "JH_G__S")
  keepsakes.add_result(:day(:monday), shift)
  expect keepsakes.best_rush == 0
  keepsakes.add_result(:day(:sunday), shift)
  expect keepsakes.best_rush == 2
}

test "someone who has stars for the whole week comes back to the rush" {
  keepsakes = Keepsakes { stars: Map.of(Day.all, day => (day.name, 1)) }
  expect keepsakes.day_to_resume() == :sunday
}

test "a word keeps its first credit, and the same layers by another word get an entry too" {
  var keepsakes = Keepsakes {}, monday = Day.monday.open(0), again = Day.monday.open(0)
  play_all(edit monday, "JH")
  play_all(edit again, "J/_H")
  keepsakes.add_drink(:day(:monday), monday.drinks[0])
  keepsakes.add_drink(:day(:friday), monday.drinks[0])
  keepsakes.add_drink(:day(:friday), again.drinks[0])
  expect keepsakes.menu.map(entry => (spell(entry.word), entry.day))
    == [("Jibhum", :monday), ("Jib-hum", :friday)]
}

test "a day's stars go up with a better result, and stay with a worse one" {
  var keepsakes = Keepsakes {}, sticky = Day.monday.open(0), perfect = Day.monday.open(0)
  play_all(edit sticky, "JA_/_HJGH/J___DSSDA")
  play_all(edit perfect, solution(:monday))
  keepsakes.add_result(:day(:monday), sticky)
  expect keepsakes.stars_for(:day(:monday)) == 2
  keepsakes.add_result(:day(:monday), perfect)
  keepsakes.add_result(:day(:monday), sticky)
  expect Day.all.map(day => keepsakes.stars_for(:day(day))) == [3, 0, 0, 0, 0, 0, 0]
}

test "a special keeps its own stars, and is credited with its drinks" {
  setup = Level.special(212).set_up()
  var keepsakes = Keepsakes {}, shift = setup.open(0)
  for move in special.Special(212).answer { _ = shift.play(move) }
  keepsakes.add_drink(:special(212), shift.drinks[0])
  keepsakes.add_result(setup, shift)
  expect keepsakes.menu.map(entry => entry.level()) == [:special(212)]
  expect [21, 211, 212, 213].map(number => keepsakes.stars_for(:special(number))) == [0, 0, 3, 0]
  expect Day.all.all(day => keepsakes.stars_for(:day(day)) == 0)
}
