import ./day { solution }
import ./glass { spell }
import ./moves { after }

test "only Sunday's drinks count toward the best rush" {
  var keepsakes = Keepsakes {}
  shift = after(:monday, "JH_G__S")
  keepsakes.add_result(:day(:monday), shift)
  expect keepsakes.best_rush == 0
  keepsakes.add_result(:day(:sunday), shift)
  expect keepsakes.best_rush == 2
}

test "someone who has stars for the whole week comes back to the rush" {
  keepsakes = Keepsakes { stars: Map.of(Day.all, day => (day.name, 1)) }
  expect keepsakes.day_to_resume() == :sunday
}

test "a word keeps its first credit, and the same layers by another word get an entry too" {
  var keepsakes = Keepsakes {}
  monday = after(:monday, "JH")
  again = after(:monday, "J/_H")
  keepsakes.add_drink(:day(:monday), monday.drinks[0])
  keepsakes.add_drink(:day(:friday), monday.drinks[0])
  keepsakes.add_drink(:day(:friday), again.drinks[0])
  expect keepsakes.menu.map(entry => (spell(entry.word), entry.day))
    == [("Jibhum", :monday), ("Jib-hum", :friday)]
}

test "a day's stars go up with a better result, and stay with a worse one" {
  var keepsakes = Keepsakes {}
  sticky = after(:monday, "JA_/_HJGH/J___DSSDA")
  perfect = after(:monday, solution(:monday))
  keepsakes.add_result(:day(:monday), sticky)
  expect keepsakes.stars_for(:day(:monday)) == 2
  keepsakes.add_result(:day(:monday), perfect)
  keepsakes.add_result(:day(:monday), sticky)
  expect Day.all.map(day => keepsakes.stars_for(:day(day))) == [3, 0, 0, 0, 0, 0, 0]
}

test "a special keeps its own stars, and is credited with its drinks" {
  setup = Level.special(212).set_up()
  var keepsakes = Keepsakes {}, shift = setup.open(0)
  for move in special.Special(212).answer { _ = shift.play(move) }
  keepsakes.add_drink(:special(212), shift.drinks[0])
  keepsakes.add_result(setup, shift)
  expect keepsakes.menu.map(entry => entry.level()) == [:special(212)]
  expect [21, 211, 212, 213].map(number => keepsakes.stars_for(:special(number))) == [0, 0, 3, 0]
  expect Day.all.all(day => keepsakes.stars_for(:day(day)) == 0)
}

test "a day that's unfinished, or that someone walked out of, sets no best" {
  var keepsakes = Keepsakes {}
  shift = after(:monday, each("JH_G__S", "JH" + ".".repeat(80)))
  keepsakes.add_result(:day(:monday), shift)
  expect shift.carriage.tray.is_empty() and keepsakes.best_for(:day(:monday)) is none
}

test "a clean day sets a best even if it misses par, but the rush never does" {
  var keepsakes = Keepsakes {}
  shift = after(:monday, ".".repeat(10) + solution(:monday))
  keepsakes.add_result(:day(:monday), shift)
  keepsakes.add_result(:day(:sunday), shift)
  expect Day.all.filter_map(day => keepsakes.best_for(:day(day))) == [37]
}

// These are the types that the page had before the Specials.
data OldEntry is Json { word: List<Mark>, customer: Text, day: Day }
data OldKeepsakes is Json { menu: List<OldEntry>, stars: Map<Text, Stars>, best_rush: Int }

test "a tab that still has the old page can read a special's drinks and stars" {
  var keepsakes = Keepsakes { stars: Map.of([0], _ => (key_of(:special(7)), 2)) }
  shift = after(:monday, "JH")
  keepsakes.add_drink(:special(7), shift.drinks[0])
  seen = json.decode<OldKeepsakes>(json.encode(keepsakes))
  expect seen.menu.map(entry => spell(entry.word)) == ["Jibhum"] and seen.stars == keepsakes.stars
}
