import ./moves { play_all }

test "only Sunday's drinks count toward the best rush" {
  var keepsakes = Keepsakes {}, shift = Day.monday.open(0)
  play_all(edit shift, "JH_G__S")
  keepsakes.add_result(:monday, shift)
  expect keepsakes.best_rush == 0
  keepsakes.add_result(:sunday, shift)
  expect keepsakes.best_rush == 2
}

test "someone who has stars for the whole week comes back to the rush" {
  keepsakes = Keepsakes { stars: Map.of(Day.all, day => (day.name, 1)) }
  expect keepsakes.day_to_resume() == :sunday
}
