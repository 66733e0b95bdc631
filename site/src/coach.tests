import ./customer { Customer }
import ./day { Day }
import ./moves { after, play_all }
import ./order { mixed }
import ./special { Special }

const choices: List<Move> =
  Flavor.all.map(flavor => Move.key(flavor)) + [Move.space, :carriage_return]

fn lit_moves(shift: Shift) -> List<Move> { choices.filter(move => is_lit(shift, move)) }

test "the lamps show a wanted pour, or else Space, or else Return" {
  expect lit_moves(after(:monday, "")) == [:key(:julep)]
  expect lit_moves(after(:monday, "JH")) == [:space]
  expect lit_moves(after(:monday, "JH_G___")) == [:carriage_return]
  expect lit_moves(after(:tuesday, "JHG")) == [:key(:hazelnut)]
  expect lit_moves(after(:tuesday, "JHGH_")) == [:key(:damson)]
}

test "the lamp for ice stays dark until what goes beneath it is in the glass" {
  expect is_lit(after(:wednesday, "J__"), :key(:ice))
  expect not is_lit(after(:wednesday, "___"), :key(:ice))
}

fn always_ends_well(shift: Shift) -> Bool {
  if shift.is_over() {
    return shift.carriage.tray.is_empty() and shift.walkouts == 0
  }

  lit = lit_moves(shift)
  not lit.is_empty() and lit.all(move => {
    var next = copy shift
    _ = next.play(move)
    always_ends_well(next)
  })
}

test "whichever lit key is pressed each time, everyone is served and nothing is spilled" {
  for day in Day.all.filter(it => it.has_lamps) { expect always_ends_well(day.open(0)) }
}

test "the lamps lead to a good end in every special that has them, too" {
  set_time_limit(120s)
  for number in 1..1000 by 3 { expect always_ends_well(Special(number).opening) }
}

test "the advice names the glass that's in trouble" {
  expect advice(after(:monday, "J")) is none
  expect advice(after(:monday, "JJ")) == "Glass 2 is spoiled, so rinse it."
  expect advice(after(:friday, "JHGF"))
    == "Glass 1 is over the red line, and a return would slosh it."
  expect advice(after(:monday, "JH_G__S")) == "Press Return to load the next glasses."
  expect advice(after(:monday, "JH_G___"))
    == "There's nothing more to pour on this line. Press Return."
}

test "a glass that's only wrong above the red line is left to the return" {
  expect advice(after(:friday, "JHGF_S"))
    == "Glass 1 is spoiled only above the red line, and a return will slosh that out."
  expect advice(after(:friday, "JHGF_S/")) is none
  expect advice(after(:friday, "JH_FDS")) == "Glass 1 is spoiled, so rinse it."
}

test "a glass that runs over says what it lost" {
  var shift = Shift([Customer { id: 0, order: mixed([:apricot]), arrives: 0, patience: 99 }])
  play_all(edit shift, "JH/JHG")
  play_all(edit shift, "_")
  expect shift.play(:key(:damson)).map(remark) == ["Glass 1 ran over, and lost its ginger."]
  expect shift.play(:carriage_return).map(remark) == ["Glass 1 sloshed out its julep and julep."]
}
