// There are only 999 specials, so these tests try every one.
import codec
import sha256
import ./moves { customers_of, move_for }

// Two tickets that say "any order" are the same whatever the sequence of their lines.
fn order_in_letters(order: Order) -> Text {
  letters = order.layers.map(flavor => flavor.letter)
  if order.style == :mixed { "({letters.sorted().join("")})" } else { letters.join("") }
}

fn orders_in_letters(special: Special) -> Text {
  customers_of(special.opening).map(customer => order_in_letters(customer.order)).join(" ")
}

test "every special has its number's customers, drinks and lamps, and both kinds of ticket" {
  set_time_limit(120s)
  (first, count, shortest, tallest) = each((1, 5, 2, 3), (2, 8, 2, 4), (3, 11, 3, 5))
  var sizes = Set<Int>()
  for number in first..1000 by 3 {
    orders = customers_of(Special(number).opening).map(customer => customer.order)
    expect orders.size == count and tier_of(number).has_lamps == (first == 1)
    expect orders.any(it => it.style == :mixed) and orders.any(it => it.style == :layered)
    for order in orders { sizes.add(order.layers.size) }
  }

  expect sizes == Set.of(List.filled_by(tallest - shortest + 1, i => shortest + i))
}

test "every special's answer serves everyone without a spill, in two ticks under par" {
  set_time_limit(120s)
  for number in each(1, 2, 3)..1000 by 3 {
    special = Special(number)
    var shift = copy special.opening
    for move in special.answer {
      expect shift.allows(move) and move is :key(_) | :space | :carriage_return
      _ = shift.play(move)
    }

    expect shift.drinks.size == shift.customer_count and shift.carriage.tray.is_empty()
    expect special.par() == shift.clock + 2
  }
}

fn leftmost_lit_key(shift: Shift) -> Move {
  for letter in "ASDFGHJ_/".chars {
    if coach.is_lit(shift, move_for(letter)) { return move_for(letter) }
  }

  panic("no key is lit")
}

test "always pressing the leftmost lit key misses every special's par" {
  set_time_limit(120s)
  for number in each(1, 2, 3)..1000 by 3 {
    special = Special(number)
    var shift = copy special.opening
    while not shift.is_over() { _ = shift.play(leftmost_lit_key(shift)) }
    expect shift.clock > special.par()
  }
}

test parse_number {
  "1"                    => 1
  "999"                  => 999
  " 007 "                => 7
  "0"                    => none
  "1000"                 => none
  "-1"                   => none
  "+1"                   => none
  "2.5"                  => none
  "1e2"                  => none
  "1 2"                  => none
  ""                     => none
  "18446744073709551617" => none
}

test "today's special is 1 until 2027 begins, and then one more each day, with 1 after 999" {
  for (text, number) in [
    ("1970-01-01", 1), ("2026-12-31", 1), ("2027-01-01", 1), ("2027-01-02", 2), ("2027-03-01", 60),
    ("2028-03-01", 426), ("2029-09-25", 999), ("2029-09-26", 1), ("2032-06-21", 1),
  ] {
    expect Date.parse(text).map(date => number_on(date)) == number
  }
}

test "no two specials have the same list of orders" {
  set_time_limit(120s)
  expect Set.of(List.filled_by(999, i => orders_in_letters(Special(i + 1)))).size == 999
}

// If this fails, put the code back. People have stars and bests for the puzzles as they were.
test "every number is still the puzzle that it first was" {
  set_time_limit(120s)
  var text = ""
  for number in 1..=999 {
    special = Special(number)
    text.add("\n{number}, par {special.par()}:")
    for customer in customers_of(special.opening) {
      order = customer.order
      text.add(" {customer.name()} {customer.arrives} {customer.patience} {order.style.name} ")
      text.add(order.layers.map(flavor => flavor.letter).join(""))
    }
  }

  expect codec.hex(sha256.sha256(text))
    == "180e8a54d5ab35298ac2556d01e07e8ce111fd7ee3f376b5c7b5353bd3368819"
}
