import ./glass { spell }
import ./moves { play_all }
import ./order { Order, layered, mixed }

fn customer(id: Size, order: Order, arrives: Int = 0, patience: u8 = 99) -> Customer {
  Customer { id, order, arrives, patience }
}

const sunset = mixed([:julep, :apricot])

fn names(shift: Shift) -> List<Text> { shift.drinks.map(drink => spell(drink.glass.word)) }
fn seated(shift: Shift) -> List<Size?> { shift.tickets.map(ticket => ticket?.customer.id) }

test "a drink is served on the stroke that completes it, with only its own keys in its word" {
  var shift = Shift([customer(0, sunset), customer(1, mixed([:julep, :hazelnut]))])
  play_all(edit shift, "JJH___")
  expect names(shift) == ["Jibhum"] and not shift.is_over()
  play_all(edit shift, "A")
  expect names(shift) == ["Jibhum", "Jibaloo"] and shift.is_over() and shift.clock == 7
}

test "the right syrups in the wrong sequence aren't served, until the glass is rinsed and redone" {
  var shift = Shift([customer(0, layered([:ginger, :ice, :hazelnut]))])
  play_all(edit shift, "_HGF")
  expect shift.drinks.is_empty()
  play_all(edit shift, "1/__GF/_H")
  expect names(shift) == ["Glofriz-hum"]
  expect shift.carriage.tray == [:hazelnut, :ginger, :ice]
  expect shift.clock == 4 + 2 + 5 + 4 + 5 + 2
}

test "a key over a glass that has been served pours into the tray" {
  var shift = Shift([customer(0, mixed([:julep])), customer(1, sunset)])
  play_all(edit shift, "JH")
  expect shift.drinks[0].glass.layers == [:julep] and shift.carriage.tray == [:hazelnut]
}

test "a slosh that leaves just the right layers serves the drink" {
  var shift = Shift([customer(0, layered([:hazelnut, :damson, :strawberry]))])
  play_all(edit shift, "_HG_DS")
  expect shift.drinks.is_empty()
  expect shift.play(:carriage_return) is [:sloshed(0, [:ginger]), :served(_)]
}

test "newcomers queue until the carriage is back, and then take the free holders in turn" {
  var shift = Shift([
    customer(0, sunset),
    customer(1, mixed([:julep])),
    customer(2, sunset, arrives: 2),
    customer(3, sunset, arrives: 7),
    customer(4, sunset, arrives: 8),
  ])
  play_all(edit shift, "_J")
  expect seated(shift) == [0, 1, none, none] and shift.queue.size == 1
  play_all(edit shift, "/")
  expect seated(shift) == [0, 2, 3, none] and shift.expected.size == 1
}

test "the next customer comes early to an empty shop, with no more patience than usual" {
  var shift = Shift([customer(0, mixed([:julep])), customer(1, sunset, arrives: 50, patience: 20)])
  play_all(edit shift, "J/")
  expect shift.tickets[0]?.customer.ticks_left(shift.clock) == 15
}

test "a drink finished on the last tick is served, and one tick later its customer has gone" {
  var in_time = Shift([customer(0, sunset, patience: 7)])
  play_all(edit in_time, "J_____A")
  expect in_time.drinks.size == 1 and in_time.walkouts == 0

  var late = Shift([customer(0, sunset, patience: 7)])
  play_all(edit late, ".J_____")
  expect late.walkouts == 1 and late.is_over() and late.carriage.tray == [:julep]
}

test "customers in the queue lose patience too, and enough walkouts end the day" {
  customers = List.filled_by(7, id => customer(id, sunset, patience: if id < 5 { 99 } else { 3 }))
  var shift = Shift(customers, walkout_limit: 2)
  play_all(edit shift, "..")
  expect shift.queue.size == 3 and not shift.is_over()
  play_all(edit shift, ".")
  expect shift.queue.size == 1 and shift.walkouts == 2 and shift.is_over()
}

test "a return at the start, a rinse of nothing and a key at the margin take no time" {
  var shift = Shift([customer(0, sunset)])
  play_all(edit shift, "/12")
  expect shift.clock == 0
  play_all(edit shift, "__________J_")
  expect shift.clock == 10 and shift.carriage.poured == 0
}

test "whatever is typed, no right drink is left waiting and there's always something to do" (
  moves: List<Move>,
) {
  orders = [mixed([:julep]), sunset, layered([:ice, :damson]), mixed([:hazelnut])]
  var shift =
    Shift(List.filled_by(9, id => customer(id, orders[id % 4], arrives: id * 2, patience: 25)))
  for move in moves {
    _ = shift.play(move)
    expect shift.is_over() or shift.has_open_ticket() or shift.allows(:carriage_return)
    for holder, ticket in shift.tickets {
      if ticket is some(Ticket { customer: waiting, .. })
          and shift.carriage.glasses[holder] is some(glass) {
        expect not waiting.order.accepts(glass.layers) and waiting.ticks_left(shift.clock) > 0
      }
    }
  }
}
