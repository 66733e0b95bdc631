// A plain version of a day, written from README.md. It calls none of the rules' code.
import random
import ./customer { Customer }
import ./day { Day }
import ./flavor { Flavor }
import ./glass { is_finished_by_slosh, spell }
import ./order { Order, Style }
import ./shift { Drink, Move, News, Shift }

const spouts: List<Flavor> = [:apricot, :strawberry, :damson, :ice, :ginger, :hazelnut, :julep]
const syllables: List<Text> = ["aloo", "sip", "dee", "friz", "glo", "hum", "jib"]
const heaviest_first: List<Flavor> = [:hazelnut, :damson, :strawberry, :julep, :apricot, :ginger]

data Guest { id: Size, order: Order, arrives: Int, leaves: Int }
data Seat { guest: Guest, layers: List<Flavor> = [], word: Text = "" }
data Served { seat: Seat, name: Text, is_by_slosh: Bool }

data Shop {
  place: Int = 0,
  clock: Int = 0,
  to_come: List<Guest>,
  queue: List<Guest> = [],
  seats: List<Seat?> = [none, none, none, none],
  tray: List<Flavor> = [],
  served: List<Served> = [],
  walkouts: Int = 0,
  limit: Int?,
}

fn Shop.is_deserted(self) -> Bool { @queue.is_empty() and @seats.all(seat => seat is none) }

fn Shop.is_closed(self) -> Bool {
  (@to_come.is_empty() and @is_deserted()) or (@limit is some(limit) and @walkouts >= limit)
}

// Gives the news that the page should hear.
fn Shop.play(edit self, move: Move) -> List<Text> {
  var news = List<Text>()
  if @is_closed() { return [] }
  match move {
    :key(_) | :space if @place == 10 => return []
    :key(flavor) => {
      news.push(@pour(flavor))
      @place += 1
      @clock += 1
    }
    :space => {
      @place += 1
      @clock += 1
    }
    :carriage_return => {
      if @place == 0 { return [] }
      for holder in 0..4 {
        if edit @seats[holder] is some(seat) {
          if seat.word != "" and not seat.word.ends_with("-") { seat.word.add("-") }
          if seat.layers.size > 3 {
            news.push("{holder} sloshed {seat.layers[3..]}")
            @tray.extend(seat.layers[3..])
            seat.layers.truncate(3)
          }
        }
      }

      @place = 0
      @clock += 5
    }
    :rinse(holder) => {
      seat = copy @seats[holder] else return []
      if seat.layers.is_empty() { return [] }
      news.push("{holder} rinsed")
      @tray.extend(seat.layers)
      @seats[holder] = Seat { guest: seat.guest }
      @clock += 2
    }
    :wait => @clock += 1
  }

  @serve(edit news)
  @see_out(edit news)
  @let_in()
  news
}

fn Shop.pour(edit self, flavor: Flavor) -> Text {
  spout = spouts.find(flavor) else panic("every flavor has a spout")
  for holder in 0..4 {
    if 6 + holder - @place == spout and edit @seats[holder] is some(seat) {
      seat.word.add(syllables[spout])
      seat.layers.push(flavor)
      for i in reverse 1..seat.layers.size {
        below = heaviest_first.find(seat.layers[i - 1]) else continue
        above = heaviest_first.find(seat.layers[i]) else continue
        if above < below { seat.layers.swap(i - 1, i) }
      }

      if seat.layers.size <= 5 { return "{flavor} into {holder}" }
      lost = seat.layers.remove(5)
      @tray.push(lost)
      return "{flavor} into {holder}, losing {lost}"
    }
  }

  @tray.push(flavor)
  "{flavor} into the tray"
}

fn Shop.serve(edit self, edit news: List<Text>) {
  for holder in 0..4 {
    seat = copy @seats[holder] else continue
    wanted = seat.guest.order.layers
    is_right = match seat.guest.order.style {
      :layered => seat.layers == wanted
      :mixed => seat.layers.sorted_by(it => Int(it)) == wanted.sorted_by(it => Int(it))
    }

    if not is_right { continue }
    news.push("{seat.guest.id} served")
    name = seat.word.strip_suffix("-") else seat.word
    is_by_slosh = news.any(item => item.starts_with("{holder} sloshed"))
    @served.push(Served { seat, name, is_by_slosh })
    @seats[holder] = none
  }
}

fn Shop.see_out(edit self, edit news: List<Text>) {
  for holder in 0..4 {
    seat = copy @seats[holder] else continue
    if @clock < seat.guest.leaves { continue }
    news.push("{seat.guest.id} left")
    @tray.extend(seat.layers)
    @seats[holder] = none
    @walkouts += 1
  }

  for guest in take replace(edit @queue, []) {
    if @clock < guest.leaves {
      @queue.push(guest)
    } else {
      news.push("{guest.id} left")
      @walkouts += 1
    }
  }
}

fn Shop.let_in(edit self) {
  if @is_deserted() and not @to_come.is_empty() and @to_come[0].arrives > @clock {
    @to_come[0].leaves -= @to_come[0].arrives - @clock
    @to_come[0].arrives = @clock
  }

  while not @to_come.is_empty() and @to_come[0].arrives <= @clock {
    @queue.push(@to_come.remove(0))
  }

  for holder in 0..4 {
    if @place == 0 and @seats[holder] is none and not @queue.is_empty() {
      @seats[holder] = Seat { guest: @queue.remove(0) }
    }
  }
}

// The real shift and its news, in the plain version's terms.
fn guest_of(customer: Customer) -> Guest {
  Guest {
    id: customer.id,
    order: customer.order,
    arrives: customer.arrives,
    leaves: customer.ticks_left(0),
  }
}

fn seat_of(customer: Customer, glass: glass.Glass) -> Seat {
  pieces = glass.word.map(mark => if mark is :syllable(flavor) { flavor.syllable } else { "-" })
  Seat { guest: guest_of(customer), layers: glass.layers, word: pieces.join("") }
}

fn served_of(drink: Drink) -> Served {
  Served {
    seat: seat_of(drink.customer, drink.glass),
    name: spell(drink.glass.word).lower_ascii(),
    is_by_slosh: is_finished_by_slosh(drink.glass.word),
  }
}

fn shop_of(shift: Shift) -> Shop {
  Shop {
    place: shift.carriage.position,
    clock: shift.clock,
    to_come: shift.expected.map(guest_of),
    queue: shift.queue.map(guest_of),
    seats: List.filled_by(4, holder => {
      some(seat_of((try shift.tickets[holder]).customer, try shift.carriage.glasses[holder]))
    }),
    tray: shift.carriage.tray,
    served: shift.drinks.map(served_of),
    walkouts: shift.walkouts,
    limit: shift.walkout_limit,
  }
}

fn told(news: News) -> Text {
  match news {
    :poured(flavor, :in_tray) => "{flavor} into the tray"
    :poured(flavor, :in_glass(holder, none)) => "{flavor} into {holder}"
    :poured(flavor, :in_glass(holder, some(lost))) => "{flavor} into {holder}, losing {lost}"
    :sloshed(holder, lost) => "{holder} sloshed {lost}"
    :rinsed(holder) => "{holder} rinsed"
    :served(drink) => "{drink.customer.id} served"
    :walked_out(customer) => "{customer.id} left"
  }
}

// Keys that are hit blindly seldom fill a glass, so most of these pour something that's wanted, or
// at least pour into a glass.
fn random_move(edit rng: random.Rng, shop: Shop) -> Move {
  var hits = List<Flavor>(), wanted = List<Flavor>()
  for holder, held in shop.seats {
    seat = held else continue
    flavor = spouts.get(6 + holder - shop.place) else continue
    hits.push(flavor)
    if seat.guest.order.layers.has(flavor) and not seat.layers.has(flavor) { wanted.push(flavor) }
  }

  match rng.below(20) {
    0 => :carriage_return
    1 => :rinse(rng.below(4))
    2 => :wait
    3 => :key(spouts[rng.below(7)])
    4..=7 if not hits.is_empty() => :key(hits[0])
    _ if not wanted.is_empty() => :key(wanted[0])
    _ if shop.place == 10 => :carriage_return
    else => :space
  }
}

fn expect_same_day(take shift: Shift, take shop: Shop, edit rng: random.Rng) {
  expect shop_of(shift) == shop
  for _ in 0..150 {
    move = random_move(edit rng, shop)
    expect shift.play(move).map(told) == shop.play(move)
    expect shop_of(shift) == shop and shift.is_over() == shop.is_closed()
  }
}

test "each day of the week goes as it does in a plain version" (day: Day, seed: Int) {
  var rng = random.new(seed)
  shift = day.open(seed)
  expect_same_day(shift, shop_of(shift), edit rng)
}

test "so does a day of short orders, ties, lulls and little patience" (seed: Int, has_limit: Bool) {
  var rng = random.new(seed), customers = List<Customer>(), arrives = rng.below(3)
  for id in 0..rng.below(16) {
    layers = List.filled_by(rng.between(1, 3), _ => spouts[rng.below(7)])
    order = Order { style: Style.all[rng.below(2)], layers }
    customers.push(Customer { id, order, arrives, patience: rng.between(1, 50) })
    arrives += [0, 0, 0, 1, 4, 60][rng.below(6)]
  }

  limit: Int? = if has_limit { 3 } else { none }
  var shop = Shop { to_come: customers.map(guest_of), limit }
  shop.let_in()
  expect_same_day(Shift(customers, walkout_limit: limit), shop, edit rng)
}
