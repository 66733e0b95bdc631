// One day at the fountain: the clock, the customers, and the moves that the player can make.
import ./carriage { Carriage, Holder, Landing, holder_count }
import ./customer { Customer }
import ./flavor { Flavor }
import ./glass { Glass }
import ./rulebook {
  announced, holders_with, is_drink_from, is_glass_after, is_start_of, missed_by, outcome,
  position_after,
}

part shift_stages

pub const return_ticks = 5
pub const rinse_ticks = 2

// `wait` is a tick that goes by while the player does nothing.
pub type Move = key(Flavor) | space | carriage_return | rinse(Holder) | wait

// Something that a move led to, for the page to show.
pub type News =
  | poured(Flavor, Landing)
  | sloshed(Holder, List<Flavor>)
  | rinsed(Holder)
  | served(Drink)
  | walked_out(Customer)

// Nobody is ever handed a drink that isn't what they ordered.
pub type Drink { pub readonly customer: Customer, pub readonly glass: Glass }
  claim @customer.order.accepts(@glass.layers)

// A ticket that's closed stays on its holder until the carriage is back at the start.
pub type Status = open | served(Glass) | walked_out
pub data Ticket { customer: Customer, status: Status = :open }

pub type Shift {
  pub readonly carriage: Carriage,
  pub readonly clock: Int,
  pub readonly customer_count: Size,
  pub readonly expected: List<Customer>,
  pub readonly queue: List<Customer>,
  pub readonly tickets: List<Ticket?>,
  pub readonly drinks: List<Drink>,
  pub readonly walkouts: Int,
  pub readonly walkout_limit: Int?,
}
  claim @tickets.size == holder_count and @walkouts >= 0
  // There's a glass for each open ticket, and no other.
  claim every holder: Holder {
    is_open(@tickets[holder]) == (@carriage.glasses[holder] is not none)
  }
  // Syrup is only handed out in drinks.
  claim @carriage.handed_out == @drinks.sum(drink => drink.glass.layers.size)
  // No customer is lost or counted twice.
  claim @customer_count
    == @expected.size + @queue.size + @tickets.count(is_open) + @drinks.size + @walkouts

fn is_open(ticket: Ticket?) -> Bool { ticket?.status is some(:open) }

// `customers` are in the order that they arrive. The day ends early if `walkout_limit` of them
// leave.
pub fn Shift.new(take customers: List<Customer>, walkout_limit: Int? = none) -> Shift {
  claim result.customer_count == customers.size and result.walkout_limit == walkout_limit
  claim result.clock == 0 and result.carriage.position == 0 and result.carriage.poured == 0
  claim result.drinks.is_empty() and result.walkouts == 0
  claim result.has_open_ticket() or result.is_over()

  var shift = Shift {
    carriage: Carriage(),
    clock: 0,
    customer_count: customers.size,
    expected: customers,
    queue: [],
    tickets: [none, none, none, none],
    drinks: [],
    walkouts: 0,
    walkout_limit,
  }

  shift.admit_arrivals()
  shift.fill_holders()
  shift
}

pub fn Shift.has_open_ticket(self) -> Bool { @tickets.any(is_open) }

pub fn Shift.is_over(self) -> Bool {
  // The shop stays open for as long as anyone is left to serve, unless too many have walked out.
  claim result
    == ((@expected.is_empty() and @is_empty())
      or (@walkout_limit is some(limit) and @walkouts >= limit))

  @drinks.size + @walkouts == @customer_count
    or (@walkout_limit is some(limit) and @walkouts >= limit)
}

// At the margin the carriage has nowhere to go but back.
pub fn Shift.allows(self, move: Move) -> Bool {
  // While the shop is open, the carriage can always go one way or the other, and any glass with
  // something in it can be rinsed.
  claim if not @is_over() {
    match move {
      :key(_) | :space => result == (@carriage.position < 10)
      :carriage_return => result == (@carriage.position > 0)
      :rinse(holder) => result == ((@carriage.glasses[holder]?.layers.size else 0) > 0)
      :wait => result
    }
  } else {
    not result
  }

  if @is_over() { return false }
  match move {
    :key(_) | :space => not @carriage.is_at_margin()
    :carriage_return => @carriage.position > 0
    :rinse(holder) => @carriage.glasses[holder] is some(glass) and not glass.layers.is_empty()
    :wait => true
  }
}

pub table ticks_for(move: Move) -> Int {
  :carriage_return => return_ticks
  :rinse(_)        => rinse_ticks
  else             => 1
}

// Makes a move, if it's allowed.
pub fn Shift.play(edit self, move: Move) -> List<News> {
  spec is_allowed = (old self).allows(move)
  claim if not is_allowed { identical(self, old self) }
  claim if is_allowed { @clock == old @clock + ticks_for(move) }

  // Every flavor key pours one measure and advances one place, and nothing else pours.
  claim if move is :key(_) and not (old self).is_over() and not old @carriage.is_at_margin() {
    @carriage.poured == old @carriage.poured + 1
      and @carriage.position == old @carriage.position + 1
  } else {
    @carriage.poured == old @carriage.poured
  }

  claim if is_allowed { @carriage.position == position_after(old self, move) }

  // Whoever is still waiting keeps their holder and their glass, with just what the move did to it.
  // Any other holder is left with no glass, or with a clean one.
  claim if is_allowed {
    every holder: Holder {
      if outcome(old self, move, holder) == :still_waiting {
        identical(@tickets[holder], old @tickets[holder])
          and @carriage.glasses[holder] is some(glass)
          and is_glass_after(old self, move, holder, glass)
      } else {
        @has_no_used_glass(holder)
      }
    }
  }

  // What's spilled stays in the tray, and a key with no glass beneath its spout pours there.
  claim if is_allowed {
    is_start_of(old @carriage.tray + missed_by(old self, move), @carriage.tray)
  }

  // Whoever is out of patience walks out, and nobody else does.
  claim if is_allowed {
    @walkouts
      == old @walkouts
        + holders_with(old self, move, :walked_out).size
        + (old @queue).count(customer => customer.arrives + customer.patience <= @clock)
  }

  claim @customer_count == old @customer_count and @walkout_limit == old @walkout_limit

  // The player is never left at the start of a line with no glass to fill.
  claim if is_allowed and @carriage.position == 0 { @has_open_ticket() or @is_over() }

  // Earlier drinks stay as they were, and the page hears of each new one.
  spec served = announced(result)
  claim @drinks == old @drinks + served

  // Each glass that the move made right is served, once, to the customer whose holder it stood in.
  // No other drink is served.
  spec finished = holders_with(old self, move, :served)
  claim if is_allowed {
    served.size == finished.size
      and every i in 0..served.size { is_drink_from(old self, move, finished[i], served[i]) }
  }

  // A glass that has been filled correctly is never left standing.
  claim if is_allowed { @has_no_right_drink() }

  if not @allows(move) { return [] }
  var news = @work_machine(move)

  // The rulebook and the stages agree on which drinks are right.
  prove every holder: Holder {
    @is_right(holder) == (outcome(old self, move, holder) == :served)
  }

  prove range_list(0, holder_count).filter(holder => @is_right(holder))
    == holders_with(old self, move, :served)

  @serve_right_drinks(edit news)
  @clock += ticks_for(move)

  // They also agree on who's out of patience.
  prove every holder: Holder {
    @is_late(holder) == (outcome(old self, move, holder) == :walked_out)
  }

  prove range_list(0, holder_count).count(holder => @is_late(holder))
    == holders_with(old self, move, :walked_out).size

  @close_late_tickets(edit news)
  @thin_queue(edit news)
  @admit_arrivals()
  @fill_holders()
  news
}

spec fn Shift.has_no_used_glass(self, holder: Holder) -> Bool {
  if @carriage.glasses[holder] is some(glass) {
    @carriage.position == 0 and glass.layers.is_empty() and glass.word.is_empty()
  } else {
    true
  }
}

// A clean glass doesn't count, since it's loaded after the drinks are served. It could only be
// right for an order of no layers, which no level has, but which Order doesn't rule out.
spec fn Shift.has_no_right_drink(self) -> Bool {
  every holder: Holder {
    if @is_right(holder) { @carriage.glasses[holder]?.layers.size == 0 }
  }
}

fn Shift.work_machine(edit self, move: Move) -> List<News> {
  proved require @allows(move)
  claim identical(self, Shift { ..old self, carriage: @carriage })
  claim announced(result).is_empty()
  claim is_start_of(old @carriage.tray + missed_by(old self, move), @carriage.tray)
  claim @carriage.position == position_after(old self, move)
  claim @carriage.poured == old @carriage.poured + Int(move is :key(_))
  claim every holder: Holder {
    if @carriage.glasses[holder] is some(glass) { is_glass_after(old self, move, holder, glass) }
  }

  var news = List<News>()
  match move {
    :key(flavor) => news.push(:poured(flavor, @carriage.press(flavor)))
    :space => @carriage.advance()
    :carriage_return => for holder, lost in @carriage.go_back() {
      if not lost.is_empty() { news.push(:sloshed(holder, lost)) }
    }
    :rinse(holder) => {
      @carriage.load(holder)
      news.push(:rinsed(holder))
    }
    :wait => {}
  }

  news
}

fn Shift.serve_right_drinks(edit self, edit news: List<News>) {
  proved require announced(news).is_empty()
  claim @has_served(old self, holder_count, announced(news))

  for holder in 0..holder_count {
    invariant @has_served(old self, holder, announced(news))

    @serve_if_right(holder, edit news)
  }
}

fn Shift.serve_if_right(edit self, holder: Holder, edit news: List<News>) {
  glass = @carriage.glasses[holder] else return
  if edit @tickets[holder] is some(ticket) and ticket.customer.order.accepts(glass.layers) {
    drink = Drink { customer: ticket.customer, glass }
    ticket.status = :served(glass)
    @carriage.hand_out(holder)
    @drinks.push(drink)
    news.push(:served(drink))
  }
}

fn Shift.close_late_tickets(edit self, edit news: List<News>) {
  claim @has_closed(old self, holder_count) and announced(news) == announced(old news)

  for holder in 0..holder_count {
    invariant @has_closed(old self, holder) and announced(news) == announced(old news)

    @close_if_late(holder, edit news)
  }
}

fn Shift.close_if_late(edit self, holder: Holder, edit news: List<News>) {
  if not is_open(@tickets[holder]) { return }
  if edit @tickets[holder] is some(ticket) and ticket.customer.ticks_left(@clock) <= 0 {
    ticket.status = :walked_out
    news.push(:walked_out(ticket.customer))
    @carriage.discard(holder)
    @walkouts += 1
  }
}

fn Shift.thin_queue(edit self, edit news: List<News>) {
  claim identical(self, Shift { ..old self, queue: @queue, walkouts: @walkouts })
  claim @walkouts
    == old @walkouts
      + (old @queue).count(customer => customer.arrives + customer.patience <= @clock)
  claim announced(news) == announced(old news)

  clock = @clock
  leaving = @queue.filter(customer => customer.ticks_left(clock) <= 0)
  @queue.retain(customer => customer.ticks_left(clock) > 0)
  @walkouts += leaving.size
  news.append(leaving.map(customer => News.walked_out(customer)))
}

// The player is never left with nothing to do, since the next customer comes early to an empty
// shop.
fn Shift.admit_arrivals(edit self) {
  claim identical(self, Shift { ..old self, queue: @queue, expected: @expected })
  claim @expected.is_empty() or not @is_empty()

  while @expected.first() is some(next) and (next.arrives <= @clock or @is_empty()) {
    var customer = @expected.remove(0)
    customer.arrives = min(customer.arrives, @clock)
    @queue.push(customer)
  }
}

fn Shift.is_empty(self) -> Bool { @queue.is_empty() and not @has_open_ticket() }

// Glasses are only loaded while the carriage is at the start, so each one meets every spout.
fn Shift.fill_holders(edit self) {
  claim if (old self).has_no_right_drink() { @has_no_right_drink() }
  claim @has_only_loaded(old self)
  claim if @carriage.position == 0 and not (old self).is_empty() { @has_open_ticket() }
  claim if (old self).is_empty() { @is_empty() }

  if @carriage.position > 0 { return }
  for holder in 0..holder_count {
    invariant @has_only_loaded(old self)
    invariant if holder == 0 {
      identical(self, old self)
    } else {
      @has_open_ticket() == not (old self).is_empty()
    }

    invariant if (old self).is_empty() { @is_empty() }

    @fill(holder)
  }
}

fn Shift.fill(edit self, holder: Holder) {
  if is_open(@tickets[holder]) { return }
  if @queue.is_empty() {
    @tickets[holder] = none
  } else {
    @tickets[holder] = Ticket { customer: @queue.remove(0) }
    @carriage.load(holder)
  }
}
