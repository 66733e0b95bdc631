part of shift

// What each stage of Shift.play does, from which its claims are proved. `before` is the shift as
// the stage found it.

// Whether the holder's glass matches its ticket.
spec fn Shift.is_right(self, holder: Holder) -> Bool {
  @carriage.glasses[holder] is some(glass)
    and @tickets[holder] is some(ticket)
    and ticket.customer.order.accepts(glass.layers)
}

spec fn Shift.is_late(self, holder: Holder) -> Bool {
  @tickets[holder] is some(ticket)
    and ticket.status is :open
    and @clock >= ticket.customer.arrives + ticket.customer.patience
}

// Whether the holder has the same glass and ticket as before.
spec fn Shift.has_kept(self, before: Shift, holder: Holder) -> Bool {
  identical(@carriage.glasses[holder], before.carriage.glasses[holder])
    and identical(@tickets[holder], before.tickets[holder])
}

// Whether no time has passed, the machine hasn't moved or poured, and it's still the same day.
spec fn Shift.has_stood_still(self, before: Shift) -> Bool {
  @clock == before.clock
    and @carriage.position == before.carriage.position
    and @carriage.poured == before.carriage.poured
    and is_start_of(before.carriage.tray, @carriage.tray)
    and @customer_count == before.customer_count
    and @walkout_limit == before.walkout_limit
    and identical(@expected, before.expected)
}

type Count = Int where 0 <= it <= holder_count

// Whether the right drinks in the first `count` holders have been served, as `served`.
spec fn Shift.has_served(self, before: Shift, count: Count, served: [Drink]) -> Bool {
  right = range_list(0, count).filter(holder => before.is_right(holder))
  are_their_drinks = served.size == right.size
    and every i, drink in served { before.is_in_holder(right[i], drink) }
  are_just_those_gone = every holder: Holder {
    @has_cleared_if(holder < count and before.is_right(holder), before, holder)
  }

  @has_stood_still(before)
    and identical(@queue, before.queue)
    and @walkouts == before.walkouts
    and @drinks == before.drinks + served
    and are_their_drinks
    and are_just_those_gone
}

spec fn Shift.has_cleared_if(self, is_cleared: Bool, before: Shift, holder: Holder) -> Bool {
  if is_cleared { @carriage.glasses[holder] is none } else { @has_kept(before, holder) }
}

spec fn Shift.is_in_holder(self, holder: Holder, drink: Drink) -> Bool {
  @carriage.glasses[holder] == drink.glass and @tickets[holder]?.customer == drink.customer
}

// Whether the late tickets in the first `count` holders have been closed.
spec fn Shift.has_closed(self, before: Shift, count: Count) -> Bool {
  are_just_those_gone = every holder: Holder {
    @has_cleared_if(holder < count and before.is_late(holder), before, holder)
  }

  @has_stood_still(before)
    and identical(@queue, before.queue)
    and @walkouts == before.walkouts + range_list(0, count).count(holder => before.is_late(holder))
    and @drinks == before.drinks
    and are_just_those_gone
}

spec fn Shift.has_only_loaded(self, before: Shift) -> Bool {
  are_new_glasses_clean = every holder: Holder {
    if is_open(before.tickets[holder]) {
      @has_kept(before, holder)
    } else {
      @has_no_used_glass(holder)
    }
  }

  @has_stood_still(before)
    and @walkouts == before.walkouts
    and @drinks == before.drinks
    and are_new_glasses_clean
}
