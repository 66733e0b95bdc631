part of shift

// What each stage of Shift.play does, from which its claims are proved. `before` is the shift as
// the stage found it.

spec fn Shift.is_right(self, holder: Holder) -> Bool {
  @carriage.glasses[holder] is some(glass)
    and @tickets[holder] is some(ticket)
    and ticket.customer.order.accepts(glass.layers)
}

spec fn Shift.is_late(self, holder: Holder) -> Bool {
  @tickets[holder] is some(ticket)
    and ticket.status is :open
    and @clock >= ticket.customer.arrives + ticket.customer.patience
}

// Whether the holder has the same glass and ticket as before.
spec fn Shift.has_kept(self, before: Shift, holder: Holder) -> Bool {
  identical(@carriage.glasses[holder], before.carriage.glasses[holder])
    and identical(@tickets[holder], before.tickets[holder])
}

// Whether no time has passed, and the machine hasn't moved or poured.
spec fn Shift.has_stood_still(self, before: Shift) -> Bool {
  @clock == before.clock
    and @carriage.position == before.carriage.position
    and @carriage.poured == before.carriage.poured
}

// Whether the right drinks in the first `count` holders have been served, as `served`.
spec fn Shift.has_served(self, before: Shift, count: Int, served: [Drink]) -> Bool {
  right =
    range_list(0, count).filter(holder => 0 <= holder < holder_count and before.is_right(holder))
  @has_stood_still(before)
    and @drinks == before.drinks + served
    and served.size == right.size
    and (every i, drink in served { before.is_in_holder(right[i], drink) })
    and every holder: Holder {
      if holder < count and before.is_right(holder) {
        @carriage.glasses[holder] is none
      } else {
        @has_kept(before, holder)
      }
    }
}

spec fn Shift.is_in_holder(self, holder: Holder, drink: Drink) -> Bool {
  @carriage.glasses[holder] == drink.glass and @tickets[holder]?.customer == drink.customer
}

// Whether the late tickets in the first `count` holders have been closed.
spec fn Shift.has_closed(self, before: Shift, count: Int) -> Bool {
  @has_stood_still(before) and @drinks == before.drinks and every holder: Holder {
    if holder < count and before.is_late(holder) {
      @carriage.glasses[holder] is none
    } else {
      @has_kept(before, holder)
    }
  }
}

spec fn Shift.has_only_loaded(self, before: Shift) -> Bool {
  @has_stood_still(before) and @drinks == before.drinks and every holder: Holder {
    if is_open(before.tickets[holder]) {
      @has_kept(before, holder)
    } else {
      @has_no_used_glass(holder)
    }
  }
}
