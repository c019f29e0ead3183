// Takes back tags, and gives space back to the airlines.
part of desk

// Takes back a tag and releases its route. Returns whether the bag is free to take another. The
// handlers are told first, so that a crash can't leave them trusting a tag that has no space.
fn Desk.withdraw(edit self, booking: Booking, reason: VoidReason) -> Bool {
  proved require @ledger.bookings.get(booking.bag.tag) == booking, @may_void(booking.bag)
  claim if succeeds and result { not @ledger.bookings.has(booking.bag.tag) }
  claim @only_changed_for([booking.bag], old self), records_all_space(@ledger, @airlines)
  claim before Ledger.set_stage(_, changed, stage) {
    stage == :tentative
      and last Desk.tell(_, changed.bag, outcome) returned _
      and outcome is :void(_)
  }

  @tell(booking.bag, :void(reason))
  @ledger.set_stage(booking, :tentative)
  not @back_out([booking]).is_empty()
}

// Releases tentative bookings, and returns the bags that are now free to take another route. The
// others are put on hold, and stay in the ledger for the next run to release.
fn Desk.back_out(edit self, bookings: [Booking]) -> List<Bag> {
  spec bags = bookings.map(booking => booking.bag)
  proved require every booking in bookings { @may_release(booking) }
  claim @only_changed_for(bags, old self)
  claim if succeeds {
    every bag in result { bags.has(bag) and not @ledger.bookings.has(bag.tag) }
  }

  claim if succeeds and cart.are_distinct(bags) { cart.are_distinct(result) }

  // A booking is kept until all of its space is released.
  claim before Ledger.remove(_, booking) { Airlines.release(_, booking) returned _ }

  // It keeps its place in the queue for as long as any of its legs is skipped.
  claim before Ledger.postpone(_, tag) {
    any Airlines.release(_, booking) failed e { booking.bag.tag == tag and e.has_tried_every_leg }
  }

  var freed = List<Bag>()
  for at, booking in bookings {
    invariant every bag in freed { bags[..at].has(bag) and not @ledger.bookings.has(bag.tag) }
    invariant @only_changed_for(bags, old self), every each in bookings { @may_release(each) }
    invariant if cart.are_distinct(bags) { cart.are_distinct(freed) }

    @airlines.release(booking) catch e {
      if e.has_tried_every_leg { @ledger.postpone(booking.bag.tag) }
      @tell(booking.bag, :on_hold(e.trouble))
      continue
    }

    @ledger.remove(booking)
    freed.push(booking.bag)
  }

  freed
}
