// The terms that the desk's claims are written in. None of this runs.
part of desk

// Whether the ledger has every booking that may have space.
spec fn records_all_space(ledger: Ledger, airlines: Airlines) -> Bool {
  every tag: Text {
    if airlines.held.get(tag) is some(booking) { booking.bag.tag == tag and ledger.has(booking) }
  }
}

// Whether this long is left before the route begins, by a clock that was read after the latest wait
// for an airline.
spec fn is_in_time(route: Route, margin: Duration) -> Bool {
  (last time_until(flight) returned left and flight == route.legs[0] and left >= margin)
    and (after Airlines.scans returned _ { time_until called })
    and Airlines.secure never called
    and Airlines.release never called
}

// A tag that's printed again has the current times, and a new one has those that were just claimed.
spec fn Desk.may_show(self, booking: Booking, route: Route) -> Bool {
  route == if booking.stage == :tagged { booking.route.retimed(@flights) } else { booking.route }
}

// Whether a bag may be given a new route.
spec fn Desk.is_waiting(self, bag: Bag) -> Bool {
  @airlines.saw_still_here(bag, @airport) and not @ledger.bookings.has(bag.tag)
}

// Whether a new booking has all of its space, but no tag yet.
spec fn Desk.is_ready(self, booking: Booking) -> Bool {
  @ledger.bookings.get(booking.bag.tag) == booking
    and booking.stage == :tentative
    and @airlines.have_confirmed(booking.bag, booking.route)
}

// Whether the bag has no booking that a tag stands for, and none but this one.
spec fn Desk.may_release(self, booking: Booking) -> Bool {
  if @ledger.bookings.get(booking.bag.tag) is some(saved) {
    saved.is_same_as(booking) and saved.stage == :tentative
  } else {
    true
  }
}

spec fn Desk.may_void(self, bag: Bag) -> Bool {
  @ledger.bookings.get(bag.tag) is some(booking)
    and @airlines.saw_still_here(bag, @airport)
    and (booking.route.legs[0].from == @airport or @airlines.saw_at(bag, @airport))
}

spec fn Desk.are_waiting(self, bags: [Bag]) -> Bool {
  cart.are_distinct(bags) and every bag in bags { @is_waiting(bag) }
}

// Whether all that's known of every other bag is as it was.
spec fn Desk.only_changed_for(self, bags: [Bag], earlier: Desk) -> Bool {
  every tag: Text { cart.has_tag(bags, tag) or @is_unchanged(tag, earlier) }
}

// Whether all that's known of this bag is as it was.
spec fn Desk.is_unchanged(self, tag: Text, earlier: Desk) -> Bool {
  @airlines.last_reading.get(tag) == earlier.airlines.last_reading.get(tag)
    and @airlines.held.get(tag) == earlier.airlines.held.get(tag)
    and @airlines.confirmed.get(tag) == earlier.airlines.confirmed.get(tag)
    and @ledger.bookings.get(tag) == earlier.ledger.bookings.get(tag)
}
