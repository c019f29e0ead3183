// Follows the tagged bags after they leave the cart.
part of desk

// Goes through the standing tags that start here, and returns the bags that need a new route.
fn Desk.check_tags(edit self) -> List<Bag> {
  claim if succeeds { @are_waiting(result) }

  bookings = @ledger.tags_from(@airport)
  var freed = List<Bag>()
  for at, booking in bookings {
    invariant every i in at..bookings.size {
      @ledger.bookings.get(bookings[i].bag.tag) == bookings[i]
    }

    invariant cart.are_distinct(freed), every bag in freed { not @ledger.bookings.has(bag.tag) }

    if @check_tag(booking) { freed.push(booking.bag) }
  }

  // These are now a cart, so it begins with their scans as any cart does.
  var waiting = List<Bag>()
  for at, bag in freed {
    invariant @are_waiting(waiting), every each in waiting { freed[..at].has(each) }

    if @verify_here_or_tell(bag, :reroute) { waiting.push(bag) }
  }

  waiting
}

// Returns whether the tag was voided and its route released, so that the bag needs another.
fn Desk.check_tag(edit self, booking: Booking) -> Bool {
  proved require @ledger.bookings.get(booking.bag.tag) == booking, booking.stage == :tagged
  proved require booking.route.legs[0].from == @airport
  claim if succeeds and result { not @ledger.bookings.has(booking.bag.tag) }
  claim @only_changed_for([booking.bag], old self)

  // A tag is only voided if its bag hasn't gone and its first flight hasn't left, by scans and a
  // clock that were read after the last question about its claims.
  claim before Desk.withdraw(desk, voided, _) {
    voided == booking
      and (after Desk.retest returned _ { Desk.locate called })
      and last Desk.locate returned some(seen)
      and desk.saw_waiting(booking.bag, booking.route.retimed(desk.flights), seen.now)
  }

  // The legs that OK leaves out had left by a time that has really come.
  claim before Desk.approve(_, _, _, now) {
    last Desk.locate returned some(seen) and seen.now == now
  }

  bag = booking.bag
  route = booking.route.retimed(@flights)
  var sighting = @locate(bag, route) else return false
  match @retest(booking, route, route.legs_departed(sighting.now)) {
    :sound => @approve(booking, route, sighting.now)
    :unknown(trouble) => @tell(bag, :on_hold(trouble))
    :broken(problem) => {
      // The bag may have been loaded while the airlines were being asked, or its flight have left.
      if not sighting.has_gone { sighting = @locate(bag, route) else return false }
      if not sighting.has_gone { return @withdraw(booking, :broken(problem)) }
      @tell(bag, :alert(problem))
    }
  }

  false
}

data Sighting { has_gone: Bool, now: Moment }

// Reads the bag's scans, and then the clock. Returns none if that settles what the check says of
// it, which has then been said.
fn Desk.locate(edit self, bag: Bag, route: Route) -> Sighting? {
  claim @only_changed_for([bag], old self)
  claim if succeeds and result is some(seen) {
    (seen.has_gone or @saw_waiting(bag, route, seen.now))
      and @saw_on_course(bag, route, seen.now)
      and Airlines.scans(_, bag.tag) returned _
      and (last read_clock() returned now and now == seen.now)
      and after Airlines.scans returned _ { read_clock called }
  }

  found = try @fetch_scans_or_hold(bag)
  now = read_clock()
  match progress.of(route, found, @airport, now) {
    :waiting => return Sighting { has_gone: false, now }
    :gone => return Sighting { has_gone: true, now }
    :missing => @tell(bag, :missing(route.first()))
    :stranded(how) => @tell(bag, :stranded(how))
    :arrived => {}
  }

  none
}

// Claims name this, since the HTTP client reads the clock too.
fn read_clock() -> Moment {
  claim last Clock.now() returned now and result == now

  Clock.now()
}

fn Desk.approve(self, booking: Booking, _route: Route, _now: Moment) {
  // By the current times, no connection has shrunk to less than the transfer time.
  proved require _route == booking.route.retimed(@flights),
    _route.still_connects(booking.route, @transfer)

  // This run has had every leg that's yet to leave confirmed, with no release since.
  proved require every leg in 0.._route.legs.size {
    if _route.legs[leg].departs > _now {
      @airlines.have_confirmed_from(booking.bag, booking.route, leg)
    }
  }

  // The last reading of the bag's scans doesn't show it to be off its route or left behind.
  proved require @saw_on_course(booking.bag, _route, _now)

  io.write_stdout(report.describe(booking.bag, :ok))
}

// Whether the bag hasn't gone, by the last reading of its scans, and its first flight hasn't left.
spec fn Desk.saw_waiting(self, bag: Bag, route: Route, now: Moment) -> Bool {
  @airlines.last_reading.get(bag.tag) is some(found)
    and not progress.has_gone(route, found, @airport)
    and now < route.legs[0].departs
}

// Whether the bag is waiting for its first flight, or has gone and isn't stranded.
spec fn Desk.saw_on_course(self, bag: Bag, route: Route, now: Moment) -> Bool {
  @airlines.last_reading.get(bag.tag) is some(found)
    and if progress.has_gone(route, found, @airport) {
      not progress.show_stranded(route, found, @airport, now)
    } else {
      now < route.legs[0].departs
    }
}
