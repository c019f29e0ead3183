// Follows the tagged bags after they leave the cart.
part of desk

// Goes through the standing tags that start here, and returns the bags that need a new route.
fn Desk.check_tags(edit self) -> List<Bag> {
  claim if succeeds { @are_waiting(result) }
  claim never uses Desk.withdraw except [Desk.check_tag]

  bookings = @ledger.tags_from(@airport)
  var freed = List<Bag>()
  for booking in bookings {
    if @check_tag(booking) { freed.push(booking.bag) }
  }

  // These are now a cart, so it begins with their scans as any cart does.
  var waiting = List<Bag>()
  for bag in freed {
    if @is_still_here(bag) { waiting.push(bag) }
  }

  waiting
}

// Returns whether the tag was voided and its route released, so that the bag needs another.
fn Desk.check_tag(edit self, booking: Booking) -> Bool {
  proved require @ledger.bookings.get(booking.bag.tag) == booking, booking.stage == :tagged
  proved require booking.route.legs[0].from == @airport

  bag = booking.bag
  route = booking.route.retimed(@flights)
  var sighting = @locate(bag, route) else return false
  match @retest(booking, route, route.legs_departed(sighting.now)) {
    :sound => @tell(bag, :ok)
    :unknown(trouble) => @tell(bag, :on_hold(trouble))
    :broken(problem) => {
      // The bag may have been loaded while the airlines were being asked, or its flight have left.
      if not sighting.has_gone { sighting = @locate(bag, route) else return false }
      if not sighting.has_gone { return @withdraw(booking, :broken(problem)) }
      @tell(bag, :alert(problem))
    }
  }

  false
}

data Sighting { has_gone: Bool, now: Moment }

// Reads the bag's scans, and then the clock. Returns none if that settles what the check says of
// it, which has then been said.
fn Desk.locate(edit self, bag: Bag, route: Route) -> Sighting? {
  found = @fetch_scans(bag) catch trouble {
    @tell(bag, :on_hold(trouble))
    return none
  }

  now = Clock.now()
  match progress.of(route, found, @airport, now) {
    :waiting => return Sighting { has_gone: false, now }
    :gone => return Sighting { has_gone: true, now }
    :missing => @tell(bag, :missing(route.first()))
    :arrived => {}
  }

  none
}
