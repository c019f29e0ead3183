// Works through a cart: this is where scans, routes, the airlines and the ledger come together.
import io
import ./airlines { Airlines, Trouble }
import ./cart { Bag }
import ./codes { Airport }
import ./ledger { Booking, Ledger }
import ./report { Outcome }
import ./routes { Route, Trip }
import ./scans { Scan }
import ./space { Space }
import ./timetable { Flight }

pub type Desk {
  airport: Airport,
  transfer: Duration,
  flights: List<Flight>,
  airlines: Airlines,
  ledger: Ledger,
  space: Space = Space.new(),
  pub readonly exit_code: u8 = 0,
}

pub fn Desk.new(
  take airport: Airport,
  transfer: Duration,
  take flights: List<Flight>,
  take airlines: Airlines,
  take ledger: Ledger,
) -> Desk {
  Desk { airport, transfer, flights, airlines, ledger }
}

// An airline's trouble only holds up the bag that it's about. This fails if the ledger or the
// output can't be written, and the next run then carries on from the ledger.
pub fn Desk.reroute(edit self, bags: [Bag]) {
  leftovers = @ledger.bookings.values().filter(booking => booking.stage == :tentative)
  _ = @back_out(leftovers)

  var waiting = List<Bag>()
  for bag in bags {
    if @needs_route(bag) { waiting.push(bag) }
  }

  for bag in waiting { @place(bag) }
}

// If it returns false, the handlers have been told why.
fn Desk.needs_route(edit self, bag: Bag) -> Bool {
  if @ledger.bookings.get(bag.tag) is some(earlier) {
    // One that's still tentative couldn't be released, and the bag is on hold.
    if earlier.stage == :tagged { _ = @issue(earlier) }
    return false
  }

  @is_still_here(bag)
}

// ## Booking

fn Desk.place(edit self, bag: Bag) {
  loop {
    open_flights = @flights.filter(flight => @space.is_worth_asking(flight, 1))
    route = routes.earliest(@trip(bag), open_flights) else return @tell(bag, @dead_end(bag))
    if @attempt(bag, route).is_empty() { return }
  }
}

fn Desk.trip(self, bag: Bag) -> Trip {
  Trip { from: @airport, to: bag.destination, now: Clock.now(), transfer: @transfer }
}

// There's no route to try, but there may be one on a flight that's only being avoided for this run.
fn Desk.dead_end(self, bag: Bag) -> Outcome {
  route = routes.earliest(@trip(bag), @flights.filter(flight => @space.may_fit(flight, 1)))
    else return :no_route
  troubles = route.legs.filter_map(leg => @space.trouble_with(leg))
  :on_hold(troubles.first() else return :no_route)
}

// Returns the bags that still need a route.
fn Desk.attempt(edit self, bag: Bag, route: Route) -> List<Bag> {
  booking = @ledger.begin(bag, route)
  match @airlines.secure(booking) {
    :confirmed => {
      if not @issue(booking) { _ = @back_out([booking]) }
      return []
    }
    :refused(flight) => @space.note_refusal(flight, 0)
    :unknown(flight, trouble) => @space.note_trouble(flight, trouble)
  }

  @back_out([booking])
}

// Prints the tag for a booking whose legs are all confirmed, unless the bag has left in the
// meantime. Returns whether it did.
fn Desk.issue(edit self, booking: Booking) -> Bool {
  if not @is_still_here(booking.bag) { return false }
  @ledger.set_stage(booking, :tagged)
  @tell(booking.bag, :tagged(booking.route))
  true
}

// Releases tentative bookings, and returns the bags that are now free to take another route. The
// others are put on hold, and stay in the ledger for the next run to release.
fn Desk.back_out(edit self, bookings: [Booking]) -> List<Bag> {
  var freed = List<Bag>()
  for booking in bookings {
    @airlines.release(booking) catch trouble {
      @tell(booking.bag, :on_hold(trouble))
      continue
    }

    @ledger.remove(booking)
    freed.push(booking.bag)
  }

  freed
}

// ## Scans and output

// If it returns false, the handlers have been told why.
fn Desk.is_still_here(edit self, bag: Bag) -> Bool {
  found = @airlines.scans(bag.tag) catch trouble {
    @tell(bag, :on_hold(trouble))
    return false
  }

  loading = scans.loading(found, @airport) else return true
  @tell(bag, :loaded(loading))
  false
}

fn Desk.tell(edit self, bag: Bag, outcome: Outcome) {
  @exit_code = max(@exit_code, outcome.exit_code())
  io.write_stdout(report.describe(bag, outcome))
}
