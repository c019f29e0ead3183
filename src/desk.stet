// Works through a cart: this is where scans, routes, the airlines and the ledger come together.
part desk/cancel, desk/check, desk/output, desk/releasing, desk/scanning, desk/terms

import io
import ./airlines { Airlines, Answer, Trouble }
import ./cart { Bag }
import ./codes { Airport, TagNumber }
import ./ledger { Booking, Ledger }
import ./plans
import ./progress
import ./report { Break, CancelResult, Outcome, VoidReason }
import ./routes { Route, Trip }
import ./scans { Scan }
import ./space { Space }
import ./stalls { Stalls }
import ./timetable { Flight }

pub type Transfer = Duration where it >= 0s, "can't be negative"

pub type Job = cart(List<Bag>) | check | cancel(TagNumber)

pub type Desk {
  airport: Airport,
  transfer: Transfer,
  flights: List<Flight>,
  airlines: Airlines,
  ledger: Ledger,
  space: Space = Space.new(),
  scan_stalls: Stalls = Stalls.new(),  // of either airline, since a bag needs the scans of both
  pub readonly exit_code: u8 = 0,
}
  claim records_all_space(@ledger, @airlines)

pub fn Desk.new(
  take airport: Airport,
  transfer: Transfer,
  take flights: List<Flight>,
  take airlines: Airlines,
  take ledger: Ledger,
) -> Desk {
  airlines.resume(ledger.bookings)
  Desk { airport, transfer, flights, airlines, ledger }
}

// An airline's trouble only holds up the bag that it's about. This fails if the ledger or the
// output can't be written, and the next run then carries on from the ledger.
pub fn Desk.reroute(edit self, job: Job) {
  proved require if job is :cart(bags) { cart.are_distinct(bags) }

  // Any booking that an earlier run saved may have space, but has to be confirmed again.
  proved require every tag: Text {
    @airlines.held.get(tag) == @ledger.bookings.get(tag) and not @airlines.confirmed.has(tag)
  }

  // Each of these calls is only made by the function that has the rules for it.
  claim never uses Airlines.secure except [Desk.secure, Desk.retest]
  claim never uses Desk.attempt except [Desk.place]
  claim never uses Ledger.remove except [Desk.back_out]
  claim never uses Ledger.postpone except [Desk.back_out]
  claim never uses Stdout except [Desk.tell, Desk.print_tag, Desk.approve, Desk.finish_cancel]
  claim never uses Desk.print_tag except [Desk.issue]
  claim never uses Desk.approve except [Desk.check_tag]
  claim never uses Desk.finish_cancel except [Desk.cancel]
  claim never uses Desk.retest except [Desk.needs_route, Desk.check_tag]
  claim never uses Desk.withdraw except [Desk.needs_route, Desk.check_tag, Desk.cancel]

  // So each kind of run keeps to its own rules for asking about a tag, and for voiding one.
  claim if job is not :cart(_) { Desk.needs_route never called }
  claim if job is not :check { Desk.check_tag never called }
  claim if job is not :cancel(_) { Desk.cancel never called }

  // A cancel never claims space, and leaves every other bag's standing tag alone.
  claim if job is :cancel(_) { Airlines.secure never called }
  claim if job is :cancel(tag) {
    every other: Text {
      if other != tag and (old @ledger).bookings.get(other)?.stage == :tagged {
        @is_unchanged(other, old self)
      }
    }
  }

  // A tag keeps its space until the handlers are told that it's void: only `back_out` releases
  // space, it only takes bookings that are tentative, and only `withdraw` makes a tagged one so.
  claim never uses Airlines.release except [Desk.back_out]
  claim never uses Ledger.set_stage except [Desk.issue, Desk.withdraw]

  // No call gets past the airlines' record, and the record isn't started again.
  claim never uses network except [Airlines.scans, Airlines.secure, Airlines.release]
  claim never uses Airlines.claim_leg except [Airlines.secure]
  claim never uses Airlines.release_leg except [Airlines.release]
  claim never uses Airlines.from_settings
  claim never uses Airlines.resume

  released = @back_out(@ledger.leftovers())

  waiting = match job {
    :cart(bags) => @go_through(bags)
    :check => @check_tags()
    :cancel(tag) => return @cancel(tag, released)
  }

  // Otherwise the same old stalls could hold a bag in every run, each time for a newly refused
  // route.
  @airlines.give_releases_another_chance()

  parties = cart.parties(waiting)
  for at, party in parties {
    invariant every i in at..parties.size { @are_waiting(parties[i]) }

    @place(party)
  }
}

// Returns the bags that need a new route.
fn Desk.go_through(edit self, bags: [Bag]) -> List<Bag> {
  proved require cart.are_distinct(bags)
  claim if succeeds { @are_waiting(result) }

  var waiting = List<Bag>()
  for at, bag in bags {
    invariant @are_waiting(waiting), every each in waiting { bags[..at].has(each) }

    if @needs_route(bag) { waiting.push(bag) }
  }

  waiting
}

// If it returns false, the handlers have been told why.
fn Desk.needs_route(edit self, bag: Bag) -> Bool {
  claim if succeeds and result { @is_waiting(bag) }
  claim @only_changed_for([bag], old self)

  // A bag's claims aren't asked about if it's loaded, or at another airport.
  claim before Desk.retest(desk, booking, _, _) {
    desk.airlines.saw_still_here(booking.bag, desk.airport)
  }

  earlier = @ledger.bookings.get(bag.tag) else return @is_still_here(bag)

  // A booking that's still tentative couldn't be released, so its bag is already on hold.
  if earlier.stage == :tentative or not @is_still_here(bag) { return false }

  route = earlier.route.retimed(@flights)
  if @outdated(earlier, route, bag) is some(reason) { return @withdraw(earlier, reason) }

  match @retest(earlier, route, 0) {
    :sound => if @issue(earlier, route) is :too_late {
      return @withdraw(earlier, :missed(route.first()))
    }
    :broken(problem) => return @withdraw(earlier, :broken(problem))
    :unknown(trouble) => @tell(bag, :on_hold(trouble))
  }

  false
}

type Condition = sound | broken(Break) | unknown(Trouble)

// Takes a tag's legs in order, and stops at the first problem. `route` has the current times, and
// its first `departed` legs have left, so they aren't asked about.
fn Desk.retest(edit self, booking: Booking, route: Route, departed: Size) -> Condition {
  // Only the claims of a tag that stands are asked about, so no new space is taken.
  proved require @ledger.bookings.get(booking.bag.tag) == booking, booking.stage == :tagged
  proved require @may_show(booking, route), departed <= route.legs.size
  claim if result is :sound {
    route.still_connects(booking.route, @transfer)
      and @airlines.have_confirmed_from(booking.bag, booking.route, departed)
  }

  claim @only_changed_for([booking.bag], old self)

  lost = route.first_lost_connection(booking.route, @transfer)
  end = lost else route.legs.size
  start = min(departed, end)
  if @space.trouble_on(route.legs[start..end]) is some(trouble) { return :unknown(trouble) }

  match @airlines.secure(booking, start, end) {
    :confirmed =>
      :broken(Break { leg: route.legs[lost else return :sound], cause: :no_time_to_connect })
    :refused(flight) => :broken(Break { leg: flight, cause: :dropped })
    :unknown(flight, trouble) => {
      // A quick failure costs the other tags on that flight nothing, so they get their own try.
      if trouble.is_stall {
        @space.note_trouble(timetable.current(flight, @flights), trouble)
      }

      :unknown(trouble)
    }
  }
}

// A tag stands until its first flight leaves, even with less than the transfer time to go, since
// the bag may well be on its way there. `route` has the current times.
fn Desk.outdated(self, booking: Booking, route: Route, bag: Bag) -> VoidReason? {
  claim if result is none { booking.bag == bag and route.legs[0].from == @airport }

  first = route.first()
  if booking.bag != bag or first.from != @airport { return :changed }
  if time_until(first) <= 0s { :missed(first) } else { none }
}

fn time_until(flight: Flight) -> Duration {
  claim last Clock.now() returned now and result == flight.departs - now

  flight.departs - Clock.now()
}

// ## Booking

// Books as many of the party as possible on one route, and then does the same for the rest. Each
// attempt that fails rules out a flight for a group of that size, and each probe rules one out or
// needn't be made again, so this comes to an end.
fn Desk.place(edit self, party: [Bag]) {
  proved require party.size > 0, every bag in party { bag.destination == party[0].destination }
  proved require @are_waiting(party)
  claim @only_changed_for(party, old self)

  // Only a route that's planned from the whole timetable is booked, so it's within the 6 hours.
  claim before plans.next(trip, flights, _, _, _) {
    flights == old @flights and trip.transfer == old @transfer
  }

  claim before Desk.attempt(_, _, route) {
    last plans.next returned some(plan) and plan.route == route
  }

  if party[0].destination == @airport { return @tell_each(party, :no_route) }
  if @scan_stalls.outage() is some(trouble) { return @tell_each(party, :on_hold(trouble)) }

  var waiting = copy party
  while not waiting.is_empty() {
    invariant every bag in waiting { party.has(bag) }
    invariant @are_waiting(waiting), @only_changed_for(party, old self)

    first = waiting[0]
    plan = plans.next(@trip(first), @flights, @space, @party_routes(first), waiting.size)
      else return @tell_each(waiting, @dead_end(first))
    if plan.bags is some(size) {
      waiting = @attempt(waiting[..size], plan.route) + waiting[size..]
    } else {
      waiting = @probe(first, plan.route) + waiting[1..]
    }
  }
}

// Returns the routes that other bags of this bag's party have tags for, at their current times.
fn Desk.party_routes(self, bag: Bag) -> List<Route> {
  var found = List<Route>()
  for _, booking in @ledger.bookings {
    if booking.stage == :tagged
        and booking.bag.party == bag.party
        and booking.bag.destination == bag.destination {
      found.push_unique(booking.route)
    }
  }

  found.map(route => route.retimed(@flights))
}

fn Desk.trip(self, bag: Bag) -> Trip {
  Trip { from: @airport, to: bag.destination, now: Clock.now(), transfer: @transfer }
}

// There's no route to try, but there may be one on a flight that's only being avoided for this run.
fn Desk.dead_end(self, bag: Bag) -> Outcome {
  claim result is :no_route | :on_hold(_)

  route = routes.earliest(@trip(bag), @flights.filter(flight => @space.may_fit(flight, 1)))
    else return :no_route
  :on_hold(@space.trouble_on(route.legs) else return :no_route)
}

// Books the route for all of these bags or for none, and returns those that still need one.
fn Desk.attempt(edit self, bags: [Bag], route: Route) -> List<Bag> {
  // A new route is made of the timetable's flights, with the time to transfer between them.
  proved require route.connects(@flights, @transfer)
  proved require every bag in bags { route.goes(@airport, bag.destination) }
  proved require @are_waiting(bags)
  claim if succeeds {
    @are_waiting(result) and every bag in result { bags.has(bag) }
  }

  claim @only_changed_for(bags, old self)

  var bookings = List<Booking>()
  for at, bag in bags {
    invariant bookings.size == at, @only_changed_for(bags, old self)
    invariant every booking in bookings { @is_ready(booking) }
    invariant every i in at..bags.size { @is_waiting(bags[i]) }
    invariant every i, booking in bookings { booking.bag == bags[i] and booking.route == route }

    booking = @ledger.begin(bag, route)
    bookings.push(booking)
    if not @ask_for_room(booking, at) { return @back_out(bookings) + bags[at + 1..] }
  }

  for at, booking in bookings {
    invariant every i in at..bookings.size { @is_ready(bookings[i]) }
    invariant every i in at..bags.size { @airlines.saw_still_here(bags[i], @airport) }

    match @issue(booking, route) {
      :printed => for leg in route.legs { @space.note_booked(leg) }
      :withheld => _ = @back_out([booking])
      :too_late => return @back_out(bookings[at..])
    }
  }

  []
}

// Finds out whether a route has room for a bag, which the airlines only say in answer to a claim.
// Returns the bag, unless it's on hold because that claim couldn't be released.
fn Desk.probe(edit self, bag: Bag, route: Route) -> List<Bag> {
  proved require route.goes(@airport, bag.destination), @is_waiting(bag)
  claim if succeeds {
    @are_waiting(result) and every freed in result { freed == bag }
  }

  claim @only_changed_for([bag], old self)

  booking = @ledger.begin(bag, route)
  _ = @ask_for_room(booking, 0)
  @back_out([booking])
}

// Claims a new route that has just accepted this many other bags, and notes what that shows of its
// flights. Returns whether every leg is confirmed.
fn Desk.ask_for_room(edit self, booking: Booking, accepted: Size) -> Bool {
  proved require @airlines.saw_still_here(booking.bag, @airport), @ledger.has(booking)

  answer = @secure(booking)
  match answer {
    :confirmed => @space.note_confirmed(booking.route)
    :refused(flight) => @space.note_refusal(flight, accepted)
    :unknown(flight, trouble) => @space.note_trouble(flight, trouble)
  }

  answer is :confirmed
}

fn Desk.secure(edit self, booking: Booking) -> Answer {
  // Nothing is claimed for a bag unless its latest scans came, and don't show that it has left.
  proved require @airlines.saw_still_here(booking.bag, @airport)

  // Space is only claimed for a booking that's been saved, by this run or an earlier one.
  proved require @ledger.has(booking)

  @airlines.secure(booking, 0, booking.route.legs.size)
}

type Issued =
  | printed
  | withheld  // because of the bag's scans, which the handlers have been told about
  | too_late  // the bag is still here, and the handlers have been told nothing

// Prints the tag for a booking whose legs are all confirmed, unless the bag has left in the
// meantime, or slow answers have used up its time. `route` has the times to print.
fn Desk.issue(edit self, booking: Booking, route: Route) -> Issued {
  proved require @may_show(booking, route), route.still_connects(booking.route, @transfer)
  proved require booking.route.goes(@airport, booking.bag.destination)
  proved require @ledger.bookings.get(booking.bag.tag) == booking
  proved require @airlines.have_confirmed(booking.bag, booking.route)
  claim if succeeds and result is not :printed { identical(@ledger.bookings, old @ledger.bookings) }
  claim if succeeds and result is :too_late { @airlines.saw_still_here(booking.bag, @airport) }
  claim @only_changed_for([booking.bag], old self)
  claim before Ledger.set_stage(_, _, stage) { stage == :tagged }

  // The scans are fetched again, now that the legs are confirmed.
  claim before Desk.print_tag(_, tagged, _) { last Airlines.scans(_, tagged.bag.tag) returned _ }

  // The tag's first flight hasn't left, and a new tag leaves the time to get its bag there.
  claim before Desk.print_tag(_, _, shown) {
    is_in_time(shown, if booking.stage == :tagged { 0s } else { old @transfer })
  }

  if not @is_still_here(booking.bag) { return :withheld }

  // A bag that has its tag already may be on its way to the flight.
  needed = if booking.stage == :tagged { 0s } else { @transfer }
  if time_until(route.first()) < needed { return :too_late }

  @ledger.set_stage(booking, :tagged)
  @print_tag(booking, route)
  :printed
}
