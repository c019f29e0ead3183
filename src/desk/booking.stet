// Books new routes and issues their tags, for a cart's bags and for those that a check has voided.
part of desk

// Books as many of the party as possible on one route, and then does the same for the rest. Each
// attempt that fails rules out a flight for a group of that size, and each probe rules one out or
// needn't be made again, so this comes to an end.
fn Desk.place(edit self, party: [Bag]) {
  proved require party.size > 0, every bag in party { bag.destination == party[0].destination }
  proved require @are_waiting(party)
  claim @only_changed_for(party, old self)

  // Only a route that's planned from the whole timetable is booked, so it's within the 6 hours.
  claim before plans.next(trip, flights, _, _, _) {
    flights == old @flights and trip.transfer == old @transfer
  }

  claim before Desk.attempt(_, _, route) {
    last plans.next returned some(plan) and plan.route == route
  }

  if party[0].destination == @airport { return @tell_each(party, :no_route) }
  if @scan_stalls.outage() is some(trouble) { return @tell_each(party, :on_hold(trouble)) }

  var waiting = copy party
  while not waiting.is_empty() {
    invariant every bag in waiting { party.has(bag) }
    invariant @are_waiting(waiting), @only_changed_for(party, old self)

    first = waiting[0]
    plan = plans.next(@trip(first), @flights, @space, @party_routes(first), waiting.size)
      else return @tell_each(waiting, @dead_end(first))
    if plan.bags is some(size) {
      waiting = @attempt(waiting[..size], plan.route) + waiting[size..]
    } else {
      waiting = @probe(first, plan.route) + waiting[1..]
    }
  }
}

// Returns the routes that other bags of this bag's party have tags for, at their current times.
fn Desk.party_routes(self, bag: Bag) -> List<Route> {
  var found = List<Route>()
  for _, booking in @ledger.bookings {
    if booking.stage == :tagged
        and booking.bag.party == bag.party
        and booking.bag.destination == bag.destination {
      found.push_unique(booking.route)
    }
  }

  found.map(route => route.retimed(@flights))
}

fn Desk.trip(self, bag: Bag) -> Trip {
  Trip { from: @airport, to: bag.destination, now: Clock.now(), transfer: @transfer }
}

// There's no route to try, but there may be one on a flight that's only being avoided for this run.
fn Desk.dead_end(self, bag: Bag) -> Outcome {
  claim result is :no_route | :on_hold(_)

  route = routes.earliest(@trip(bag), @flights.filter(flight => @space.may_fit(flight, 1)))
    else return :no_route
  :on_hold(@space.trouble_on(route.legs) else return :no_route)
}

// Books the route for all of these bags or for none, and returns those that still need one.
fn Desk.attempt(edit self, bags: [Bag], route: Route) -> List<Bag> {
  // A new route is made of the timetable's flights, with the time to transfer between them.
  proved require route.connects(@flights, @transfer)
  proved require every bag in bags { route.goes(@airport, bag.destination) }
  proved require @are_waiting(bags)
  claim if succeeds {
    @are_waiting(result) and every bag in result { bags.has(bag) }
  }

  claim @only_changed_for(bags, old self)

  var bookings = List<Booking>()
  for at, bag in bags {
    invariant bookings.size == at, @only_changed_for(bags, old self)
    invariant every booking in bookings { @is_ready(booking) }
    invariant every i in at..bags.size { @is_waiting(bags[i]) }
    invariant every i, booking in bookings { booking.bag == bags[i] and booking.route == route }

    booking = @ledger.begin(bag, route)
    bookings.push(booking)
    if not @ask_for_room(booking, at) { return @back_out(bookings) + bags[at + 1..] }
  }

  for at, booking in bookings {
    invariant every i in at..bookings.size { @is_ready(bookings[i]) }
    invariant every i in at..bags.size { @airlines.saw_still_here(bags[i], @airport) }

    match @issue(booking, route) {
      :printed => for leg in route.legs { @space.note_booked(leg) }
      :withheld => _ = @back_out([booking])
      :too_late => return @back_out(bookings[at..])
    }
  }

  []
}

// Finds out whether a route has room for a bag, which the airlines only say in answer to a claim.
// Returns the bag, unless it's on hold because that claim couldn't be released.
fn Desk.probe(edit self, bag: Bag, route: Route) -> List<Bag> {
  proved require route.goes(@airport, bag.destination), @is_waiting(bag)
  claim if succeeds {
    @are_waiting(result) and every freed in result { freed == bag }
  }

  claim @only_changed_for([bag], old self)

  booking = @ledger.begin(bag, route)
  _ = @ask_for_room(booking, 0)
  @back_out([booking])
}

// Claims a new route that has just accepted this many other bags, and notes what that shows of its
// flights. Returns whether every leg is confirmed.
fn Desk.ask_for_room(edit self, booking: Booking, accepted: Size) -> Bool {
  proved require @airlines.saw_still_here(booking.bag, @airport), @ledger.has(booking)

  answer = @secure(booking)
  match answer {
    :confirmed => @space.note_confirmed(booking.route)
    :refused(flight) => @space.note_refusal(flight, accepted)
    :unknown(flight, trouble) => @space.note_trouble(flight, trouble)
  }

  answer is :confirmed
}

fn Desk.secure(edit self, booking: Booking) -> Answer {
  // Nothing is claimed for a bag unless the last reading of its scans came, and doesn't show that
  // it has left.
  proved require @airlines.saw_still_here(booking.bag, @airport)

  // Space is only claimed for a booking that's been saved, by this run or an earlier one.
  proved require @ledger.has(booking)

  @airlines.secure(booking, 0, booking.route.legs.size)
}

type Issued =
  | printed
  | withheld  // because of the bag's scans, which the handlers have been told about
  | too_late  // the bag is still here, and the handlers have been told nothing

// Prints the tag for a booking whose legs are all confirmed, unless the bag has left in the
// meantime, or slow answers have used up its time. `route` has the times to print.
fn Desk.issue(edit self, booking: Booking, route: Route) -> Issued {
  proved require @may_show(booking, route), route.still_connects(booking.route, @transfer)
  proved require booking.route.goes(@airport, booking.bag.destination)
  proved require @ledger.bookings.get(booking.bag.tag) == booking
  proved require @airlines.have_confirmed(booking.bag, booking.route)
  claim if succeeds and result is not :printed { identical(@ledger.bookings, old @ledger.bookings) }
  claim if succeeds and result is :too_late { @airlines.saw_still_here(booking.bag, @airport) }
  claim @only_changed_for([booking.bag], old self)
  claim before Ledger.set_stage(_, _, stage) { stage == :tagged }

  // The scans are fetched again, now that the legs are confirmed.
  claim before Desk.print_tag(_, tagged, _) { last Airlines.scans(_, tagged.bag.tag) returned _ }

  // The tag's first flight hasn't left, and a new tag leaves the time to get its bag there.
  claim before Desk.print_tag(_, _, shown) {
    is_in_time(shown, if booking.stage == :tagged { 0s } else { old @transfer })
  }

  if not @verify_here_or_tell(booking.bag, :reroute) { return :withheld }

  // A bag that has its tag already may be on its way to the flight.
  needed = if booking.stage == :tagged { 0s } else { @transfer }
  if time_until(route.first()) < needed { return :too_late }

  @ledger.set_stage(booking, :tagged)
  @print_tag(booking, route)
  :printed
}

fn time_until(flight: Flight) -> Duration {
  claim last Clock.now() returned now and result == flight.departs - now

  flight.departs - Clock.now()
}
