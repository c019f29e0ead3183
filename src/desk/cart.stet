// Works through a cart, and finds the bags that need a new route.
part of desk

// Returns the bags that need a new route.
fn Desk.go_through(edit self, bags: [Bag]) -> List<Bag> {
  proved require cart.are_distinct(bags)
  claim if succeeds { @are_waiting(result) }

  var waiting = List<Bag>()
  for at, bag in bags {
    invariant @are_waiting(waiting), every each in waiting { bags[..at].has(each) }

    if @needs_route(bag) { waiting.push(bag) }
  }

  waiting
}

// If it returns false, the handlers have been told why.
fn Desk.needs_route(edit self, bag: Bag) -> Bool {
  claim if succeeds and result { @is_waiting(bag) }
  claim @only_changed_for([bag], old self)

  // A bag's claims aren't asked about if it's loaded, or at another airport.
  claim before Desk.retest(desk, booking, _, _) {
    desk.airlines.saw_still_here(booking.bag, desk.airport)
  }

  earlier = @ledger.bookings.get(bag.tag) else return @verify_here_or_tell(bag, :reroute)

  // A booking that's still tentative couldn't be released, so its bag is already on hold.
  if earlier.stage == :tentative or not @verify_here_or_tell(bag, :reroute) { return false }

  route = earlier.route.retimed(@flights)
  if @outdated(earlier, route, bag) is some(reason) { return @withdraw(earlier, reason) }

  match @retest(earlier, route, 0) {
    :sound => if @issue(earlier, route) is :too_late {
      return @withdraw(earlier, :missed(route.first()))
    }
    :broken(problem) => return @withdraw(earlier, :broken(problem))
    :unknown(trouble) => @tell(bag, :on_hold(trouble))
  }

  false
}

// A tag stands until its first flight leaves, even with less than the transfer time to go, since
// the bag may well be on its way there. `route` has the current times.
fn Desk.outdated(self, booking: Booking, route: Route, bag: Bag) -> VoidReason? {
  claim if result is none { booking.bag == bag and route.legs[0].from == @airport }

  first = route.first()
  if booking.bag != bag or first.from != @airport { return :changed }
  if time_until(first) <= 0s { :missed(first) } else { none }
}
