// Writes the handlers' lines, and says what has to be true before each. Only a check's OK and a
// cancel's last line are written elsewhere, by those jobs.
part of desk

fn Desk.print_tag(self, booking: Booking, route: Route) {
  spec bag = booking.bag

  // A tag shows its booking's flights, which go from this airport to that bag's destination.
  proved require @may_show(booking, route), route.goes(@airport, bag.destination)

  // No connection on it has shrunk to less than the transfer time.
  proved require route.still_connects(booking.route, @transfer)

  // Its legs are confirmed, with no release since, and the ledger has it as tagged.
  proved require @airlines.have_confirmed(bag, booking.route),
    @ledger.bookings.get(bag.tag)?.stage == :tagged

  // The last reading of the bag's scans doesn't show it as loaded, or at another airport.
  proved require @airlines.saw_still_here(bag, @airport)

  io.write_stdout(report.describe(booking.bag, :tagged(route)))
}

fn Desk.tell(edit self, bag: Bag, outcome: Outcome) {
  proved require outcome is not :tagged(_) | :ok

  // A bag isn't said to have left unless it's been scanned here.
  proved require if outcome is :loaded(_, _) { @airlines.saw_at(bag, @airport) }

  // Nor is its tag from another airport taken back, so that tag keeps its space. And no run takes
  // back the tag of a bag that's loaded, or whose latest scan is at another airport.
  proved require if outcome is :void(_) { @may_void(bag) }

  // The rules that wait for a line, such as VOID, rely on its having been written.
  claim if succeeds {
    last report.describe(bag, outcome) returned text and io.write_stdout(text) returned _
  }

  @exit_code = max(@exit_code, outcome.exit_code())
  io.write_stdout(report.describe(bag, outcome))
}

fn Desk.tell_each(edit self, bags: [Bag], outcome: Outcome) {
  proved require outcome is :no_route | :on_hold(_)

  for bag in bags { @tell(bag, outcome) }
}
