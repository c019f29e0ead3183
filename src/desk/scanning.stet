// Reads a bag's scans, and finds out whether it's still here.
part of desk

// Asks the airlines for the bag's scans, and returns whether it can be taken to be here. If not,
// its LOADED, SCAN or HOLD line has been printed.
fn Desk.verify_here_or_tell(edit self, bag: Bag, purpose: Purpose) -> Bool {
  claim if succeeds and result { @airlines.saw_still_here(bag, @airport) }
  claim if succeeds and result and @ledger.bookings.has(bag.tag) { @may_void(bag) }
  claim @only_changed_for([bag], old self)

  found = @fetch_scans_or_hold(bag) else return false
  @tell(bag, @absence(bag, found, purpose) else return true)
  false
}

// Returns what to tell the handlers if the bag has left, or may never have come.
fn Desk.absence(self, bag: Bag, found: [Scan], purpose: Purpose) -> Outcome? {
  claim if result is some(outcome) {
    if found.any(scan => scan.airport == @airport) and not scans.show_no_loading(found, @airport) {
      outcome is :loaded(_, given) and given == purpose
    } else {
      outcome is :needs_scan(_)
    }
  }

  has_been_here = scans.any_at(found, @airport)
  if scans.loading(found, @airport) is some(loading) {
    return if has_been_here { :loaded(loading, purpose) } else { :needs_scan(@airport) }
  }

  if scans.is_elsewhere(found, @airport) { return :needs_scan(@airport) }

  is_tagged_elsewhere =
    @ledger.bookings.get(bag.tag) is some(booking) and booking.route.first().from != @airport
  if is_tagged_elsewhere and not has_been_here { :needs_scan(@airport) } else { none }
}

// Returns none if the scans can't be had, and the bag's HOLD line has then been printed.
fn Desk.fetch_scans_or_hold(edit self, bag: Bag) -> List<Scan>? {
  found = @fetch_scans(bag) catch trouble {
    @tell(bag, :on_hold(trouble))
    return none
  }

  found
}

fn Desk.fetch_scans(edit self, bag: Bag) -> List<Scan> {
  claim if succeeds { @airlines.last_reading.get(bag.tag) == result }

  if @scan_stalls.outage() is some(trouble) { fail trouble }
  found = @airlines.scans(bag.tag) catch trouble {
    @scan_stalls.note_failure(trouble)
    fail trouble
  }

  @scan_stalls.note_success()
  found
}
