// Does a run's job, which is a cart, a check or a cancel. This is where scans, routes, the airlines
// and the ledger come together. Each job has a part in desk/, and the other parts are shared.
part desk/cart, desk/check, desk/cancel
part desk/booking, desk/output, desk/releasing, desk/retesting, desk/scanning, desk/terms

import io
import ./airlines { Airlines, Answer, Trouble }
import ./cart { Bag }
import ./codes { Airport, TagNumber }
import ./ledger { Booking, Ledger }
import ./plans
import ./progress
import ./report { Break, CancelResult, Outcome, Purpose, VoidReason }
import ./routes { Route, Trip }
import ./scans { Scan }
import ./space { Space }
import ./stalls { Stalls }
import ./timetable { Flight }

pub type Transfer = Duration where it >= 0s, "can't be negative"

pub type Job = cart(List<Bag>) | check | cancel(TagNumber)

pub type Desk {
  airport: Airport,
  transfer: Transfer,
  flights: List<Flight>,
  airlines: Airlines,
  ledger: Ledger,
  space: Space = Space.new(),
  scan_stalls: Stalls = Stalls.new(),  // of either airline, since a bag needs the scans of both
  pub readonly exit_code: u8 = 0,
}
  claim records_all_space(@ledger, @airlines)

pub fn Desk.new(
  take airport: Airport,
  transfer: Transfer,
  take flights: List<Flight>,
  take airlines: Airlines,
  take ledger: Ledger,
) -> Desk {
  airlines.resume(ledger.bookings)
  Desk { airport, transfer, flights, airlines, ledger }
}

// An airline's trouble only holds up the bag that it's about. This fails if the ledger or the
// output can't be written, and the next run then carries on from the ledger.
pub fn Desk.reroute(edit self, job: Job) {
  proved require if job is :cart(bags) { cart.are_distinct(bags) }

  // Any booking that an earlier run saved may have space, but has to be confirmed again.
  proved require every tag: Text {
    @airlines.held.get(tag) == @ledger.bookings.get(tag) and not @airlines.confirmed.has(tag)
  }

  // Each of these calls is only made by the function that has the rules for it.
  claim never uses Airlines.secure except [Desk.secure, Desk.retest]
  claim never uses Desk.attempt except [Desk.place]
  claim never uses Ledger.remove except [Desk.back_out]
  claim never uses Ledger.postpone except [Desk.back_out]
  claim never uses Stdout except [Desk.tell, Desk.print_tag, Desk.approve, Desk.finish_cancel]
  claim never uses Desk.print_tag except [Desk.issue]
  claim never uses Desk.approve except [Desk.check_tag]
  claim never uses Desk.finish_cancel except [Desk.cancel]
  claim never uses Desk.retest except [Desk.needs_route, Desk.check_tag]
  claim never uses Desk.withdraw except [Desk.needs_route, Desk.check_tag, Desk.cancel]

  // So each kind of run keeps to its own rules for asking about a tag, and for voiding one.
  claim if job is not :cart(_) { Desk.needs_route never called }
  claim if job is not :check { Desk.check_tag never called }
  claim if job is not :cancel(_) { Desk.cancel never called }

  // A cancel never claims space, and leaves every other bag's standing tag alone.
  claim if job is :cancel(_) { Airlines.secure never called }
  claim if job is :cancel(tag) {
    every other: Text {
      if other != tag and (old @ledger).bookings.get(other)?.stage == :tagged {
        @is_unchanged(other, old self)
      }
    }
  }

  // A tag keeps its space until the handlers are told that it's void: only `back_out` releases
  // space, it only takes bookings that are tentative, and only `withdraw` makes a tagged one so.
  claim never uses Airlines.release except [Desk.back_out]
  claim never uses Ledger.set_stage except [Desk.issue, Desk.withdraw]

  // No call gets past the airlines' record, and the record isn't started again.
  claim never uses network except [Airlines.scans, Airlines.secure, Airlines.release]
  claim never uses Airlines.claim_leg except [Airlines.secure]
  claim never uses Airlines.release_leg except [Airlines.release]
  claim never uses Airlines.from_settings
  claim never uses Airlines.resume

  released = @back_out(@ledger.leftovers())

  waiting = match job {
    :cart(bags) => @go_through(bags)
    :check => @check_tags()
    :cancel(tag) => return @cancel(tag, released)
  }

  // Otherwise the same old stalls could hold a bag in every run, each time for a newly refused
  // route.
  @airlines.give_releases_another_chance()

  parties = cart.parties(waiting)
  for at, party in parties {
    invariant every i in at..parties.size { @are_waiting(parties[i]) }

    @place(party)
  }
}
