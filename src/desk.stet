// Works through a cart: this is where scans, routes and the airlines come together.
import io
import ./airlines { Airlines }
import ./cart { Bag }
import ./codes { Airport }
import ./report { Outcome }
import ./routes { Trip }
import ./scans { Scan }
import ./timetable { Flight }

pub type Desk {
  pub airport: Airport,
  pub transfer: Duration,
  pub flights: List<Flight>,
  pub airlines: Airlines,
  pub exit_code: u8 = 0,
}

pub fn Desk.reroute(edit self, bags: [Bag]) {
  for bag in bags { @tell(bag, @plan(bag)) }
}

fn Desk.plan(self, bag: Bag) -> Outcome {
  loading = @check_scans(bag) catch trouble { return :on_hold(trouble) }
  if loading is some(scan) { return :loaded(scan) }
  trip = Trip { from: @airport, to: bag.destination, now: Clock.now(), transfer: @transfer }
  :planned(routes.earliest(trip, @flights) else return :no_route)
}

// Returns the scan that shows that the bag is loaded, if there is one.
fn Desk.check_scans(self, bag: Bag) -> Scan? { scans.loading(@airlines.scans(bag.tag), @airport) }

fn Desk.tell(edit self, bag: Bag, outcome: Outcome) {
  @exit_code = max(@exit_code, outcome.exit_code())
  io.write_stdout(report.describe(bag, outcome))
}
