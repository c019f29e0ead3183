// What the handlers are told about each bag, and how it's worded.
import printf
import time
import ./airlines { Trouble }
import ./cart { Bag }
import ./codes { Airport }
import ./progress { Stranding }
import ./routes { Route }
import ./scans { Scan }
import ./timetable { Flight }

pub type Outcome =
  | tagged(Route)
  | loaded(Scan, Purpose)  // this loading isn't over, so the bag is left as it is
  | needs_scan(Airport)    // the bag may be elsewhere, and a scan at this airport would settle it
  | no_route
  | void(VoidReason)  // an earlier tag no longer stands, and another outcome follows
  | on_hold(Trouble)  // running the command again may settle it
  | ok                // a check found nothing wrong with the tag
  | missing(Flight)   // this flight has left, and nothing shows that the bag went with it
  | alert(Break)      // the bag has gone, so it's too late to give it another route
  | stranded(Stranding)

// What a run would do with a bag that's still here.
pub type Purpose = reroute | cancel

pub type VoidReason = missed(Flight) | broken(Break) | changed | canceled

// The first problem on a tag's route.
pub data Break { leg: Flight, cause: Cause }
pub type Cause = dropped | no_time_to_connect

// A run exits with the highest code of any bag.
pub table Outcome.exit_code(self) -> u8 {
  :tagged(_) or :loaded(_, :reroute) or :void(_) or :ok => 0
  :no_route or :loaded(_, :cancel)                      => 1
  :missing(_) or :alert(_) or :stranded(_)              => 1
  :needs_scan(_) or :on_hold(_)                         => 3
}

pub fn describe(bag: Bag, outcome: Outcome) -> Text {
  match outcome {
    :tagged(route) => "TAG {bag.tag} to {bag.destination}, party {bag.party}\n{itinerary(route)}"
    :loaded(scan, :reroute) => "{loading(bag, scan)}, so it isn't rerouted\n"
    :loaded(scan, :cancel) => "{loading(bag, scan)}, so it isn't canceled\n"
    :needs_scan(airport) => "SCAN {bag.tag} at {airport} and run again\n"
    :no_route => "NO ROUTE {bag.tag} to {bag.destination}\n"
    :void(reason) => "VOID {bag.tag} and take off its earlier tag, because {explain(reason)}\n"
    :on_hold(trouble) => {
      detail = printf.replace_control_chars(trouble.detail)
      "HOLD {bag.tag} and run again. Airline {trouble.airline.letter()}: {detail}\n"
    }
    :ok => "OK {bag.tag}\n"
    :missing(flight) => "FIND {bag.tag}, because {left_without_it(flight)}\n"
    :alert(problem) => alert(bag, problem.leg.from, explain(:broken(problem)))
    :stranded(:off_route(airport)) => alert(bag, airport, "that isn't on its route")
    :stranded(:left_behind(flight)) => alert(bag, flight.from, left_without_it(flight))
  }
}

// How a cancel ends, unless its bag is loaded, is held or has to be scanned. It isn't an Outcome,
// since the tag number may be all that's known of the bag.
pub table CancelResult | words: Str | exit_code: u8 {
  canceled             | "CANCELED" | 0
  no_tag               | "NO TAG"   | 1
}

pub fn describe_cancel(tag: Str, ending: CancelResult) -> Text { "{ending.words} {tag}\n" }

fn loading(bag: Bag, scan: Scan) -> Text { "LOADED {bag.tag} at {scan.airport} {minute(scan.at)}" }

fn alert(bag: Bag, airport: Str, reason: Str) -> Text {
  "ALERT {bag.tag} at {airport}, because {reason}\n"
}

fn left_without_it(flight: Flight) -> Text {
  "{flight.number} has left and it isn't scanned as loaded"
}

fn explain(reason: VoidReason) -> Text {
  match reason {
    :missed(flight) => "{flight.number} has left"
    :broken(problem) => match problem.cause {
      :dropped => "{problem.leg.number} no longer has space for it"
      :no_time_to_connect => "there's no longer time to connect to {problem.leg.number}"
    }
    :changed => "its party, destination or airport has changed"
    :canceled => "it was canceled"
  }
}

fn itinerary(route: Route) -> Text {
  var lines = ""
  for leg in route.legs {
    lines.add("  {leg.number} {leg.from} {minute(leg.departs)} -> {leg.to} {minute(leg.arrives)}\n")
  }

  lines
}

fn minute(moment: Moment) -> Text {
  clock = time.time_of_day(moment)
  "{time.date(moment)} {clock.hour.zero_pad(2)}:{clock.minute.zero_pad(2)}Z"
}
