// Compares a check's line for a bag, and the claims that it asks about, with a model's.
import server/scenarios { FakeResponse, Peers, wait }
import ../fake_airlines { FakeAirlines }
import ../helpers { at, flight }
import ../timetable { Flight }
import ./setup {
  a1_has_left, b2_has_left, check, gist, reroute, with_cart, write_flights, write_timetable,
}

with scenarios
with Peers = FakeAirlines.new()

table Shift | minutes: Int {
  unchanged | 0
  early     | -30
  late      | 15
  later     | 16
  very_late | 200
}

type Reply = confirms | refuses | fails_quickly

// What has become of a leg since it was booked. A delay in the air only moves its arrival.
data Fate { shift: Shift, in_the_air: Shift, is_listed: Bool, reply: Reply }

type Trace = nothing | loaded | taken_off | seen_further_on | came_back
type HalfHours = Int where 0 <= it <= 26
type Quarters = Int where 0 <= it <= 5

// Each wait is an hour.
const three_legs: List<Text> = [
  "A1 AMS 10:00 DXB 12:00",
  "B2 DXB 13:00 DOH 15:00",
  "A3 DOH 16:00 SIN 18:00",
]

// Gives the airlines and the timetable these changes, and returns the legs at their current times.
fn change_legs(fates: [Fate]) -> List<Flight> {
  var legs = List<Flight>(), listed = List<Flight>()
  for i, fate in fates {
    var leg = flight(three_legs[i])
    if fate.is_listed {
      departs = leg.departs + 1m * fate.shift.minutes
      leg = Flight { ..leg, departs, arrives: departs + 2h + 1m * fate.in_the_air.minutes }
      listed.push(leg)
    }

    match fate.reply {
      :confirms => {}
      :refuses => Peers.cancel(leg.number)
      :fails_quickly => Peers.garble(leg.number, FakeResponse { status: 400 })
    }

    legs.push(leg)
  }

  write_flights(listed)
  legs
}

// Returns how the check's output begins, and the legs that it asks about.
fn modeled_check(
  legs: [Flight],
  fates: [Fate],
  trace: Trace,
  transfer: Duration,
) -> (Text, List<Text>) {
  now = Clock.now()
  has_gone =
    trace is :loaded | :seen_further_on or (trace == :came_back and legs[0].departs < at("10:15"))
  if trace == :seen_further_on and legs[1].departs <= now {
    return ("ALERT 0074100001 at DXB, {b2_has_left}", [])
  }

  if trace == :came_back and has_gone and legs[0].departs <= now {
    return ("ALERT 0074100001 at AMS, {a1_has_left}", [])
  }

  if has_gone and legs.all(leg => leg.arrives <= now) { return ("", []) }
  if not has_gone and legs[0].departs <= now { return ("FIND 0074100001, {a1_has_left}", []) }

  var asked = List<Text>()
  for i, leg in legs {
    var reason = ""
    if i > 0 and leg.departs - legs[i - 1].arrives < min(1h, transfer) {
      reason = "there's no longer time to connect to {leg.number}"
    } else if leg.departs > now {
      asked.push("1 {leg.number}")
      if fates[i].reply == :fails_quickly { return ("HOLD 0074100001", asked) }
      if fates[i].reply == :refuses { reason = "{leg.number} no longer has space for it" }
    }

    if reason == "" { continue }
    if has_gone {
      return ("ALERT 0074100001 at {leg.from}, because {reason}\n", asked)
    }

    return ("VOID 0074100001 and take off its earlier tag, because {reason}\n", asked)
  }

  ("OK 0074100001\n", asked)
}

test "a check matches a model, whatever has become of a bag and its three flights" (
  fates: [Fate; 3],
  trace: Trace,
  elapsed: HalfHours,
  is_soon: Bool,  // so that the first flight often hasn't left
  transfer: Quarters,
) {
  set_time_limit(120s)
  with_cart(["1,P,SIN"], () => {
    write_timetable(three_legs)
    expect gist(reroute()) == "TAG 1 A1 B2 A3"

    legs = change_legs(fates)
    if trace is :loaded | :taken_off { Peers.add_scan("1", "A", :loaded, "AMS", "08:40") }
    if trace == :taken_off { Peers.add_scan("1", "B", :unloaded, "AMS", "08:50") }
    if trace is :seen_further_on | :came_back { Peers.add_scan("1", "B", :seen, "DXB", "10:15") }
    if trace == :came_back { Peers.add_scan("1", "A", :seen, "AMS", "10:20") }
    wait(30m * if is_soon { elapsed % 3 } else { elapsed })

    (start, asked) = modeled_check(legs, fates, trace, 15m * transfer)
    run = check("--transfer {15 * transfer}m")
    expect run.stdout.starts_with(start) and run.stderr == ""
    if start.starts_with("VOID") {
      expect Peers.claims_in_run().starts_with(asked.join(", ")) and Peers.released.size >= 3
    } else {
      expect run.stdout.lines().size == start.lines().size
      expect Peers.claims_in_run() == asked.join(", ") and Peers.released.is_empty()
    }
  })
}
