// How long a run waits for an airline that's out of order, and what it leaves for a later run.
import server/scenarios { CommandResult, FakeResponse, Peers, host, partition, set_peer, wait }
import ../fake_airlines { FakeAirlines, busy, hang }
import ../helpers { by_dubai, flight }
import ../timetable { Airline }
import ./setup {
  check, direct, expect_recovery, expect_tags_stand, gist, leave_collapsed, load_now, reroute,
  retime_a1, wait_until, with_airline_b_at, with_cart, with_tags, write_cart, write_timetable,
}

with scenarios
with Peers = FakeAirlines.new()

const eight_bags: List<Str> = [
  "1,A,SIN", "2,B,SIN", "3,C,SIN", "4,D,SIN", "5,E,SIN", "6,F,SIN", "7,G,SIN", "8,H,SIN",
]

fn reroute_within(limit: Duration) -> CommandResult {
  began = Clock.now()
  run = reroute()
  expect Clock.now() - began < limit
  run
}

// ## Airlines that keep the run waiting

test "an airline that hangs doesn't keep the handlers waiting for every bag" {
  with_cart(["1,A,SIN", "2,B,SIN", "3,C,SIN", "4,D,SIN", "5,E,SIN", "6,F,SIN"], () => {
    set_peer("B", :stall)
    began = Clock.now()
    expect gist(reroute()) == "HOLD 1, HOLD 2, HOLD 3, HOLD 4, HOLD 5, HOLD 6"
    expect Clock.now() - began < 1m and Peers.claims.is_empty()
  })
}

test "scans that time out for three bags, but not in a row, hold only those bags" {
  with_cart(["1,A,SIN", "2,B,SIN", "3,C,SIN", "4,D,SIN", "5,E,SIN"], () => {
    for tag in ["1", "2", "4"] { Peers.garble_scans(tag, FakeResponse { delay_ms: 60_000 }) }
    expect gist(reroute()) == "HOLD 1, HOLD 2, HOLD 4, TAG 3 A1 B2, TAG 5 A1 B2"
  })
}

test "a quick error also ends a row of timeouts" {
  with_cart(["1,A,SIN", "2,B,SIN", "3,C,SIN", "4,D,SIN", "5,E,SIN"], () => {
    for tag in ["1", "2", "4"] { Peers.garble_scans(tag, FakeResponse { delay_ms: 60_000 }) }
    Peers.garble_scans("3", FakeResponse { status: 404 })
    expect gist(reroute()) == "HOLD 1, HOLD 2, HOLD 3, HOLD 4, TAG 5 A1 B2"
  })
}

test "after three timeouts in a row, nothing is claimed for a bag whose scans came earlier" {
  with_cart(["1,A,SIN", "2,B,SIN", "3,C,SIN", "4,D,SIN", "5,E,SIN"], () => {
    for tag in ["2", "3", "4"] { Peers.garble_scans(tag, FakeResponse { delay_ms: 60_000 }) }
    expect gist(reroute()) == "HOLD 2, HOLD 3, HOLD 4, HOLD 5, HOLD 1" and Peers.claims.is_empty()
  })
}

test "an airline that can't be reached isn't waited for with every bag" {
  with_airline_b_at("https://far:8090", eight_bags, () => {
    partition([host("far")])
    expect reroute_within(1m).stdout.count("HOLD") == 8
  })
}

test "an airline that says to come back later isn't waited for with every bag" {
  with_cart(eight_bags, () => {
    Peers.break_down("B", "GET", busy())
    expect reroute_within(1m).stdout.count("HOLD") == 8
  })
}

test "earlier tags that can't be confirmed again don't make a new bag miss its flight" {
  with_cart(eight_bags, () => {
    _ = reroute()
    wait(14m)
    Peers.break_down("B", "PUT", hang())
    write_cart(eight_bags + ["9,I,DXB"])
    run = reroute()
    expect run.stdout.count("HOLD") == 8 and gist(run).ends_with("TAG 9 A1")
  })
}

test "a delayed flight that stalls is avoided by earlier tags and new routes alike" {
  with_tags(["1,P1,SIN", "2,P2,SIN"], () => {
    retime_a1("10:15", "13:15")
    Peers.garble("A1", hang())
    write_cart(["1,P1,SIN", "2,P2,SIN", "3,P3,SIN"])
    expect gist(reroute_within(20s)) == "HOLD 1, HOLD 2, TAG 3 B5"
  })
}

test "releases that hang aren't waited for with every bag, and the other airline's go on" {
  with_cart(eight_bags, () => {
    _ = reroute()
    wait(61m)
    Peers.break_down("B", "DELETE", hang())
    for _ in 0..2 {
      expect reroute_within(1m).stdout.count("HOLD") == 8
      expect Peers.held().count("B2") == 8 and not Peers.held().contains("A1")
    }

    Peers.end_outages()
    expect_recovery(8)
  })
}

test "releases that hang for four bags, but not three in a row, hold only those bags" {
  with_cart(eight_bags, () => {
    write_timetable(["B5 AMS 10:00 SIN 23:00"])
    _ = reroute()
    wait(61m)
    for tag in ["1", "2", "4", "5"] { Peers.hang_on_release(tag) }
    expect reroute().stdout.count("HOLD") == 4 and Peers.held() == "1 B5, 2 B5, 4 B5, 5 B5"
  })
}

test "an airline that fails quickly is still asked about every earlier tag" {
  (method, pause) = each(("PUT", 0s), ("DELETE", 61m))
  with_cart(eight_bags, () => {
    _ = reroute()
    wait(pause)
    Peers.break_down("B", method, FakeResponse { status: 404 })
    expect reroute().stdout.count("HOLD") == 8
    expect Peers.calls_in_run().count("B {method}") == 8
  })
}

test "a check isn't kept waiting for every tag either" {
  method = each("GET", "PUT")
  with_tags(eight_bags, () => {
    Peers.break_down("B", method, hang())
    began = Clock.now()
    expect check().stdout.count("HOLD") == 8 and Clock.now() - began < 1m
    expect Peers.released.is_empty()
  })
}

// The flights of bags 1 to 3 stall, so all of A's are avoided.
test "a check doesn't hold a bag for an avoided flight that it needn't ask about" {
  with_cart([], () => {
    for i in 1..=3 {
      write_timetable(["A9{i} AMS 18:00 SIN 23:00"])
      write_cart(["{i},P{i},SIN"])
      _ = reroute()
      Peers.garble("A9{i}", hang())
    }

    write_timetable(by_dubai)
    write_cart(["4,P4,SIN"])
    _ = reroute()
    load_now("4", "A")
    expect gist(check()) == "HOLD 1, HOLD 2, HOLD 3, HOLD 4"
    wait_until("10:30")
    expect gist(check()) == "HOLD 1, HOLD 2, HOLD 3, OK 4"
  })
}

table Service | method: Str {
  scans       | "GET"
  claims      | "PUT"
  releases    | "DELETE"
}

type Symptom = hangs | busy | slow_error
data Outage { airline: Airline, service: Service, symptom: Symptom }
type Outages = List<Outage> where it.size <= 3

// What an earlier run has left of the cart's bookings.
type Earlier = nothing | tags | missed_tags | unreleased_space

fn Symptom.reply(self) -> FakeResponse {
  match self {
    :hangs => hang()
    :busy => busy()
    :slow_error => FakeResponse { status: 504, delay_ms: 4_000 }
  }
}

test "whatever is out of order, it costs a minute and not a wait for each bag" (
  first: Outage,
  others: Outages,
  earlier: Earlier,
  is_one_party: Bool,
  do_bags_share_flights: Bool,
) {
  set_time_limit(120s)
  rows = List.filled_by(8, i => "{i},P{if is_one_party { 0 } else { i }},SIN")
  with_cart(rows.map(row => row[..]), () => {
    var lines = List<Text>()
    for i in 0..8 {
      lines.extend(["A{i} AMS 10:00 DXB 13:00", "A1{i} AMS 12:00 DXB 15:00"])
      lines.push("B{i} DXB 16:00 SIN 21:00")
      if not do_bags_share_flights { Peers.set_room("B{i}", 1) }
    }

    write_timetable(lines)
    if earlier != :nothing { _ = reroute() }
    if earlier is :missed_tags | :unreleased_space { wait(61m) }
    if earlier == :unreleased_space {
      Peers.ignore_releases("B", 404)
      _ = reroute()
      Peers.end_outages()
    }

    outages = others + [first]
    for outage in outages {
      Peers.break_down(outage.airline.letter(), outage.service.method, outage.symptom.reply())
    }

    // Giving up leaves no bag without an answer, and loses no space.
    run = reroute_within(1m * outages.size)
    expect run.stdout.count("TAG") + run.stdout.count("HOLD") == 8
    expect_tags_stand(run)
    Peers.end_outages()
    expect_recovery(8)
  })
}

// ## Releases that keep stalling

const to_new_york: List<Text> = [
  "A7 AMS 10:00 FRA 11:00",
  "B8 FRA 12:00 JFK 19:00",
  "B9 AMS 12:00 JFK 21:00",
]

test "stalls in releasing one flight don't hold up the airline's others" {
  with_cart([], () => {
    leave_collapsed(List.filled(3, by_dubai))
    Peers.hang_on_flight("A1")
    Peers.set_room("B8", 0)
    write_timetable(by_dubai + to_new_york)
    write_cart(["1,P,SIN", "2,P,SIN", "3,P,SIN", "4,Q,JFK"])
    run = reroute_within(1m)
    expect gist(run) == "HOLD 1, HOLD 2, HOLD 3, TAG 4 B9" and run.exit_code == 3
    expect Peers.held() == "1 A1, 2 A1, 3 A1, 4 B9"
  })
}

test "a release that was skipped comes before the stalled ones in the next run" {
  flight_count = each(1, 4)
  with_cart([], () => {
    leave_collapsed(List.filled_by(4, i => direct(i % flight_count)))
    for bag in ["1", "2", "3"] { Peers.hang_on_release(bag) }
    write_cart([])
    expect gist(reroute()) == "HOLD 1, HOLD 2, HOLD 3, HOLD 4"
    expect gist(reroute()) == "HOLD 1, HOLD 2, HOLD 3" and Peers.held_for("4").is_empty()
  })
}

test "old stalls don't hold a bag in every run for a route that it has only just tried" {
  with_cart([], () => {
    leave_collapsed(List.filled_by(3, i => direct(i)))
    for bag in ["1", "2", "3"] { Peers.hang_on_release(bag) }
    Peers.set_room("B8", 0)
    write_timetable(to_new_york)
    write_cart(["4,Q,JFK"])
    expect gist(reroute_within(1m)) == "HOLD 1, HOLD 2, HOLD 3, TAG 4 B9"
    expect Peers.held_for("4") == ["B9"]
  })
}

test "a flight that hangs isn't waited for with every bag, though its airline releases others" {
  with_cart([], () => {
    leave_collapsed(List.filled(8, ["A1 AMS 10:00 DXB 13:00", "A2 DXB 14:00 SIN 19:00"]))
    Peers.hang_on_flight("A1")
    expect reroute_within(1m).stdout.count("HOLD") == 8 and not Peers.held().contains("A2")
  })
}

test "three stalls in a row on two flights are enough to give up on their airline" {
  with_cart([], () => {
    leave_collapsed(List.filled_by(8, i => direct(i / 2)))
    Peers.break_down("A", "DELETE", hang())
    expect reroute_within(1m).stdout.count("HOLD") == 8
  })
}

test "the new routes' extra chance costs one more stall, and not one for each bag" {
  with_cart([], () => {
    leave_collapsed(List.filled_by(3, i => direct(i)))
    Peers.break_down("A", "DELETE", hang())
    write_timetable(List.filled_by(8, i => direct(10 + i)[0]))
    for i in 10..18 { Peers.set_room("A{i}", 0) }
    write_cart(eight_bags)
    expect reroute_within(70s).stdout.count("HOLD") == 8
  })
}

// Each airline has two flights for each stage of a journey, so routes often share one.
data Hop { airline: Airline, is_second: Bool }
type Hops = List<Hop> where 1 <= it.size <= 5
type Luck = good | hangs_at_first | always_hangs
data Leftover { hops: Hops, luck: Luck }

fn legs_of(hops: [Hop]) -> List<Text> {
  List.filled_by(hops.size, i => {
    from = if i == 0 { "AMS" } else { "XX{i}" }
    to = if i == hops.size - 1 { "SIN" } else { "XX{i + 1}" }
    number = "{hops[i].airline.letter()}{i}{if hops[i].is_second { 2 } else { 1 }}"
    "{number} {from} {10 + 2 * i}:00 {to} {11 + 2 * i}:00"
  })
}

test "whatever keeps stalling, every other leg is released within a run for each booking" (
  leftovers: [Leftover; 7],
  stuck: Hops,
) {
  set_time_limit(120s)
  with_cart([], () => {
    leave_collapsed(leftovers.map(leftover => legs_of(leftover.hops)))
    write_cart([])
    for line in legs_of(stuck) { Peers.hang_on_flight(flight(line).number) }
    for i, leftover in leftovers {
      if leftover.luck != :good { Peers.hang_on_release("{i + 1}") }
    }

    var latest = reroute()
    for i, leftover in leftovers {
      if leftover.luck == :hangs_at_first { Peers.stop_hanging("{i + 1}") }
    }

    for _ in leftovers { latest = reroute() }
    for i, leftover in leftovers {
      hanging: List<Text> = legs_of(leftover.hops)
        .map(line => "{flight(line).number}")
        .filter(number => leftover.luck == :always_hangs or Peers.stuck_flights.has(number))
      expect Peers.held_for("{i + 1}") == hanging
      expect gist(latest).contains("HOLD {i + 1}") == (hanging.size > 0)
    }
  })
}

test "a release gets its turn even if every run adds more that stall" {
  with_cart([], () => {
    for i in 10..28 {
      write_timetable(direct(i))
      write_cart(["{i},OLD,SIN"])
      _ = reroute()
      Peers.hang_on_release("{i}")
    }

    // Each run voids three more tags. Bag 27 is among the first, and only stalls in two runs.
    for run in 0..6 {
      first = 25 - 3 * run
      write_cart(["{first},P,SIN", "{first + 1},P,SIN", "{first + 2},P,SIN"])
      expect reroute_within(90s).stdout.count("VOID") == 3
      if run == 1 { Peers.stop_hanging("27") }
    }

    expect Peers.held_for("27").is_empty()
  })
}
