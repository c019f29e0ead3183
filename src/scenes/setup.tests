// What the tests in this folder share. They run the real main against two fake airlines, on a
// simulated disk, network and clock. Each begins on 2027-03-01 at 09:00 UTC, in Amsterdam.
import server/scenarios { CommandResult, Peers, peer_address, run_command, wait, write_file }
import ../fake_airlines { FakeAirlines }
import ../helpers { at, flight, short_name, tag_number }
import ../main { with_program }
import ../scans { Scan }
import ../timetable { Flight }

with scenarios
with Peers = FakeAirlines.new()

// ## Scenes

pub fn write_cart(bags: [Str]) {
  var text = "tag,party,destination\n"
  for row in bags {
    (bag, some(rest)) = row.cut(',') else panic("that's a row")
    text.add("{tag_number(bag)},{rest}\n")
  }

  write_file("cart", text)
}

pub fn write_flights(flights: [Flight]) {
  var text = "airline,flight,from,departs,to,arrives\n"
  for leg in flights {
    text.add(
      "{leg.airline.letter()},{leg.number},{leg.from},{leg.departs},{leg.to},{leg.arrives}\n"
    )
  }

  write_file("timetable", text)
}

pub fn write_timetable(lines: [Text]) { write_flights(lines.map(line => flight(line))) }

// The routes to Singapore are, from the earliest, A1 and B2, A3 and B4, and B5 alone.
pub const departures: List<Text> = [
  "B5 AMS 12:00 SIN 23:00",
  "A1 AMS 10:00 DXB 13:00",
  "B2 DXB 14:00 SIN 19:00",
  "A3 AMS 11:00 DOH 14:00",
  "B4 DOH 15:00 SIN 21:00",
]

pub fn direct(number: Int) -> List<Text> { ["A{number} AMS 10:00 SIN 20:00"] }

pub fn with_airline_b_at(url: Str, bags: [Str], scene: fn()) {
  variables: [Str] = [
    "AIRLINE_A_URL={peer_address("A")}",
    "AIRLINE_B_URL={url}",
    "AIRLINE_A_TOKEN=token-A",
    "AIRLINE_B_TOKEN=token-B",
    "LEDGER_DIR=ledger",
  ]
  with_program(variables, [("ledger/README", "")], () => {
    write_cart(bags)
    write_timetable(departures)
    scene()
  })
}

// Each bag is a row of the cart with a short name for its tag, such as "1,ANN,SIN".
pub fn with_cart(bags: [Str], scene: fn()) { with_airline_b_at(peer_address("B"), bags, scene) }

pub const b2_and_b5: List<Text> = ["B2 DXB 14:00 SIN 19:00", "B5 AMS 17:00 SIN 23:00"]

pub fn retime_a1(departs: Str, arrives: Str) {
  write_timetable(b2_and_b5 + ["A1 AMS {departs} DXB {arrives}"])
}

// Like `with_cart`, but each bag was seen here, and already has a tag for A1 and B2. The only other
// flight is B5, which leaves at 17:00, so that there's still another route once those have left.
pub fn with_tags(rows: [Str], scene: fn()) {
  bags = rows.map(row => "{row.cut(',').0}")
  with_cart(rows, () => {
    retime_a1("10:00", "13:00")
    for bag in bags { Peers.add_scan(bag, "A", :seen, "AMS", "07:00") }
    expect gist(reroute()) == bags.map(bag => "TAG {bag} A1 B2").join(", ")
    scene()
  })
}

pub fn wait_until(time: Str) { wait(at(time) - Clock.now()) }

// The airline scans the bag as loaded in Amsterdam.
pub fn load_now(bag: Text, airline: Text) {
  Peers.record_scan(bag, airline, Scan { event: :loaded, airport: "AMS", at: Clock.now() })
}

// ## Runs

// Each leg on a tag has to be one that was claimed for that bag, with the same airports and times.
fn expect_legs_were_claimed(run: CommandResult) {
  var bag = ""
  for line in run.stdout.lines() {
    if line.strip_prefix("TAG ") is some(rest) { bag = short_name(rest.cut(' ').0) }
    if line.strip_prefix("  ") is some(leg) {
      expect Peers.claims.any((_, sent) => sent.bag == bag and sent.leg == leg)
    }
  }
}

// What the run asked of the airlines is then in `Peers.calls_in_run` and `Peers.claims_in_run`.
fn run_job(arguments: Str) -> CommandResult {
  Peers.begin_run()
  run = run_command(arguments.trim())
  expect_legs_were_claimed(run)
  run
}

pub fn reroute(options: Str = "", airport: Str = "AMS") -> CommandResult {
  run_job("--airport {airport} cart timetable {options}")
}

pub fn check(options: Str = "", airport: Str = "AMS") -> CommandResult {
  run_job("--airport {airport} --check timetable {options}")
}

pub fn cancel(bag: Str, airport: Str = "AMS") -> CommandResult {
  run_job("--airport {airport} --cancel {tag_number(bag)}")
}

// Bags 1, 2 and so on are each tagged for one of these routes to Singapore, and then those tags are
// voided. The airlines release nothing, so the routes are left in the ledger.
pub fn leave_collapsed(routes: [List<Text>]) {
  var rows = List<Text>()
  for i, lines in routes {
    write_timetable(lines)
    write_cart(["{i + 1},OLD,SIN"])
    expect reroute().exit_code == 0
    rows.push("{i + 1},P,SIN")
  }

  for airline in ["A", "B"] { Peers.ignore_releases(airline, 404) }
  write_cart(rows.map(row => row[..]))
  expect reroute().stdout.count("HOLD") == routes.size
  Peers.end_outages()
}

// ## Results

// Shortens the output to its gist, such as "TAG 1 A1 B2, LOADED 2, NO ROUTE 3".
pub fn gist(run: CommandResult) -> Text {
  var notices = List<Text>()
  for line in run.stdout.lines() {
    words = line.replace(",", "").words().map(word => "{word}")
    if line.starts_with(" ") {
      notices[notices.size - 1].add(" {words[0]}")
    } else {
      notices.push(
        words[..if words[0] == "NO" { 3 } else { 2 }].map(word => short_name(word)).join(" ")
      )
    }
  }

  notices.join(", ")
}

// Whole lines about bag 1.
pub const ok_1 = "OK 0074100001\n"
pub const scan_1 = "SCAN 0074100001 at AMS and run again\n"

// How a VOID, FIND or ALERT line ends.
pub const no_time_for_b2 = "because there's no longer time to connect to B2\n"
pub const b2_dropped = "because B2 no longer has space for it\n"
pub const a1_has_left = "because A1 has left and it isn't scanned as loaded\n"
pub const b2_has_left = "because B2 has left and it isn't scanned as loaded\n"
pub const off_route = "because that isn't on its route\n"

// Every tag that a run has printed and not taken back has to have all of its space.
pub fn expect_tags_stand(run: CommandResult) {
  held = Peers.held().split_text(", ").list().map(route => "TAG {route}")
  for notice in gist(run).split_text(", ") {
    if notice.starts_with("TAG") { expect held.has(notice) }
  }
}

// Once the trouble is over, one more run tags every bag, and no other space is held.
pub fn expect_recovery(bag_count: Int) {
  wait(1m)  // Calls that were delayed arrive in this time.
  run = reroute()
  tags = gist(run).split_text(", ").filter_map(notice => notice.strip_prefix("TAG "))
  expect run.exit_code == 0 and tags.size == bag_count
  expect Peers.held() == tags.sorted().join(", ")
}
