// How a run starts: its command line, its files and its wait for the ledger. The tests of what it
// does next are in scenes/, and scenes/setup.tests has the helpers for both.
import server/scenarios {
  CommandResult, FakeResponse, Peers, read_file, remove_file, run_command, start_command, wait,
  write_file,
}
import ./codes { Airport }
import ./fake_airlines { FakeAirlines, hang }
import ./helpers { at, by_dubai, flight, tag_number }
import ./scans { Event }
import ./timetable { Airline, Flight }
import ./scenes/setup {
  a1_has_left, b2_has_left, cancel, check, departures, direct, gist, off_route, ok_1, reroute,
  wait_until, with_cart, write_cart, write_flights, write_timetable,
}

with scenarios
with Peers = FakeAirlines.new()

// The tests in scenes/ start the program through this, since only this file can name `main`.
pub fn with_program(variables: [Str], files: [(Str, [u8])], scene: fn()) {
  scenarios.run(main, autostart: false, settings: variables, files: files, scene)
}

fn with_no_settings(scene: fn()) { with_program([], [], scene) }

// ## Waiting for the ledger

// Starts a run while another has the ledger. It's then suspended, so that it only gets its turn
// after `meanwhile`. Its calls are counted from then.
fn run_after_waiting(arguments: Str, meanwhile: fn()) -> CommandResult {
  write_file("slow-cart", "tag,party,destination\n{tag_number("9")},P9,SIN\n")
  Peers.garble_scans("9", hang())
  slow = start_command("--airport AMS slow-cart timetable")
  wait(1s)
  waiting = start_command("--airport AMS {arguments}")
  wait(1s)
  waiting.signal(:stop)
  expect slow.wait_for_exit(1m) == 3

  meanwhile()
  Peers.begin_run()
  waiting.signal(:cont)
  exit_code = waiting.wait_for_exit(1m) else panic("it got its turn")
  CommandResult { exit_code, stdout: waiting.stdout(), stderr: waiting.stderr() }
}

const too_tight: List<Text> = ["A1 AMS 10:00 DXB 13:00", "B2 DXB 13:30 SIN 18:30"]

test "a check that waited doesn't void a tag that was made by a newer timetable" {
  with_cart(["1,P1,SIN"], () => {
    write_timetable(too_tight)
    run = run_after_waiting("--check timetable", () => {
      write_timetable(by_dubai)
      expect gist(reroute()) == "TAG 1 A1 B2"
    })

    expect run.stdout == ok_1 and run.exit_code == 0 and Peers.released.is_empty()
  })
}

test "a cart that waited goes by the newer timetable" {
  with_cart(["1,P1,SIN"], () => {
    write_timetable(too_tight)
    run = run_after_waiting("cart timetable", () => write_timetable(by_dubai))
    expect gist(run) == "TAG 1 A1 B2" and run.stdout.contains("B2 DXB 2027-03-01 14:00Z")
  })
}

test "a timetable that goes wrong during the wait stops the run before it calls an airline" {
  with_cart(["1,P1,SIN"], () => {
    run = run_after_waiting(each("--check timetable", "cart timetable"), () => {
      if each(true, false) {
        write_timetable(by_dubai + too_tight)
      } else {
        remove_file("timetable")
      }

      leave_old_booking("0074100002", "tentative")  // Not even this is released.
    })

    expect run.exit_code == 2 and run.stdout == "" and Peers.calls_in_run() == ""
    expect run.stderr.contains("reroute: can't read the timetable: ")
  })
}

// ## Mistakes

test "a mistake in a file is reported with its line" {
  with_cart(["1,ANN,Singapore"], () => {
    message = `reroute: can't read the cart: "destination: must be a code such as AMS, on line 2"`
    expect reroute() == CommandResult { exit_code: 2, stderr: "{message}\n" }
  })
}

test "a tag number that isn't 10 digits stops the run before it calls an airline" {
  (rows, line) = each(
    ("74100001,P,SIN", 2),
    ("0074100001,P,SIN\n074100002,P,SIN", 3),
    ("00741000011,P,SIN", 2),
    ("0074100001,P,SIN\n0O74100002,Q,SIN\n0074100003,R,SIN", 3),
  )
  with_cart([], () => {
    write_file("cart", "tag,party,destination\n{rows}\n")
    message = "reroute: can't read the cart: \"tag: must be 10 digits, on line {line}\"\n"
    expect reroute() == CommandResult { exit_code: 2, stderr: message }
    expect Peers.respond never called
  })
}

// A booking of A1 and its space, as the first version of the program left them.
fn leave_old_booking(tag: Str, stage: Str) {
  leg = `{"airline":"a","number":"A1","from":"AMS","departs":"2027-03-01T10:00:00.000Z",`
    + `"to":"DXB","arrives":"2027-03-01T13:00:00.000Z"}`
  saved = `{"id":"old","bag":{"tag":"TAG","party":"P","destination":"DXB"},`
    + `"route":{"legs":[LEG]},"stage":"STAGE"}`
  write_file(
    "ledger/{tag}.json",
    saved.replace("STAGE", stage).replace("TAG", tag).replace("LEG", leg),
  )
  Peers.hold("old", tag, "A1")
}

test "an old booking under another kind of number is still released or forgotten" {
  (tag, stage) = (each("74100001", "KL123"), each("tentative", "tagged"))
  with_cart([], () => {
    leave_old_booking(tag, stage)
    expect reroute() == CommandResult {}
    expect Peers.held() == if stage == "tagged" { "{tag} A1" } else { "" }
    wait(53h)
    expect reroute() == CommandResult {} and read_file("ledger/{tag}.json") is none
  })
}

test "a repeat or a damaged booking stops the run before it calls an airline" {
  with_cart(["1,ANN,SIN"], () => {
    message = match each(0..3) {
      0 => {
        write_cart(["1,ANN,SIN", "1,BOB,DXB"])
        "can't read the cart: bag 0074100001 is listed twice"
      }
      1 => {
        write_timetable(departures + departures)
        "can't read the timetable: flight B5 at "
      }
      else => {
        write_file("ledger/2.json", "")
        `can't open the ledger: "2.json" is damaged`
      }
    }

    run = reroute()
    expect run.exit_code == 2 and run.stdout == "" and run.stderr.starts_with("reroute: {message}")
    expect Peers.respond never called
  })
}

test "the first mistake is reported: in the options, the cart, the timetable, then the settings" {
  bag = "0074100001,P,SIN\n"
  a1 = "A,A1,AMS,2040-03-01T10:00:00Z,SIN,2040-03-01T20:00:00Z\n"
  a1_in_local_time = "A,A1,AMS,2040-03-01T11:00:00+01:00,SIN,2040-03-02T04:00:00+08:00\n"
  bag_twice = "can't read the cart: bag 0074100001 is listed twice"
  (arguments, bags, flights, message) = each(
    ("cart timetable", "{bag}0074100001,Q,JFK\n", a1 + a1, bag_twice),
    ("timetable cart", bag, a1, "can't read the cart"),
    ("cart missing-timetable", bag, a1, "can't read the timetable"),
    ("--check timetable", bag, a1 + a1_in_local_time, "listed twice"),
    ("--transfer=-1m --cancel 0074100001", bag, a1, "--transfer has to be a length of time"),
  )
  with_no_settings(() => {
    write_file("cart", "tag,party,destination\n{bags}")
    write_file("timetable", "airline,flight,from,departs,to,arrives\n{flights}")
    run = run_command("--airport AMS {arguments}")
    expect run.exit_code == 2 and run.stdout == "" and run.stderr.contains(message)
  })
}

test "a run with too few or too many files is refused" {
  (files, message) = each(
    ("", "too few arguments for [CART] TIMETABLE: expected at least 1"),
    (" cart cart timetable", "too many arguments for [CART] TIMETABLE: expected at most 2"),
  )
  with_cart(["1,ANN,SIN"], () => {
    run = run_command("--airport AMS{each("", " --check")}{files}")
    expect run == CommandResult { exit_code: 2, stderr: "reroute: {message} (see --help)\n" }
  })
}

test "a check takes no cart, and needs a good timetable" {
  header = "airline,flight,from,departs,to,arrives\n"
  row = "A,A1,AMS,2040-03-01T10:00:00Z,SIN,2040-03-01T20:00:00Z\n"
  (arguments, rows, message) = each(
    ("--check cart timetable", row, "--check takes no cart"),
    ("cart --check timetable", row, "--check takes no cart"),
    ("--check timetable", row + row, "listed twice"),
    ("--transfer 1h --check timetable", row.replace("T10", "T21"), "must arrive after it departs"),
    ("--check cart", row, "can't read the timetable"),
    ("timetable", row, "too few arguments"),
  )
  files = [("cart", "tag,party,destination\n0074100001,P,SIN\n"), ("timetable", header + rows)]
  with_no_settings(() => {
    for (name, text) in files { write_file(name, text) }
    run = run_command("--airport AMS {arguments}")
    expect run.exit_code == 2 and run.stdout == "" and run.stderr.contains(message)
  })
}

test "a mistake in a cancel is refused before any setting is read" {
  (arguments, message) = each(
    ("74100001", "must be 10 digits"),
    ("00741000011", "must be 10 digits"),
    ("0O74100001", "must be 10 digits"),
    ("74100001 --check timetable.csv", "must be 10 digits"),
    ("0074100001 --check", "--cancel can't be used with --check"),
    ("0074100001 --check timetable.csv", "--cancel can't be used with --check"),
    ("0074100001 --check cart.csv timetable.csv", "--cancel can't be used with --check"),
    ("0074100001 timetable.csv", "--cancel takes no files"),
    ("0074100001 cart.csv timetable.csv", "--cancel takes no files"),
    ("0074100001 cart.csv cart.csv timetable.csv", "--cancel takes no files"),
  )
  with_no_settings(() => {
    run = run_command("--airport AMS --cancel {arguments}")
    expect run.exit_code == 2 and run.stdout == "" and run.stderr.contains(message)
  })
}

test "a wrong option is refused" {
  with_cart(["1,ANN,SIN"], () => {
    (options, airport) = each(("--transfer=-1m", "AMS"), ("", "ams"))
    run = reroute(options, airport)
    expect run.exit_code == 2 and run.stdout == ""
  })
}

test "an option that's given twice is refused before any setting is read" {
  (arguments, option) = each(
    ("--airport AMS --cancel 0074100001 --cancel 0074100002", "--cancel"),
    ("--cancel=0074100001 --airport AMS --cancel 0074100001", "--cancel"),
    ("--airport AMS --airport DXB cart timetable", "--airport"),
    ("--airport AMS --transfer 3h --transfer 10m --check timetable", "--transfer"),
    ("--airport AMS --check timetable --check", "--check"),
    ("--airport AMS --cancel 0074100001 --check --check", "--check"),
  )
  with_no_settings(() => {
    write_cart(["1,P,SIN"])
    write_timetable(direct(1))
    message = "reroute: {option} was given twice (see --help)\n"
    expect run_command(arguments) == CommandResult { exit_code: 2, stderr: message }
  })
}

test "a file with an option's name isn't a repeat" {
  with_cart([], () => {
    write_file("--check", read_file("timetable") else panic("it was written"))
    expect run_command("--airport AMS --check -- --check") == CommandResult {}
  })
}

// ## A model

type Room = Int where 0 <= it <= 3
type Party = ann | bob | cy

// A route, with the position of each of its legs in the timetable.
data Way { name: Text, legs: List<Int>, arrives: Moment }

// Knows every route, and every flight's room, beforehand.
data Model {
  ways: List<Way>,  // from the earliest
  room: List<Int>,
  taken: List<(Party, Way)> = [],
  next_tag: Int = 0,
}

// Gives the program's timetable and airlines these flights too.
fn Model.new(lines: [Text], routes: [List<Int>], room: [Room]) -> Model {
  write_timetable(lines)
  flights = lines.map(line => flight(line))
  for i, leg in flights { Peers.set_room(leg.number, room[i]) }
  ways = routes.map(legs => Way {
    name: legs.map(leg => "{flights[leg].number}").join(" "),
    legs,
    arrives: flights[legs[legs.size - 1]].arrives,
  })

  Model { ways: ways.sorted_by(way => way.arrives), room: room.map(bags => Int(bags)) }
}

fn Model.room_on(self, way: Way) -> Int { way.legs.map(leg => @room[leg]).min() else 0 }

// As many of a party as fit on any one route within the limit go together. Of the routes that fit
// them, they take the earliest that the party has, or else the earliest.
fn Model.next_group(self, party: Party, waiting: Int) -> (Way, Int)? {
  soonest = try @ways.first_where(way => @room_on(way) > 0)
  allowed = @ways.filter(way => way.arrives - soonest.arrives <= 6h)
  size = min(waiting, try allowed.map(way => @room_on(way)).max())
  fitting = allowed.filter(way => @room_on(way) >= size)
  (fitting.first_where(way => @taken.has((party, way))) else fitting[0], size)
}

// Parties go in the order of the cart.
fn Model.reroute(edit self, parties: [Party]) -> Text {
  var notices = List<Text>()
  for first, party in parties {
    if parties.find(party) != first { continue }
    var tags = List<Int>()
    for i, owner in parties {
      if owner == party { tags.push(@next_tag + i) }
    }

    while not tags.is_empty() {
      (way, size) = @next_group(party, tags.size) else break
      for leg in way.legs { @room[leg] -= size }
      for _ in 0..size { notices.push("TAG {tags.remove(0)} {way.name}") }
      @taken.push((party, way))
    }

    for tag in tags { notices.push("NO ROUTE {tag}") }
  }

  @next_tag += parties.size
  notices.join(", ")
}

// Each cart has new bags, and is a run of its own.
fn expect_same_as(take model: Model, carts: [List<Party>]) {
  var tags = List<Text>()
  for parties in carts {
    var rows = List<Text>()
    for i, party in parties {
      rows.push("{model.next_tag + i},{party.name.upper_ascii()},SIN")
    }

    write_cart(rows.map(row => row[..]))
    expected = model.reroute(parties)
    expect gist(reroute()) == expected

    for notice in expected.split_text(", ") { tags.push(notice.strip_prefix("TAG ") else continue) }
    expect Peers.held() == tags.sorted().join(", ")
  }
}

test "matches a model that knows every flight's room" (parties: List<Party>, room: [Room; 5]) {
  set_time_limit(120s)
  with_cart([], () => expect_same_as(Model(departures, [[1, 2], [3, 4], [0]], room), [parties]))
}

type Lateness = Int where 0 <= it <= 3
type SmallCart = List<Party> where it.size <= 6

test "matches the model when routes share flights, and arrive up to 12 hours apart" (
  first: [Party; 5],
  second: SmallCart,
  room: [Room; 7],
  lateness: [Lateness; 5],
) {
  set_time_limit(120s)
  var lines: List<Text> = ["A0 AMS 09:50 DXB 10:00", "A1 AMS 09:50 DXB 10:05"]
  for i, start in ["B2 DXB", "B3 DXB", "B4 DXB", "A5 AMS", "B6 AMS"] {
    lines.push("{start} 10:55 SIN {11 + 4 * lateness[i]}:0{i}")
  }

  routes: List<List<Int>> = [[0, 2], [1, 2], [0, 3], [1, 3], [0, 4], [1, 4], [5], [6]]
  with_cart([], () => expect_same_as(Model(lines, routes, room), [copy first[..], second]))
}

// ## A model of a check

table Shift | minutes: Int {
  unchanged | 0
  early     | -30
  late      | 15
  later     | 16
  very_late | 200
}

type Reply = confirms | refuses | fails_quickly

// What has become of a leg since it was booked. A delay in the air only moves its arrival.
data Fate { shift: Shift, in_the_air: Shift, is_listed: Bool, reply: Reply }

type Trace = nothing | loaded | taken_off | seen_further_on | came_back
type HalfHours = Int where 0 <= it <= 26
type Quarters = Int where 0 <= it <= 5

// Each wait is an hour.
const three_legs: List<Text> = [
  "A1 AMS 10:00 DXB 12:00",
  "B2 DXB 13:00 DOH 15:00",
  "A3 DOH 16:00 SIN 18:00",
]

// Gives the airlines and the timetable these changes, and returns the legs at their current times.
fn change_legs(fates: [Fate]) -> List<Flight> {
  var legs = List<Flight>(), listed = List<Flight>()
  for i, fate in fates {
    var leg = flight(three_legs[i])
    if fate.is_listed {
      departs = leg.departs + 1m * fate.shift.minutes
      leg = Flight { ..leg, departs, arrives: departs + 2h + 1m * fate.in_the_air.minutes }
      listed.push(leg)
    }

    match fate.reply {
      :confirms => {}
      :refuses => Peers.cancel(leg.number)
      :fails_quickly => Peers.garble(leg.number, FakeResponse { status: 400 })
    }

    legs.push(leg)
  }

  write_flights(listed)
  legs
}

// Returns how the check's output begins, and the legs that it asks about.
fn modeled_check(
  legs: [Flight],
  fates: [Fate],
  trace: Trace,
  transfer: Duration,
) -> (Text, List<Text>) {
  now = Clock.now()
  has_gone =
    trace is :loaded | :seen_further_on or (trace == :came_back and legs[0].departs < at("10:15"))
  if trace == :seen_further_on and legs[1].departs <= now {
    return ("ALERT 0074100001 at DXB, {b2_has_left}", [])
  }

  if trace == :came_back and has_gone and legs[0].departs <= now {
    return ("ALERT 0074100001 at AMS, {a1_has_left}", [])
  }

  if has_gone and legs.all(leg => leg.arrives <= now) { return ("", []) }
  if not has_gone and legs[0].departs <= now { return ("FIND 0074100001, {a1_has_left}", []) }

  var asked = List<Text>()
  for i, leg in legs {
    var reason = ""
    if i > 0 and leg.departs - legs[i - 1].arrives < min(1h, transfer) {
      reason = "there's no longer time to connect to {leg.number}"
    } else if leg.departs > now {
      asked.push("1 {leg.number}")
      if fates[i].reply == :fails_quickly { return ("HOLD 0074100001", asked) }
      if fates[i].reply == :refuses { reason = "{leg.number} no longer has space for it" }
    }

    if reason == "" { continue }
    if has_gone {
      return ("ALERT 0074100001 at {leg.from}, because {reason}\n", asked)
    }

    return ("VOID 0074100001 and take off its earlier tag, because {reason}\n", asked)
  }

  ("OK 0074100001\n", asked)
}

test "a check matches a model, whatever has become of a bag and its three flights" (
  fates: [Fate; 3],
  trace: Trace,
  elapsed: HalfHours,
  is_soon: Bool,  // so that the first flight often hasn't left
  transfer: Quarters,
) {
  set_time_limit(120s)
  with_cart(["1,P,SIN"], () => {
    write_timetable(three_legs)
    expect gist(reroute()) == "TAG 1 A1 B2 A3"

    legs = change_legs(fates)
    if trace is :loaded | :taken_off { Peers.add_scan("1", "A", :loaded, "AMS", "08:40") }
    if trace == :taken_off { Peers.add_scan("1", "B", :unloaded, "AMS", "08:50") }
    if trace is :seen_further_on | :came_back { Peers.add_scan("1", "B", :seen, "DXB", "10:15") }
    if trace == :came_back { Peers.add_scan("1", "A", :seen, "AMS", "10:20") }
    wait(30m * if is_soon { elapsed % 3 } else { elapsed })

    (start, asked) = modeled_check(legs, fates, trace, 15m * transfer)
    run = check("--transfer {15 * transfer}m")
    expect run.stdout.starts_with(start) and run.stderr == ""
    if start.starts_with("VOID") {
      expect Peers.claims_in_run().starts_with(asked.join(", ")) and Peers.released.size >= 3
    } else {
      expect run.stdout.lines().size == start.lines().size
      expect Peers.claims_in_run() == asked.join(", ") and Peers.released.is_empty()
    }
  })
}

// ## A model of the scans

table Stop | code: Str {
  start    | "AMS"
  change   | "DXB"
  end      | "SIN"
  astray   | "JFK"
}

// These are few, so that scans often tie with each other, and with a departure.
const scan_times: List<Str> = ["09:10", "09:40", "10:00", "13:10", "13:40", "14:00", "19:00"]

type ScanTime = Int where 0 <= it < 7
data Record { event: Event, stop: Stop, time: ScanTime, airline: Airline }
type Records = List<Record> where it.size <= 5

// Where a bag is, as its scans are played in order.
data Whereabouts {
  stop: Stop = :start,
  has_been_here: Bool = false,
  is_loaded_here: Bool = false,
  is_loaded_elsewhere: Bool = false,
  has_flown: Bool = false,
  loadings: List<Record> = [],  // those that it may still be aboard from
}

fn Stop.onward_flight(self) -> Flight? {
  by_dubai.map(line => flight(line)).first_where(leg => leg.from == @code)
}

fn Whereabouts.play(edit self, record: Record) {
  time = at(scan_times[record.time])
  is_early = record.stop.onward_flight() is some(leg) and time < leg.departs
  @loadings.retain(loading => match record.event {
    :loaded => loading.time == record.time
    :unloaded => false
    :seen => loading.stop == record.stop and is_early
  })

  if record.event == :loaded { @loadings.push(record) }

  @stop = record.stop
  if @stop == :start {
    @has_been_here = true
    @is_loaded_elsewhere = false
    if record.event != :seen { @is_loaded_here = record.event == :loaded }
  } else {
    if record.event == :loaded { @is_loaded_elsewhere = true }
    if time > at("10:00") { @has_flown = true }
  }
}

fn Whereabouts.is_loaded(self) -> Bool { @is_loaded_here or @is_loaded_elsewhere }

fn Whereabouts.check_line(self, now: Moment) -> Text {
  if not @is_loaded() and not @has_flown and @stop == :start {
    return if now < at("10:00") { ok_1 } else { "FIND 0074100001, {a1_has_left}" }
  }

  alert = "ALERT 0074100001 at {@stop.code}, "
  if @stop == :astray { return alert + off_route }
  is_aboard = @loadings.any(loading => loading.stop == @stop)
  if @stop.onward_flight() is some(leg) and leg.departs <= now and not is_aboard {
    return alert + if @stop == :start { a1_has_left } else { b2_has_left }
  }

  if now < at("19:00") { ok_1 } else { "" }
}

// Returns the gist of why a cart or a cancel leaves the tag alone.
fn Whereabouts.refusal(self) -> Text? {
  if @is_loaded() and @has_been_here { return "LOADED 1" }
  if @stop != :start { "SCAN 1" } else { none }
}

test "whatever a tagged bag's scans are, a check, a cart and a cancel match a model" (
  records: Records,
  now: ScanTime,
  is_canceled: Bool,
) {
  set_time_limit(120s)
  with_cart(["1,P,SIN"], () => {
    expect gist(reroute()) == "TAG 1 A1 B2"
    for record in records {
      (airline, airport) = (record.airline.letter(), Airport(record.stop.code))
      Peers.add_scan("1", airline, record.event, airport, scan_times[record.time])
    }

    // Of two other airports that tie, the more alarming comes last.
    tie_order: List<Stop> = [:end, :change, :astray, :start]
    in_order = records.sorted_by(
      record => (
        record.time,
        record.event == :loaded,
        tie_order.find(record.stop) else panic("it's listed"),
      )
    )
    var bag = Whereabouts {}
    for record in in_order { bag.play(record) }

    wait_until(scan_times[now])
    expect check().stdout == bag.check_line(at(scan_times[now]))

    run = if is_canceled { cancel("1") } else { reroute() }
    if bag.refusal() is some(line) {
      expect gist(run) == line and Peers.calls_in_run() == "A GET, B GET"
    } else if is_canceled {
      expect gist(run) == "VOID 1, CANCELED 1"
    } else {
      expect gist(run).starts_with(if Clock.now() < at("10:00") { "TAG 1" } else { "VOID 1" })
    }
  })
}
