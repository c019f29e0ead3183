// Compares what a check, a cart and a cancel make of a tagged bag's scans with a model that plays
// them in order.
import server/scenarios { Peers }
import ../codes { Airport }
import ../fake_airlines { FakeAirlines }
import ../helpers { at, by_dubai, flight }
import ../scans { Event }
import ../timetable { Airline, Flight }
import ./setup {
  a1_has_left, b2_has_left, cancel, check, gist, off_route, ok_1, reroute, wait_until, with_cart,
}

with scenarios
with Peers = FakeAirlines.new()

table Stop | code: Str {
  start    | "AMS"
  change   | "DXB"
  end      | "SIN"
  astray   | "JFK"
}

// These are few, so that scans often tie with each other, and with a departure.
const scan_times: List<Str> = ["09:10", "09:40", "10:00", "13:10", "13:40", "14:00", "19:00"]

type ScanTime = Int where 0 <= it < 7
data Record { event: Event, stop: Stop, time: ScanTime, airline: Airline }
type Records = List<Record> where it.size <= 5

// Where a bag is, as its scans are played in order.
data Whereabouts {
  stop: Stop = :start,
  has_been_here: Bool = false,
  is_loaded_here: Bool = false,
  is_loaded_elsewhere: Bool = false,
  has_flown: Bool = false,
  loadings: List<Record> = [],  // those that it may still be aboard from
}

fn Stop.onward_flight(self) -> Flight? {
  by_dubai.map(line => flight(line)).first_where(leg => leg.from == @code)
}

fn Whereabouts.play(edit self, record: Record) {
  time = at(scan_times[record.time])
  is_early = record.stop.onward_flight() is some(leg) and time < leg.departs
  @loadings.retain(loading => match record.event {
    :loaded => loading.time == record.time
    :unloaded => false
    :seen => loading.stop == record.stop and is_early
  })

  if record.event == :loaded { @loadings.push(record) }

  @stop = record.stop
  if @stop == :start {
    @has_been_here = true
    @is_loaded_elsewhere = false
    if record.event != :seen { @is_loaded_here = record.event == :loaded }
  } else {
    if record.event == :loaded { @is_loaded_elsewhere = true }
    if time > at("10:00") { @has_flown = true }
  }
}

fn Whereabouts.is_loaded(self) -> Bool { @is_loaded_here or @is_loaded_elsewhere }

fn Whereabouts.check_line(self, now: Moment) -> Text {
  if not @is_loaded() and not @has_flown and @stop == :start {
    return if now < at("10:00") { ok_1 } else { "FIND 0074100001, {a1_has_left}" }
  }

  alert = "ALERT 0074100001 at {@stop.code}, "
  if @stop == :astray { return alert + off_route }
  is_aboard = @loadings.any(loading => loading.stop == @stop)
  if @stop.onward_flight() is some(leg) and leg.departs <= now and not is_aboard {
    return alert + if @stop == :start { a1_has_left } else { b2_has_left }
  }

  if now < at("19:00") { ok_1 } else { "" }
}

// Returns the gist of why a cart or a cancel leaves the tag alone.
fn Whereabouts.refusal(self) -> Text? {
  if @is_loaded() and @has_been_here { return "LOADED 1" }
  if @stop != :start { "SCAN 1" } else { none }
}

test "whatever a tagged bag's scans are, a check, a cart and a cancel match a model" (
  records: Records,
  now: ScanTime,
  is_canceled: Bool,
) {
  set_time_limit(120s)
  with_cart(["1,P,SIN"], () => {
    expect gist(reroute()) == "TAG 1 A1 B2"
    for record in records {
      (airline, airport) = (record.airline.letter(), Airport(record.stop.code))
      Peers.add_scan("1", airline, record.event, airport, scan_times[record.time])
    }

    // Of two other airports that tie, the more alarming comes last.
    tie_order: List<Stop> = [:end, :change, :astray, :start]
    in_order = records.sorted_by(
      record => (
        record.time,
        record.event == :loaded,
        tie_order.find(record.stop) else panic("it's listed"),
      )
    )
    var bag = Whereabouts {}
    for record in in_order { bag.play(record) }

    wait_until(scan_times[now])
    expect check().stdout == bag.check_line(at(scan_times[now]))

    run = if is_canceled { cancel("1") } else { reroute() }
    if bag.refusal() is some(line) {
      expect gist(run) == line and Peers.calls_in_run() == "A GET, B GET"
    } else if is_canceled {
      expect gist(run) == "VOID 1, CANCELED 1"
    } else {
      expect gist(run).starts_with(if Clock.now() < at("10:00") { "TAG 1" } else { "VOID 1" })
    }
  })
}
