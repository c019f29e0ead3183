// Both airlines, as README.md describes them. The peers are named "A" and "B", and bags go by their
// short names.
import json
import time
import server/scenarios { FakeResponse, PeerRequest, Peers }
import ./codes { Airport }
import ./helpers { short_name }
import ./scans { Event, Scan }

pub fn hang() -> FakeResponse { FakeResponse { status: 500, delay_ms: 60_000 } }

pub fn busy() -> FakeResponse {
  FakeResponse { status: 503, headers: [("retry-after", "9")] }
}

pub data Claim {
  booking: Text,
  bag: Text,
  flight: Text,
  leg: Text,  // all that the request said of the flight, worded as a line of a tag is
  is_held: Bool,
}

pub shared type FakeAirlines {
  pub claims: Map<Text, Claim> = Map(),  // all that were ever asked for, by id
  pub released: Set<Text> = Set(),
  pub room: Map<Text, Int> = Map(),  // a flight that isn't listed has room for everything
  scans: Map<(Text, Text), List<Scan>> = Map(),  // by bag and airline
  // By bag and flight. Each joins `scans` when the next claim for that bag and flight comes.
  scans_during_claims: Map<(Text, Text), Scan> = Map(),
  requests: List<PeerRequest> = [],  // those since the latest run began

  // Ways to misbehave.
  garbled: Map<Text, FakeResponse> = Map(),       // what's sent in place of a flight's confirmation
  scan_replies: Map<Text, FakeResponse> = Map(),  // what's sent in place of a bag's scans
  stuck: Set<Text> = Set(),                       // bags whose releases hang
  pub stuck_flights: Set<Text> = Set(),           // flights whose releases hang
  // What an airline says to every call with some method, without acting on it.
  outages: Map<(Text, Text), FakeResponse> = Map(),
}

pub fn FakeAirlines.new() -> FakeAirlines { FakeAirlines {} }

// ## Answering

pub FakeAirlines is Peers {
  fn respond(edit self, request: PeerRequest) -> FakeResponse {
    expect request.header("authorization") == "Bearer token-{request.peer}"
    @requests.push(request)
    if @outages.get((request.peer, request.route[0])) is some(reply) { return reply }
    match request.route {
      ["GET", "bags", tag, "scans"] => @list_scans(request, short_name(tag))
      ["PUT", "claims", id] => @take_claim(request, id)
      ["DELETE", "claims", id] => @release(request, id)
      else => FakeResponse { status: 404 }
    }
  }
}

fn FakeAirlines.list_scans(self, request: PeerRequest, bag: Text) -> FakeResponse {
  if @scan_replies.get(bag) is some(reply) { return reply }
  found = @scans.get((bag, request.peer)) else []
  FakeResponse { body: json.object().put("scans", found).finish() }
}

fn FakeAirlines.take_claim(edit self, request: PeerRequest, id: Str) -> FakeResponse {
  bag = short_name(request.text_at("bag"))
  (flight, booking) = (request.text_at("flight"), id.cut('.').0)
  expect flight.starts_with(request.peer)
  if @released.has("{request.peer} {id}") { return FakeResponse { status: 409 } }

  // A bag never has space on two routes at once.
  expect @claims.all(
    (_, other) => not other.is_held or other.bag != bag or other.booking == booking
  )

  taken =
    @claims.count((other_id, other) => other.is_held and other.flight == flight and other_id != id)
  is_held = not (@room.get(flight) is some(room) and taken >= room)
  @claims[id] = Claim { booking, bag, flight, leg: leg_of(request), is_held }
  if @scans_during_claims.swap_remove((bag, flight)) is some(scan) {
    @record_scan(bag, request.peer, scan)
  }

  if not is_held { return FakeResponse { status: 409 } }
  @garbled.get(flight) else FakeResponse { status: 201, body: `{"status":"confirmed"}` }
}

fn leg_of(request: PeerRequest) -> Text {
  (from, to) = (stop_of(request, "from", "departs"), stop_of(request, "to", "arrives"))
  "{request.text_at("flight")} {from} -> {to}"
}

fn stop_of(request: PeerRequest, airport_field: Str, time_field: Str) -> Text {
  moment = time.parse(request.text_at(time_field)) else panic("a claim's times are RFC 3339")
  "{request.text_at(airport_field)} {"{moment}".replace("T", " ").replace(":00.000Z", "Z")}"
}

fn FakeAirlines.release(edit self, request: PeerRequest, id: Str) -> FakeResponse {
  if @claims.get(id) is some(sent) and (@stuck.has(sent.bag) or @stuck_flights.has(sent.flight)) {
    return hang()
  }

  @released.add("{request.peer} {id}")
  if edit @claims.get(id) is some(held) and held.flight.starts_with(request.peer) {
    held.is_held = false
  }

  FakeResponse { status: 204 }
}

// ## What a test can ask

// The latest run's calls, such as "A GET, B GET, A DELETE".
pub fn FakeAirlines.calls_in_run(self) -> Text {
  @requests.map(request => "{request.peer} {request.route[0]}").join(", ")
}

// The bag and flight of each of the latest run's claims, such as "1 A1, 1 B2".
pub fn FakeAirlines.claims_in_run(self) -> Text {
  @requests
    .filter(request => request.route[0] == "PUT")
    .map(request => "{short_name(request.text_at("bag"))} {request.text_at("flight")}")
    .join(", ")
}

// The space that's held, in the order of the tags, such as "1 A1 B2, 2 B5".
pub fn FakeAirlines.held(self) -> Text {
  var by_bag = Map<Text, Text>()
  for _, each_claim in @claims {
    if each_claim.is_held {
      by_bag.get_or_insert(each_claim.bag, each_claim.bag).add(" {each_claim.flight}")
    }
  }

  by_bag.values().sorted().join(", ")
}

// The flights on which this bag has space.
pub fn FakeAirlines.held_for(self, bag: Str) -> List<Text> {
  @claims.values().filter(sent => sent.is_held and sent.bag == bag).map(sent => sent.flight)
}

// The bags that have ever been scanned as loaded.
pub fn FakeAirlines.loaded_bags(self) -> Set<Text> {
  var bags = Set<Text>()
  for (bag, _), found in @scans {
    if found.any(scan => scan.event == :loaded) { bags.add(bag) }
  }

  bags
}

// ## Setting the scene

pub fn FakeAirlines.begin_run(edit self) { @requests.clear() }

pub fn FakeAirlines.hold(edit self, booking: Text, bag: Text, flight: Text) {
  @claims["{booking}.1"] = Claim { booking, bag, flight, leg: flight, is_held: true }
}

pub fn FakeAirlines.set_room(edit self, flight: Str, bags: Int) { @room[flight] = bags }

pub fn FakeAirlines.cancel(edit self, flight: Str) {
  @room[flight] = 0
  for _, edit each_claim in @claims {
    if each_claim.flight == flight { each_claim.is_held = false }
  }
}

pub fn FakeAirlines.record_scan(edit self, bag: Text, airline: Text, scan: Scan) {
  @scans.get_or_insert((bag, airline), []).push(scan)
}

pub fn FakeAirlines.add_scan(
  edit self,
  bag: Text,
  airline: Text,
  event: Event,
  airport: Airport,
  time_of_day: Str,
) {
  @record_scan(bag, airline, helpers.scan(event, airport, time_of_day))
}

pub fn FakeAirlines.add_scan_during_claim(edit self, bag: Text, flight: Text, scan: Scan) {
  @scans_during_claims[(bag, flight)] = scan
}

// ## Misbehaving

pub fn FakeAirlines.garble(edit self, flight: Str, reply: FakeResponse) { @garbled[flight] = reply }

pub fn FakeAirlines.garble_scans(edit self, bag: Str, reply: FakeResponse) {
  @scan_replies[bag] = reply
}

// Begins an outage.
pub fn FakeAirlines.break_down(edit self, airline: Text, method: Text, reply: FakeResponse) {
  @outages[(airline, method)] = reply
}

// Begins an outage of the airline's releases.
pub fn FakeAirlines.ignore_releases(edit self, airline: Text, status: Int) {
  @break_down(airline, "DELETE", FakeResponse { status })
}

// A fault that's set for one bag or one flight isn't an outage, and goes on.
pub fn FakeAirlines.end_outages(edit self) { @outages.clear() }

pub fn FakeAirlines.hang_on_release(edit self, bag: Str) { @stuck.add(bag) }
pub fn FakeAirlines.hang_on_flight(edit self, flight: Str) { @stuck_flights.add(flight) }
pub fn FakeAirlines.stop_hanging(edit self, bag: Str) { _ = @stuck.swap_remove(bag) }
