// The two airlines' servers. README.md describes their API.
import json { Json }
import web
import ./cart { Bag }
import ./ledger { Booking }
import ./routes { Route }
import ./scans { Scan }
import ./stalls { ReleaseStalls }
import ./timetable { Airline, Flight }

const timeout = 5s

// It keeps a record of its calls for proofs, by each bag's tag. It can't be copied, since the calls
// of a copy would be missing from that record.
pub unique type Airlines {
  a: web.Client,
  b: web.Client,
  release_stalls: ReleaseStalls = ReleaseStalls.new(),
  // All of the bag's scans, as this run last read them. There's no entry if that reading failed.
  pub readonly last_reading: ProofOnly<SpecMap<Text, List<Scan>>> = proof_only(SpecMap()),
  // The booking that may have space, from its first claim until all of its legs are released.
  pub readonly held: ProofOnly<SpecMap<Text, Booking>> = proof_only(SpecMap()),
  // The leg from which the bag's latest claims confirmed all the rest, with no release begun since.
  pub readonly confirmed: ProofOnly<SpecMap<Text, Size>> = proof_only(SpecMap()),
}

// Each token goes only to its own airline.
pub fn Airlines.from_settings() -> Airlines {
  Airlines {
    a: patient(web.from_env(url: "AIRLINE_A_URL", bearer: "AIRLINE_A_TOKEN")),
    b: patient(web.from_env(url: "AIRLINE_B_URL", bearer: "AIRLINE_B_TOKEN")),
  }
}

// Starts the record from the bookings that earlier runs may have claimed space for.
pub fn Airlines.resume(edit self, _bookings: Map<Text, Booking>) {
  claim every tag: Text {
    @held.get(tag) == _bookings.get(tag) and not @confirmed.has(tag)
  }

  @held = proof_only(SpecMap.of(_bookings))
  @confirmed = proof_only(SpecMap())
}

// Whether the bag can't have space under any other booking.
spec fn Airlines.holds_no_other(self, booking: Booking) -> Bool {
  if @held.get(booking.bag.tag) is some(other) { other.is_same_as(booking) } else { true }
}

// Whether every leg of this route is confirmed for this bag, and none has been given up since.
pub spec fn Airlines.have_confirmed(self, bag: Bag, route: Route) -> Bool {
  @have_confirmed_from(bag, route, 0)
}

// The same, of this leg and those after it.
pub spec fn Airlines.have_confirmed_from(self, bag: Bag, route: Route, leg: Int) -> Bool {
  @confirmed.get(bag.tag) is some(start)
    and start <= leg
    and @held.get(bag.tag) is some(booking)
    and booking.bag == bag
    and booking.route == route
}

spec fn Airlines.only_changed_for(self, tag: Text, earlier: Airlines) -> Bool {
  every other: Text {
    other == tag
      or (@held.get(other) == earlier.held.get(other)
        and @confirmed.get(other) == earlier.confirmed.get(other))
  }
}

// Every call in the API is safe to repeat.
fn patient(api: web.Client) -> web.Client {
  statuses: List<u16> = [429, 500, 502, 503, 504]
  retry = web.Retry { max_attempts: 3, statuses, time_limit: 20s, keep_last_response: true }
  web.Client { ..api, timeout, retry }
}

fn Airlines.server(self, airline: Airline) -> read web.Client {
  match airline {
    :a => @a
    :b => @b
  }
}

// An airline gave no answer that can be relied on. If the call was a change, it may have been made.
// It's a stall if finding that out took as long as a timeout, whatever the cause.
pub data Trouble { airline: Airline, detail: Text, is_stall: Bool }

fn trouble(airline: Airline, take detail: Text, began: MonotonicTime) -> Trouble {
  Trouble { airline, detail, is_stall: Clock.monotonic() - began >= timeout }
}

// ## Scans

data ScanList is Json { scans: List<Scan> }

// Either airline may have loaded the bag, so this needs an answer from both.
pub fn Airlines.scans(edit self, tag: Text) -> List<Scan> {
  claim if succeeds { @last_reading.get(tag) == result } else { not @last_reading.has(tag) }
  claim every other: Text {
    other == tag or @last_reading.get(other) == (old @last_reading).get(other)
  }

  // Each airline has answered about this bag, and none of its scans is left out.
  claim if succeeds {
    every airline: Airline {
      last Airlines.scans_from(_, airline, tag) returned given
        and every scan in given { result.has(scan) }
    }
  }

  @last_reading = proof_only(@last_reading.without(tag))
  var found = List<Scan>()
  for airline in Airline.all { found.append(@scans_from(airline, tag)) }
  @last_reading = proof_only(@last_reading.with_entry(tag, found))
  found
}

fn Airlines.scans_from(self, airline: Airline, tag: Str) -> List<Scan> {
  began = Clock.monotonic()
  list = @server(airline).get_json<ScanList>("/bags/{tag}/scans") catch e {
    fail trouble(airline, e.operator_message(), began)
  }

  list.scans
}

// Whether the last reading of the bag's scans came, and shows it neither loaded nor elsewhere.
pub spec fn Airlines.saw_still_here(self, bag: Bag, here: Str) -> Bool {
  @last_reading.get(bag.tag) is some(found)
    and scans.show_no_loading(found, here)
    and not scans.show_elsewhere(found, here)
}

// Whether the last reading of the bag's scans came, and has a scan that was made here.
pub spec fn Airlines.saw_at(self, bag: Bag, here: Str) -> Bool {
  @last_reading.get(bag.tag) is some(found) and any scan in found { scan.airport == here }
}

// ## Claims

data ClaimRequest is Json {
  bag: Text,
  flight: Text,
  from: Text,
  departs: Moment,
  to: Text,
  arrives: Moment,
}

spec fn names(request: ClaimRequest, flight: Flight) -> Bool {
  request.flight == flight.number
    and (request.from == flight.from and request.departs == flight.departs)
    and (request.to == flight.to and request.arrives == flight.arrives)
}

data ClaimReply is Json { status: Text }

pub type Answer = confirmed | refused(Flight) | unknown(Flight, Trouble)

// Claims the legs from `start` and before `end` in order, and stops at the first that isn't
// confirmed.
pub fn Airlines.secure(edit self, booking: Booking, start: Size, end: Size) -> Answer {
  // A bag never has space on two routes at once.
  proved require @holds_no_other(booking)
  claim @held.get(booking.bag.tag) == booking, @only_changed_for(booking.bag.tag, old self)
  claim if result is :confirmed and end == booking.route.legs.size {
    @confirmed.get(booking.bag.tag) == start
  } else {
    not @confirmed.has(booking.bag.tag)
  }

  claim if result is :confirmed {
    every leg in start..end { Airlines.claim_leg(_, booking, leg) returned :confirmed }
  }

  @held = proof_only(@held.with_entry(booking.bag.tag, booking))
  @confirmed = proof_only(@confirmed.without(booking.bag.tag))
  for leg in start..end {
    answer = @claim_leg(booking, leg)
    if answer is not :confirmed { return answer }
  }

  if end == booking.route.legs.size {
    @confirmed = proof_only(@confirmed.with_entry(booking.bag.tag, start))
  }

  :confirmed
}

fn Airlines.claim_leg(self, booking: Booking, leg: Size) -> Answer {
  // The request names this bag and this leg. Which server `server` picks is only tested.
  claim before json.encode<ClaimRequest>(sent) {
    sent.bag == booking.bag.tag and names(sent, booking.route.legs[leg])
  }

  claim before web.Client.request(server, _, call) {
    identical(server, @server(booking.route.legs[leg].airline))
      and any json.encode<ClaimRequest>(_) returned sent {
        call.body is :json(body) and body == sent
      }
  }

  // It only counts as confirmed if the airline's reply says so.
  claim if result is :confirmed {
    last web.Response.parse_json<ClaimReply> returned said and said.status == "confirmed"
  }

  flight = booking.route.legs[leg]
  body = json.encode(ClaimRequest {
    bag: booking.bag.tag,
    flight: flight.number,
    from: flight.from,
    departs: flight.departs,
    to: flight.to,
    arrives: flight.arrives,
  })

  call = web.Request { method: "PUT", body: :json(body) }
  began = Clock.monotonic()
  reply = @server(flight.airline)
      .request("/claims/{claim_id(booking, leg)}", call).parse_json<ClaimReply>() catch e {
    return if e.code == "409" {
      :refused(flight)
    } else {
      :unknown(flight, trouble(flight.airline, e.operator_message(), began))
    }
  }

  if reply.status == "confirmed" { return :confirmed }
  :unknown(flight, trouble(flight.airline, "a claim wasn't confirmed or refused", began))
}

// Some of a booking's space may still be held.
pub data Unreleased { trouble: Trouble, has_tried_every_leg: Bool }

// Releases every leg, whether or not it was claimed. If one fails, the others are still released.
// A leg is only skipped for the stalls of earlier bookings, so a run's first release skips none.
pub fn Airlines.release(edit self, booking: Booking) {
  proved require @holds_no_other(booking)
  claim if succeeds { not @held.has(booking.bag.tag) } else { identical(@held, old @held) }
  claim not @confirmed.has(booking.bag.tag), @only_changed_for(booking.bag.tag, old self)
  claim every leg in 0..booking.route.legs.size {
    Airlines.release_leg(_, booking, leg) called
      or (old @release_stalls).outage(booking.route.legs[leg]) is not none
  }

  claim if fails Unreleased { has_tried_every_leg: true, .. } {
    every leg in 0..booking.route.legs.size { Airlines.release_leg(_, booking, leg) called }
  }

  claim if succeeds {
    every leg in 0..booking.route.legs.size { Airlines.release_leg(_, booking, leg) returned _ }
  }

  @confirmed = proof_only(@confirmed.without(booking.bag.tag))
  outages = booking.route.legs.map(flight => @release_stalls.outage(flight))
  var problem: Trouble? = none, stalled = List<(Flight, Trouble)>()
  for leg, flight in booking.route.legs {
    if outages[leg] is some(e) {
      problem = e
      continue
    }

    @release_leg(booking, leg) catch e {
      problem = e
      if e.is_stall {
        stalled.push((flight, e))
        continue
      }
    }

    @release_stalls.note_answer(flight)
  }

  // These come last, or one good leg on each route would hide that every bag costs a wait.
  for (flight, e) in stalled { @release_stalls.note_stall(flight, e) }

  if problem is some(e) {
    fail Unreleased { trouble: e, has_tried_every_leg: outages.all(outage => outage is none) }
  }

  @held = proof_only(@held.without(booking.bag.tag))
}

pub fn Airlines.give_releases_another_chance(edit self) { @release_stalls.give_another_chance() }

fn Airlines.release_leg(self, booking: Booking, leg: Size) {
  airline = booking.route.legs[leg].airline
  call = web.Request { method: "DELETE" }
  began = Clock.monotonic()
  response = @server(airline).request("/claims/{claim_id(booking, leg)}", call) catch e {
    fail trouble(airline, e.operator_message(), began)
  }

  // A 202 would only mean that the airline means to release it.
  if response.status is not 200 | 204 { fail trouble(airline, "a release wasn't confirmed", began) }
}

// It's the same in every run, so that a later one can repeat or release the claim.
fn claim_id(booking: Booking, leg: Size) -> Text { "{booking.id}.{leg + 1}" }
