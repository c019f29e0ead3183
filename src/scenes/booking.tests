// Booking new routes for the bags on a cart.
import server/scenarios { Behavior, CommandResult, FakeResponse, Peers, set_peer_behavior, wait }
import ../fake_airlines { FakeAirlines }
import ../helpers { scan }
import ./setup { departures, gist, reroute, with_cart, write_cart, write_timetable }

with scenarios
with Peers = FakeAirlines.new()

// ## Routes

test "a bag gets the route that arrives first" {
  with_cart(["1,ANN,SIN"], () => {
    expected = """
      TAG 0074100001 to SIN, party ANN
        A1 AMS 2027-03-01 10:00Z -> DXB 2027-03-01 13:00Z
        B2 DXB 2027-03-01 14:00Z -> SIN 2027-03-01 19:00Z

      """
    expect reroute() == CommandResult { stdout: expected }
    expect Peers.held() == "1 A1 B2"
  })
}

test "a longer transfer time rules out the tight routes" {
  with_cart(["1,ANN,SIN"], () => { expect gist(reroute("--transfer 61m")) == "TAG 1 B5" })
}

test "the transfer time is 45 minutes by default" {
  with_cart(["1,ANN,SIN"], () => {
    write_timetable(["A1 AMS 10:00 DXB 13:00", "B2 DXB 13:44 SIN 18:00", "B3 DXB 13:45 SIN 19:00"])
    expect gist(reroute()) == "TAG 1 A1 B3"
  })
}

test "a bag with no route doesn't hold up the others" {
  with_cart(["1,ANN,JFK", "2,BOB,DXB"], () => {
    run = reroute()
    expect gist(run) == "NO ROUTE 1, TAG 2 A1" and run.exit_code == 1
  })
}

test "a bag that's already at its destination isn't sent on a round trip" {
  with_cart(["1,ANN,AMS"], () => {
    write_timetable(["A1 AMS 10:00 DXB 13:00", "A2 DXB 14:00 AMS 17:00"])
    expect gist(reroute()) == "NO ROUTE 1" and Peers.claims.is_empty()
  })
}

// ## Parties

test "a party stays together on a later route, and leaves the earlier one for a bag that fits" {
  with_cart(["1,ANN,SIN", "2,BOB,SIN", "3,ANN,SIN"], () => {
    Peers.set_room("B2", 1)
    expect gist(reroute()) == "TAG 1 A3 B4, TAG 3 A3 B4, TAG 2 A1 B2"
    expect Peers.held() == "1 A3 B4, 2 A1 B2, 3 A3 B4"
  })
}

test "a party that fits nowhere is split, with as many together as possible" {
  with_cart(["1,ANN,SIN", "2,ANN,SIN", "3,ANN,SIN", "4,ANN,SIN"], () => {
    for (number, room) in [("A1", 2), ("B4", 1), ("B5", 3)] { Peers.set_room(number, room) }
    expect gist(reroute()) == "TAG 1 B5, TAG 2 B5, TAG 3 B5, TAG 4 A1 B2"
    expect Peers.held() == "1 B5, 2 B5, 3 B5, 4 A1 B2"
  })
}

test "some of a party go even if the rest can't" {
  with_cart(["1,ANN,DXB", "2,ANN,DXB", "3,ANN,DXB"], () => {
    Peers.set_room("A1", 1)
    expect gist(reroute()) == "TAG 1 A1, NO ROUTE 2, NO ROUTE 3" and Peers.held() == "1 A1"
  })
}

test "a party's bags each go to their own destination" {
  with_cart(["1,ANN,SIN", "2,ANN,DOH"], () => { expect gist(reroute()) == "TAG 1 A1 B2, TAG 2 A3" })
}

test "a bag that turns up later joins its party" {
  with_cart(["1,ANN,SIN", "2,ANN,SIN"], () => {
    Peers.set_room("B2", 1)
    expect gist(reroute()) == "TAG 1 A3 B4, TAG 2 A3 B4"

    write_cart(["3,ANN,SIN", "4,BOB,SIN"])
    expect gist(reroute()) == "TAG 3 A3 B4, TAG 4 A1 B2"
  })
}

test "a bag that joins a party that was split takes the earlier of its routes" {
  with_cart(["1,ANN,SIN", "2,ANN,SIN"], () => {
    for number in ["B2", "B4", "B5"] { Peers.set_room(number, 1) }
    expect gist(reroute()) == "TAG 1 A1 B2, TAG 2 A3 B4"

    for number in ["B2", "B4"] { Peers.set_room(number, 2) }
    write_cart(["3,ANN,SIN"])
    expect gist(reroute()) == "TAG 3 A1 B2"
  })
}

test "a bag doesn't follow one of its party that's going further" {
  with_cart(["1,ANN,SIN"], () => {
    expect gist(reroute()) == "TAG 1 A1 B2"

    write_timetable(departures + ["B6 AMS 10:00 DXB 12:00"])
    write_cart(["2,ANN,DXB"])
    expect gist(reroute()) == "TAG 2 B6"
  })
}

test "a bag doesn't follow one of its party whose route is void" {
  with_cart(["1,ANN,SIN"], () => {
    Peers.set_room("B2", 0)
    expect gist(reroute()) == "TAG 1 A3 B4"

    Peers.cancel("B4")
    Peers.set_room("B2", 1)
    Peers.ignore_releases("A", 500)
    write_cart(["1,ANN,SIN", "2,ANN,SIN"])
    expect gist(reroute()) == "VOID 1, HOLD 1, TAG 2 A1 B2"
    expect not Peers.claims.any((_, sent) => sent.bag == "2" and sent.flight == "A3")
  })
}

test "a flight that this run has filled isn't asked again" {
  with_cart(["1,ANN,DXB", "2,ANN,DXB", "3,BOB,DXB"], () => {
    Peers.set_room("A1", 1)
    expect gist(reroute()) == "TAG 1 A1, NO ROUTE 2, NO ROUTE 3" and Peers.claims.size == 3
  })
}

test "the rest of a party keeps its route when one bag is loaded meanwhile" {
  with_cart(["1,ANN,SIN", "2,ANN,SIN"], () => {
    Peers.add_scan_during_claim("1", "B2", scan(:loaded, "AMS", "09:00"))
    expect gist(reroute()) == "LOADED 1, TAG 2 A1 B2" and Peers.held() == "2 A1 B2"
  })
}

// ## Together or early

// A1 and B2 have room for one bag each.
fn offer_two_small_flights(late_arrival: Str) {
  write_timetable([
    "A1 AMS 10:00 SIN 16:00",
    "B2 AMS 10:30 SIN 16:30",
    "A3 AMS 12:00 SIN {late_arrival}",
  ])
  for number in ["A1", "B2"] { Peers.set_room(number, 1) }
}

test "a party waits 6 hours to stay together, and not a minute more" {
  (arrival, first, second) = each(("22:00", "A3", "A3"), ("22:01", "A1", "B2"))
  with_cart(["1,P,SIN", "2,P,SIN"], () => {
    offer_two_small_flights(arrival)
    expect gist(reroute()) == "TAG 1 {first}, TAG 2 {second}"
    expect Peers.held() == "1 {first}, 2 {second}"
  })
}

test "the limit is worked out afresh for the bags that are left" {
  with_cart(["1,P,SIN", "2,P,SIN", "3,P,SIN"], () => {
    offer_two_small_flights("22:01")
    expect gist(reroute()) == "TAG 1 A1, TAG 2 A3, TAG 3 A3" and Peers.held() == "1 A1, 2 A3, 3 A3"
  })
}

test "a bag joins its party only within the limit, which voids no earlier tag" {
  (room, taken) = each((1, "A1"), (0, "A3"))
  with_cart(["1,P,SIN"], () => {
    write_timetable(["A3 AMS 12:00 SIN 22:01"])
    expect gist(reroute()) == "TAG 1 A3"

    offer_two_small_flights("22:01")
    Peers.set_room("A1", room)
    write_cart(["1,P,SIN", "2,P,SIN"])
    expect gist(reroute()) == "TAG 1 A3, TAG 2 {taken}" and Peers.held() == "1 A3, 2 {taken}"
  })
}

test "a flight that's being avoided doesn't set the limit" {
  with_cart(["1,P,SIN", "2,P,SIN"], () => {
    offer_two_small_flights("22:01")
    Peers.garble("A1", FakeResponse { status: 500 })
    expect gist(reroute()) == "TAG 1 A3, TAG 2 A3"
  })
}

// Party Q shows that A1 has room for just one bag, so P has no reason of its own to ask for B2.
test "a route that's too small for the party sets the limit only if all of it has room" {
  (room, expected) = each((0, "3 A6, 4 A6, 5 A6"), (1, "3 B5, 4 B5, 5 A1 B2"))
  with_cart(["1,Q,DXB", "2,Q,DXB", "3,P,SIN", "4,P,SIN", "5,P,SIN"], () => {
    write_timetable([
      "A1 AMS 10:00 DXB 11:00",
      "B2 DXB 12:00 SIN 16:00",
      "A4 AMS 12:00 DXB 13:00",
      "B5 AMS 12:00 SIN 18:00",
      "A6 AMS 12:00 SIN 23:00",
    ])
    for (number, bags) in [("A1", 1), ("B2", room), ("B5", 2)] { Peers.set_room(number, bags) }
    expect reroute().exit_code == 0 and Peers.held() == "1 A4, 2 A4, {expected}"
  })
}

// ## Backing out

test "a route is given up if there's too little time left once it's confirmed" {
  with_cart(["1,ANN,SIN"], () => {
    set_peer_behavior("A", Behavior { path: "/claims", delay: 4s })
    expect gist(reroute("--transfer 3598s")) == "TAG 1 A3 B4" and Peers.held() == "1 A3 B4"
    expect Peers.claims.size == 4
  })
}

fn delay_scans(delay: Duration) {
  for airline in ["A", "B"] {
    set_peer_behavior(airline, Behavior { path: "/bags", delay })
  }
}

// A bag has to be tagged for A1 by 09:00:10. Its scans come at 09:00:06, and again at 09:00:12.
test "a route is given up if the second reading of the scans uses up the time" {
  with_cart(["1,ANN,SIN"], () => {
    delay_scans(3s)
    expect gist(reroute("--transfer 3590s")) == "TAG 1 A3 B4" and Peers.held() == "1 A3 B4"
  })
}

// The bags have until 09:00:27, and their second readings end at 09:00:24, :30 and :36.
test "if the time runs out among a party's tags, the rest of it takes a later route" {
  with_cart(["1,ANN,SIN", "2,ANN,SIN", "3,ANN,SIN"], () => {
    delay_scans(3s)
    expect gist(reroute("--transfer 3573s")) == "TAG 1 A1 B2, TAG 2 A3 B4, TAG 3 A3 B4"
    expect Peers.held() == "1 A1 B2, 2 A3 B4, 3 A3 B4"
  })
}

test "after a refusal, the earlier legs are released and the next route is tried" {
  with_cart(["1,ANN,SIN"], () => {
    Peers.set_room("B2", 0)
    expect gist(reroute()) == "TAG 1 A3 B4" and Peers.held() == "1 A3 B4"
  })
}

test "if every route is refused, nothing is held" {
  with_cart(["1,ANN,SIN", "2,BOB,SIN"], () => {
    for number in ["B2", "B4", "B5"] { Peers.set_room(number, 0) }
    run = reroute()
    expect gist(run) == "NO ROUTE 1, NO ROUTE 2" and run.exit_code == 1 and Peers.held() == ""
    expect Peers.claims.size == 5  // The second bag didn't ask again.
  })
}

test "a claim with an unclear answer is released, in case it took effect" {
  with_cart(["1,ANN,SIN"], () => {
    Peers.garble(
      "B2",
      each(
        FakeResponse { status: 0 },
        FakeResponse { status: 500 },
        FakeResponse { body: "<html>" },
        FakeResponse { status: 202, body: `{"status":"waitlisted"}` },
      ),
    )
    expect gist(reroute()) == "TAG 1 A3 B4" and Peers.held() == "1 A3 B4"
  })
}

test "a call that fails is tried three times" {
  with_cart(["1,ANN,DXB"], () => {
    Peers.garble("A1", FakeResponse { status: 503 })
    expect gist(reroute()) == "HOLD 1"
    expect Peers.claims_in_run() == "1 A1, 1 A1, 1 A1"
  })
}

test "a bag isn't said to have no route when an airline didn't answer" {
  with_cart(["1,ANN,DXB", "2,BOB,JFK"], () => {
    Peers.garble("A1", FakeResponse { status: each(500, 401, 404, 429) })
    run = reroute()
    expect gist(run) == "HOLD 1, NO ROUTE 2" and run.exit_code == 3 and Peers.held() == ""
  })
}

test "an airline whose claims keep failing is left alone" {
  with_cart(["1,ANN,SIN"], () => {
    broken = [0, 1, 2, 3, 4, 5].map(i => "A{i} AMS 10:00 SIN 20:0{i}")
    write_timetable(broken + ["B5 AMS 12:00 SIN 23:00"])
    for i in 0..6 { Peers.garble("A{i}", FakeResponse { status: 400 }) }
    expect gist(reroute()) == "TAG 1 B5" and Peers.claims.size == 4
  })
}

test "a bag gets no other route until its space is released" {
  with_cart(["1,ANN,SIN"], () => {
    Peers.set_room("B2", 0)
    Peers.ignore_releases("A", each(404, 500, 202))
    expect gist(reroute()) == "HOLD 1" and Peers.held() == "1 A1"
    expect gist(reroute()) == "HOLD 1" and Peers.held() == "1 A1"

    Peers.end_outages()
    expect gist(reroute()) == "TAG 1 A3 B4" and Peers.held() == "1 A3 B4"
  })
}

test "space that's left over is released even if its bag is no longer on the cart" {
  with_cart(["1,ANN,SIN"], () => {
    Peers.set_room("B2", 0)
    Peers.ignore_releases("A", 500)
    _ = reroute()
    write_cart([])
    wait(each(0s, 24h))
    expect gist(reroute()) == "HOLD 1"

    Peers.end_outages()
    expect reroute() == CommandResult {} and Peers.held() == ""
  })
}
