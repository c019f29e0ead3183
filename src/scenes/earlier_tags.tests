// Running a cart whose bags already have tags.
import server/scenarios {
  Behavior, CommandResult, FakeResponse, Peers, read_file, run_command, set_peer_behavior, wait,
}
import ../codes { Airport }
import ../fake_airlines { FakeAirlines }
import ../helpers { at }
import ./setup {
  b2_and_b5, gist, no_time_for_b2, reroute, retime_a1, wait_until, with_cart, with_tags, write_cart,
  write_timetable,
}

with scenarios
with Peers = FakeAirlines.new()

test "a second run prints the same tag, and takes no more space" {
  with_cart(["1,ANN,SIN"], () => {
    first = reroute()
    wait(each(0s, 59m))
    expect reroute() == first and Peers.held() == "1 A1 B2" and Peers.claims.size == 2
  })
}

test "a bag that misses its new flight too gives up that route for another" {
  with_cart(["1,ANN,SIN"], () => {
    _ = reroute()
    wait(each(at("10:00") - Clock.now(), 61m))
    run = reroute()
    expect run.stdout.starts_with(
      "VOID 0074100001 and take off its earlier tag, because A1 has left\n"
    )
    expect gist(run) == "VOID 1, TAG 1 A3 B4" and run.exit_code == 0 and Peers.held() == "1 A3 B4"
  })
}

test "a tag whose flight leaves while it's being confirmed is void, and isn't printed again" {
  with_cart(["1,ANN,SIN"], () => {
    _ = reroute()
    wait(at("10:00") - 3s - Clock.now())
    set_peer_behavior("A", Behavior { path: each("/claims", "/bags"), delay: 2s })
    set_peer_behavior("B", Behavior { path: "/claims", delay: 2s })
    run = reroute()
    expect run.stdout.starts_with(
      "VOID 0074100001 and take off its earlier tag, because A1 has left\n"
    )
    expect gist(run) == "VOID 1, TAG 1 A3 B4" and Peers.held() == "1 A3 B4"
  })
}

test "when a leg is canceled, the rest of the route is released" {
  with_cart(["1,ANN,SIN"], () => {
    _ = reroute()
    canceled = each("A1", "B2")
    Peers.cancel(canceled)
    run = reroute()
    expect run.stdout.contains("because {canceled} no longer has space for it\n")
    expect gist(run) == "VOID 1, TAG 1 A3 B4" and Peers.held() == "1 A3 B4"
  })
}

test "an airline that won't release its leg doesn't leave the other's space held" {
  (stubborn, kept) = each(("A", "1 A1"), ("B", "1 B2"))
  with_cart(["1,ANN,SIN"], () => {
    _ = reroute()
    wait(61m)
    Peers.ignore_releases(stubborn, 500)
    expect gist(reroute()) == "VOID 1, HOLD 1" and Peers.held() == kept
  })
}

test "a void tag's space is released by a later run, even if its bag has left the cart" {
  with_cart(["1,ANN,SIN"], () => {
    _ = reroute()
    Peers.cancel("B2")
    Peers.ignore_releases("A", 500)
    expect gist(reroute()) == "VOID 1, HOLD 1" and Peers.held() == "1 A1"

    Peers.end_outages()
    write_cart([])
    expect reroute() == CommandResult {} and Peers.held() == ""
  })
}

test "a void tag isn't printed again, even if the reason for it goes away" {
  with_cart(["1,ANN,SIN"], () => {
    _ = reroute()
    for airline in ["A", "B"] { Peers.ignore_releases(airline, 500) }
    write_cart(["1,ANN,DOH"])
    expect gist(reroute()) == "VOID 1, HOLD 1"

    write_cart(["1,ANN,SIN"])
    expect gist(reroute()) == "HOLD 1" and Peers.held() == "1 A1 B2"
  })
}

test "a bag whose destination has changed is booked again" {
  with_cart(["1,ANN,SIN"], () => {
    _ = reroute()
    write_cart(["1,ANN,DOH"])
    expect gist(reroute()) == "VOID 1, TAG 1 A3" and Peers.held() == "1 A3"
  })
}

test "a bag that turns up at another airport is booked again from there" {
  with_cart(["1,ANN,SIN"], () => {
    _ = reroute()
    (airport, legs) = each(("DOH", "B4"), ("DXB", "B2"))
    Peers.add_scan("1", "A", :seen, Airport(airport), "08:50")
    run = reroute(airport: airport)
    expect run.stdout.contains("because its party, destination or airport has changed\n")
    expect gist(run) == "VOID 1, TAG 1 {legs}" and Peers.held() == "1 {legs}"
  })
}

test "a bag whose party has changed is booked again" {
  with_cart(["1,ANN,SIN"], () => {
    _ = reroute()
    write_cart(["1,BOB,SIN"])
    run = reroute()
    expect gist(run) == "VOID 1, TAG 1 A1 B2" and run.stdout.contains("party BOB")
    expect Peers.held() == "1 A1 B2"
  })
}

test "a tag that can't be confirmed again is neither printed nor taken back" {
  with_cart(["1,ANN,SIN"], () => {
    _ = reroute()
    Peers.garble("B2", FakeResponse { status: 500 })
    expect gist(reroute()) == "HOLD 1" and Peers.held() == "1 A1 B2"
  })
}

test "a booking is forgotten two days after it lands" {
  with_cart(["1,ANN,SIN"], () => {
    _ = reroute()
    write_cart([])
    wait(57h)
    expect reroute() == CommandResult {} and read_file("ledger/0074100001.json") is not none
    wait(2h)
    expect reroute() == CommandResult {} and read_file("ledger/0074100001.json") is none
  })
}

// ## Delays

test "a delayed flight's tag is printed again with its new times, and confirmed with the old" {
  with_tags(["1,P1,SIN"], () => {
    claims = Peers.claims
    retime_a1("10:15", "13:15")
    wait_until("10:05")
    expected = """
      TAG 0074100001 to SIN, party P1
        A1 AMS 2027-03-01 10:15Z -> DXB 2027-03-01 13:15Z
        B2 DXB 2027-03-01 14:00Z -> SIN 2027-03-01 19:00Z

      """
    expect run_command("--airport AMS cart timetable") == CommandResult { stdout: expected }
    expect Peers.claims == claims and Peers.released.is_empty()
  })
}

test "a tag is void once its flight has left, by the current times" {
  (departs, now) = each(("09:30", "09:30"), ("10:15", "10:15"))
  with_tags(["1,P1,SIN"], () => {
    retime_a1(departs, "13:00")
    wait_until(now)
    run = reroute()
    expect gist(run) == "VOID 1, TAG 1 B5" and run.stdout.contains("because A1 has left\n")
  })
}

test "a bag joins its party on a flight that's delayed" {
  with_tags(["1,P1,SIN"], () => {
    write_timetable(b2_and_b5 + ["A1 AMS 10:15 DXB 13:15", "A6 AMS 11:00 SIN 18:00"])
    write_cart(["2,P1,SIN"])
    run = reroute()
    expect gist(run) == "TAG 2 A1 B2" and run.stdout.contains("A1 AMS 2027-03-01 10:15Z")
  })
}

test "a tag is void if a connection has shrunk to less than the transfer time" {
  with_tags(["1,P1,SIN"], () => {
    if each(true, false) {
      retime_a1("10:16", "13:16")
    } else {
      write_timetable(["B2 DXB 13:44 SIN 19:00", "B5 AMS 12:00 SIN 23:00"])
    }

    run = reroute()
    expect run.stdout.starts_with("VOID 0074100001 and take off its earlier tag, {no_time_for_b2}")
    expect gist(run) == "VOID 1, TAG 1 B5" and run.exit_code == 0 and Peers.held() == "1 B5"
  })
}

test "a connection that hasn't shrunk stands, even with a longer transfer time" {
  with_tags(["1,P1,SIN"], () => { expect gist(reroute("--transfer 2h")) == "TAG 1 A1 B2" })
}

test "the first problem on a route is the one that counts" {
  with_tags(["1,P1,SIN"], () => {
    retime_a1("10:16", "13:16")
    match each(0..3) {
      0 => {
        Peers.cancel("A1")
        expect reroute().stdout.contains("because A1 no longer has space for it\n")
      }
      1 => {
        Peers.garble("A1", FakeResponse { status: 503 })
        expect gist(reroute()) == "HOLD 1" and Peers.held() == "1 A1 B2"
      }
      else => {
        Peers.cancel("B2")
        expect reroute().stdout.contains(no_time_for_b2)
      }
    }
  })
}

test "a booking is forgotten by its booked times" {
  with_tags(["1,P1,SIN"], () => {
    write_timetable(["B2 DXB 18:00 SIN 23:00"])
    write_cart([])
    wait(59h)
    expect reroute() == CommandResult {} and read_file("ledger/0074100001.json") is none
  })
}
