// Following tagged bags with --check. The tests of bags that are off their route or left behind are
// in scans.tests.
import tasks
import server/scenarios {
  Behavior, CommandResult, FakeResponse, Peers, read_file, set_peer_behavior, wait, write_file,
}
import ../fake_airlines { FakeAirlines }
import ../helpers { at, scan }
import ./setup {
  a1_has_left, b2_and_b5, b2_dropped, b2_has_left, check, departures, gist, load_now,
  no_time_for_b2, reroute, retime_a1, wait_until, with_cart, with_tags, write_timetable,
}

with scenarios
with Peers = FakeAirlines.new()

test "a check confirms the tags that start at its airport, and no others" {
  with_tags(["1,P1,SIN", "2,P2,SIN"], () => {
    Peers.add_scan("2", "A", :loaded, "AMS", "08:50")
    expect check(airport: "DXB") == CommandResult {} and Peers.calls_in_run() == ""
    expect check() == CommandResult { stdout: "OK 0074100001\nOK 0074100002\n" }
    expect Peers.claims_in_run() == "1 A1, 1 B2, 2 A1, 2 B2" and Peers.claims.size == 4
  })
}

test "a check passes a tag whose connection is long enough, or hasn't shrunk" {
  with_tags(["1,P1,SIN"], () => {
    var options = ""
    match each(0..3) {
      0 => retime_a1("10:15", "13:15")
      1 => {
        row = "A,A1,AMS,2027-03-01T22:00:00Z,DXB,2027-03-02T01:00:00Z\n"
        write_timetable(b2_and_b5)
        others = read_file("timetable") else panic("it was written")
        write_file("timetable", "{others}{row}")
      }
      else => options = "--transfer 2h"
    }

    expect check(options) == CommandResult { stdout: "OK 0074100001\n" }
  })
}

test "a check voids a broken tag, unless its bag has gone" {
  with_tags(["1,P1,SIN", "2,P2,SIN"], () => {
    Peers.add_scan("2", "A", :loaded, "AMS", "08:50")
    Peers.cancel("B2")
    void = "VOID 0074100001 and take off its earlier tag, {b2_dropped}"
    alert = "ALERT 0074100002 at DXB, {b2_dropped}"
    tag = "TAG 0074100001 to SIN, party P1\n  B5 AMS 2027-03-01 17:00Z -> SIN 2027-03-01 23:00Z\n"
    expect check() == CommandResult { exit_code: 1, stdout: void + alert + tag }
    expect Peers.held() == "1 B5, 2 A1"
    expect check() == CommandResult { exit_code: 1, stdout: "OK 0074100001\n{alert}" }
  })
}

test "a check replaces a tag whose connection has shrunk too far" {
  with_tags(["1,P1,SIN"], () => {
    retime_a1("10:16", "13:16")
    run = check()
    expect run.stdout.starts_with("VOID 0074100001 and take off its earlier tag, {no_time_for_b2}")
    expect gist(run) == "VOID 1, TAG 1 B5" and run.exit_code == 0 and Peers.held() == "1 B5"
  })
}

test "voided bags are routed in order of tag number, with their parties and destinations" {
  with_cart(["4,ANN,DXB", "3,BOB,SIN", "2,ANN,SIN", "1,BOB,SIN"], () => {
    _ = reroute()
    write_timetable(departures + ["B6 AMS 12:00 DXB 15:00"])
    Peers.cancel("A1")
    Peers.set_room("B4", 2)
    tags = "TAG 1 A3 B4, TAG 3 A3 B4, TAG 2 B5, TAG 4 B6"
    expect gist(check()) == "VOID 1, VOID 2, VOID 3, VOID 4, {tags}"
  })
}

test "a voided bag that gets no new tag belongs on the cart, and later checks don't route it" {
  (is_full, line) = each((true, "NO ROUTE 1"), (false, "HOLD 1"))
  with_tags(["1,P1,SIN"], () => {
    Peers.cancel("B2")
    if is_full { Peers.set_room("B5", 0) } else { Peers.ignore_releases("A", 500) }
    expect gist(check()) == "VOID 1, {line}"

    Peers.set_room("B5", 1)
    Peers.end_outages()
    expect check() == CommandResult {} and Peers.held() == ""
    expect gist(reroute()) == "TAG 1 B5"
  })
}

test "nothing is claimed for a voided bag that's loaded while the other tags are checked" {
  with_tags(["1,P1,SIN", "2,P2,SIN"], () => {
    Peers.cancel("B2")
    set_peer_behavior("A", Behavior { path: "/claims", delay: 4s })
    (run, _) = tasks.all(
      () => check(),
      () => {
        wait(10s)  // Bag 1 is void after 4 s, and bag 2's route is released after 16 s.
        load_now("1", "A")
      },
    )

    expect gist(run) == "VOID 1, VOID 2, LOADED 1, TAG 2 B5"
    expect Peers.claims_in_run() == "1 A1, 1 B2, 2 A1, 2 B2, 2 A1, 2 B2, 2 B5"
  })
}

test "after the first flight, a check asks about the rest, and misses the bag that didn't go" {
  with_tags(["1,P1,SIN", "2,P2,SIN", "3,P3,SIN"], () => {
    Peers.add_scan("1", "A", :loaded, "AMS", "09:40")
    Peers.add_scan("3", "B", :seen, "DXB", "13:05")
    wait_until("13:10")
    find = "FIND 0074100002, {a1_has_left}"
    expect check() == CommandResult { exit_code: 1, stdout: "OK 0074100001\n{find}OK 0074100003\n" }
    expect Peers.claims_in_run() == "1 B2, 3 B2"

    wait_until("19:30")
    alert = "ALERT 0074100003 at DXB, {b2_has_left}"
    expect check() == CommandResult { exit_code: 1, stdout: find + alert }
    expect Peers.released.is_empty()
  })
}

test "a bag that's still in the air when its next flight leaves gets ALERT" {
  with_tags(["1,P1,SIN"], () => {
    Peers.add_scan("1", "A", :loaded, "AMS", "09:40")
    retime_a1("10:00", "15:00")
    wait_until("14:30")
    alert = "ALERT 0074100001 at DXB, {no_time_for_b2}"
    expect check() == CommandResult { exit_code: 1, stdout: alert }
    expect Peers.claims_in_run() == "" and Peers.released.is_empty()
  })
}

test "a bag that's loaded while a check asks about its route keeps its tag" {
  with_tags(["1,P1,SIN"], () => {
    Peers.cancel("B2")
    Peers.add_scan_during_claim("1", "B2", scan(:loaded, "AMS", "09:00"))
    expect check()
      == CommandResult { exit_code: 1, stdout: "ALERT 0074100001 at DXB, {b2_dropped}" }
    expect Peers.released.is_empty()
  })
}

// The second reading of the scans ends at 10:00:01, or doesn't begin until then.
test "a bag whose flight leaves while a check asks about it keeps its tag" {
  (path, delay) = each(("/claims", 4s), ("/bags", 2s))
  with_tags(["1,P1,SIN"], () => {
    Peers.cancel("B2")
    wait(at("10:00") - 3s - Clock.now())
    set_peer_behavior("B", Behavior { path, delay })
    expect check() == CommandResult { exit_code: 1, stdout: "FIND 0074100001, {a1_has_left}" }
    expect Peers.claims_in_run() == "1 A1, 1 B2" and Peers.released.is_empty()
  })
}

test "a check holds a bag whose scans or claims get no usable answer" {
  with_tags(["1,P1,SIN"], () => {
    Peers.break_down("B", each("PUT", "GET"), FakeResponse { status: 503 })
    run = check()
    expect gist(run) == "HOLD 1" and run.exit_code == 3 and Peers.released.is_empty()
  })
}

test "a check holds a bag if the second reading of its scans fails" {
  with_tags(["1,P1,SIN"], () => {
    Peers.cancel("B2")
    set_peer_behavior("B", Behavior { path: "/claims", delay: 4s })
    (run, _) = tasks.all(
      () => check(),
      () => {
        wait(2s)
        Peers.break_down("A", "GET", FakeResponse { status: 404 })
      },
    )

    expect gist(run) == "HOLD 1" and Peers.claims_in_run() == "1 A1, 1 B2"
    expect Peers.released.is_empty()
  })
}
