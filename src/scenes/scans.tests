// What a bag's scans mean to a cart and to a check. cancels.tests has what they mean to a cancel,
// and scans_model.tests tries all three on generated scans.
import server/scenarios { Behavior, CommandResult, Peers, set_peer, set_peer_behavior, wait }
import ../fake_airlines { FakeAirlines }
import ../helpers { scan }
import ../scans { Event }
import ./setup {
  a1_has_left, b2_dropped, b2_has_left, cancel, check, gist, load_now, off_route, ok_1, reroute,
  retime_a1, scan_1, wait_until, with_cart, with_tags, write_cart, write_timetable,
}

with scenarios
with Peers = FakeAirlines.new()

// ## Loaded bags

test "a bag that was taken off a flight here is rerouted, until it's loaded again" {
  with_cart(["1,P,SIN"], () => {
    write_timetable(["A1 AMS 10:00 SIN 20:00"])
    Peers.add_scan("1", "A", :loaded, "AMS", "08:00")
    Peers.add_scan("1", each("B", "A"), :unloaded, "AMS", "08:10")
    if each(true, false) {
      run = reroute()
      expect gist(run) == "TAG 1 A1" and run.exit_code == 0
    }

    Peers.add_scan("1", "A", :loaded, "AMS", "08:20")
    line = "LOADED 0074100001 at AMS 2027-03-01 08:20Z, so it isn't rerouted\n"
    expect reroute() == CommandResult { stdout: line }
  })
}

test "only a later unloading here ends a loading here" {
  with_cart(["1,P,SIN"], () => {
    write_timetable(["A1 AMS 10:00 SIN 20:00"])
    Peers.add_scan("1", "A", :loaded, "AMS", "08:00")
    match each(0..3) {
      0 => Peers.add_scan("1", "B", :unloaded, "AMS", "08:00")
      1 => Peers.add_scan("1", "B", :seen, "AMS", "08:10")
      else => Peers.add_scan("1", "B", :unloaded, "DXB", "14:00")
    }

    line = "LOADED 0074100001 at AMS 2027-03-01 08:00Z, so it isn't rerouted\n"
    expect reroute() == CommandResult { stdout: line } and Peers.claims.is_empty()
  })
}

test "a tagged bag that was taken off its flight keeps its tag until that flight leaves" {
  with_cart(["1,ANN,SIN"], () => {
    first = reroute()
    Peers.add_scan("1", "A", :loaded, "AMS", "09:10")
    Peers.add_scan("1", "A", :unloaded, "AMS", "09:20")
    wait(30m)
    expect reroute() == first
    wait(31m)
    expect gist(reroute()) == "VOID 1, TAG 1 A3 B4" and Peers.held() == "1 A3 B4"
  })
}

test "a bag that's loaded while its route is being claimed gets no tag, and keeps no space" {
  with_cart(["1,ANN,SIN"], () => {
    Peers.add_scan_during_claim("1", "B2", scan(:loaded, "AMS", "09:00"))
    expect gist(reroute()) == "LOADED 1" and Peers.held() == ""
  })
}

test "a bag that either airline has loaded is left alone" {
  with_cart(["1,ANN,SIN"], () => {
    load_now("1", each("A", "B"))
    expect reroute() == CommandResult {
      stdout: "LOADED 0074100001 at AMS 2027-03-01 09:00Z, so it isn't rerouted\n",
    }

    expect Peers.claims.is_empty()
  })
}

test "one airline's harmless scans don't hide the other's loading" {
  (loader, other) = each(("A", "B"), ("B", "A"))
  with_cart(["1,ANN,SIN"], () => {
    Peers.add_scan("1", loader, :loaded, "AMS", "08:40")
    Peers.add_scan("1", other, :seen, "AMS", "08:50")
    expect gist(reroute()) == "LOADED 1" and Peers.claims.is_empty()
  })
}

test "a loaded bag isn't given a new route, even if its earlier tag is out of date" {
  with_cart(["1,ANN,SIN"], () => {
    _ = reroute()
    load_now("1", "A")
    write_cart(["1,ANN,DOH"])
    expect gist(reroute()) == "LOADED 1" and Peers.held() == "1 A1 B2"
  })
}

test "a bag that's loaded onto its new flight keeps its space" {
  with_cart(["1,ANN,SIN"], () => {
    _ = reroute()
    load_now("1", "A")
    wait(each(0s, 61m))
    expect gist(reroute()) == "LOADED 1" and Peers.held() == "1 A1 B2"
  })
}

test "a run with a cart doesn't ask about a loaded bag's route, even if it's broken" {
  with_tags(["1,P1,SIN"], () => {
    retime_a1("10:16", "13:16")
    load_now("1", "A")
    expect gist(reroute()) == "LOADED 1" and Peers.claims_in_run() == ""
  })
}

test "a bag that was scanned here and then loaded elsewhere has left" {
  with_cart(["1,P,SIN"], () => {
    Peers.add_scan("1", "A", :seen, "AMS", "05:00")
    Peers.add_scan("1", "B", :loaded, "DXB", each("05:00", "08:30"))
    expect gist(reroute()) == "LOADED 1" and Peers.claims.is_empty()
  })
}

// ## Bags that may be at another airport

test "a bag that one airline flew in is rerouted once the other has seen it here" {
  (loader, other) = each(("A", "B"), ("B", "A"))
  with_cart(["1,ANN,SIN"], () => {
    Peers.add_scan("1", loader, :loaded, "LHR", "07:00")
    expect gist(reroute()) == "SCAN 1"

    Peers.add_scan("1", other, :seen, "AMS", "08:50")
    expect gist(reroute()) == "TAG 1 A1 B2"
  })
}

test "a bag with only its inbound loading has to be scanned, and the others go on" {
  with_cart(["1,P,SIN", "2,P,SIN"], () => {
    Peers.add_scan("1", each("A", "B"), :loaded, "LHR", "06:00")
    first = reroute()
    expect first.stdout.starts_with("SCAN 0074100001 at AMS and run again\n")
    expect gist(first) == "SCAN 1, TAG 2 A1 B2" and first.exit_code == 3
    expect Peers.claims.all((_, sent) => sent.bag == "2")

    Peers.add_scan("1", "A", :seen, "AMS", "08:00")
    second = reroute()
    expect gist(second) == "TAG 2 A1 B2, TAG 1 A1 B2" and second.exit_code == 0
  })
}

test "a tag from another airport keeps its space until its bag is scanned here" {
  with_cart(["1,P,SIN"], () => {
    if each(true, false) { Peers.add_scan("1", "A", :seen, "AMS", "08:00") }
    expect gist(reroute()) == "TAG 1 A1 B2"
    for airport in ["ASM", "DXB"] {
      line = "SCAN 0074100001 at {airport} and run again\n"
      expect reroute(airport: airport) == CommandResult { exit_code: 3, stdout: line }
      expect Peers.released.is_empty() and Peers.held() == "1 A1 B2"
    }

    Peers.add_scan("1", "B", :seen, "DXB", "13:10")
    expect gist(reroute(airport: "DXB")) == "VOID 1, TAG 1 B2" and Peers.held() == "1 B2"
  })
}

test "a tag from here keeps its space while its bag waits for a scan, even if it's out of date" {
  with_cart(["1,P,SIN"], () => {
    _ = reroute()
    Peers.add_scan("1", "A", :loaded, "LHR", "06:00")
    wait(each(0s, 61m))
    expect gist(reroute()) == "SCAN 1" and Peers.held() == "1 A1 B2"
  })
}

test "an inbound loading that only the second reading finds gives SCAN, and frees the route" {
  with_cart(["1,P,SIN", "2,P,SIN"], () => {
    Peers.add_scan_during_claim("1", "A1", scan(:loaded, "LHR", "06:00"))
    run = reroute()
    expect gist(run) == "SCAN 1, TAG 2 A1 B2" and run.exit_code == 3 and Peers.held() == "2 A1 B2"
  })
}

test "a bag that flew with no loading isn't rerouted when its old cart is run again" {
  with_tags(["1,P1,SIN"], () => {
    Peers.add_scan("1", each("A", "B"), :unloaded, "DXB", "13:10")
    wait_until("13:20")
    expect reroute() == CommandResult { exit_code: 3, stdout: scan_1 }
    expect Peers.calls_in_run() == "A GET, B GET" and check() == CommandResult { stdout: ok_1 }
  })
}

test "a bag that flew is rerouted once it has a scan here that's at least as late" {
  with_tags(["1,P1,SIN"], () => {
    Peers.add_scan("1", each("A", "B"), :unloaded, "DXB", "13:10")
    Peers.add_scan("1", "A", :seen, "AMS", each("13:10", "13:15"))
    wait_until("13:20")
    run = reroute()
    expect gist(run) == "VOID 1, TAG 1 B5" and run.stdout.contains("because A1 has left\n")
  })
}

test "a scan elsewhere that's dated in the future counts until one here is as late" {
  with_tags(["1,P1,SIN"], () => {
    Peers.add_scan("1", "B", :seen, "DXB", "09:30")
    wait_until("09:10")
    Peers.add_scan("1", "A", :seen, "AMS", "09:10")
    expect gist(reroute()) == "SCAN 1" and gist(cancel("1")) == "SCAN 1"

    wait_until("09:30")
    Peers.add_scan("1", "A", :seen, "AMS", "09:30")
    expect gist(reroute()) == "TAG 1 A1 B2"
  })
}

test "a bag with no tag that was only seen elsewhere gets SCAN, and one with no scans is routed" {
  with_cart(["1,P1,SIN", "2,P2,SIN"], () => {
    Peers.add_scan("1", "A", :seen, "JFK", "07:00")
    expect gist(reroute()) == "SCAN 1, TAG 2 A1 B2" and Peers.claims.size == 2
  })
}

test "a later scan elsewhere that only the second reading finds gives SCAN, and frees the route" {
  with_cart(["1,P1,SIN"], () => {
    Peers.add_scan("1", "A", :seen, "AMS", "07:00")
    Peers.add_scan_during_claim("1", "A1", scan(:seen, "JFK", "08:00"))
    expect gist(reroute()) == "SCAN 1" and Peers.held() == ""
  })
}

test "a check takes a bag that was last scanned elsewhere to have gone, even before its flight" {
  with_tags(["1,P1,SIN"], () => {
    Peers.add_scan("1", "B", :seen, "DXB", "09:00")
    Peers.cancel("B2")
    wait_until("09:10")
    expect check()
      == CommandResult { exit_code: 1, stdout: "ALERT 0074100001 at DXB, {b2_dropped}" }
    expect Peers.released.is_empty()
  })
}

// ## Stranded bags

fn with_loaded_bag(scene: fn()) {
  with_tags(["1,P1,SIN"], () => {
    Peers.add_scan("1", "A", :loaded, "AMS", "09:40")
    scene()
  })
}

// The check may only ask for the scans, so the bag keeps its space.
fn expect_stranded(airport: Str, reason: Str) {
  expect check()
    == CommandResult { exit_code: 1, stdout: "ALERT 0074100001 at {airport}, {reason}" }
  expect Peers.calls_in_run() == "A GET, B GET"
}

test "a bag that's left behind gets ALERT from when its flight leaves until it moves on" {
  with_loaded_bag(() => {
    Peers.add_scan("1", "A", :unloaded, "DXB", "13:10")
    wait_until("13:59")
    expect check() == CommandResult { stdout: ok_1 }

    if each(true, false) { Peers.cancel("B2") }
    for time in ["14:00", "19:30"] {
      wait_until(time)
      expect_stranded("DXB", b2_has_left)
    }

    Peers.add_scan("1", "B", :seen, "SIN", "19:40")
    wait_until("19:45")
    expect check() == CommandResult {}
  })
}

test "a loaded bag that's seen again was only left behind if its flight had left by then" {
  with_loaded_bag(() => {
    Peers.add_scan("1", "A", :unloaded, "DXB", "13:10")
    Peers.add_scan("1", "B", :loaded, "DXB", "13:40")
    Peers.add_scan("1", "B", :seen, "DXB", "13:50")
    wait_until("14:30")
    expect check() == CommandResult { stdout: ok_1 }

    Peers.add_scan("1", "A", :seen, "DXB", each("14:00", "14:20"))
    expect_stranded("DXB", b2_has_left)
  })
}

test "a loading that the bag has since come off doesn't excuse a later scan" {
  with_loaded_bag(() => {
    if each(true, false) {
      Peers.add_scan("1", "B", :loaded, "DXB", "13:40")
      Peers.add_scan("1", "B", :unloaded, "DXB", each("13:45", "13:50"))
    } else {
      Peers.add_scan("1", "B", :loaded, "DXB", "01:00")  // It first came from there.
    }

    Peers.add_scan("1", "A", :seen, "DXB", "13:50")
    wait_until("14:30")
    expect_stranded("DXB", b2_has_left)
  })
}

test "a loading after the bag's flight has left can still give OK" {
  with_tags(["1,P1,SIN"], () => {
    Peers.add_scan("1", "A", :loaded, "AMS", "10:20")
    wait_until("10:30")
    expect check() == CommandResult { stdout: ok_1 }
    expect gist(reroute()) == "LOADED 1" and Peers.held() == "1 A1 B2"
  })
}

test "a loaded bag can be left behind by its first flight" {
  with_loaded_bag(() => {
    Peers.add_scan("1", "B", :seen, "AMS", "10:20")
    wait_until("10:30")
    expect_stranded("AMS", a1_has_left)
  })
}

test "a bag isn't left behind until its flight has left by the current times" {
  with_loaded_bag(() => {
    Peers.add_scan("1", "A", :unloaded, "DXB", "13:10")
    write_timetable(["B2 DXB 15:00 SIN 20:00"])
    wait_until("14:59")
    expect check() == CommandResult { stdout: ok_1 }
    wait_until("15:00")
    expect_stranded("DXB", b2_has_left)
  })
}

test "a bag that's off its route gets ALERT, even if a scan on its route is just as late" {
  with_loaded_bag(() => {
    event = each(Event.all)
    if each(true, false) { Peers.add_scan("1", each("A", "B"), event, "DXB", "13:10") }
    Peers.add_scan("1", "A", event, "JFK", "13:10")
    wait_until(each("13:20", "19:30"))
    expect_stranded("JFK", off_route)
  })
}

test "a scan off the route that only the second reading finds gives that ALERT in place of VOID" {
  with_tags(["1,P1,SIN"], () => {
    Peers.cancel("B2")
    Peers.add_scan_during_claim("1", "A1", scan(:seen, "JFK", "08:00"))
    expect check() == CommandResult { exit_code: 1, stdout: "ALERT 0074100001 at JFK, {off_route}" }
    expect Peers.released.is_empty()
  })
}

// ## Scans that get no usable answer

test "a bag whose scans can't be had is held" {
  with_cart(["1,ANN,DXB"], () => {
    set_peer("B", each(:down, :stall, :status(404), :status(401), :status(500)))
    run = reroute()
    expect gist(run) == "HOLD 1" and run.exit_code == 3
    expect run.stdout.starts_with("HOLD 0074100001 and run again. Airline B: ")
  })
}

test "a bag whose scans can't be understood is held" {
  with_cart(["1,ANN,DXB"], () => {
    unknown = `{"scans":[{"event":"LOADED","airport":"AMS","at":"2027-03-01T08:00:00Z"}]}`
    set_peer_behavior("B", Behavior { body: each("<html>", `{}`, `{"scans":null}`, unknown) })
    expect gist(reroute()) == "HOLD 1"
  })
}
