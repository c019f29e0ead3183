// Taking back a tag with --cancel.
import tasks
import server/scenarios { CommandResult, FakeResponse, Peers, start_command, wait }
import ../fake_airlines { FakeAirlines }
import ../helpers { by_dubai }
import ../scans { Event }
import ./setup {
  cancel, check, direct, gist, leave_collapsed, ok_1, reroute, retime_a1, scan_1, wait_until,
  with_cart, with_tags, write_cart,
}

with scenarios
with Peers = FakeAirlines.new()

const void_1 = "VOID 0074100001 and take off its earlier tag, because it was canceled\n"
const canceled_1 = "CANCELED 0074100001\n"

test "a canceled bag holds nothing, isn't checked, and can be routed like a new one" {
  with_tags(["1,P1,SIN", "2,P1,SIN"], () => {
    expect cancel("1") == CommandResult { stdout: void_1 + canceled_1 }
    expect Peers.calls_in_run() == "A GET, B GET, A DELETE, B DELETE" and Peers.held() == "2 A1 B2"
    expect check() == CommandResult { stdout: "OK 0074100002\n" }

    write_cart(["1,P1,SIN"])
    expect gist(reroute()) == "TAG 1 A1 B2" and Peers.held() == "1 A1 B2, 2 A1 B2"
  })
}

test "there's no tag to cancel for an unknown bag, or one that's been canceled" {
  with_tags(["1,P1,SIN", "2,P1,SIN"], () => {
    expect cancel("9") == CommandResult { exit_code: 1, stdout: "NO TAG 0074100009\n" }
    expect Peers.calls_in_run() == ""

    expect cancel("1").exit_code == 0
    expect cancel("1") == CommandResult { exit_code: 1, stdout: "NO TAG 0074100001\n" }
  })
}

test "a bag that gets FIND can be canceled" {
  with_tags(["1,P1,SIN", "2,P1,SIN"], () => {
    wait_until("10:30")
    expect gist(check()) == "FIND 1, FIND 2"
    expect cancel("1") == CommandResult { stdout: void_1 + canceled_1 }
    expect Peers.held() == "2 A1 B2" and gist(check()) == "FIND 2"
  })
}

// ## What the scans allow

test "a loaded bag isn't canceled, and is still checked" {
  with_tags(["1,P1,SIN"], () => {
    Peers.add_scan("1", each("A", "B"), :loaded, "AMS", "09:40")
    wait_until(each("09:45", "11:00"))
    line = "LOADED 0074100001 at AMS 2027-03-01 09:40Z, so it isn't canceled\n"
    expect cancel("1") == CommandResult { exit_code: 1, stdout: line }
    expect Peers.released.is_empty() and check() == CommandResult { stdout: ok_1 }
  })
}

test "a bag that was taken off its flight can be canceled" {
  with_tags(["1,P1,SIN"], () => {
    Peers.add_scan("1", "A", :loaded, "AMS", "09:40")
    Peers.add_scan("1", "A", :unloaded, "AMS", "09:50")
    wait_until("09:55")
    expect cancel("1") == CommandResult { stdout: void_1 + canceled_1 } and Peers.held() == ""
  })
}

test "a bag that has flown can only be canceled where it is" {
  with_tags(["1,P1,SIN"], () => {
    Peers.add_scan("1", "A", :unloaded, "DXB", "13:10")
    wait_until("13:20")
    expect cancel("1") == CommandResult { exit_code: 3, stdout: scan_1 }
    expect Peers.released.is_empty()
    expect cancel("1", "DXB") == CommandResult { stdout: void_1 + canceled_1 }
  })
}

test "a tag from another airport is only canceled once its bag is scanned here" {
  with_tags(["1,P1,SIN", "2,P1,SIN"], () => {
    expect cancel("1", "DXB")
      == CommandResult { exit_code: 3, stdout: "SCAN 0074100001 at DXB and run again\n" }

    event = each(Event.all)
    Peers.add_scan("1", "B", event, "DXB", "08:30")
    Peers.break_down("A", "GET", FakeResponse { status: 503 })
    run = cancel("1", "DXB")
    expect gist(run) == "HOLD 1" and run.exit_code == 3

    Peers.end_outages()
    expect Peers.held() == "1 A1 B2, 2 A1 B2" and gist(check()) == "OK 1, OK 2"
    if event == :loaded {
      expect gist(cancel("1", "DXB")) == "LOADED 1" and Peers.released.is_empty()
    } else {
      expect cancel("1", "DXB") == CommandResult { stdout: void_1 + canceled_1 }
      expect Peers.held() == "2 A1 B2"
    }
  })
}

test "a cancel holds a bag whose scans can't be had" {
  with_tags(["1,P1,SIN"], () => {
    Peers.break_down("B", "GET", FakeResponse { status: 503 })
    run = cancel("1")
    expect gist(run) == "HOLD 1" and run.exit_code == 3 and Peers.released.is_empty()
  })
}

test "a cancel releases a collapsed route whatever the scans say" {
  with_cart([], () => {
    leave_collapsed([by_dubai])
    Peers.add_scan("1", "A", each(Event.all), each("AMS", "DXB"), "08:50")
    expect cancel("1") == CommandResult { stdout: canceled_1 }
    expect Peers.calls_in_run() == "A DELETE, B DELETE" and Peers.held() == ""
  })
}

// ## Releases that fail

test "a cancel gives HOLD until every leg is released" {
  with_tags(["1,P1,SIN", "2,P1,SIN"], () => {
    Peers.ignore_releases("B", 503)
    first = cancel("1")
    expect first.stdout.starts_with(void_1) and gist(first) == "VOID 1, HOLD 1"
    expect first.exit_code == 3 and Peers.held() == "1 B2, 2 A1 B2"

    again = cancel("1")
    expect gist(again) == "HOLD 1" and again.exit_code == 3

    Peers.end_outages()
    expect cancel("1") == CommandResult { stdout: canceled_1 } and Peers.held() == "2 A1 B2"
  })
}

test "a cancel releases other bags' collapsed routes, and exits with the highest code" {
  (bag, lines) = each(
    ("2", "HOLD 1, CANCELED 2"),
    ("3", "HOLD 1, VOID 3, CANCELED 3"),
    ("4", "HOLD 1, NO TAG 4"),
  )
  with_cart(["3,Q,DXB"], () => {
    expect gist(reroute()) == "TAG 3 A1"
    leave_collapsed([direct(7), direct(8)])
    Peers.hang_on_release("1")
    run = cancel(bag)
    expect gist(run) == lines and run.exit_code == 3
    expect Peers.held() == if bag == "3" { "1 A7" } else { "1 A7, 3 A1" }
  })
}

test "a cancel whose release is skipped gives HOLD, and gets its turn in the next run" {
  with_cart(["4,Q,DXB"], () => {
    expect gist(reroute()) == "TAG 4 A1"
    leave_collapsed(List.filled_by(3, i => direct(i + 7)))
    for bag in ["1", "2", "3"] { Peers.hang_on_release(bag) }
    expect gist(cancel("4")) == "HOLD 1, HOLD 2, HOLD 3, VOID 4, HOLD 4"
      and Peers.held_for("4") == ["A1"]
    expect gist(cancel("4")) == "HOLD 1, HOLD 2, HOLD 3, CANCELED 4"
      and Peers.held_for("4").is_empty()
  })
}

// ## Faults, and other runs at once

test "whatever fails during a cancel, CANCELED is true, and the other bag keeps its tag" {
  set_time_limit(120s)
  with_tags(["1,P1,SIN", "2,P1,SIN"], () => {
    run = simulate(() => cancel("1"))
    if run.stdout.contains("CANCELED") { expect Peers.held() == "2 A1 B2" }
    if not run.stdout.contains("VOID") { expect Peers.held() == "1 A1 B2, 2 A1 B2" }

    wait(1m)
    again = gist(cancel("1"))
    if run.stdout.contains("CANCELED") { expect again == "NO TAG 1" }
    expect Peers.held() == "2 A1 B2" and Peers.claims.size == 4 and gist(check()) == "OK 2"
  })
}

test "two handlers who cancel the same tag at once void it just once" {
  set_time_limit(120s)
  with_tags(["1,P1,SIN", "2,P1,SIN"], () => {
    runs = simulate(only: [], () => tasks.map_index(2, _ => cancel("1")))
    expect runs.map(run => gist(run)).sorted() == ["NO TAG 1", "VOID 1, CANCELED 1"]
    expect Peers.held() == "2 A1 B2"
  })
}

test "a cancel and a check that replaces the same tag at once leave the bag no space" {
  set_time_limit(120s)
  with_tags(["1,P1,SIN"], () => {
    retime_a1("10:16", "13:16")
    (checked, canceled) = simulate(only: [], () => tasks.all(() => check(), () => cancel("1")))
    expect gist(checked) == "" or gist(checked) == "VOID 1, TAG 1 B5"
    expect canceled == CommandResult { stdout: void_1 + canceled_1 } and Peers.held() == ""
  })
}

test "a tag keeps its space if a cancel can't print VOID" {
  with_tags(["1,P1,SIN", "2,P1,SIN"], () => {
    process = start_command("--airport AMS --cancel 0074100001")
    process.close_output()
    expect process.wait_for_exit(1m) == 3
    expect Peers.held() == "1 A1 B2, 2 A1 B2" and gist(check()) == "OK 1, OK 2"
  })
}
