// How a run starts: its command line, its files and its wait for the ledger. The tests of what it
// does next are in scenes/, and scenes/setup.tests has the helpers for both.
import server/scenarios {
  CommandResult, Peers, read_file, remove_file, run_command, start_command, wait, write_file,
}
import ./fake_airlines { FakeAirlines, hang }
import ./helpers { by_dubai, tag_number }
import ./scenes/setup {
  departures, direct, gist, ok_1, reroute, with_cart, write_cart, write_timetable,
}

with scenarios
with Peers = FakeAirlines.new()

// The tests in scenes/ start the program through this, since only this file can name `main`.
pub fn with_program(variables: [Str], files: [(Str, [u8])], scene: fn()) {
  scenarios.run(main, autostart: false, settings: variables, files: files, scene)
}

fn with_no_settings(scene: fn()) { with_program([], [], scene) }

// ## Mistakes

test "a mistake in a file is reported with its line" {
  with_cart(["1,ANN,Singapore"], () => {
    message = `reroute: can't read the cart: "destination: must be a code such as AMS, on line 2"`
    expect reroute() == CommandResult { exit_code: 2, stderr: "{message}\n" }
  })
}

test "a tag number that isn't 10 digits stops the run before it calls an airline" {
  (rows, line) = each(
    ("74100001,P,SIN", 2),
    ("0074100001,P,SIN\n074100002,P,SIN", 3),
    ("00741000011,P,SIN", 2),
    ("0074100001,P,SIN\n0O74100002,Q,SIN\n0074100003,R,SIN", 3),
  )
  with_cart([], () => {
    write_file("cart", "tag,party,destination\n{rows}\n")
    message = "reroute: can't read the cart: \"tag: must be 10 digits, on line {line}\"\n"
    expect reroute() == CommandResult { exit_code: 2, stderr: message }
    expect Peers.respond never called
  })
}

// A booking of A1 and its space, as the first version of the program left them.
fn leave_old_booking(tag: Str, stage: Str) {
  leg = `{"airline":"a","number":"A1","from":"AMS","departs":"2027-03-01T10:00:00.000Z",`
    + `"to":"DXB","arrives":"2027-03-01T13:00:00.000Z"}`
  saved = `{"id":"old","bag":{"tag":"TAG","party":"P","destination":"DXB"},`
    + `"route":{"legs":[LEG]},"stage":"STAGE"}`
  write_file(
    "ledger/{tag}.json",
    saved.replace("STAGE", stage).replace("TAG", tag).replace("LEG", leg),
  )
  Peers.hold("old", tag, "A1")
}

test "an old booking under another kind of number is still released or forgotten" {
  (tag, stage) = (each("74100001", "KL123"), each("tentative", "tagged"))
  with_cart([], () => {
    leave_old_booking(tag, stage)
    expect reroute() == CommandResult {}
    expect Peers.held() == if stage == "tagged" { "{tag} A1" } else { "" }
    wait(53h)
    expect reroute() == CommandResult {} and read_file("ledger/{tag}.json") is none
  })
}

test "a repeat or a damaged booking stops the run before it calls an airline" {
  with_cart(["1,ANN,SIN"], () => {
    message = match each(0..3) {
      0 => {
        write_cart(["1,ANN,SIN", "1,BOB,DXB"])
        "can't read the cart: bag 0074100001 is listed twice"
      }
      1 => {
        write_timetable(departures + departures)
        "can't read the timetable: flight B5 at "
      }
      else => {
        write_file("ledger/2.json", "")
        `can't open the ledger: "2.json" is damaged`
      }
    }

    run = reroute()
    expect run.exit_code == 2 and run.stdout == "" and run.stderr.starts_with("reroute: {message}")
    expect Peers.respond never called
  })
}

test "the first mistake is reported: in the options, the cart, the timetable, then the settings" {
  bag = "0074100001,P,SIN\n"
  a1 = "A,A1,AMS,2040-03-01T10:00:00Z,SIN,2040-03-01T20:00:00Z\n"
  a1_in_local_time = "A,A1,AMS,2040-03-01T11:00:00+01:00,SIN,2040-03-02T04:00:00+08:00\n"
  bag_twice = "can't read the cart: bag 0074100001 is listed twice"
  (arguments, bags, flights, message) = each(
    ("cart timetable", "{bag}0074100001,Q,JFK\n", a1 + a1, bag_twice),
    ("timetable cart", bag, a1, "can't read the cart"),
    ("cart missing-timetable", bag, a1, "can't read the timetable"),
    ("--check timetable", bag, a1 + a1_in_local_time, "listed twice"),
    ("--transfer=-1m --cancel 0074100001", bag, a1, "--transfer has to be a length of time"),
  )
  with_no_settings(() => {
    write_file("cart", "tag,party,destination\n{bags}")
    write_file("timetable", "airline,flight,from,departs,to,arrives\n{flights}")
    run = run_command("--airport AMS {arguments}")
    expect run.exit_code == 2 and run.stdout == "" and run.stderr.contains(message)
  })
}

test "a run with too few or too many files is refused" {
  (files, message) = each(
    ("", "too few arguments for [CART] TIMETABLE: expected at least 1"),
    (" cart cart timetable", "too many arguments for [CART] TIMETABLE: expected at most 2"),
  )
  with_cart(["1,ANN,SIN"], () => {
    run = run_command("--airport AMS{each("", " --check")}{files}")
    expect run == CommandResult { exit_code: 2, stderr: "reroute: {message} (see --help)\n" }
  })
}

test "a check takes no cart, and needs a good timetable" {
  header = "airline,flight,from,departs,to,arrives\n"
  row = "A,A1,AMS,2040-03-01T10:00:00Z,SIN,2040-03-01T20:00:00Z\n"
  (arguments, rows, message) = each(
    ("--check cart timetable", row, "--check takes no cart"),
    ("cart --check timetable", row, "--check takes no cart"),
    ("--check timetable", row + row, "listed twice"),
    ("--transfer 1h --check timetable", row.replace("T10", "T21"), "must arrive after it departs"),
    ("--check cart", row, "can't read the timetable"),
    ("timetable", row, "too few arguments"),
  )
  files = [("cart", "tag,party,destination\n0074100001,P,SIN\n"), ("timetable", header + rows)]
  with_no_settings(() => {
    for (name, text) in files { write_file(name, text) }
    run = run_command("--airport AMS {arguments}")
    expect run.exit_code == 2 and run.stdout == "" and run.stderr.contains(message)
  })
}

test "a mistake in a cancel is refused before any setting is read" {
  (arguments, message) = each(
    ("74100001", "must be 10 digits"),
    ("00741000011", "must be 10 digits"),
    ("0O74100001", "must be 10 digits"),
    ("74100001 --check timetable.csv", "must be 10 digits"),
    ("0074100001 --check", "--cancel can't be used with --check"),
    ("0074100001 --check timetable.csv", "--cancel can't be used with --check"),
    ("0074100001 --check cart.csv timetable.csv", "--cancel can't be used with --check"),
    ("0074100001 timetable.csv", "--cancel takes no files"),
    ("0074100001 cart.csv timetable.csv", "--cancel takes no files"),
    ("0074100001 cart.csv cart.csv timetable.csv", "--cancel takes no files"),
  )
  with_no_settings(() => {
    run = run_command("--airport AMS --cancel {arguments}")
    expect run.exit_code == 2 and run.stdout == "" and run.stderr.contains(message)
  })
}

test "a wrong option is refused" {
  with_cart(["1,ANN,SIN"], () => {
    (options, airport) = each(("--transfer=-1m", "AMS"), ("", "ams"))
    run = reroute(options, airport)
    expect run.exit_code == 2 and run.stdout == ""
  })
}

test "an option that's given twice is refused before any setting is read" {
  (arguments, option) = each(
    ("--airport AMS --cancel 0074100001 --cancel 0074100002", "--cancel"),
    ("--cancel=0074100001 --airport AMS --cancel 0074100001", "--cancel"),
    ("--airport AMS --airport DXB cart timetable", "--airport"),
    ("--airport AMS --transfer 3h --transfer 10m --check timetable", "--transfer"),
    ("--airport AMS --check timetable --check", "--check"),
    ("--airport AMS --cancel 0074100001 --check --check", "--check"),
  )
  with_no_settings(() => {
    write_cart(["1,P,SIN"])
    write_timetable(direct(1))
    message = "reroute: {option} was given twice (see --help)\n"
    expect run_command(arguments) == CommandResult { exit_code: 2, stderr: message }
  })
}

test "a file with an option's name isn't a repeat" {
  with_cart([], () => {
    write_file("--check", read_file("timetable") else panic("it was written"))
    expect run_command("--airport AMS --check -- --check") == CommandResult {}
  })
}

// ## Waiting for the ledger

// Starts a run while another has the ledger. It's then suspended, so that it only gets its turn
// after `meanwhile`. Its calls are counted from then.
fn run_after_waiting(arguments: Str, meanwhile: fn()) -> CommandResult {
  write_file("slow-cart", "tag,party,destination\n{tag_number("9")},P9,SIN\n")
  Peers.garble_scans("9", hang())
  slow = start_command("--airport AMS slow-cart timetable")
  wait(1s)
  waiting = start_command("--airport AMS {arguments}")
  wait(1s)
  waiting.signal(:stop)
  expect slow.wait_for_exit(1m) == 3

  meanwhile()
  Peers.begin_run()
  waiting.signal(:cont)
  exit_code = waiting.wait_for_exit(1m) else panic("it got its turn")
  CommandResult { exit_code, stdout: waiting.stdout(), stderr: waiting.stderr() }
}

const too_tight: List<Text> = ["A1 AMS 10:00 DXB 13:00", "B2 DXB 13:30 SIN 18:30"]

test "a check that waited doesn't void a tag that was made by a newer timetable" {
  with_cart(["1,P1,SIN"], () => {
    write_timetable(too_tight)
    run = run_after_waiting("--check timetable", () => {
      write_timetable(by_dubai)
      expect gist(reroute()) == "TAG 1 A1 B2"
    })

    expect run.stdout == ok_1 and run.exit_code == 0 and Peers.released.is_empty()
  })
}

test "a cart that waited goes by the newer timetable" {
  with_cart(["1,P1,SIN"], () => {
    write_timetable(too_tight)
    run = run_after_waiting("cart timetable", () => write_timetable(by_dubai))
    expect gist(run) == "TAG 1 A1 B2" and run.stdout.contains("B2 DXB 2027-03-01 14:00Z")
  })
}

test "a timetable that goes wrong during the wait stops the run before it calls an airline" {
  with_cart(["1,P1,SIN"], () => {
    run = run_after_waiting(each("--check timetable", "cart timetable"), () => {
      if each(true, false) {
        write_timetable(by_dubai + too_tight)
      } else {
        remove_file("timetable")
      }

      leave_old_booking("0074100002", "tentative")  // Not even this is released.
    })

    expect run.exit_code == 2 and run.stdout == "" and Peers.calls_in_run() == ""
    expect run.stderr.contains("reroute: can't read the timetable: ")
  })
}
