// reroute --airport CODE [--transfer TIME] CART TIMETABLE
// reroute --airport CODE [--transfer TIME] --check TIMETABLE
// reroute --airport CODE --cancel TAG
//
// Books new flights for bags that missed a connection, and follows them once they're tagged.
import cli
import error
import io
import settings
import ./airlines { Airlines }
import ./cart { Bag }
import ./codes { Airport, TagNumber }
import ./desk { Desk, Job, Transfer }
import ./ledger { Ledger }
import ./report
import ./timetable { Flight }

// Books new flights for bags that missed a connection, and prints their tags. Give it either
// CART TIMETABLE, --check TIMETABLE or --cancel TAG.
// CART is a CSV file with the columns tag, party and destination.
// TIMETABLE is a CSV file with airline, flight, from, departs, to and arrives.
data Options {
  airport: Airport,          // where the cart is, such as AMS
  transfer: Transfer = 45m,  // the time that a bag needs before each flight
  check: Bool,               // check the tags that start at this airport, in place of a cart
  cancel: TagNumber?,        // cancel this bag's tag, and release its space
  files: List<cli.File>,     // the cart, if there is one, and then the timetable
}

Options is cli.Cli {
  airport as "--airport CODE",
  transfer as "--transfer TIME",
  cancel as "--cancel TAG",
  files as "FILE"
}

// The ways that a whole run can fail. Each one holds the message for the user.
type Failure = cannot_start(LogLine) | stopped(LogLine)

// The desk's rules cover the whole program, since it has no other way to call an airline, print a
// bag's line or change the ledger's files.
claim never uses network except [Desk.reroute]
claim never uses report.describe except [Desk.reroute]
claim never uses report.describe_cancel except [Desk.finish_cancel]

claim never uses files except [
  files.read,
  Ledger.open,
  Ledger.begin,
  Ledger.set_stage,
  Ledger.postpone,
  Ledger.remove,
]

claim never uses Ledger.remove except [Ledger.open, Desk.reroute]
claim never uses Ledger.set_stage except [Desk.reroute]
claim never uses Ledger.postpone except [Desk.reroute]
claim never uses Ledger.begin except [Desk.attempt, Desk.probe]

fn read_options() -> Options {
  options = cli.read<Options>("reroute", reject_repeats: true)

  // That only rejects the repeats of options that take a value.
  words = Env.args()
  end_of_options = words.find_where(word => word == "--") else words.size
  if words[..end_of_options].count(word => word == "--check") > 1 {
    fail cli.invalid("reroute", "--check was given twice")
  }

  options
}

fn ledger_folder() -> Path {
  settings.path("LEDGER_DIR") else fail error.other("LEDGER_DIR isn't set")
}

fn wait_for_ledger() -> Ledger {
  folder = ledger_folder() catch e { fail Failure.cannot_start("{e}") }
  Ledger.open(folder) catch e { fail Failure.cannot_start("can't open the ledger: {e}") }
}

fn read_cart(file: cli.File) -> List<Bag> {
  cart.parse(io.read_text(file.path())) catch e {
    fail Failure.cannot_start("can't read the cart: {e}")
  }
}

// One reading of the timetable's file. Only a regular file can be read again, and not a pipe.
data Timetable { file: cli.File, flights: List<Flight>, can_be_read_again: Bool }

fn read_timetable(file: cli.File) -> Timetable {
  {
    can_be_read_again = io.stat(file.path())?.kind == :file
    Timetable { file, flights: timetable.parse(io.read_text(file.path())), can_be_read_again }
  } catch e {
    fail Failure.cannot_start("can't read the timetable: {e}")
  }
}

// Returns the flights that the file has now, or those of this reading if it was piped.
fn Timetable.read_again(take self) -> List<Flight> {
  if @can_be_read_again { read_timetable(@file).flights } else { @flights }
}

// A cancel has no timetable.
fn read_job(options: Options) -> (Job, Timetable?) {
  if options.cancel is some(tag) {
    if options.check {
      fail Failure.cannot_start("--cancel can't be used with --check")
    }

    if not options.files.is_empty() { fail Failure.cannot_start("--cancel takes no files") }
    return (:cancel(tag), none)
  }

  mistake: LogLine = match options.files {
    [flights] if options.check => return (:check, read_timetable(flights))
    [_, _] if options.check => "--check takes no cart"
    [bags, flights] => return (:cart(read_cart(bags)), read_timetable(flights))
    [] => "too few arguments for [CART] TIMETABLE: expected at least 1 (see --help)"
    [_] => "too few arguments for CART TIMETABLE: expected 2 (see --help)"
    else => "too many arguments for [CART] TIMETABLE: expected at most 2 (see --help)"
  }

  fail Failure.cannot_start(mistake)
}

fn run(options: Options) -> u8 {
  // A cart or a check goes by a timetable that was read after the wait for the ledger, unless it
  // was piped.
  claim before Desk.new(_, _, given, _, _) {
    options.cancel is not none
      or (last read_timetable returned listed
        and listed.flights == given
        and (not listed.can_be_read_again
          or after Ledger.open returned _ { read_timetable called }))
  }

  // The files come first, so that a mistake in one is reported without a wait.
  (job, first_reading) = read_job(options)
  airlines = Airlines.from_settings() catch e { fail Failure.cannot_start("{e}") }
  ledger = wait_for_ledger()

  // The timetable may have changed during the wait, and other runs may have gone by the new one.
  flights = match take first_reading {
    some(reading) => reading.read_again()
    none => []
  }

  var desk = Desk.new(options.airport, options.transfer, flights, airlines, ledger)
  desk.reroute(job) catch e {
    fail Failure.stopped("stopped partway, so run it again: {e}")
  }

  desk.exit_code
}

fn main() -> u8 {
  options = read_options() catch e { return cli.report(e) }
  run(options) catch failure {
    match failure {
      :cannot_start(message) => io.report(2, "reroute: {message}")
      :stopped(message) => io.report(3, "reroute: {message}")
    }
  }
}
