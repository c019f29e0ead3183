// reroute CART TIMETABLE
//
// Books new flights for bags that missed a connection.
import cli
import io
import ./cart
import ./timetable

// Books new flights for bags that missed a connection, and prints their tags.
data Options {
  cart: cli.File,  // a CSV file with the columns tag, party and destination
  // a CSV file with the columns airline, flight, from, departs, to and arrives
  timetable: cli.File,
}

Options is cli.Cli { cart as "CART", timetable as "TIMETABLE" }

// The ways that a whole run can fail. Each one holds the message for the user.
type Failure = cannot_start(LogLine)

fn run(options: Options) -> u8 {
  bags = cart.parse(io.read_text(options.cart.path())) catch e {
    fail Failure.cannot_start("can't read the cart: {e}")
  }

  flights = timetable.parse(io.read_text(options.timetable.path())) catch e {
    fail Failure.cannot_start("can't read the timetable: {e}")
  }

  Console.print(
    "{bags.size.with_noun("bag", "bags")}, {flights.size.with_noun("flight", "flights")}"
  )
  0
}

fn main() -> u8 {
  options = cli.read<Options>("reroute") catch e { return cli.report(e) }
  run(options) catch failure {
    match failure {
      :cannot_start(message) => io.report(2, "reroute: {message}")
    }
  }
}
