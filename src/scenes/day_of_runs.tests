// The proofs are about one run. This tests what has to hold from one run to the next.
import server/scenarios { CommandResult, FakeResponse, Peers, wait }
import ../codes { Airport }
import ../fake_airlines { FakeAirlines }
import ../helpers { flight, tag_number }
import ../timetable { Airline }
import ./setup { cancel, check, departures, gist, load_now, reroute, with_cart, write_cart }

with scenarios
with Peers = FakeAirlines.new()

type Tag = Int where 1 <= it <= 3
type Row = Int where 0 <= it < 5  // a position in `departures`

table Place | code: Str {
  amsterdam | "AMS"
  dubai     | "DXB"
}

table Destination | code: Str {
  singapore       | "SIN"
  doha            | "DOH"
}

type Mishap =
  | nothing
  | load(Tag)
  | see(Tag, Place)
  | cancel(Row)
  | garble(Row)
  | stop_releasing(Airline)
  | mend
  | hour_passes

// Something happens, and then a handler runs a cart, perhaps after a cancel and a check. Bags 1
// and 2 are one party.
data Turn { mishap: Mishap, place: Place, cart: [Destination?; 3], has_check: Bool, canceled: Tag? }
type Turns = List<Turn> where it.size <= 6

fn bring_about(mishap: Mishap) {
  match mishap {
    :nothing => {}
    :load(tag) => load_now("{tag}", "B")
    :see(tag, place) => Peers.add_scan("{tag}", "A", :seen, Airport(place.code), "08:00")
    :cancel(row) => Peers.cancel(flight(departures[row]).number)
    :garble(row) => Peers.garble(flight(departures[row]).number, FakeResponse { status: 500 })
    :stop_releasing(airline) => Peers.ignore_releases(airline.letter(), 500)
    :mend => Peers.end_outages()
    :hour_passes => wait(1h)
  }
}

fn run_turn(turn: Turn) -> CommandResult {
  var rows = List<Text>()
  for i, destination in turn.cart {
    if destination is some(to) {
      rows.push("{i + 1},{if i < 2 { "ANN" } else { "BOB" }},{to.code}")
    }
  }

  write_cart(rows.map(row => row[..]))
  reroute(airport: turn.place.code)
}

// Does as the handlers are told. `tags` has the flights on each bag's tag.
fn follow(run: CommandResult, edit tags: Map<Text, List<Text>>) {
  for notice in gist(run).split_text(", ") {
    match notice.words().list() {
      ["VOID", bag] => expect tags.swap_remove(bag) is not none
      ["OK", bag] => expect tags.has(bag)
      ["CANCELED", bag] | ["NO", "TAG", bag] =>
        expect not tags.has(bag) and Peers.held_for(bag).is_empty()
      ["TAG", bag, ..] => {
        legs: List<Text> = notice.words().list()[2..].map(word => "{word}")
        expect tags.get_or_insert(bag, legs) == legs  // No bag gets a second tag beside its first.
      }
      else => {}
    }
  }
}

fn not_canceled(legs: [Text]) -> List<Text> { legs.filter(leg => Peers.room.get(leg) != 0) }

test "over many runs, tags keep their space, loaded bags get none, and none is lost" (
  turns: Turns,
) {
  set_time_limit(120s)
  with_cart([], () => {
    Peers.set_room("B2", 1)
    var tags = Map<Text, List<Text>>()
    for turn in turns {
      bring_about(turn.mishap)
      earlier_claims = Peers.claims.size
      if turn.canceled is some(tag) {
        canceled = cancel("{tag}", turn.place.code)
        expect canceled.stderr == "" and Peers.claims_in_run() == ""
        expect gist(canceled).count("VOID") == gist(canceled).count("VOID {tag}")
        if Peers.loaded_bags().has("{tag}") { expect not canceled.stdout.contains("VOID") }
        follow(canceled, edit tags)
        for bag, legs in tags { expect Peers.held_for(bag) == not_canceled(legs) }
      }

      if turn.has_check {
        checked = check(airport: turn.place.code)
        expect checked.stderr == ""
        follow(checked, edit tags)
        for bag, legs in tags { expect Peers.held_for(bag) == not_canceled(legs) }
        for bag in Peers.loaded_bags() {
          expect not checked.stdout.contains("VOID {tag_number(bag)}")
        }
      }

      run = run_turn(turn)
      expect run.stderr == ""
      follow(run, edit tags)
      for bag, legs in tags { expect Peers.held_for(bag) == not_canceled(legs) }
      for bag in Peers.loaded_bags() {
        expect not run.stdout.contains("TAG {tag_number(bag)}")
        expect Peers.claims.values()[earlier_claims..].all(sent => sent.bag != bag)
      }
    }

    Peers.end_outages()
    write_cart([])
    expect reroute() == CommandResult {}
    for bag in ["1", "2", "3"] {
      expect Peers.held_for(bag) == not_canceled(tags.get(bag) else [])
    }
  })
}
