// Remembers each bag's booking from one run to the next, in a folder with a file for each bag.
//
// A booking is saved before any of its space is claimed, and is only removed once all of it has
// been released or flown. So wherever a run stops, the next one knows all that the airlines may be
// holding.
import io
import json { Json }
import uuid
import ./cart { Bag }
import ./routes { Route }

// A booking is tentative while its space is being claimed or released, and no tag stands for it.
pub type Stage = tentative | tagged

pub data Booking {
  id: Text,
  bag: Bag,
  route: Route,
  stage: Stage,
  // Its place in the queue of tentative bookings, where the lowest is released first.
  turn: Int = 0,
}

Booking is Json { is_saved = true }

// Whether these are one booking, at any stage.
pub spec fn Booking.is_same_as(self, other: Booking) -> Bool {
  @id == other.id and @bag == other.bag and @route == other.route
}

// Each change is on the disk when its method returns. If one fails, the run has to stop.
pub type Ledger {
  folder: Path,
  lock: io.Lock,
  pub readonly bookings: Map<Text, Booking>,
  // The bookings that this run makes tentative go behind those of earlier runs, and the ones that
  // it postpones go behind them. So nothing overtakes a booking that's waiting for its turn.
  new_turn: Int,
  postponed_turn: Int,
}
  claim every tag, booking in @bookings { booking.bag.tag == tag }
  claim every _, booking in @bookings { booking.route.last().to == booking.bag.destination }

pub data Damaged { file: Text, detail: Text }

pub Damaged is Shown {
  fn text(self) -> LogLine { "{@file} is damaged: {@detail}" }
}

// Waits for any other run that has this ledger open. The folder has to exist, since a misspelled
// one would otherwise look like a ledger with no bookings.
pub fn Ledger.open(folder: Path) -> Ledger {
  // A booking is only forgotten two days after its last flight was due to land.
  claim before Ledger.remove(_, booking) {
    any Clock.now() returned now { booking.route.last().arrives + 48h < now }
  }

  lock = io.lock("{folder}/")
  io.sync(folder)  // The last run may have stopped between a change and its sync.

  var bookings = Map<Text, Booking>(), last_turn = 0
  for name in io.list_names(folder) {
    tag = name.strip_suffix(".json") else continue
    booking = json.decode_saved<Booking>(io.read("{folder}/{name}")) catch json.Error(e) {
      fail Damaged { file: name, detail: "{e}" }
    }

    if booking.bag.tag != tag {
      fail Damaged { file: name, detail: "it's about another bag" }
    }

    if booking.route.last().to != booking.bag.destination {
      fail Damaged { file: name, detail: "its route doesn't end at the bag's destination" }
    }

    if booking.turn > Int.max_value() - 2 {
      fail Damaged { file: name, detail: "its turn is too large" }
    }

    bookings[tag] = booking
    last_turn = max(last_turn, booking.turn)
  }

  var ledger = Ledger {
    folder,
    lock,
    bookings,
    new_turn: last_turn + 1,
    postponed_turn: last_turn + 2,
  }

  ledger.forget_finished(Clock.now())
  ledger
}

// Starts a tentative booking, for a bag that has none.
pub fn Ledger.begin(edit self, bag: Bag, route: Route) -> Booking {
  // A second booking would overwrite the first one's file, and its space would never be released.
  // The proof shows that no caller does that. It never runs, so the check is there to protect the
  // ledger from a build that hasn't been proved.
  require not @bookings.has(bag.tag)
  proved require not @bookings.has(bag.tag), route.last().to == bag.destination
  claim if succeeds {
    @bookings.get(bag.tag) == result and result.stage == :tentative
  }

  claim @only_changed_for(bag.tag, old self)
  claim if succeeds { result.bag == bag and result.route == route }

  booking = Booking {
    id: "{uuid.v4(Random.bytes(16))}",
    bag,
    route,
    stage: :tentative,
    turn: @new_turn,
  }

  @save(booking)
  booking
}

pub fn Ledger.set_stage(edit self, booking: Booking, stage: Stage) {
  require @bookings.get(booking.bag.tag)?.id == booking.id
  proved require @has(booking)
  claim @has(booking), @only_changed_for(booking.bag.tag, old self)
  claim if succeeds { @bookings.get(booking.bag.tag)?.stage == stage }

  @save(Booking {
    ..booking,
    stage,
    turn: if stage == :tentative { @new_turn } else { booking.turn },
  })
}

// Returns the tentative bookings, beginning with those that have waited longest for a release.
pub fn Ledger.leftovers(self) -> List<Booking> {
  @bookings.values()
    .filter(booking => booking.stage == :tentative)
    .sorted_by(booking => booking.turn)
}

// Returns the tagged bookings that start at this airport, in order of tag number.
pub fn Ledger.tags_from(self, airport: Str) -> List<Booking> {
  claim every booking in result {
    @bookings.get(booking.bag.tag) == booking
      and booking.stage == :tagged
      and booking.route.legs[0].from == airport
  }

  claim every j in 0..result.size {
    every i in 0..j { result[i].bag.tag != result[j].bag.tag }
  }

  @bookings.values()
    .filter(booking => booking.stage == :tagged and booking.route.first().from == airport)
    .sorted_by(booking => booking.bag.tag[..])
}

// Sends a booking to the back of the queue, once it's had its turn.
pub fn Ledger.postpone(edit self, tag: Text) {
  booking = @bookings.get(tag) else panic("only a booking in the ledger is released")
  @save(Booking { ..booking, turn: @postponed_turn })
}

pub fn Ledger.remove(edit self, booking: Booking) {
  require @bookings.get(booking.bag.tag)?.id == booking.id
  claim if succeeds { not @bookings.has(booking.bag.tag) }
  claim @only_changed_for(booking.bag.tag, old self)

  io.remove("{@folder}/{booking.bag.tag}.json")
  _ = @bookings.swap_remove(booking.bag.tag)
}

// Forgets the bookings whose flights are long over, even allowing for delays.
fn Ledger.forget_finished(edit self, now: Moment) {
  for booking in @bookings.values() {
    if booking.route.last().arrives + 48h < now { @remove(booking) }
  }
}

fn Ledger.save(edit self, booking: Booking) {
  proved require booking.route.last().to == booking.bag.destination

  io.save("{@folder}/{booking.bag.tag}.json", json.encode(booking))
  @bookings[booking.bag.tag] = booking
}

pub spec fn Ledger.has(self, booking: Booking) -> Bool {
  @bookings.get(booking.bag.tag) is some(saved) and saved.is_same_as(booking)
}

spec fn Ledger.only_changed_for(self, tag: Text, earlier: Ledger) -> Bool {
  every other: Text {
    other == tag or @bookings.get(other) == earlier.bookings.get(other)
  }
}
