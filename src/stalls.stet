// When to stop waiting for an airline's server.
import ./airlines { Trouble }
import ./timetable { Flight }

// After this many stalls in a row, a server is left alone for the rest of the run. Otherwise the
// handlers would be kept waiting for every bag, while the flights leave.
const max_stalls = 3

// The latest calls of one kind, for as long as each of them stalled.
pub type Stalls { row: List<Trouble> = [] }

pub fn Stalls.new() -> Stalls { Stalls {} }

// Returns why no more of these calls should be made, if that's so.
pub fn Stalls.outage(self) -> Trouble? { @row.get(max_stalls - 1) }

pub fn Stalls.note_success(edit self) { @row.clear() }

pub fn Stalls.note_failure(edit self, trouble: Trouble) {
  if trouble.is_stall { @row.push(trouble) } else { @row.clear() }
}

// Which flights' releases to leave for a later run.
pub type ReleaseStalls {
  by_flight: Map<Flight, Stalls> = Map(),
  // Each airline's latest releases, for as long as each of them stalled.
  rows: List<(Flight, Trouble)> = [],
  has_another_chance: Bool = false,
}

pub fn ReleaseStalls.new() -> ReleaseStalls { ReleaseStalls {} }

// Returns why this flight's releases should be skipped, if that's so.
pub fn ReleaseStalls.outage(self, flight: Flight) -> Trouble? {
  // One flight's stalls never make a run skip another's releases.
  claim every other: Flight {
    if other != flight and @are_all_on(other) { result is none }
  }

  if @has_another_chance { return none }
  if @by_flight.get(flight)?.outage() is some(trouble) { return trouble }

  row = @rows.filter(((stalled, _)) => stalled.airline == flight.airline)
  (one, trouble) = try row.get(max_stalls - 1)
  if row.all(((stalled, _)) => stalled == one) { none } else { trouble }
}

spec fn ReleaseStalls.are_all_on(self, flight: Flight) -> Bool {
  (every stall in @rows { stall.0 == flight })
    and every other, stalls in @by_flight { other == flight or stalls.row.is_empty() }
}

// The release succeeded, or failed without a stall.
pub fn ReleaseStalls.note_answer(edit self, flight: Flight) {
  _ = @by_flight.swap_remove(flight)
  @rows.retain(((stalled, _)) => stalled.airline != flight.airline)
}

pub fn ReleaseStalls.note_stall(edit self, flight: Flight, trouble: Trouble) {
  @by_flight.get_or_insert(flight, Stalls.new()).note_failure(trouble)
  @rows.push((flight, trouble))
  @has_another_chance = false
}

// Nothing is skipped until the next stall.
pub fn ReleaseStalls.give_another_chance(edit self) { @has_another_chance = true }
