// When to stop waiting for an airline's server.
import ./airlines { Trouble }

// After this many stalls in a row, a server is left alone for the rest of the run. Otherwise the
// handlers would be kept waiting for every bag, while the flights leave.
const max_stalls = 3

// The latest calls of one kind, for as long as each of them stalled.
pub type Stalls { row: List<Trouble> = [] }

pub fn Stalls.new() -> Stalls { Stalls {} }

// Returns why no more of these calls should be made, if that's so.
pub fn Stalls.outage(self) -> Trouble? { @row.get(max_stalls - 1) }

pub fn Stalls.note_success(edit self) { @row.clear() }

pub fn Stalls.note_failure(edit self, trouble: Trouble) {
  if trouble.is_stall { @row.push(trouble) } else { @row.clear() }
}
