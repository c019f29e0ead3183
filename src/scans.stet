// What a bag's scans say of it: whether it's loaded, which scan is its latest, and whether that's
// at another airport. Nothing here reaches the outside world.
import json { Json }
import ./codes { Airport, Code }

// An event that isn't listed can't be read, so it's never mistaken for a harmless one.
pub type Event = loaded | unloaded | seen

pub data Scan { event: Event, airport: Airport, at: Moment }
pub Scan is Json

// Whether this scan shows that the loading is over.
spec fn Scan.ends(self, loading: Scan, here: Str) -> Bool {
  @airport == here and @at > loading.at and (loading.airport != here or @event == :unloaded)
}

pub spec fn show_no_loading(scans: [Scan], here: Str) -> Bool {
  every scan in scans {
    if scan.event == :loaded {
      any later in scans { later.ends(scan, here) }
    }
  }
}

// In a tie, a loading is the later, and then a scan here.
spec fn Scan.is_later_than(self, other: Scan, here: Str) -> Bool {
  if @at != other.at { return @at > other.at }
  if (@event == :loaded) != (other.event == :loaded) { return @event == :loaded }
  @airport == here and other.airport != here
}

pub spec fn Scan.is_latest_of(self, scans: [Scan], here: Str) -> Bool {
  every other in scans { not other.is_later_than(self, here) }
}

// Whether the bag's latest scan is at another airport.
pub spec fn show_elsewhere(scans: [Scan], here: Str) -> Bool {
  any scan in scans { scan.airport != here and scan.is_latest_of(scans, here) }
}

// Returns a loading that isn't over. The scans may be in any order.
pub fn loading(scans: [Scan], here: Str) -> Scan? {
  claim if result is some(scan) {
    scans.has(scan)
      and scan.event == :loaded
      and every other in scans { not other.ends(scan, here) }
  }

  claim (result is none) == show_no_loading(scans, here)

  // A bag that was last taken off a flight here isn't left behind.
  claim every scan in scans {
    if scan.event == :unloaded
        and scan.airport == here
        and scans.all(other => other == scan or other.at < scan.at) {
      result is none
    }
  }

  // A bag that was loaded here and never taken off has gone, as has one whose last scan is a
  // loading.
  claim if scans.any(scan => scan.event == :loaded and scan.airport == here) {
    result is not none or scans.any(scan => scan.event == :unloaded and scan.airport == here)
  }

  claim every scan in scans {
    if scan.event == :loaded and scans.all(other => other.at <= scan.at) { result is not none }
  }

  scans.first_where(scan => scan.event == :loaded and not is_over(scan, scans, here))
}

// A loading here is over once the bag has been unloaded here. One somewhere else is over after any
// scan here, since that's how the bag came.
fn is_over(loaded: Scan, scans: [Scan], here: Str) -> Bool {
  since = scans.filter(scan => scan.airport == here and scan.at > loaded.at)
  if loaded.airport == here { since.any(scan => scan.event == :unloaded) } else { since.size > 0 }
}

pub fn any_at(scans: [Scan], airport: Str) -> Bool { scans.any(scan => scan.airport == airport) }

// Returns the bag's latest scan, or all of them if the rules for a tie leave several.
pub fn latest(scans: [Scan], here: Str) -> List<Scan> {
  claim every scan in result { scans.has(scan) and scan.is_latest_of(scans, here) }
  claim every scan in scans {
    if scan.is_latest_of(scans, here) { result.has(scan) }
  }

  last = scans.max_by(scan => scan.rank(here)) else return []
  scans.filter(scan => scan.rank(here) == last.rank(here))
}

fn Scan.rank(self, here: Str) -> (Moment, Bool, Bool) { (@at, @event == :loaded, @airport == here) }

pub fn is_elsewhere(scans: [Scan], here: Str) -> Bool {
  claim result == show_elsewhere(scans, here)

  // A bag is only taken to be here if it's been scanned here since each scan anywhere else.
  claim result or every scan in scans {
    any other in scans { other.airport == here and other.at >= scan.at }
  }

  latest(scans, here).any(scan => scan.airport != here)
}
