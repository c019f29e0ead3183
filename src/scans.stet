// Decides from a bag's scans whether it has been loaded.
import json { Json }
import ./codes { Airport, Code }

// An event that isn't listed can't be read, so it's never mistaken for a harmless one.
pub type Event = loaded | unloaded | seen

pub data Scan { event: Event, airport: Airport, at: Moment }
pub Scan is Json

pub spec fn show_no_loading(scans: [Scan], here: Str) -> Bool {
  every scan in scans {
    if scan.event == :loaded {
      scan.airport != here and any later in scans { later.airport == here and later.at > scan.at }
    }
  }
}

// Returns a scan that shows that the bag is loaded. A loading somewhere else is over once the bag
// has been scanned here, since that's how it came. The scans may be in any order.
pub fn loading(scans: [Scan], here: Str) -> Scan? {
  claim if result is some(scan) { scans.has(scan) and scan.event == :loaded }
  claim (result is none) == show_no_loading(scans, here)

  // No later scan makes up for a loading here, and a bag whose last scan is a loading has gone.
  claim if scans.any(scan => scan.event == :loaded and scan.airport == here) { result is not none }
  claim every scan in scans {
    if scan.event == :loaded and scans.all(other => other.at <= scan.at) { result is not none }
  }

  scans.first_where(
    scan => scan.event == :loaded
      and (scan.airport == here or not is_here_after(scans, here, scan.at))
  )
}

fn is_here_after(scans: [Scan], here: Str, moment: Moment) -> Bool {
  scans.any(scan => scan.airport == here and scan.at > moment)
}
