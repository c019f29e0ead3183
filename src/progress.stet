// How far a tagged bag has got along its route. Nothing here reaches the outside world.
import ./routes { Route }
import ./scans { Scan }
import ./timetable { Flight }

pub type Progress =
  | waiting  // it hasn't gone, and its first flight hasn't left
  | missing  // it hasn't gone, and its first flight has left
  | gone     // some of its flights have yet to land
  | arrived  // it has gone, and all of its flights have landed

// `route` has the current times, and the scans may be in any order.
pub fn of(route: Route, found: [Scan], here: Str, now: Moment) -> Progress {
  claim result
    == if has_gone(route, found, here) {
      if route.legs.all(leg => leg.arrives <= now) { :arrived } else { :gone }
    } else {
      if route.legs[0].departs <= now { :missing } else { :waiting }
    }

  // A bag that was last scanned onto a flight is never taken to be here.
  claim every scan in found {
    if scan.event == :loaded and found.all(other => other.at <= scan.at) {
      result is :gone | :arrived
    }
  }

  // Nor is a bag taken to have gone if all that's known is that it was seen here.
  claim if found.all(scan => scan.event == :seen and scan.airport == here) {
    result is :waiting | :missing
  }

  departs = route.first().departs
  is_further_on = found.any(scan => scan.airport != here and scan.at > departs)
  if scans.loading(found, here) is none
      and not scans.is_elsewhere(found, here)
      and not is_further_on {
    return if now < departs { :waiting } else { :missing }
  }

  if route.legs.any(leg => now < leg.arrives) { :gone } else { :arrived }
}

pub spec fn has_gone(route: Route, found: [Scan], here: Str) -> Bool {
  not scans.show_no_loading(found, here)
    or scans.show_elsewhere(found, here)
    or any scan in found { scan.airport != here and scan.at > route.legs[0].departs }
}

// Whether the bag has gone, and its latest scan shows it to be off its route or left behind.
pub spec fn is_stranded(route: Route, found: [Scan], here: Str, now: Moment) -> Bool {
  has_gone(route, found, here) and any scan in found {
    scan.is_latest_of(found, here)
      and ((every leg in route.legs { leg.from != scan.airport and leg.to != scan.airport })
        or any leg in route.legs {
          leg.from == scan.airport and leg.departs <= now and not show_aboard(found, leg)
        })
  }
}

// Whether the bag was loaded where this leg starts, and has at most been seen there since, before
// it was to leave.
spec fn show_aboard(found: [Scan], leg: Flight) -> Bool {
  any loading in found {
    loading.event == :loaded and loading.airport == leg.from and every scan in found {
      if scan.at > loading.at {
        scan.event == :seen and scan.airport == leg.from and scan.at < leg.departs
      }
    }
  }
}
