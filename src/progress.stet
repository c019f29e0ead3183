// How far a tagged bag has got along its route. Nothing here reaches the outside world.
import ./codes { Airport }
import ./routes { Route }
import ./scans { Scan }
import ./timetable { Flight }

pub type Progress =
  | waiting              // it hasn't gone, and its first flight hasn't left
  | missing              // it hasn't gone, and its first flight has left
  | gone                 // some of its flights have yet to land
  | arrived              // it has gone, and all of its flights have landed
  | stranded(Stranding)  // it has gone, but its tag won't take it any further

pub type Stranding = off_route(Airport) | left_behind(Flight)

// `route` has the current times, and the scans may be in any order.
pub fn of(route: Route, found: [Scan], here: Str, now: Moment) -> Progress {
  claim if not has_gone(route, found, here) {
    result == if route.legs[0].departs <= now { :missing } else { :waiting }
  } else if show_stranded(route, found, here, now) {
    result is :stranded(_)
  } else {
    result == if route.legs.all(leg => leg.arrives <= now) { :arrived } else { :gone }
  }

  // A bag that was last scanned onto a flight is never taken to be here.
  claim every scan in found {
    if scan.event == :loaded and found.all(other => other.at <= scan.at) {
      result is not :waiting | :missing
    }
  }

  // Nor is a bag taken to have gone if all that's known is that it was seen here.
  claim if found.all(scan => scan.event == :seen and scan.airport == here) {
    result is :waiting | :missing
  }

  departs = route.first().departs
  is_further_on = found.any(scan => scan.airport != here and scan.at > departs)
  if scans.loading(found, here) is none
      and not scans.is_elsewhere(found, here)
      and not is_further_on {
    return if now < departs { :waiting } else { :missing }
  }

  if stranding(route, found, here, now) is some(how) { return :stranded(how) }
  if route.legs.any(leg => now < leg.arrives) { :gone } else { :arrived }
}

fn stranding(route: Route, found: [Scan], here: Str, now: Moment) -> Stranding? {
  claim (result is not none) == show_stranded(route, found, here, now)

  latest = scans.latest(found, here)
  if latest.first_where(scan => not route.calls_at(scan.airport)) is some(stray) {
    return :off_route(stray.airport)
  }

  missed = route.legs.filter(leg => leg.departs <= now and not is_aboard(found, leg))
  :left_behind(try missed.first_where(leg => scans.any_at(latest, leg.from)))
}

fn is_aboard(found: [Scan], leg: Flight) -> Bool {
  claim result == show_aboard(found, leg)

  // Being seen there before the departure is all that can follow a loading without undoing it. So
  // with those scans left out, the bag is aboard just when no scan is later than a loading there.
  counted = found.filter(
    scan => not (scan.event == :seen and scan.airport == leg.from and scan.at < leg.departs)
  )
  last = counted.max_by(scan => scan.at) else return false
  counted.any(scan => scan.event == :loaded and scan.airport == leg.from and scan.at == last.at)
}

pub spec fn has_gone(route: Route, found: [Scan], here: Str) -> Bool {
  not scans.show_no_loading(found, here)
    or scans.show_elsewhere(found, here)
    or any scan in found { scan.airport != here and scan.at > route.legs[0].departs }
}

// Whether the bag's latest scan shows it to be off its route or left behind.
pub spec fn show_stranded(route: Route, found: [Scan], here: Str, now: Moment) -> Bool {
  any scan in found {
    is_off_route = every leg in route.legs { leg.from != scan.airport and leg.to != scan.airport }
    is_left_behind = any leg in route.legs {
      leg.from == scan.airport and leg.departs <= now and not show_aboard(found, leg)
    }

    scan.is_latest_of(found, here) and (is_off_route or is_left_behind)
  }
}

// Whether the bag was loaded where this leg starts, and has at most been seen there since, before
// it was to leave.
spec fn show_aboard(found: [Scan], leg: Flight) -> Bool {
  any loading in found {
    loading.event == :loaded and loading.airport == leg.from and every scan in found {
      if scan.at > loading.at {
        scan.event == :seen and scan.airport == leg.from and scan.at < leg.departs
      }
    }
  }
}

// Once all of its flights have left, a bag that was last unloaded short of its destination always
// counts as stranded.
pub proof fn unloaded_bag_is_stranded(
  route: Route,
  found: [Scan],
  here: Str,
  now: Moment,
  last: Scan,
) {
  require found.has(last), every other in found { other == last or other.at < last.at }
  require last.event == :unloaded, last.airport != route.last().to
  require every leg in route.legs { leg.departs <= now }
  claim show_stranded(route, found, here, now)
}
