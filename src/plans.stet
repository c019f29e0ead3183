// Decides which route to try next for a party, and for how many of its bags. Nothing here reaches
// the outside world.
import ./routes { Route, Trip }
import ./space { Space }
import ./timetable { Flight }

// The most that staying with its party may delay a bag.
const max_delay = 6h

pub data Plan {
  route: Route,
  // How many bags to book. It's none if the route is only to be asked whether it has room for one.
  bags: Int?,
}

// Plans for the largest group that may fit on a route within the limit. One of `party_routes`,
// which other bags of the party have, comes before any other.
pub fn next(
  trip: Trip,
  flights: [Flight],
  space: Space,
  party_routes: [Route],
  waiting: Int,
) -> Plan? {
  claim if result is some(plan) { is_route_for(plan.route, trip, flights) }

  // A bag isn't kept more than 6 hours behind any way that it might go alone, or left without one.
  claim every other: List<Flight> {
    if routes.can_take(trip, space.open_flights(flights, 1), other)
        and other[other.size - 1].to == trip.to {
      result is some(plan) and plan.route.last().arrives <= other[other.size - 1].arrives + 6h
    }
  }

  var allowed = space.open_flights(flights, 1)
  soonest = try routes.earliest(trip, allowed)
  limit = soonest.last().arrives + max_delay
  allowed.retain(flight => flight.arrives <= limit)

  // So any route that's made of these is in the timetable, and within the limit.
  prove every flight in allowed { flights.has(flight) and flight.arrives <= limit }

  var route = soonest, bags = space.most_that_fit(soonest, waiting)
  while bags < waiting {
    invariant is_route_for(route, trip, flights), route.last().arrives <= limit

    route = routes.earliest(trip, space.open_flights(allowed, bags + 1)) else break
    bags = space.most_that_fit(route, waiting)
  }

  open_legs = party_routes.map(other => space.open_flights(other.legs, bags))
  shared = earliest_along(open_legs, trip, flights) else route
  if shared.last().arrives <= limit { route = shared }

  // The limit is right if the soonest route has room, and trying that route settles it too.
  if route == soonest or space.has_shown_room(soonest) { return Plan { route, bags } }

  // Otherwise the real limit may be later, which matters if this one keeps any bags apart.
  is_limited = route != shared
    or (bags < waiting and routes.earliest(trip, space.open_flights(flights, bags + 1)) is not none)
  if is_limited { Plan { route: soonest, bags: none } } else { Plan { route, bags } }
}

// Returns the earliest route that keeps to the timetable, and to just one of these lists of legs.
fn earliest_along(leg_lists: [List<Flight>], trip: Trip, flights: [Flight]) -> Route? {
  claim if result is some(route) { is_route_for(route, trip, flights) }

  var found = List<Route>()
  for legs in leg_lists {
    invariant every route in found { is_route_for(route, trip, flights) }

    found.push(routes.earliest(trip, legs.filter(leg => flights.has(leg))) else continue)
  }

  found.min_by(route => route.last().arrives)
}

pub spec fn is_route_for(route: Route, trip: Trip, flights: [Flight]) -> Bool {
  route.goes(trip.from, trip.to) and route.connects(flights, trip.transfer)
}
