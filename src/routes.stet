// Routes, and the search for the one that arrives first. Nothing here reaches the outside world.
import json { Json }
import ./codes { Airport }
import ./timetable { Flight }

pub type Route { pub readonly legs: List<Flight> }
  claim @legs.size > 0
  // Each leg starts where the previous one ends.
  claim every i in 1..@legs.size { @legs[i].from == @legs[i - 1].to }

pub Route is Json

pub fn Route.first(self) -> read Flight { @legs[0] }
pub fn Route.last(self) -> read Flight { @legs[@legs.size - 1] }

pub fn Route.calls_at(self, airport: Str) -> Bool {
  @legs.any(leg => leg.from == airport or leg.to == airport)
}

// Returns the same flights, at the times that the timetable now has for them.
pub fn Route.retimed(self, flights: [Flight]) -> Route {
  claim result.legs.size == @legs.size
  claim every i, leg in @legs { result.legs[i] == timetable.current(leg, flights) }

  Route { legs: @legs.map(leg => timetable.current(leg, flights)) }
}

// Returns how many legs come before the first that hasn't left.
pub fn Route.legs_departed(self, now: Moment) -> Size {
  claim result <= @legs.size, every leg in 0..result { @legs[leg].departs <= now }

  @legs.find_where(leg => leg.departs > now) else @legs.size
}

// Returns the first leg whose wait has shrunk since booking, to less than the transfer time.
pub fn Route.first_lost_connection(self, booked: Route, transfer: Duration) -> Size? {
  proved require @legs.size == booked.legs.size
  claim if result is some(leg) { 1 <= leg < @legs.size and @has_shrunk(booked, leg, transfer) }
  claim every leg in 1..(result else @legs.size) { not @has_shrunk(booked, leg, transfer) }

  for leg in 1..@legs.size {
    if @wait_before(leg) < min(booked.wait_before(leg), transfer) { return leg }
  }

  none
}

fn Route.wait_before(self, leg: Size) -> Duration { @legs[leg].departs - @legs[leg - 1].arrives }

spec fn Route.has_shrunk(self, booked: Route, leg: Int, transfer: Duration) -> Bool {
  wait = @legs[leg].departs - @legs[leg - 1].arrives
  wait < transfer and wait < booked.legs[leg].departs - booked.legs[leg - 1].arrives
}

// Whether no connection has shrunk since booking, to less than the transfer time.
pub spec fn Route.still_connects(self, booked: Route, transfer: Duration) -> Bool {
  @legs.size == booked.legs.size
    and every leg in 1..@legs.size { not @has_shrunk(booked, leg, transfer) }
}

pub spec fn Route.goes(self, from: Airport, to: Airport) -> Bool {
  @legs[0].from == from and @legs[@legs.size - 1].to == to
}

// Whether each leg is one of these flights, with this much time after the leg before it.
pub spec fn Route.connects(self, flights: [Flight], transfer: Duration) -> Bool {
  (every leg in @legs { flights.has(leg) })
    and every i in 1..@legs.size { @legs[i - 1].arrives + transfer <= @legs[i].departs }
}

// What a bag needs from a route.
pub data Trip {
  from: Airport,
  to: Airport,
  now: Moment,
  transfer: Duration,  // the least time before each departure, including the first
}

// Whether these are flights of the timetable that a bag can take one after another, from the cart.
pub spec fn can_take(trip: Trip, flights: [Flight], legs: [Flight]) -> Bool {
  legs.size > 0
    and (every leg in legs { flights.has(leg) })
    and legs[0].from == trip.from
    and trip.now + trip.transfer <= legs[0].departs
    and every i in 1..legs.size {
      legs[i].from == legs[i - 1].to and legs[i - 1].arrives + trip.transfer <= legs[i].departs
    }
}

// Returns the route that arrives first, and of those, one with the fewest legs.
pub fn earliest(trip: Trip, flights: [Flight]) -> Route? {
  claim if result is some(route) {
    can_take(trip, flights, route.legs) and route.last().to == trip.to
  }

  // No way to the destination is missed, and none arrives sooner.
  claim every other: List<Flight> {
    if can_take(trip, flights, other) and other[other.size - 1].to == trip.to {
      result is some(route) and route.last().arrives <= other[other.size - 1].arrives
    }
  }

  // A bag is never sent to a flight that has already left.
  claim if trip.transfer >= 0s and result is some(route) {
    every leg in route.legs { leg.departs >= trip.now }
  }

  var best = Map<Text, Route>()
  loop {
    // The routes can always be taken. They're the earliest once a round changes nothing.
    invariant are_sound(trip, flights, best)

    best = extended(trip, flights, best) else break
  }

  prove every other: List<Flight> {
    if can_take(trip, flights, other) { is_matched(best, other[other.size - 1]) }
  } by {
    every_way_is_matched(trip, flights, best, other)
  }

  best.get(trip.to)
}

// The best route that's known to each airport.
type Best = Map<Text, Route>

// One round of the search, which adds a leg to the known routes wherever that reaches an airport
// sooner. Returns none if it never does. A round only builds on the rounds before it, so the first
// route that's found for an arrival time has the fewest legs.
fn extended(trip: Trip, flights: [Flight], best: Best) -> Best? {
  proved require are_sound(trip, flights, best)
  claim if result is some(next) {
    are_sound(trip, flights, next)
  } else {
    is_settled(trip, flights, best)
  }

  var next = copy best, has_improved = false
  for at, flight in flights {
    invariant are_sound(trip, flights, next)
    invariant has_improved or (identical(next, best) and is_settled(trip, flights[..at], best))

    if next.get(flight.to) is some(known) and known.last().arrives <= flight.arrives { continue }
    next[flight.to] = route_ending_with(flight, trip, best) else continue
    has_improved = true
  }

  if has_improved { next } else { none }
}

// Returns none if neither the cart nor the best route to the flight's airport is there in time.
fn route_ending_with(flight: Flight, trip: Trip, best: Best) -> Route? {
  proved require every airport, route in best { route.last().to == airport }

  if flight.from == trip.from and trip.now + trip.transfer <= flight.departs {
    return Route { legs: [flight] }
  }

  before = try best.get(flight.from)
  if before.last().arrives + trip.transfer > flight.departs { return none }
  Route { legs: before.legs + [flight] }
}

// ## Why the search is right

spec fn are_sound(trip: Trip, flights: [Flight], best: Best) -> Bool {
  every airport, route in best {
    can_take(trip, flights, route.legs) and route.last().to == airport
  }
}

spec fn can_board(trip: Trip, best: Best, flight: Flight) -> Bool {
  (flight.from == trip.from and trip.now + trip.transfer <= flight.departs)
    or (best.get(flight.from) is some(route)
      and route.last().arrives + trip.transfer <= flight.departs)
}

// Whether a known route gets to where this flight goes, at least as early.
spec fn is_matched(best: Best, flight: Flight) -> Bool {
  best.get(flight.to) is some(route) and route.last().arrives <= flight.arrives
}

spec fn is_settled(trip: Trip, flights: [Flight], best: Best) -> Bool {
  every flight in flights {
    if can_board(trip, best, flight) { is_matched(best, flight) }
  }
}

// If a known route matches all but the last leg, it's in time for that leg too.
proof fn every_way_is_matched(trip: Trip, flights: [Flight], best: Best, legs: [Flight]) {
  require is_settled(trip, flights, best), can_take(trip, flights, legs)
  claim is_matched(best, legs[legs.size - 1])

  if legs.size > 1 {
    every_way_is_matched(trip, flights, best, legs[..legs.size - 1])
  }
}
