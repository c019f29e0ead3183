// What this run has learned about which flights are worth asking for.
import ./airlines { Trouble }
import ./routes { Route }
import ./timetable { Flight }

// After this many claims with no usable answer, an airline is left alone for the rest of the run.
// Otherwise a broken server would be tried on every flight in the timetable.
const max_troubles = 3

pub type Space {
  // The most bags that each flight can still take. Nothing is known of one that isn't listed.
  room: Map<Flight, Size> = Map(),
  // The flights that have confirmed a claim since a bag was last tagged for them.
  shown_room: Set<Flight> = Set(),
  troubles: List<(Flight, Trouble)> = [],
}

pub fn Space.new() -> Space { Space {} }

pub fn Space.may_fit(self, flight: Flight, bags: Int) -> Bool {
  not (@room.get(flight) is some(room) and room < bags)
}

// Returns why this flight is being avoided, if it is.
fn Space.trouble_with(self, flight: Flight) -> Trouble? {
  var count = 0
  for (other, trouble) in @troubles {
    if other.airline != flight.airline { continue }
    count += 1
    if other == flight or count == max_troubles { return trouble }
  }

  none
}

// Returns why one of these flights is being avoided, if any is.
pub fn Space.trouble_on(self, legs: [Flight]) -> Trouble? {
  legs.filter_map(leg => @trouble_with(leg)).first()
}

// Returns the flights that are worth asking to take this many bags.
pub fn Space.open_flights(self, flights: [Flight], bags: Int) -> List<Flight> {
  claim every flight in result { flights.has(flight) }

  flights.filter(flight => @may_fit(flight, bags) and @trouble_with(flight) is none)
}

// Returns how many of these bags the route may have room for.
pub fn Space.most_that_fit(self, route: Route, bags: Int) -> Int {
  var most = bags
  for leg in route.legs { most = min(most, @room.get(leg) else continue) }
  most
}

pub fn Space.has_shown_room(self, route: Route) -> Bool {
  route.legs.all(leg => @shown_room.has(leg))
}

pub fn Space.note_confirmed(edit self, route: Route) { @shown_room.extend(route.legs) }

// The flight took this many bags and refused the next, and those that it took are being released.
pub fn Space.note_refusal(edit self, flight: Flight, accepted: Size) { @room[flight] = accepted }

pub fn Space.note_booked(edit self, flight: Flight) {
  if edit @room.get(flight) is some(room) { room -= 1 }
  _ = @shown_room.swap_remove(flight)
}

pub fn Space.note_trouble(edit self, flight: Flight, trouble: Trouble) {
  @troubles.push((flight, trouble))
}
