// The onward departures of the two airlines.
import csv
import ./codes { Airport, Code }

pub type Airline = a | b
pub Airline is csv.Csv { a as "A", b as "B" }

pub table Airline.letter(self) -> Str {
  :a => "A"
  :b => "B"
}

pub data Flight {
  airline: Airline,
  number: Code,
  from: Airport,
  departs: Moment,
  to: Airport,
  arrives: Moment,
}
  where departs < arrives, "a flight must arrive after it departs",
    from != to, "a flight must go to another airport"

Flight is csv.Csv { number as "flight" }

pub data RepeatedFlight { number: Code, departs: Moment }

pub RepeatedFlight is Shown {
  fn text(self) -> LogLine { "flight {@number} at {@departs} is listed twice" }
}

pub fn parse(text: Str) -> List<Flight> {
  flights = csv.decode<Flight>(text, ',')
  var departures = Set<(Airline, Text, Moment)>()
  for flight in flights {
    departure: (Airline, Text, Moment) = (flight.airline, flight.number, flight.departs)
    if departures.has(departure) {
      fail RepeatedFlight { number: flight.number, departs: flight.departs }
    }

    departures.add(departure)
  }

  flights
}

// ## Current times

// A flight that departs this far from the booked time is taken to be another day's.
const max_shift = 12h

// Returns a booked flight with its times as the timetable now has them.
pub fn current(booked: Flight, flights: [Flight]) -> Flight {
  claim is_same_service(result, booked)
  claim if flights.any(flight => may_replace(flight, booked)) {
    flights.has(result) and may_replace(result, booked)
  } else {
    result == booked
  }

  // None is nearer to the booked time, or as near and earlier.
  claim every flight in flights {
    if may_replace(flight, booked) {
      distance(result, booked) < distance(flight, booked)
        or (distance(result, booked) == distance(flight, booked)
          and result.departs <= flight.departs)
    }
  }

  flights
      .filter(
        flight => flight.shift_from(booked) < max_shift and flight.service() == booked.service()
      )
      .min_by(flight => (flight.shift_from(booked), flight.departs))
    else booked
}

fn Flight.service(self) -> (Airline, Str, Str, Str) { (@airline, @number, @from, @to) }

fn Flight.shift_from(self, other: Flight) -> Duration {
  max(@departs - other.departs, other.departs - @departs)
}

pub spec fn is_same_service(one: Flight, other: Flight) -> Bool {
  (one.airline == other.airline and one.number == other.number)
    and (one.from == other.from and one.to == other.to)
}

spec fn distance(one: Flight, other: Flight) -> Duration {
  if one.departs < other.departs {
    other.departs - one.departs
  } else {
    one.departs - other.departs
  }
}

spec fn may_replace(flight: Flight, booked: Flight) -> Bool {
  is_same_service(flight, booked) and distance(flight, booked) < 12h
}
