// The onward departures of the two airlines.
import csv
import ./codes { Airport, Code }

pub type Airline = a | b
pub Airline is csv.Csv { a as "A", b as "B" }

pub table Airline.letter(self) -> Str {
  :a => "A"
  :b => "B"
}

pub data Flight {
  airline: Airline,
  number: Code,
  from: Airport,
  departs: Moment,
  to: Airport,
  arrives: Moment,
}
  where departs < arrives, "a flight must arrive after it departs",
    from != to, "a flight must go to another airport"

Flight is csv.Csv { number as "flight" }

pub data RepeatedFlight { number: Code, departs: Moment }

pub RepeatedFlight is Shown {
  fn text(self) -> LogLine { "flight {@number} at {@departs} is listed twice" }
}

pub fn parse(text: Str) -> List<Flight> {
  flights = csv.decode<Flight>(text, ',')
  var departures = Set<(Airline, Text, Moment)>()
  for flight in flights {
    departure: (Airline, Text, Moment) = (flight.airline, flight.number, flight.departs)
    if departures.has(departure) {
      fail RepeatedFlight { number: flight.number, departs: flight.departs }
    }

    departures.add(departure)
  }

  flights
}
