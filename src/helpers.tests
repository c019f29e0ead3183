// What the tests of several modules share.
import time
import ./codes { Airport, Code }
import ./routes { Route, Trip }
import ./scans { Event, Scan }
import ./timetable { Airline, Flight }

// Returns this time on the day that every scene begins, which it does at 09:00.
pub fn at(time_of_day: Str) -> Moment {
  time.parse("2027-03-01T{time_of_day}:00Z") else panic("that's a time")
}

// Reads a flight such as "A1 AMS 10:00 DXB 16:00", whose number begins with its airline.
pub fn flight(line: Str) -> Flight {
  [number, from, departs, to, arrives] = line.words().list() else panic("that's a flight")
  Flight {
    airline: if number.starts_with("A") { Airline.a } else { Airline.b },
    number: Code(number),
    from: Airport(from),
    departs: at(departs),
    to: Airport(to),
    arrives: at(arrives),
  }
}

pub const by_dubai: List<Text> = ["A1 AMS 10:00 DXB 13:00", "B2 DXB 14:00 SIN 19:00"]

pub fn to_singapore() -> Trip {
  Trip { from: "AMS", to: "SIN", now: at("09:00"), transfer: 45m }
}

pub fn route_by_dubai() -> Route {
  routes.earliest(to_singapore(), by_dubai.map(line => flight(line))) else panic("they connect")
}

pub fn scan(event: Event, airport: Airport, time_of_day: Str) -> Scan {
  Scan { event, airport, at: at(time_of_day) }
}

// The tests call bags by short names. Bag "1" has the tag number 0074100001.
pub fn tag_number(bag: Str) -> Text { "00741{bag.pad_start(5, '0')}" }

pub fn short_name(tag: Str) -> Text {
  number = tag.strip_prefix("00741")?.to_int() else return tag
  "{number}"
}
