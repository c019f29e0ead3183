import ./helpers { at, flight, to_singapore }

fn numbers(lines: [Str]) -> Text {
  route = earliest(to_singapore(), lines.map(line => flight(line))) else return "no route"
  route.legs.map(leg => leg.number).join(" ")
}

expect numbers([]) == "no route"

test "a connection beats a direct flight that lands later, in any order" {
  lines = ["B2 DXB 14:00 SIN 19:00", "A9 AMS 10:00 SIN 20:00", "A1 AMS 11:00 DXB 13:00"]
  expect numbers(lines) == "A1 B2"
  expect numbers(lines.reversed()) == "A1 B2"
}

test "the fewest legs win a tie" {
  expect numbers(["A1 AMS 10:00 DXB 13:00", "B2 DXB 14:00 SIN 19:00", "A9 AMS 12:00 SIN 19:00"])
    == "A9"
}

test "the transfer time is enough to the minute, at the cart and on the way" {
  expect numbers(["A1 AMS 09:45 DXB 13:00", "B2 DXB 13:45 SIN 19:00"]) == "A1 B2"
  expect numbers(["A1 AMS 09:44 DXB 13:00", "B2 DXB 13:45 SIN 19:00"]) == "no route"
  expect numbers(["A1 AMS 09:45 DXB 13:00", "B2 DXB 13:44 SIN 19:00"]) == "no route"
}

// With so few airports and hours, generated flights often connect and often tie.
type Stop = ams | dxb | doh | sin
type Hour = Int where 0 <= it <= 8
type Length = Int where 1 <= it <= 2
data Hop { from: Stop, to: Stop, hour: Hour, hours: Length }

// Tries every way onward from an airport, and returns the best arrival and count of legs.
fn best_of_all(flights: [Flight], airport: Str, since: Moment) -> (Moment, Int)? {
  var ways = List<(Moment, Int)>()
  for next in flights {
    if next.from != airport or next.departs - since < 45m { continue }
    if next.to == "SIN" { ways.push((next.arrives, 1)) }
    if best_of_all(flights, next.to, next.arrives) is some((arrives, legs)) {
      ways.push((arrives, legs + 1))
    }
  }

  ways.min()
}

test "matches a search of every route" (hops: List<Hop>) {
  flights = hops.filter(hop => hop.from != hop.to).map(hop => Flight {
    airline: :a,
    number: "A1",
    from: Airport(hop.from.name.upper_ascii()),
    departs: at("09:00") + 1h * hop.hour,
    to: Airport(hop.to.name.upper_ascii()),
    arrives: at("09:00") + 1h * (hop.hour + hop.hours),
  })

  found = earliest(to_singapore(), flights).map(route => (route.last().arrives, route.legs.size))
  expect found == best_of_all(flights, "AMS", at("09:00"))
}
