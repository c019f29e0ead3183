import ./helpers

const header = "airline,flight,from,departs,to,arrives\n"
const monday = "B,XB1,AMS,2027-03-01T11:00:00+01:00,DXB,2027-03-01T20:30:00+04:00\n"

test "times are compared across time zones" {
  [flight] = parse("{header}{monday}") else panic("there's one flight")
  expect flight.airline == :b and flight.number == "XB1"
  expect flight.arrives - flight.departs == 6h + 30m
}

test "a flight number may come again on another day, but not at the same time" {
  expect parse("{header}{monday}{monday.replace("03-01", "03-02")}").size == 2
  expect parse("{header}{monday}{monday.replace("DXB", "DOH")}") fails RepeatedFlight { .. }
}

test "the two airlines may use the same flight number at the same time" {
  expect parse("{header}{monday}{monday.replace("B,XB1", "A,XB1")}").size == 2
}

test "an impossible flight is refused" {
  row = each(
    monday.replace("B,XB1", "C,XC1"),
    monday.replace("DXB", "AMS"),
    monday.replace("20:30", "14:00"),
    monday.replace("+01:00", ""),
  )
  expect parse("{header}{row}") fails csv.RecordError { line: 2, .. }
}

const booked_line = "A1 AMS 12:00 DXB 15:00"

fn current_of(lines: [Str]) -> Flight {
  current(helpers.flight(booked_line), lines.map(line => helpers.flight(line)))
}

test "the nearest departure gives the current times, and the earlier wins a tie" {
  (nearest, other) = each(
    ("A1 AMS 12:00 DXB 16:00", "A1 AMS 11:59 DXB 15:00"),
    ("A1 AMS 12:30 DXB 15:30", "A1 AMS 11:29 DXB 14:29"),
    ("A1 AMS 11:30 DXB 14:30", "A1 AMS 12:30 DXB 15:30"),
    ("A1 AMS 00:01 DXB 03:01", "A2 AMS 12:00 DXB 15:00"),
  )
  expect current_of([nearest, other]) == helpers.flight(nearest)
  expect current_of([other, nearest]) == helpers.flight(nearest)
}

test "the booked times stand if only other flights are listed" {
  booked = helpers.flight(booked_line)
  late = helpers.flight("A1 AMS 12:30 DXB 15:30")
  other = each(
    Flight { ..late, airline: :b },
    Flight { ..late, number: "A2" },
    Flight { ..late, from: "LHR" },
    Flight { ..late, to: "DOH" },
    Flight { ..booked, departs: booked.departs - 12h },
    Flight { ..booked, departs: booked.departs + 12h, arrives: booked.arrives + 12h },
  )
  expect current(booked, [other]) == booked and current(booked, []) == booked
}
