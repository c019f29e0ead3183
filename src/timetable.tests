const header = "airline,flight,from,departs,to,arrives\n"
const monday = "B,XB1,AMS,2027-03-01T11:00:00+01:00,DXB,2027-03-01T20:30:00+04:00\n"

test "times are compared across time zones" {
  [flight] = parse("{header}{monday}") else panic("there's one flight")
  expect flight.airline == :b and flight.number == "XB1"
  expect flight.arrives - flight.departs == 6h + 30m
}

test "a flight number may come again on another day, but not at the same time" {
  expect parse("{header}{monday}{monday.replace("03-01", "03-02")}").size == 2
  expect parse("{header}{monday}{monday.replace("DXB", "DOH")}") fails RepeatedFlight { .. }
}

test "the two airlines may use the same flight number at the same time" {
  expect parse("{header}{monday}{monday.replace("B,XB1", "A,XB1")}").size == 2
}

test "an impossible flight is refused" {
  row = each(
    monday.replace("B,XB1", "C,XC1"),
    monday.replace("DXB", "AMS"),
    monday.replace("20:30", "14:00"),
    monday.replace("+01:00", ""),
  )
  expect parse("{header}{row}") fails csv.RecordError { line: 2, .. }
}
