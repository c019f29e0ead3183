import ./helpers { scan }

expect loading([], "AMS") is none

test "the flight that brought the bag doesn't count, once the bag is scanned here" {
  inbound = scan(:loaded, "LHR", "07:00")
  expect loading([scan(:unloaded, "AMS", "08:30"), inbound], "AMS") is none
  expect loading([inbound], "AMS") == inbound
  expect loading([inbound, scan(:seen, "AMS", "07:00")], "AMS") == inbound
}

test "a loading here counts until the bag is unloaded here" {
  outbound = scan(:loaded, "AMS", "08:40")
  expect loading([outbound, scan(:unloaded, "DXB", "15:00")], "AMS") == outbound
  expect loading([outbound, scan(:unloaded, "AMS", each("08:30", "08:40"))], "AMS") == outbound
  expect loading([scan(:unloaded, "AMS", "15:00"), outbound], "AMS") is none
}

test "a loading further on counts, even if the one here wasn't scanned" {
  onward = scan(:loaded, "DXB", "15:00")
  expect loading([scan(:seen, "AMS", "08:30"), onward], "AMS") == onward
}

expect not is_elsewhere([], "AMS")

test "the latest scan says where a bag is, and a loading wins a tie, and then a scan here" {
  (here, there, time, expected) = each(
    (Event.loaded, Event.seen, "08:01", true),
    (Event.seen, Event.loaded, "07:59", false),
    (Event.unloaded, Event.loaded, "08:00", true),
    (Event.seen, Event.unloaded, "08:00", false),
    (Event.loaded, Event.loaded, "08:00", false),
  )
  found = [scan(here, "AMS", "08:00"), scan(there, "DXB", time)]
  expect is_elsewhere(found, "AMS") == expected
  expect is_elsewhere(found.reversed(), "AMS") == expected
}
