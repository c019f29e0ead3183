import ./helpers { at, route_by_dubai, scan }
import ./scans { Event }

fn progress_at(time: Str, found: [Scan]) -> Progress {
  of(route_by_dubai(), found, "AMS", at(time))
}

test "a flight has left or landed from that very moment" {
  expect progress_at("09:59", []) == :waiting and progress_at("10:00", []) == :missing

  loaded = [scan(:loaded, "AMS", "09:40")]
  expect progress_at("18:59", loaded) == :gone and progress_at("19:00", loaded) == :arrived
}

test "a scan elsewhere shows that a bag has gone if it's the latest, or after the first departure" {
  event = each(Event.seen, Event.unloaded)
  expect progress_at("13:10", [scan(event, "DXB", "10:01")]) == :gone
  expect progress_at("13:10", [scan(event, "DXB", "10:00")]) == :gone
  expect progress_at("13:10", [scan(event, "AMS", "10:01")]) == :missing

  back = scan(:seen, "AMS", "13:00")
  expect progress_at("13:10", [scan(event, "DXB", "10:01"), back]) is :stranded(:left_behind(_))
  expect progress_at("13:10", [scan(event, "DXB", "10:00"), back]) == :missing
}

test "a loading anywhere counts until it's over" {
  loading = scan(:loaded, each("AMS", "DXB", "LHR"), "06:00")
  expect progress_at("09:00", [loading])
    == if loading.airport == "LHR" { :stranded(:off_route("LHR")) } else { :gone }
  expect progress_at("09:00", [scan(:unloaded, "AMS", "08:00"), loading]) == :waiting
}
