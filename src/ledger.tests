import system { FakeDisk }
import ./helpers { route_by_dubai }

with Fs, Disk, FileInfo, FileControl = FakeDisk.new()

const bag = Bag { tag: "1", party: "ANN", destination: "SIN" }

// Books the bag through Dubai, in a new ledger that's closed again.
fn book() -> Booking {
  io.make_folders("ledger")
  var ledger = Ledger.open("ledger")
  ledger.begin(bag, route_by_dubai())
}

test "each change is there after a power cut" {
  booking = book()
  Disk.restart(0)
  expect Ledger.open("ledger").bookings.values() == [booking]

  var ledger = Ledger.open("ledger")
  ledger.set_stage(booking, :tagged)
  _ = take ledger
  Disk.restart(0)

  var reopened = Ledger.open("ledger")
  expect reopened.bookings.values() == [Booking { ..booking, stage: :tagged }]
  reopened.remove(booking)
  _ = take reopened
  Disk.restart(0)
  expect Ledger.open("ledger").bookings.is_empty()
}

test "a change that the last run didn't get to sync is kept once the ledger has been opened" {
  _ = book()
  io.remove("ledger/1.json", durable: false)
  expect Ledger.open("ledger").bookings.is_empty()
  Disk.restart(0)
  expect Ledger.open("ledger").bookings.is_empty()
}

test "a folder that's missing isn't taken for an empty ledger" {
  expect Ledger.open("legder") fails io.Error { reason: :missing, .. }
}

test "a booking that's cut off, misfiled or has a gap or the wrong end in its route is refused" {
  _ = book()
  saved = io.read_text("ledger/1.json")
  io.save(
    "ledger/1.json",
    each(
      saved.trim_suffix("}"),
      saved.replace(`"tag":"1"`, `"tag":"2"`),
      saved.replace(`"from":"DXB"`, `"from":"DOH"`),
      saved.replace(`"to":"SIN"`, `"to":"JFK"`),
      saved.replace(`"turn":1`, `"turn":9223372036854775807`),
    ),
  )
  expect Ledger.open("ledger") fails Damaged { file: "1.json", .. }
}
