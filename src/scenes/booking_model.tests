// Compares the routes that a cart's bags get with a model's.
import server/scenarios { Peers }
import ../fake_airlines { FakeAirlines }
import ../helpers { flight }
import ./setup { departures, gist, reroute, with_cart, write_cart, write_timetable }

with scenarios
with Peers = FakeAirlines.new()

type Room = Int where 0 <= it <= 3
type Party = ann | bob | cy

// A route, with the position of each of its legs in the timetable.
data Way { name: Text, legs: List<Int>, arrives: Moment }

// Knows every route, and every flight's room, beforehand.
data Model {
  ways: List<Way>,  // from the earliest
  room: List<Int>,
  taken: List<(Party, Way)> = [],
  next_tag: Int = 0,
}

// Gives the program's timetable and airlines these flights too.
fn Model.new(lines: [Text], routes: [List<Int>], room: [Room]) -> Model {
  write_timetable(lines)
  flights = lines.map(line => flight(line))
  for i, leg in flights { Peers.set_room(leg.number, room[i]) }
  ways = routes.map(legs => Way {
    name: legs.map(leg => "{flights[leg].number}").join(" "),
    legs,
    arrives: flights[legs[legs.size - 1]].arrives,
  })

  Model { ways: ways.sorted_by(way => way.arrives), room: room.map(bags => Int(bags)) }
}

fn Model.room_on(self, way: Way) -> Int { way.legs.map(leg => @room[leg]).min() else 0 }

// As many of a party as fit on any one route within the limit go together. Of the routes that fit
// them, they take the earliest that the party has, or else the earliest.
fn Model.next_group(self, party: Party, waiting: Int) -> (Way, Int)? {
  soonest = try @ways.first_where(way => @room_on(way) > 0)
  allowed = @ways.filter(way => way.arrives - soonest.arrives <= 6h)
  size = min(waiting, try allowed.map(way => @room_on(way)).max())
  fitting = allowed.filter(way => @room_on(way) >= size)
  (fitting.first_where(way => @taken.has((party, way))) else fitting[0], size)
}

// Parties go in the order of the cart.
fn Model.reroute(edit self, parties: [Party]) -> Text {
  var notices = List<Text>()
  for first, party in parties {
    if parties.find(party) != first { continue }
    var tags = List<Int>()
    for i, owner in parties {
      if owner == party { tags.push(@next_tag + i) }
    }

    while not tags.is_empty() {
      (way, size) = @next_group(party, tags.size) else break
      for leg in way.legs { @room[leg] -= size }
      for _ in 0..size { notices.push("TAG {tags.remove(0)} {way.name}") }
      @taken.push((party, way))
    }

    for tag in tags { notices.push("NO ROUTE {tag}") }
  }

  @next_tag += parties.size
  notices.join(", ")
}

// Each cart has new bags, and is a run of its own.
fn expect_same_as(take model: Model, carts: [List<Party>]) {
  var tags = List<Text>()
  for parties in carts {
    var rows = List<Text>()
    for i, party in parties {
      rows.push("{model.next_tag + i},{party.name.upper_ascii()},SIN")
    }

    write_cart(rows.map(row => row[..]))
    expected = model.reroute(parties)
    expect gist(reroute()) == expected

    for notice in expected.split_text(", ") { tags.push(notice.strip_prefix("TAG ") else continue) }
    expect Peers.held() == tags.sorted().join(", ")
  }
}

test "matches a model that knows every flight's room" (parties: List<Party>, room: [Room; 5]) {
  set_time_limit(120s)
  with_cart([], () => expect_same_as(Model(departures, [[1, 2], [3, 4], [0]], room), [parties]))
}

type Lateness = Int where 0 <= it <= 3
type SmallCart = List<Party> where it.size <= 6

test "matches the model when routes share flights, and arrive up to 12 hours apart" (
  first: [Party; 5],
  second: SmallCart,
  room: [Room; 7],
  lateness: [Lateness; 5],
) {
  set_time_limit(120s)
  var lines: List<Text> = ["A0 AMS 09:50 DXB 10:00", "A1 AMS 09:50 DXB 10:05"]
  for i, start in ["B2 DXB", "B3 DXB", "B4 DXB", "A5 AMS", "B6 AMS"] {
    lines.push("{start} 10:55 SIN {11 + 4 * lateness[i]}:0{i}")
  }

  routes: List<List<Int>> = [[0, 2], [1, 2], [0, 3], [1, 3], [0, 4], [1, 4], [5], [6]]
  with_cart([], () => expect_same_as(Model(lines, routes, room), [copy first[..], second]))
}
