// Both airlines, as README.md describes them on a good day. The peers are named "A" and "B".
import json
import server/scenarios { FakeResponse, PeerRequest, Peers }
import ./scans { Scan }

pub shared type FakeAirlines {
  pub loaded: Map<Text, Text> = Map(),  // the airline that has loaded each of these bags
}

pub FakeAirlines is Peers {
  fn respond(edit self, request: PeerRequest) -> FakeResponse {
    expect request.header("authorization") == "Bearer token-{request.peer}"
    match request.route {
      ["GET", "bags", tag, "scans"] => @scans(request, tag)
      else => FakeResponse { status: 404 }
    }
  }
}

fn FakeAirlines.scans(self, request: PeerRequest, tag: Str) -> FakeResponse {
  var found = List<Scan>()
  if @loaded.get(tag) == request.peer {
    found.push(Scan { event: :loaded, airport: "AMS", at: request.at })
  }

  FakeResponse { body: json.object().put("scans", found).finish() }
}

pub fn FakeAirlines.load(edit self, tag: Str, airline: Str) { @loaded[tag] = airline }
