// The two airlines' servers. README.md describes their API.
import error
import json { Json }
import web
import ./scans { Scan }
import ./timetable { Airline }

pub type Airlines { a: web.Client, b: web.Client }

// Each token goes only to its own airline.
pub fn Airlines.from_settings() -> Airlines {
  Airlines {
    a: patient(web.from_env(url: "AIRLINE_A_URL", bearer: "AIRLINE_A_TOKEN")),
    b: patient(web.from_env(url: "AIRLINE_B_URL", bearer: "AIRLINE_B_TOKEN")),
  }
}

// Every call in the API is safe to repeat.
fn patient(api: web.Client) -> web.Client {
  web.Client { ..api, timeout: 5s, retry: web.Retry { max_attempts: 3, time_limit: 20s } }
}

fn Airlines.server(self, airline: Airline) -> read web.Client {
  match airline {
    :a => @a
    :b => @b
  }
}

// An airline gave no answer that can be relied on. If the call was a change, it may have been made.
pub data Trouble { airline: Airline, detail: Text }

fn trouble(airline: Airline, problem: error.Error) -> Trouble {
  Trouble { airline, detail: problem.operator_message() }
}

data ScanList is Json { scans: List<Scan> }

// Either airline may have loaded the bag, so this needs an answer from both.
pub fn Airlines.scans(self, tag: Str) -> List<Scan> {
  var found = List<Scan>()
  for airline in Airline.all {
    list = @server(airline).get_json<ScanList>("/bags/{tag}/scans") catch e {
      fail trouble(airline, e)
    }

    found.append(list.scans)
  }

  found
}
