// Helpers for scenes about a train that's run in parts, which start on 7 January 2027 on this
// network:
//
//     A - B - C - D
//      \ /
//       E
import json
import server/scenarios { Reply, TestClient, day, move_clock }
import ./scene { closure_json }
import ./scenes/railways { with_server }
import ./scenes/requests { hire }

// A route with one time at each place, as in "A 10:00, B 10:20".
pub fn route(way: Str) -> Text {
  calls = way.split(',').map(call => call.words().list())
  stops = List.filled_by(calls.size, at => {
    time = if at == calls.size - 1 { "arrive" } else { "depart" }
    json.object().put("place", calls[at][0]).put(time, calls[at][1]).finish()
  })

  "[{stops.join(",")}]"
}

pub fn train(way: Str) -> Text { "\{\"by\":\"train\",\"route\":{route(way)}}" }
pub fn bus(way: Str) -> Text { "\{\"by\":\"bus\",\"route\":{route(way)}}" }

pub fn in_parts(parts: [Text]) -> Text {
  "\{\"action\":\"run_in_parts\",\"parts\":[{parts.join(",")}]}"
}

// These take T's passengers around W1.
pub const around: List<Text> = [
  train("A 10:00, B 10:20"),
  bus("B 10:30, C 11:20"),
  train("C 11:30, D 11:50"),
]

pub const train_t: Text = `{"days":[{"first":"2027-01-01","last":"2027-12-31"}],"route":`
  + route("A 10:00, B 10:20, C 10:40, D 11:00")
  + "}"

// Runs a scene with a planner and an engineer, in which W1 stops T between B and C on 10 and 11
// April.
pub fn with_april_work(scene: fn(TestClient, TestClient)) {
  with_server(() => {
    move_clock(day * -53)
    (pat, eve) = (hire("pat", :planners), hire("eve", :engineers))
    for (from, to) in [("A", "B"), ("B", "C"), ("C", "D"), ("A", "E"), ("E", "B")] {
      _ = eve.post("/sections", json.object().put("from", from).put("to", to).finish())
    }

    expect pat.put("/trains/T", train_t).status() == 201
    expect eve.put("/closures/W1", closure_json("B", "C", "04-10T00:00", "04-12T00:00")).status()
      == 201
    scene(pat, eve)
  })
}

// Enters a train that only runs on 10 April.
pub fn add_special(pat: TestClient, name: Str, way: Str) {
  body = "\{\"days\":[\{\"first\":\"2027-04-10\",\"last\":\"2027-04-10\"}],\"route\":{route(way)}}"
  expect pat.put("/trains/{name}", body).status() == 201
}

// Announces a plan for a train's runs from `first` to `last`, which are days of April.
pub fn send(client: TestClient, plan: Str, first: Int, last: Int, name: Str = "T") -> Reply {
  range = json.object().put("first", "2027-04-{first}").put("last", "2027-04-{last}").finish()
  client.post("/trains/{name}/announcements", "\{\"days\":[{range}],{plan[1..]}")
}
