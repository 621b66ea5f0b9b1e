// Helpers for scenes about one daily train, which start on 7 January 2027 on this network:
//
//     A - B - C - D
import json
import server/scenarios { Reply, TestClient, day, move_clock }
import ./scene { closure_json }
import ./scenes/railways { with_server }
import ./scenes/requests { hire }

// From A by B to C, in the first 40 minutes of this hour.
pub fn route_at(hour: Int) -> Text {
  (
    `[{"place":"A","depart":"HH:00"},{"place":"B","arrive":"HH:20","depart":"HH:20"},`
      + `{"place":"C","arrive":"HH:40"}]`
  ).replace("HH", hour.zero_pad(2))
}

// Train T, which leaves A at 10:00 every day from 1 December 2026 to 10 December 2027.
pub fn daily_train() -> Text {
  `{"days":[{"first":"2026-12-01","last":"2027-12-10"}],"route":` + route_at(10) + "}"
}

// The closure W1, which stops T's runs of 10 and 11 April.
pub const april_work: Text = closure_json("A", "B", "04-10T00:00", "04-12T00:00")

// Runs a scene with a planner and an engineer, in which T and W1 have been entered.
pub fn with_daily_train(scene: fn(TestClient, TestClient)) {
  with_server(() => {
    move_clock(day * -53)
    (pat, eve) = (hire("pat", :planners), hire("eve", :engineers))
    for (from, to) in [("A", "B"), ("B", "C"), ("D", "C")] {
      _ = eve.post("/sections", json.object().put("from", from).put("to", to).finish())
    }

    expect pat.put("/trains/T", daily_train()).status() == 201
    expect eve.put("/closures/W1", april_work).status() == 201
    scene(pat, eve)
  })
}

// Cancels or restores some of T's runs. The dates are in 2027, as in "04-10".
pub fn announce(client: TestClient, action: Str, first: Str, last: Str) -> Reply {
  range = json.object().put("first", "2027-{first}").put("last", "2027-{last}").finish()
  client.post("/trains/T/announcements", "\{\"days\":[{range}],\"action\":\"{action}\"}")
}

// The date and the status of each of T's affected runs, as in "2027-04-10 open".
pub fn runs_of_t(client: TestClient, query: Str = "") -> List<Text> {
  listed = client.get("/trains/T/runs?{query}")
  List.filled_by(listed.int_at("runs.size"), at => {
    "{listed.text_at("runs.{at}.date")} {listed.text_at("runs.{at}.status")}"
  })
}
