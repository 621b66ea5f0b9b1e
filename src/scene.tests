// Helpers for tests that run the real server on a simulated network, disk and clock.
import json
import server/scenarios { Reply, TestClient }
import ./scenes/railways { with_server }
import ./scenes/requests { hire }

// Runs a scene with a planner and an engineer, on this network:
//
//     Avon - Bridge - Castle
//        \           /
//         `- Dale --'
pub fn with_network(scene: fn(TestClient, TestClient)) {
  with_server(() => {
    (pat, eve) = (hire("pat", :planners), hire("eve", :engineers))
    add_network(eve)
    scene(pat, eve)
  })
}

pub fn add_network(client: TestClient) {
  for (from, to) in [
    ("Avon", "Bridge"),
    ("Bridge", "Castle"),
    ("Avon", "Dale"),
    ("Dale", "Castle"),
  ] {
    _ = client.post("/sections", json.object().put("from", from).put("to", to).finish())
  }
}

// A train that runs every night in June, and is between Bridge and Castle from 23:50 to 01:00.
pub const sleeper: Text = `{"days":[{"first":"2027-06-01","last":"2027-06-30"}],"route":[`
  + `{"place":"Avon","depart":"23:00"},{"place":"Bridge","arrive":"23:40","depart":"23:50"},`
  + `{"place":"Castle","arrive":"25:00"}]}`

// A closure of one section. The times are in 2027, as in "06-06T00:30".
pub fn closure_json(a: Str, b: Str, from: Str, until: Str) -> Text {
  `{"sections":[{"from":ONE,"to":OTHER}],"from":"2027-FROM","until":"2027-UNTIL"}`
    .replace("ONE", json.quote(a))
    .replace("OTHER", json.quote(b))
    .replace("FROM", from)
    .replace("UNTIL", until)
}

// The closure W1, which stops the sleeper's runs of 5, 6 and 7 June.
pub const weekend_work: Text = closure_json("Bridge", "Castle", "06-06T00:30", "06-08T05:00")

// Runs a scene in which the sleeper, as train 1S25, and the weekend's work have been entered.
pub fn with_closure(scene: fn(TestClient, TestClient)) {
  with_network((pat, eve) => {
    expect pat.put("/trains/1S25", sleeper).status() == 201
    expect eve.put("/closures/W1", weekend_work).status() == 201
    scene(pat, eve)
  })
}

// Sends the sleeper's runs by Dale, from which it reaches Castle at 01:30.
pub fn divert(client: TestClient, first: Str, last: Str) -> Reply {
  action = `"action":"divert","route":[{"place":"Avon","depart":"23:00"},`
    + `{"place":"Dale","depart":"24:10"},{"place":"Castle","arrive":"25:30"}]`
  send_plan(client, first, last, action)
}

pub fn cancel(client: TestClient, first: Str, last: Str) -> Reply {
  send_plan(client, first, last, `"action":"cancel"`)
}

pub fn restore(client: TestClient, first: Str, last: Str) -> Reply {
  send_plan(client, first, last, `"action":"restore"`)
}

fn send_plan(client: TestClient, first: Str, last: Str, action: Str) -> Reply {
  range = json.object().put("first", "2027-{first}").put("last", "2027-{last}").finish()
  client.post("/trains/1S25/announcements", "\{\"days\":[{range}],{action}}")
}

// The status of each of the sleeper's affected runs.
pub fn statuses(client: TestClient) -> List<Text> {
  listed = client.get("/trains/1S25/runs")
  List.filled_by(listed.int_at("runs.size"), at => listed.text_at("runs.{at}.status"))
}
