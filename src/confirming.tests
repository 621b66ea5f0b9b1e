// Tests of confirming a closure's plans. They start on 7 January 2027, on this network:
//
//     A - B - C
//      \ /
//       E
import json
import sim
import tasks
import server/scenarios { Reply, TestClient, move_clock, power_loss, start }
import ./daily
import ./scene { closure_json }
import ./scenes/railways { with_server }
import ./scenes/requests { hire, logged_in }
import ./split { bus, in_parts, send }

const canceled = `{"action":"cancel"}`
const plan_p: Text = in_parts([bus("A 14:00, B 14:50"), split.train("B 15:00, C 15:20")])

const plan_d: Text = `{"action":"divert","route":[{"place":"A","depart":"10:00"},`
  + `{"place":"E","arrive":"10:15","depart":"10:15"},`
  + `{"place":"B","arrive":"10:30","depart":"10:30"},{"place":"C","arrive":"10:50"}]}`

fn put_daily(pat: TestClient, name: Str, way: Str) {
  body = `{"days":[{"first":"2027-01-01","last":"2027-12-31"}],"route":` + split.route(way) + "}"
  expect pat.put("/trains/{name}", body).status() is 200 | 201
}

// Enters or changes a closure of the section from A to `to`.
fn close(eve: TestClient, name: Str, from: Str, until: Str, to: Str = "B") {
  expect eve.put("/closures/{name}", closure_json("A", to, from, until)).status() is 200 | 201
}

fn end_w1_at(eve: TestClient, until: Str) { close(eve, "W1", "04-10T00:00", until) }

// Runs a scene with a planner and an engineer, in which W1 stops T and U from 10 to 12 April, and
// those six runs are settled.
fn with_plans(scene: fn(TestClient, TestClient)) {
  with_server(() => {
    move_clock(scenarios.day * -53)
    (pat, eve) = (hire("pat", :planners), hire("eve", :engineers))
    for (from, to) in [("A", "B"), ("B", "C"), ("A", "E"), ("E", "B")] {
      _ = eve.post("/sections", json.object().put("from", from).put("to", to).finish())
    }

    put_daily(pat, "U", "A 14:00, B 14:20, C 14:40")
    put_daily(pat, "T", "A 10:00, B 10:20, C 10:40")
    end_w1_at(eve, "04-13T00:00")
    expect send(pat, plan_p, 10, 12, "U").status() == 201
    expect send(pat, canceled, 11, 11).status() == 201
    expect send(pat, plan_d, 12, 12).status() == 201
    expect send(pat, plan_d, 10, 10).status() == 201
    scene(pat, eve)
  })
}

fn send_confirm(client: TestClient, name: Str = "W1") -> Reply {
  client.post("/closures/{name}/confirm", "")
}

// The train, the plan and the dates of each announcement in a reply that confirms this many runs.
fn confirmed(reply: Reply, run_count: Int) -> List<Text> {
  expect reply.status() == 200 and reply.int_at("run_count") == run_count
  titles = Map<Text, Text>.of_pairs([(plan_d, "D"), (plan_p, "P"), (canceled, "canceled")])
  json.parse(reply.body)
    .at("announcements")
    .items()
    .map(it => "{it.at("train").text()} {titles[it.at("plan").json()]}: {it.at("dates").text()}")
}

const all_three: List<Text> = [
  "T D: Mon/Sat, 10 Apr 2027 to 12 Apr 2027",
  "T canceled: Sun 11 Apr 2027",
  "U P: Sat-Mon, 10 Apr 2027 to 12 Apr 2027",
]

const nothing = `{"run_count":0,"announcements":[]}`

// The runs of both trains that match, as in "T 04-10".
fn runs(client: TestClient, query: Str = "status=open") -> List<Text> {
  ["T", "U"].flat_map(name => {
    listed = json.parse(client.get("/trains/{name}/runs?{query}").body)
    listed.at("runs").items().map(it => "{name} {it.at("date").text()[5..]}")
  })
}

const six_runs: List<Text> = ["T 04-10", "T 04-11", "T 04-12", "U 04-10", "U 04-11", "U 04-12"]

fn announcement_counts(client: TestClient) -> List<Int> {
  ["T", "U"].map(name => client.get("/trains/{name}/announcements").int_at("items.size"))
}

// An announcement's late runs, as in "Sat 10 Apr 2027: 1 through planners".
fn lateness(reply: Reply, at: Int) -> List<Text> {
  json.parse(reply.body).at("announcements").item(at).at("late").items().map(it => {
    "{it.at("dates").text()}: {it.at("most_days_late").int()} through {it.at("caused_by").text()}"
  })
}

test "when work overruns, one request confirms each train's plans" with scenarios {
  with_plans((pat, eve) => {
    early = send_confirm(pat)
    expect early.status() == 200 and early.body == nothing

    end_w1_at(eve, "04-14T00:00")
    expect runs(pat).size == 8
    reply = send_confirm(pat)
    expect confirmed(reply, 6) == all_three
    for at in 0..3 { expect lateness(reply, at).is_empty() }
    expect runs(pat, "status=settled") == six_runs and runs(pat) == ["T 04-13", "U 04-13"]

    expect send_confirm(pat).body == nothing
    expect announcement_counts(pat) == [5, 2]
    expect pat.get("/trains/U/announcements").json_at("items.1") == reply.json_at("announcements.2")
  })
}

test "a run that the closure no longer touches is left for planners to restore" with scenarios {
  with_plans((pat, eve) => {
    end_w1_at(eve, "04-12T00:00")
    expect confirmed(send_confirm(pat), 4) == [
      "T D: Sat 10 Apr 2027",
      "T canceled: Sun 11 Apr 2027",
      "U P: Sat/Sun, 10 Apr 2027 to 11 Apr 2027",
    ]
    expect runs(pat) == ["T 04-12", "U 04-12"] and runs(pat, "closure=W1&status=open") == runs(pat)
    expect send(pat, `{"action":"restore"}`, 12, 12).status() == 201
  })
}

const eleventh: List<Text> = ["T canceled: Sun 11 Apr 2027", "U P: Sun 11 Apr 2027"]

test "a run is confirmed though another closure reopened it" with scenarios {
  with_plans((pat, eve) => {
    close(eve, "W2", "04-11T00:00", "04-12T00:00")
    expect runs(pat) == ["T 04-11", "U 04-11"]
    expect confirmed(send_confirm(pat), 2) == eleventh
    expect runs(pat, "status=settled") == six_runs
    expect send_confirm(pat, "W2").body == nothing
  })
}

test "confirming one closure leaves the runs that only another touches" with scenarios {
  with_plans((pat, eve) => {
    close(eve, "W2", "04-11T00:00", "04-12T00:00")
    end_w1_at(eve, "04-13T01:00")
    expect runs(pat) == six_runs
    expect confirmed(send_confirm(pat, "W2"), 2) == eleventh
    expect runs(pat, "status=settled") == ["T 04-11", "U 04-11"]
    expect confirmed(send_confirm(pat), 4)
      == ["T D: Mon/Sat, 10 Apr 2027 to 12 Apr 2027", "U P: Mon/Sat, 10 Apr 2027 to 12 Apr 2027"]
    expect runs(pat, "status=settled") == six_runs
  })
}

test "a confirmation is late through engineers who reopened the run after its deadline"
    with scenarios {
  with_plans((pat, eve) => {
    close(eve, "W3", "03-31T00:00", "04-02T00:00")
    expect daily.announce(pat, "cancel", "03-31", "04-01").status() == 201
    close(eve, "W3", "03-31T00:00", "04-02T01:00")

    reply = send_confirm(pat, "W3")
    expect confirmed(reply, 2) == ["T canceled: Wed/Thu, 31 Mar 2027 to 1 Apr 2027"]
    expect lateness(reply, 0) == ["Wed 31 Mar 2027: 1 through engineers"]
    expect pat.get("/late-announcements").int_at("items.size") == 2
    expect runs(pat, "status=overdue") == ["U 03-31"] and runs(pat) == ["U 04-01"]
  })
}

test "a confirmation is late through planners who let the deadline pass" with scenarios {
  with_plans((_, eve) => {
    end_w1_at(eve, "04-14T00:00")
    move_clock(scenarios.day * 10)
    pat = logged_in("pat")
    reply = send_confirm(pat)
    expect confirmed(reply, 6) == all_three
    for at in [0, 2] {
      expect lateness(reply, at) == ["Sat 10 Apr 2027: 1 through planners"]
    }

    expect lateness(reply, 1).is_empty()

    late = "[{reply.json_at("announcements.0")},{reply.json_at("announcements.2")}]"
    expect pat.get("/late-announcements").json_at("items") == late
    power_loss()
    start([])
    expect pat.get("/late-announcements").json_at("items") == late
    expect runs(pat, "status=settled") == six_runs and send_confirm(pat).body == nothing
  })
}

test "only planners confirm, and only a closure that stands" with scenarios {
  with_plans((pat, eve) => {
    end_w1_at(eve, "04-14T00:00")
    for other in [eve, logged_in("admin")] {
      for name in ["W1", "W9"] { expect send_confirm(other, name).status() == 403 }
    }

    expect send_confirm(pat, "W9").status() == 404
    expect eve.delete("/closures/W1").status() == 204
    expect send_confirm(pat).status() == 404
    expect runs(pat) == six_runs and announcement_counts(pat) == [3, 1]
  })
}

test "a plan that now meets a closure stays open, and the other runs are confirmed" with scenarios {
  with_plans((pat, eve) => {
    end_w1_at(eve, "04-13T01:00")
    close(eve, "W2", "04-10T00:00", "04-11T00:00", to: "E")
    _ = eve.put("/closures/W3", closure_json("B", "C", "04-12T15:00", "04-12T16:00"))
    for name in ["W2", "W3"] { expect send_confirm(pat, name).body == nothing }

    expect confirmed(send_confirm(pat), 4) == [
      "T canceled: Sun 11 Apr 2027",
      "T D: Mon 12 Apr 2027",
      "U P: Sat/Sun, 10 Apr 2027 to 11 Apr 2027",
    ]
    expect runs(pat) == ["T 04-10", "U 04-12"] and send_confirm(pat).body == nothing
  })
}

test "after a train is corrected, just the plans that still fit it are confirmed" with scenarios {
  with_plans((pat, _) => {
    put_daily(pat, "T", "A 10:01, B 10:20, C 10:40")
    put_daily(pat, "U", "A 14:01, B 14:20, C 14:40")
    expect confirmed(send_confirm(pat), 6) == all_three

    put_daily(pat, "T", "A 10:00, B 10:20")
    put_daily(pat, "U", "A 14:00, B 14:20")
    expect confirmed(send_confirm(pat), 1) == ["T canceled: Sun 11 Apr 2027"]
    expect runs(pat, "status=settled") == ["T 04-11"] and send_confirm(pat).body == nothing
  })
}

test "a restored run has no plan to confirm" with scenarios {
  with_plans((pat, eve) => {
    end_w1_at(eve, "04-12T00:00")
    expect send(pat, `{"action":"restore"}`, 12, 12).status() == 201
    end_w1_at(eve, "04-13T00:00")
    expect send_confirm(pat).body == nothing and runs(pat) == ["T 04-12"]
  })
}

test "when three planners confirm at once, each plan is announced once" with scenarios {
  with_plans((pat, eve) => {
    end_w1_at(eve, "04-14T00:00")
    planners = [pat, hire("paul", :planners), hire("pia", :planners)]
    replies = simulate(only: [], () => tasks.map_index(3, at => send_confirm(planners[at])))
    expect replies.map(it => it.int_at("run_count")).sorted() == [0, 0, 6]
    expect announcement_counts(pat) == [5, 2]
  })
}

test "a confirmation that races with a new plan never brings back the old one" with scenarios {
  with_plans((pat, eve) => {
    end_w1_at(eve, "04-14T00:00")
    paul = hire("paul", :planners)
    replies = simulate(only: [], () => tasks.map_index(2, at => {
      if at == 0 { send_confirm(pat) } else { send(paul, canceled, 10, 12, "U") }
    }))

    expect replies[0].int_at("run_count") is 3 | 6 and replies[1].status() == 201
    settled = pat.get("/runs?status=settled")
    expect settled.json_at("items.1.groups.0.announced") == canceled
    expect settled.int_at("items.1.groups.0.run_count") == 3
  })
}

test "whatever fails, a confirmation is saved whole or not at all" with scenarios {
  with_plans((pat, eve) => {
    end_w1_at(eve, "04-14T00:00")
    reply = simulate(() => send_confirm(pat))
    counts = announcement_counts(pat)
    expect counts == [5, 2] or (counts == [3, 1] and reply.end is not :status(200))
    expect send_confirm(pat).status() == 200 and announcement_counts(pat) == [5, 2]
  })
}

const one_date = `{"days": [{"first": "2027-04-10", "last": "2027-04-10"}]}`

test "a confirmation that asks for only some runs is refused, and a plain one isn't"
    with scenarios {
  daily.with_daily_train((pat, eve) => {
    end_w1_at(eve, "04-13T00:00")
    expect daily.announce(pat, "cancel", "04-10", "04-12").status() == 201
    end_w1_at(eve, "04-13T01:00")

    expect pat.post("/closures/W1/confirm", one_date).status() == 400
    for query in ["from=2027-04-10&to=2027-04-10", "train=T"] {
      expect pat.post("/closures/W1/confirm?{query}", "").status() == 400
    }

    expect daily.runs_of_t(pat) == ["2027-04-10 open", "2027-04-11 open", "2027-04-12 open"]
    expect pat.get("/trains/T/announcements").int_at("items.size") == 1

    expect pat.post("/closures/W1/confirm", "\{}").int_at("run_count") == 3
    end_w1_at(eve, "04-13T02:00")
    expect send_confirm(pat).int_at("run_count") == 3
  })
}

// A query is any name, with or without a value. A body is any JSON, or any text at all.
test "only a confirmation with no options announces anything" (
  name: Text,
  value: Text,
  sample: json.Sample,
) with scenarios {
  set_time_limit(120s)
  with_plans((pat, eve) => {
    end_w1_at(eve, "04-13T01:00")
    (key, sent) = ("{name.percent_encode()}s", sample.tree().json())
    for query in [key, "{key}=", "{key}={value.percent_encode()}"] {
      for body in ["", "\{}"] {
        expect pat.post("/closures/W1/confirm?{query}", body).status() == 400
      }
    }

    for body in [value, sent, "[{sent}]", "\{{json.quote(name)}:{sent}}", "\{}{sent}"] {
      if body == "" or json.try_decode<json.Tree>(body)?.json() == "\{}" { continue }
      expect pat.post("/closures/W1/confirm", body, sim.one_of([:json, :form, :text])).status()
        == 400
    }

    expect runs(pat) == six_runs and announcement_counts(pat) == [3, 1]

    (path, plain) = (sim.one_of(["confirm", "confirm?"]), sim.one_of(["", "\{}", "\{ }\n"]))
    expect eve.post("/closures/W1/{path}", plain).status() == 403
    reply = pat.post("/closures/W1/{path}", plain, sim.one_of([:json, :form, :text]))
    expect confirmed(reply, 6) == all_three
  })
}
