// Tests of confirming a closure's plans.
import json
import sim
import tasks
import server/scenarios { Reply, TestClient, move_clock, power_loss, start }
import ./bodies {
  Plan, by_bus, by_train, canceled, closure, days, diverted, in_parts, restored, train,
}
import ./railways { april_work, daily_railway, lettered_network, with_railway }
import ./requests { announce, confirm, expect_saved, hire, logged_in, put_closure, put_train, runs }

const plan_p: Plan = in_parts([by_bus("A 14:00, B 14:50"), by_train("B 15:00, C 15:20")])
const plan_d: Plan = diverted("A 10:00, E 10:15-10:15, B 10:30-10:30, C 10:50")

fn end_w1_at(eve: TestClient, until: Str) {
  expect_saved(put_closure(eve, "W1", april_work(until: until)))
}

// Runs a scene in which W1 stops T and U from 10 to 12 April, and those six runs are settled.
fn with_plans(scene: fn(TestClient, TestClient)) {
  with_railway(lettered_network, (pat, eve) => {
    expect_saved(put_train(pat, "U", train("A 14:00, B 14:20, C 14:40")))
    expect_saved(put_train(pat, "T", train("A 10:00, B 10:20, C 10:40")))
    end_w1_at(eve, "04-13T00:00")
    expect announce(pat, plan_p, days("04-10", "04-12"), "U").status() == 201
    expect announce(pat, canceled, days("04-11")).status() == 201
    expect announce(pat, plan_d, days("04-12")).status() == 201
    expect announce(pat, plan_d, days("04-10")).status() == 201
    scene(pat, eve)
  })
}

// The train, the plan and the dates of each announcement in a reply that confirms this many runs.
fn confirmed(reply: Reply, run_count: Int) -> List<Text> {
  expect reply.status() == 200 and reply.int_at("run_count") == run_count
  titles = Map<Text, Text>.of_pairs([
    (json.encode(plan_d), "D"),
    (json.encode(plan_p), "P"),
    (json.encode(canceled), "canceled"),
  ])
  json.parse(reply.body)
    .at("announcements")
    .items()
    .map(it => "{it.at("train").text()} {titles[it.at("plan").json()]}: {it.at("dates").text()}")
}

const all_three: List<Text> = [
  "T D: Mon/Sat, 10 Apr 2027 to 12 Apr 2027",
  "T canceled: Sun 11 Apr 2027",
  "U P: Sat-Mon, 10 Apr 2027 to 12 Apr 2027",
]

const nothing = `{"run_count":0,"announcements":[]}`

// The runs of both trains that match, as in "T 04-10".
fn both_trains(client: TestClient, query: Str) -> List<Text> {
  ["T", "U"].flat_map(name => runs(client, query, name).map(run => "{name} {run.cut(' ').0}"))
}

const six_runs: List<Text> = ["T 04-10", "T 04-11", "T 04-12", "U 04-10", "U 04-11", "U 04-12"]

fn announcement_counts(client: TestClient) -> List<Int> {
  ["T", "U"].map(name => client.get("/trains/{name}/announcements").int_at("items.size"))
}

// An announcement's late runs, as in "Sat 10 Apr 2027: 1 through planners".
fn lateness(reply: Reply, at: Int) -> List<Text> {
  json.parse(reply.body).at("announcements").item(at).at("late").items().map(it => {
    "{it.at("dates").text()}: {it.at("most_days_late").int()} through {it.at("caused_by").text()}"
  })
}

test "when work overruns, one request confirms each train's plans" with scenarios {
  with_plans((pat, eve) => {
    early = confirm(pat, "W1")
    expect early.status() == 200 and early.body == nothing

    end_w1_at(eve, "04-14T00:00")
    expect both_trains(pat, "status=open").size == 8
    reply = confirm(pat, "W1")
    expect confirmed(reply, 6) == all_three
    for at in 0..3 { expect lateness(reply, at).is_empty() }
    expect both_trains(pat, "status=settled") == six_runs
      and both_trains(pat, "status=open") == ["T 04-13", "U 04-13"]

    expect confirm(pat, "W1").body == nothing
    expect announcement_counts(pat) == [5, 2]
    expect pat.get("/trains/U/announcements").json_at("items.1") == reply.json_at("announcements.2")
  })
}

test "a run that the closure no longer touches is left for planners to restore" with scenarios {
  with_plans((pat, eve) => {
    end_w1_at(eve, "04-12T00:00")
    expect confirmed(confirm(pat, "W1"), 4) == [
      "T D: Sat 10 Apr 2027",
      "T canceled: Sun 11 Apr 2027",
      "U P: Sat/Sun, 10 Apr 2027 to 11 Apr 2027",
    ]
    expect both_trains(pat, "status=open") == ["T 04-12", "U 04-12"]
      and both_trains(pat, "closure=W1&status=open") == both_trains(pat, "status=open")
    expect announce(pat, restored, days("04-12")).status() == 201
  })
}

const eleventh: List<Text> = ["T canceled: Sun 11 Apr 2027", "U P: Sun 11 Apr 2027"]

test "a run is confirmed though another closure reopened it" with scenarios {
  with_plans((pat, eve) => {
    expect_saved(put_closure(eve, "W2", closure("A-B", "04-11T00:00", "04-12T00:00")))
    expect both_trains(pat, "status=open") == ["T 04-11", "U 04-11"]
    expect confirmed(confirm(pat, "W1"), 2) == eleventh
    expect both_trains(pat, "status=settled") == six_runs
    expect confirm(pat, "W2").body == nothing
  })
}

test "confirming one closure leaves the runs that only another touches" with scenarios {
  with_plans((pat, eve) => {
    expect_saved(put_closure(eve, "W2", closure("A-B", "04-11T00:00", "04-12T00:00")))
    end_w1_at(eve, "04-13T01:00")
    expect both_trains(pat, "status=open") == six_runs
    expect confirmed(confirm(pat, "W2"), 2) == eleventh
    expect both_trains(pat, "status=settled") == ["T 04-11", "U 04-11"]
    expect confirmed(confirm(pat, "W1"), 4)
      == ["T D: Mon/Sat, 10 Apr 2027 to 12 Apr 2027", "U P: Mon/Sat, 10 Apr 2027 to 12 Apr 2027"]
    expect both_trains(pat, "status=settled") == six_runs
  })
}

test "a confirmation is late through engineers who reopened the run after its deadline"
    with scenarios {
  with_plans((pat, eve) => {
    expect_saved(put_closure(eve, "W3", closure("A-B", "03-31T00:00", "04-02T00:00")))
    expect announce(pat, canceled, days("03-31", "04-01")).status() == 201
    expect_saved(put_closure(eve, "W3", closure("A-B", "03-31T00:00", "04-02T01:00")))

    reply = confirm(pat, "W3")
    expect confirmed(reply, 2) == ["T canceled: Wed/Thu, 31 Mar 2027 to 1 Apr 2027"]
    expect lateness(reply, 0) == ["Wed 31 Mar 2027: 1 through engineers"]
    expect pat.get("/late-announcements").int_at("items.size") == 2
    expect both_trains(pat, "status=overdue") == ["U 03-31"]
      and both_trains(pat, "status=open") == ["U 04-01"]
  })
}

test "a confirmation is late through planners who let the deadline pass" with scenarios {
  with_plans((_, eve) => {
    end_w1_at(eve, "04-14T00:00")
    move_clock(scenarios.day * 10)
    pat = logged_in("pat")
    reply = confirm(pat, "W1")
    expect confirmed(reply, 6) == all_three
    for at in [0, 2] {
      expect lateness(reply, at) == ["Sat 10 Apr 2027: 1 through planners"]
    }

    expect lateness(reply, 1).is_empty()

    late = "[{reply.json_at("announcements.0")},{reply.json_at("announcements.2")}]"
    expect pat.get("/late-announcements").json_at("items") == late
    power_loss()
    start([])
    expect pat.get("/late-announcements").json_at("items") == late
    expect both_trains(pat, "status=settled") == six_runs and confirm(pat, "W1").body == nothing
  })
}

test "only planners confirm, and only a closure that stands" with scenarios {
  with_plans((pat, eve) => {
    end_w1_at(eve, "04-14T00:00")
    for other in [eve, logged_in("admin")] {
      for name in ["W1", "W9"] { expect confirm(other, name).status() == 403 }
    }

    expect confirm(pat, "W9").status() == 404
    expect eve.delete("/closures/W1").status() == 204
    expect confirm(pat, "W1").status() == 404
    expect both_trains(pat, "status=open") == six_runs and announcement_counts(pat) == [3, 1]
  })
}

test "a plan that now meets a closure stays open, and the other runs are confirmed" with scenarios {
  with_plans((pat, eve) => {
    end_w1_at(eve, "04-13T01:00")
    expect_saved(put_closure(eve, "W2", closure("A-E", "04-10T00:00", "04-11T00:00")))
    _ = put_closure(eve, "W3", closure("B-C", "04-12T15:00", "04-12T16:00"))
    for name in ["W2", "W3"] { expect confirm(pat, name).body == nothing }

    expect confirmed(confirm(pat, "W1"), 4) == [
      "T canceled: Sun 11 Apr 2027",
      "T D: Mon 12 Apr 2027",
      "U P: Sat/Sun, 10 Apr 2027 to 11 Apr 2027",
    ]
    expect both_trains(pat, "status=open") == ["T 04-10", "U 04-12"]
      and confirm(pat, "W1").body == nothing
  })
}

test "after a train is corrected, just the plans that still fit it are confirmed" with scenarios {
  with_plans((pat, _) => {
    expect_saved(put_train(pat, "T", train("A 10:01, B 10:20, C 10:40")))
    expect_saved(put_train(pat, "U", train("A 14:01, B 14:20, C 14:40")))
    expect confirmed(confirm(pat, "W1"), 6) == all_three

    expect_saved(put_train(pat, "T", train("A 10:00, B 10:20")))
    expect_saved(put_train(pat, "U", train("A 14:00, B 14:20")))
    expect confirmed(confirm(pat, "W1"), 1) == ["T canceled: Sun 11 Apr 2027"]
    expect both_trains(pat, "status=settled") == ["T 04-11"] and confirm(pat, "W1").body == nothing
  })
}

test "a restored run has no plan to confirm" with scenarios {
  with_plans((pat, eve) => {
    end_w1_at(eve, "04-12T00:00")
    expect announce(pat, restored, days("04-12")).status() == 201
    end_w1_at(eve, "04-13T00:00")
    expect confirm(pat, "W1").body == nothing and both_trains(pat, "status=open") == ["T 04-12"]
  })
}

test "when three planners confirm at once, each plan is announced once" with scenarios {
  with_plans((pat, eve) => {
    end_w1_at(eve, "04-14T00:00")
    planners = [pat, hire("paul", :planners), hire("pia", :planners)]
    replies = simulate(only: [], () => tasks.map_index(3, at => confirm(planners[at], "W1")))
    expect replies.map(it => it.int_at("run_count")).sorted() == [0, 0, 6]
    expect announcement_counts(pat) == [5, 2]
  })
}

test "a confirmation that races with a new plan never brings back the old one" with scenarios {
  with_plans((pat, eve) => {
    end_w1_at(eve, "04-14T00:00")
    paul = hire("paul", :planners)
    replies = simulate(only: [], () => tasks.map_index(2, at => {
      if at == 0 {
        confirm(pat, "W1")
      } else {
        announce(paul, canceled, days("04-10", "04-12"), "U")
      }
    }))

    expect replies[0].int_at("run_count") is 3 | 6 and replies[1].status() == 201
    settled = pat.get("/runs?status=settled")
    expect settled.json_at("items.1.groups.0.announced") == json.encode(canceled)
    expect settled.int_at("items.1.groups.0.run_count") == 3
  })
}

test "whatever fails, a confirmation is saved whole or not at all" with scenarios {
  with_plans((pat, eve) => {
    end_w1_at(eve, "04-14T00:00")
    reply = simulate(() => confirm(pat, "W1"))
    counts = announcement_counts(pat)
    expect counts == [5, 2] or (counts == [3, 1] and reply.end is not :status(200))
    expect confirm(pat, "W1").status() == 200 and announcement_counts(pat) == [5, 2]
  })
}

const one_date = `{"days": [{"first": "2027-04-10", "last": "2027-04-10"}]}`

test "a confirmation that asks for only some runs is refused, and a plain one isn't"
    with scenarios {
  with_railway(daily_railway, (pat, eve) => {
    end_w1_at(eve, "04-13T00:00")
    expect announce(pat, canceled, days("04-10", "04-12")).status() == 201
    end_w1_at(eve, "04-13T01:00")

    expect pat.post("/closures/W1/confirm", one_date).status() == 400
    for query in ["from=2027-04-10&to=2027-04-10", "train=T"] {
      expect pat.post("/closures/W1/confirm?{query}", "").status() == 400
    }

    expect runs(pat) == ["04-10 open", "04-11 open", "04-12 open"]
    expect pat.get("/trains/T/announcements").int_at("items.size") == 1

    expect pat.post("/closures/W1/confirm", "\{}").int_at("run_count") == 3
    end_w1_at(eve, "04-13T02:00")
    expect confirm(pat, "W1").int_at("run_count") == 3
  })
}

// A query is any name, with or without a value. A body is any JSON, or any text at all.
test "only a confirmation with no options announces anything" (
  name: Text,
  value: Text,
  sample: json.Sample,
) with scenarios {
  set_time_limit(120s)
  with_plans((pat, eve) => {
    end_w1_at(eve, "04-13T01:00")
    (key, sent) = ("{name.percent_encode()}s", sample.tree().json())
    for query in [key, "{key}=", "{key}={value.percent_encode()}"] {
      for body in ["", "\{}"] {
        expect pat.post("/closures/W1/confirm?{query}", body).status() == 400
      }
    }

    for body in [value, sent, "[{sent}]", "\{{json.quote(name)}:{sent}}", "\{}{sent}"] {
      if body == "" or json.try_decode<json.Tree>(body)?.json() == "\{}" { continue }
      expect pat.post("/closures/W1/confirm", body, sim.one_of([:json, :form, :text])).status()
        == 400
    }

    expect both_trains(pat, "status=open") == six_runs and announcement_counts(pat) == [3, 1]

    (path, plain) = (sim.one_of(["confirm", "confirm?"]), sim.one_of(["", "\{}", "\{ }\n"]))
    expect eve.post("/closures/W1/{path}", plain).status() == 403
    reply = pat.post("/closures/W1/{path}", plain, sim.one_of([:json, :form, :text]))
    expect confirmed(reply, 6) == all_three
  })
}
