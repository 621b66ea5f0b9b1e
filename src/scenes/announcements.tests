import json
import server/scenarios
import ./bodies { Plan, canceled, closure, days, diverted, restored }
import ./railways {
  Railway, april_work, by_dale, daily_railway, sleeper, sleeper_railway, with_railway,
}
import ./requests { announce, logged_in, put_closure, put_train, runs }

test "a diversion or a cancellation settles just its own runs" with scenarios {
  with_railway(sleeper_railway, (pat, eve) => {
    expect announce(eve, canceled, days("06-05")).status() == 403
    expect announce(pat, by_dale, days("06-05", "06-06")).text_at("dates")
      == "Sat/Sun, 5 Jun 2027 to 6 Jun 2027"
    expect runs(pat) == ["06-05 settled", "06-06 settled", "06-07 open"]
    expect announce(pat, canceled, days("06-07")).status() == 201

    listed = eve.get("/runs")
    expect listed.text_at("items.0.groups.0.announced.route.1.place") == "Dale"
    expect listed.text_at("items.0.groups.1.announced.action") == "cancel"
    expect eve.get("/trains/T/announcements").int_at("items.size") == 2
  })
}

test "a diversion is refused whole if one of its runs would meet any closure" with scenarios {
  with_railway(sleeper_railway, (pat, eve) => {
    // This isn't on the booked route, and the diversion only gets there on the next day.
    _ = put_closure(eve, "W2", closure("Dale-Castle", "06-08T01:29", "06-08T05:00"))
    refused = announce(pat, by_dale, days("06-05", "06-07"))
    expect refused.status() == 409
    expect refused.text_at("error") == "blocked" and refused.text_at("date") == "2027-06-07"
    expect runs(pat) == ["06-05 open", "06-06 open", "06-07 open"]
  })
}

test "a blocked plan is told each closure that it would meet on that date, and no other"
    with scenarios {
  with_railway(sleeper_railway, (pat, eve) => {
    both = closure("Avon-Dale Dale-Castle", "06-06T22:00", "06-07T05:00")
    _ = put_closure(eve, "W3", both)
    _ = put_closure(eve, "W2", closure("Dale-Castle", "06-07T01:00", "06-07T05:00"))
    _ = put_closure(eve, "W4", closure("Dale-Castle", "06-08T01:00", "06-08T05:00"))

    refused = announce(pat, by_dale, days("06-05", "06-07"))
    expect refused.text_at("date") == "2027-06-06" and refused.json_at("closures") == `["W2","W3"]`
    expect announce(pat, restored, days("06-06")).json_at("closures") == `["W1"]`
    expect not announce(pat, canceled, days("06-04")).contains("closures")
  })
}

test "a diversion has to join the train's own ends by known track" with scenarios {
  with_railway(sleeper_railway, (pat, _) => {
    (direct, run) = (diverted("Avon 23:00, Castle 25:00"), days("06-05"))
    expect announce(pat, direct, run).text_at("error") == "unknown_section"
    expect announce(pat, diverted("Avon 23:00, Dale 25:00"), run).text_at("error") == "wrong_ends"
    expect announce(pat, Plan { ..direct, action: "cancel" }, run).status() == 400
  })
}

test "only affected runs are announced, and not twice" with scenarios {
  with_railway(sleeper_railway, (pat, _) => {
    expect announce(pat, canceled, days("06-04", "06-05")).text_at("error") == "not_affected"
    expect announce(pat, restored, days("06-05")).text_at("error") == "blocked"
    expect announce(pat, canceled, days("06-05")).status() == 201
    expect announce(pat, canceled, days("06-05")).text_at("error") == "already_announced"
    expect announce(pat, canceled, days("06-05", "06-06")).text_at("dates") == "Sun 6 Jun 2027"
    expect pat.get("/runs?status=settled").int_at("items.0.groups.0.run_count") == 2
  })
}

test "a new closure on the diversion opens the run for as long as it's there" with scenarios {
  with_railway(sleeper_railway, (pat, eve) => {
    _ = announce(pat, by_dale, days("06-05", "06-07"))
    _ = put_closure(eve, "W2", closure("Dale-Castle", "06-07T01:00", "06-07T05:00"))
    expect runs(pat) == ["06-05 settled", "06-06 open", "06-07 settled"]
    expect pat.get("/trains/T/runs").json_at("runs.1.closures") == `["W1","W2"]`
    expect pat.get("/runs?status=open").json_at("items.0.groups.0.closed")
      == `[{"from":"Bridge","to":"Castle"},{"from":"Dale","to":"Castle"}]`

    _ = eve.delete("/closures/W2")
    expect runs(pat) == ["06-05 settled", "06-06 settled", "06-07 settled"]
  })
}

test "an announced run can't be taken out of the timetable" with scenarios {
  with_railway(sleeper_railway, (pat, _) => {
    _ = announce(pat, by_dale, days("06-05"))
    expect pat.delete("/trains/T").text_at("error") == "announced_run"
    expect put_train(pat, "T", sleeper(first: "06-06")).text_at("error") == "announced_run"
    expect put_train(pat, "T", sleeper(first: "06-05")).status() == 200
  })
}

test "an announcement names its planner by the id that the admin sees" with scenarios {
  with_railway(Railway { ..daily_railway, closure: april_work(until: "04-13T00:00") }, (pat, _) => {
    announced = announce(pat, canceled, days("04-10", "04-12"))
    people = json.parse(logged_in("admin").get("/people").body)
    ids = Map.of(
      people.at("items").items().list(),
      it => (it.at("name").text(), it.at("id").text()),
    )
    expect announced.text_at("announced_by") == ids["pat"]
  })
}
