import server/scenarios
import ./scene { cancel, closure_json, divert, restore, sleeper, statuses, with_closure }

test "a diversion or a cancellation settles just its own runs" with scenarios {
  with_closure((pat, eve) => {
    expect cancel(eve, "06-05", "06-05").status() == 403
    expect divert(pat, "06-05", "06-06").text_at("dates") == "Sat/Sun, 5 Jun 2027 to 6 Jun 2027"
    expect statuses(pat) == ["settled", "settled", "open"]
    expect cancel(pat, "06-07", "06-07").status() == 201

    listed = eve.get("/runs")
    expect listed.text_at("items.0.groups.0.announced.route.1.place") == "Dale"
    expect listed.text_at("items.0.groups.1.announced.action") == "cancel"
    expect eve.get("/trains/1S25/announcements").int_at("items.size") == 2
  })
}

test "a diversion is refused whole if one of its runs would meet any closure" with scenarios {
  with_closure((pat, eve) => {
    // This isn't on the booked route, and the diversion only gets there on the next day.
    _ = eve.put("/closures/W2", closure_json("Dale", "Castle", "06-08T01:29", "06-08T05:00"))
    refused = divert(pat, "06-05", "06-07")
    expect refused.status() == 409
    expect refused.text_at("error") == "blocked" and refused.text_at("date") == "2027-06-07"
    expect statuses(pat) == ["open", "open", "open"]
  })
}

test "a blocked plan is told each closure that it would meet on that date, and no other"
    with scenarios {
  with_closure((pat, eve) => {
    both = closure_json("Avon", "Dale", "06-06T22:00", "06-07T05:00")
      .replace("}]", `},{"from":"Dale","to":"Castle"}]`)
    _ = eve.put("/closures/W3", both)
    _ = eve.put("/closures/W2", closure_json("Dale", "Castle", "06-07T01:00", "06-07T05:00"))
    _ = eve.put("/closures/W4", closure_json("Dale", "Castle", "06-08T01:00", "06-08T05:00"))

    refused = divert(pat, "06-05", "06-07")
    expect refused.text_at("date") == "2027-06-06" and refused.json_at("closures") == `["W2","W3"]`
    expect restore(pat, "06-06", "06-06").json_at("closures") == `["W1"]`
    expect not cancel(pat, "06-04", "06-04").contains("closures")
  })
}

test "a diversion has to join the train's own ends by known track" with scenarios {
  with_closure((pat, _) => {
    body = `{"days":[{"first":"2027-06-05","last":"2027-06-05"}],"action":"divert","route":[`
      + `{"place":"Avon","depart":"23:00"},{"place":"Castle","arrive":"25:00"}]}`
    path = "/trains/1S25/announcements"
    expect pat.post(path, body).text_at("error") == "unknown_section"
    expect pat.post(path, body.replace("Castle", "Dale")).text_at("error") == "wrong_ends"
    expect pat.post(path, body.replace("divert", "cancel")).status() == 400
  })
}

test "only affected runs are announced, and not twice" with scenarios {
  with_closure((pat, _) => {
    expect cancel(pat, "06-04", "06-05").text_at("error") == "not_affected"
    expect restore(pat, "06-05", "06-05").text_at("error") == "blocked"
    expect cancel(pat, "06-05", "06-05").status() == 201
    expect cancel(pat, "06-05", "06-05").text_at("error") == "already_announced"
    expect cancel(pat, "06-05", "06-06").text_at("dates") == "Sun 6 Jun 2027"
    expect pat.get("/runs?status=settled").int_at("items.0.groups.0.run_count") == 2
  })
}

test "a new closure on the diversion opens the run for as long as it's there" with scenarios {
  with_closure((pat, eve) => {
    _ = divert(pat, "06-05", "06-07")
    _ = eve.put("/closures/W2", closure_json("Dale", "Castle", "06-07T01:00", "06-07T05:00"))
    expect statuses(pat) == ["settled", "open", "settled"]
    expect pat.get("/trains/1S25/runs").json_at("runs.1.closures") == `["W1","W2"]`
    expect pat.get("/runs?status=open").json_at("items.0.groups.0.closed")
      == `[{"from":"Bridge","to":"Castle"},{"from":"Dale","to":"Castle"}]`

    _ = eve.delete("/closures/W2")
    expect statuses(pat) == ["settled", "settled", "settled"]
  })
}

test "an announced run can't be taken out of the timetable" with scenarios {
  with_closure((pat, _) => {
    _ = divert(pat, "06-05", "06-05")
    expect pat.delete("/trains/1S25").text_at("error") == "announced_run"
    expect pat.put("/trains/1S25", sleeper.replace("06-01", "06-06")).text_at("error")
      == "announced_run"
    expect pat.put("/trains/1S25", sleeper.replace("06-01", "06-05")).status() == 200
  })
}
