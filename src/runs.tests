import server/scenarios { day, move_clock }
import ./scene { closure_json, sleeper, with_network }

test "a closure after midnight affects the run that set out the day before, once" with scenarios {
  with_network((pat, eve) => {
    _ = eve.put("/closures/W1", closure_json("Bridge", "Castle", "06-06T00:30", "06-06T05:00"))
    _ = pat.put("/trains/1S25", sleeper)
    _ = eve.put("/closures/W2", closure_json("Avon", "Bridge", "06-05T22:00", "06-06T05:00"))
    _ = eve.put("/closures/W3", closure_json("Avon", "Dale", "06-01T00:00", "06-30T00:00"))

    listed = pat.get("/trains/1S25/runs")
    expect listed.int_at("runs.size") == 1
    expect listed.text_at("runs.0.date") == "2027-06-05"
    expect listed.text_at("runs.0.deadline") == "2027-03-13"
    expect listed.json_at("runs.0.closures") == `["W1","W2"]`
    expect listed.int_at("runs.0.closed.size") == 2

    _ = eve.delete("/closures/W1")
    _ = eve.delete("/closures/W2")
    expect pat.get("/trains/1S25/runs").int_at("runs.size") == 0
  })
}

test "a run is overdue once its deadline day has ended in the railway's time zone" with scenarios {
  with_network((pat, eve) => {
    _ = pat.put("/trains/1S25", sleeper)
    _ = eve.put("/closures/W1", closure_json("Avon", "Bridge", "06-05T22:00", "06-06T05:00"))

    move_clock(day * 12 + 13h)  // It's just after 23:00 on 13 March in Paris.
    expect pat.get("/trains/1S25/runs").text_at("runs.0.status") == "open"
    move_clock(1h)
    expect pat.get("/trains/1S25/runs").text_at("runs.0.status") == "overdue"
  })
}

test "runs are filtered by date, status and closure" with scenarios {
  with_network((pat, eve) => {
    _ = pat.put("/trains/1S25", sleeper)
    _ = eve.put("/closures/W1", closure_json("Avon", "Bridge", "06-01T00:00", "06-11T00:00"))
    _ = eve.put("/closures/W2", closure_json("Avon", "Bridge", "06-09T00:00", "06-13T00:00"))
    move_clock(day * 11)

    for (query, count) in [
      ("", 12),
      ("from=2027-06-03&to=2027-06-06", 4),
      ("status=overdue", 3),
      ("status=overdue&status=open", 12),
      ("closure=W2", 4),
    ] {
      expect pat.get("/trains/1S25/runs?{query}").int_at("runs.size") == count
    }
  })
}
