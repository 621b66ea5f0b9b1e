import server/scenarios { day, move_clock }
import ./bodies { canceled, closure, days, restored, train }
import ./railways { castle_network, daily_railway, sleeper, with_railway }
import ./requests { announce, expect_saved, put_closure, put_train, runs }

test "a closure after midnight affects the run that set out the day before, once" with scenarios {
  with_railway(castle_network, (pat, eve) => {
    _ = put_closure(eve, "W1", closure("Bridge-Castle", "06-06T00:30", "06-06T05:00"))
    _ = put_train(pat, "T", sleeper())
    _ = put_closure(eve, "W2", closure("Avon-Bridge", "06-05T22:00", "06-06T05:00"))
    _ = put_closure(eve, "W3", closure("Avon-Dale", "06-01T00:00", "06-30T00:00"))

    listed = pat.get("/trains/T/runs")
    expect listed.int_at("runs.size") == 1
    expect listed.text_at("runs.0.date") == "2027-06-05"
    expect listed.text_at("runs.0.deadline") == "2027-03-13"
    expect listed.json_at("runs.0.closures") == `["W1","W2"]`
    expect pat.get("/runs").int_at("items.0.groups.0.closed.size") == 2

    _ = eve.delete("/closures/W1")
    _ = eve.delete("/closures/W2")
    expect pat.get("/trains/T/runs").int_at("runs.size") == 0
  })
}

test "a run is overdue once its deadline day has ended in the railway's time zone" with scenarios {
  with_railway(castle_network, (pat, eve) => {
    _ = put_train(pat, "T", sleeper())
    _ = put_closure(eve, "W1", closure("Avon-Bridge", "06-05T22:00", "06-06T05:00"))

    move_clock(day * 12 + 13h)  // It's just after 23:00 on 13 March in Paris.
    expect pat.get("/trains/T/runs").text_at("runs.0.status") == "open"
    move_clock(1h)
    expect pat.get("/trains/T/runs").text_at("runs.0.status") == "overdue"
  })
}

test "runs are filtered by date, status and closure" with scenarios {
  with_railway(castle_network, (pat, eve) => {
    _ = put_train(pat, "T", sleeper())
    _ = put_closure(eve, "W1", closure("Avon-Bridge", "06-01T00:00", "06-11T00:00"))
    _ = put_closure(eve, "W2", closure("Avon-Bridge", "06-09T00:00", "06-13T00:00"))
    move_clock(day * 11)

    for (query, count) in [
      ("", 12),
      ("from=2027-06-03&to=2027-06-06", 4),
      ("status=overdue", 3),
      ("status=overdue&status=open", 12),
      ("closure=W2", 4),
    ] {
      expect pat.get("/trains/T/runs?{query}").int_at("runs.size") == count
    }
  })
}

test "a withdrawn closure finds the runs that it reopened, until they're announced again"
    with scenarios {
  with_railway(daily_railway, (pat, eve) => {
    _ = announce(pat, canceled, days("04-10", "04-11"))
    _ = eve.delete("/closures/W1")
    expect runs(pat, "closure=W1") == ["04-10 open", "04-11 open"]
    listed = pat.get("/trains/T/runs?closure=W1")
    expect listed.json_at("runs.0.closures") == "[]" and listed.json_at("runs.1.closures") == "[]"

    grouped = pat.get("/runs?closure=W1")
    expect grouped.text_at("items.0.groups.0.dates") == "Sat/Sun, 10 Apr 2027 to 11 Apr 2027"
    expect grouped.text_at("items.0.groups.0.status") == "open"
    expect grouped.json_at("items.0.groups.0.closures") == "[]"

    _ = (announce(pat, restored, days("04-10")), announce(pat, canceled, days("04-11")))
    expect runs(pat, "closure=W1") == []
    expect pat.get("/runs?closure=W1").int_at("items.size") == 0
  })
}

test "weekly closures of the same track make one group, and another place makes another"
    with scenarios {
  with_railway(castle_network, (pat, eve) => {
    _ = put_train(pat, "T", sleeper())
    for date in ["06", "13", "20"] {
      _ = put_closure(
        eve,
        "W{date}",
        closure("Bridge-Castle", "06-{date}T00:30", "06-{date}T05:00"),
      )
    }

    _ = put_closure(eve, "X", closure("Avon-Bridge", "06-07T00:00", "06-12T00:00"))

    listed = pat.get("/runs")
    expect listed.int_at("items.0.groups.size") == 2
    expect listed.json_at("items.0.groups.0")
      == `{"status":"open","dates":"Sat, 5 Jun 2027 to 19 Jun 2027",`
        + `"days":[{"first":"2027-06-05","last":"2027-06-19","weekdays":["sat"]}],"run_count":3,`
        + `"first_deadline":"2027-03-13","closures":["W06","W13","W20"],`
        + `"closed":[{"from":"Bridge","to":"Castle"}]}`
    expect listed.text_at("items.0.groups.1.dates") == "Mon-Fri, 7 Jun 2027 to 11 Jun 2027"
  })
}

// One period of the closures' index ends with 17 December 2027, and the next begins on the 18th.
test "a closure is found whatever its length, and whichever period it's in" with scenarios {
  (from, until, count) = each(
    ("2027-12-17T23:50", "2027-12-18T00:00", 1),
    ("2027-12-18T00:00", "2027-12-18T00:10", 1),
    ("2027-12-18T01:00", "2028-12-01T00:00", 0),
    ("2027-01-01T00:00", "2028-06-01T00:00", 17),
    ("2026-01-01T00:00", "2027-12-01T23:51", 1),
    ("2026-01-01T00:00", "2027-12-01T23:50", 0),
    ("2027-12-18T00:59", "2029-06-01T00:00", 1),
    ("1970-01-01T00:00", "9999-12-31T23:59", 17),
  )
  with_railway(castle_network, (pat, eve) => {
    _ = put_train(pat, "T", sleeper("12-01", "12-17"))
    expect put_closure(eve, "W1", closure("Bridge-Castle", from, until)).status() == 201
    expect pat.get("/trains/T/runs").int_at("runs.size") == count
  })
}

test "the longest journey meets a closure in its last minute, on its tenth day" with scenarios {
  with_railway(daily_railway, (pat, eve) => {
    expect_saved(put_train(pat, "N", train("A 23:59, B 24:00, C 239:59", days("05-01"))))
    expect_saved(put_closure(eve, "X", closure("B-C", "05-10T23:58", "05-11T05:00")))
    expect_saved(put_closure(eve, "Y", closure("B-C", "05-10T23:59", "05-11T05:00")))

    expect runs(pat, train: "N") == ["05-01 open"]
    expect pat.get("/trains/N/runs").json_at("runs.0.closures") == `["X"]`
    expect runs(pat, "closure=X", "N") == ["05-01 open"] and runs(pat, "closure=Y", "N") == []
  })
}
