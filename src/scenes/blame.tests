// The sleeper's run of 5 June is due on 13 March, which is 12 days after the clock starts.
import server/scenarios { Reply, day, kill, move_clock, start }
import ./bodies { canceled, closure, days, restored }
import ./railways {
  april_work, by_dale, castle_network, daily_railway, sleeper, sleeper_railway, weekend_work,
  with_railway,
}
import ./requests { announce, put_closure, put_train }

// Says which runs of an announcement were late, and through whom.
fn lateness(reply: Reply) -> List<Text> {
  List.filled_by(reply.int_at("late.size"), at => {
    "{reply.text_at("late.{at}.caused_by")}: {reply.text_at("late.{at}.dates")}"
  })
}

const planners_late: List<Text> = ["planners: Sat 5 Jun 2027"]
const engineers_late: List<Text> = ["engineers: Sat 5 Jun 2027"]

test "an announcement is in time on its deadline day, and late by planners on the next"
    with scenarios {
  with_railway(sleeper_railway, (pat, _) => {
    move_clock(day * 13)
    announced = announce(pat, canceled, days("06-05", "06-07"))
    expect lateness(announced) == planners_late
    expect announced.int_at("late.0.most_days_late") == 1
  })
}

test "engineers are blamed only for the runs whose deadline had passed when they closed the track"
    with scenarios {
  with_railway(castle_network, (pat, eve) => {
    _ = put_train(pat, "T", sleeper())
    move_clock(day * 13)
    _ = put_closure(eve, "W1", weekend_work())
    move_clock(day)
    listed = pat.get("/trains/T/runs")
    expect listed.text_at("runs.0.late_by") == "engineers"
      and listed.text_at("runs.0.opened_on") == "2027-03-14"
    expect listed.text_at("runs.1.late_by") == "planners"

    expect lateness(announce(pat, by_dale, days("06-05", "06-07")))
      == ["engineers: Sat 5 Jun 2027", "planners: Sun 6 Jun 2027"]
    expect pat.get("/trains/T/runs").text_at("runs.0.late_by") == "engineers"
  })
}

test "engineers are blamed for changing, withdrawing or adding a closure after the deadline"
    with scenarios {
  change = each(0..3)
  with_railway(sleeper_railway, (pat, eve) => {
    expect lateness(announce(pat, by_dale, days("06-05"))) == []
    move_clock(day * 13)
    _ = match change {
      0 => put_closure(eve, "W1", weekend_work(from: "06-06T00:20"))
      1 => eve.delete("/closures/W1")
      else => put_closure(eve, "W2", closure("Avon-Dale", "06-05T23:00", "06-06T05:00"))
    }

    answer = if change == 1 {
      announce(pat, restored, days("06-05"))
    } else {
      announce(pat, canceled, days("06-05"))
    }

    expect lateness(answer) == engineers_late
  })
}

test "a late change doesn't excuse planners who had already missed the deadline" with scenarios {
  with_railway(sleeper_railway, (pat, eve) => {
    move_clock(day * 13)
    _ = put_closure(eve, "W1", weekend_work(from: "06-06T00:20"))
    expect lateness(announce(pat, canceled, days("06-05"))) == planners_late
  })
}

test "planners who were late aren't excused by engineers taking the closure away and putting it back"
    with scenarios {
  (is_train_late, is_withdrawn) = (each(false, true), each(true, false))
  with_railway(castle_network, (pat, eve) => {
    _ = put_closure(eve, "W1", weekend_work())
    if not is_train_late { _ = put_train(pat, "T", sleeper()) }
    move_clock(day * 13)
    if is_train_late { _ = put_train(pat, "T", sleeper()) }
    expect pat.get("/trains/T/runs").text_at("runs.0.late_by") == "planners"

    _ = if is_withdrawn {
      eve.delete("/closures/W1")
    } else {
      put_closure(eve, "W1", weekend_work("2028-06-06T00:30", "2028-06-08T05:00"))
    }

    _ = put_closure(eve, "W1", weekend_work())
    expect pat.get("/trains/T/runs").text_at("runs.0.late_by") == "planners"
    expect lateness(announce(pat, canceled, days("06-05"))) == planners_late
  })
}

test "planners keep the blame if engineers enter a closure again the day after the deadline"
    with scenarios {
  with_railway(daily_railway, (pat, eve) => {
    move_clock(day * 10)  // It's 17 January.
    expect eve.delete("/closures/W1").status() == 204
    expect put_closure(eve, "W1", april_work()).status() == 201
    listed = pat.get("/trains/T/runs")
    expect listed.text_at("runs.0.status") == "overdue"
      and listed.text_at("runs.0.late_by") == "planners"

    _ = announce(pat, canceled, days("04-10"))
    report = eve.get("/late-announcements")
    expect report.int_at("items.0.late.size") == 1
    expect report.text_at("items.0.late.0.caused_by") == "planners"
    expect report.int_at("items.0.late.0.most_days_late") == 1
  })
}

test "engineers are blamed for bringing back a closure that had gone by the deadline"
    with scenarios {
  with_railway(sleeper_railway, (pat, eve) => {
    move_clock(day * 12)
    _ = eve.delete("/closures/W1")
    move_clock(day)
    _ = put_closure(eve, "W1", weekend_work())
    expect lateness(announce(pat, canceled, days("06-05"))) == engineers_late
  })
}

test "planners aren't blamed for a late slip that they put right themselves" with scenarios {
  with_railway(sleeper_railway, (pat, eve) => {
    _ = announce(pat, canceled, days("06-05"))
    move_clock(day * 13)
    _ = put_train(pat, "T", sleeper(leaves: "22:00"))
    _ = put_train(pat, "T", sleeper())
    _ = eve.delete("/closures/W1")
    expect lateness(announce(pat, restored, days("06-05"))) == engineers_late
  })
}

test "planners are blamed for a late train, and for a late change of mind" with scenarios {
  with_railway(castle_network, (pat, eve) => {
    move_clock(day * 13)
    _ = put_closure(eve, "W1", weekend_work())
    _ = put_train(pat, "T", sleeper())
    expect lateness(announce(pat, canceled, days("06-05"))) == planners_late
    expect lateness(announce(pat, by_dale, days("06-05"))) == planners_late
  })
}

test "a longer promise moves the deadlines, but not what was already judged" with scenarios {
  with_railway(sleeper_railway, (pat, _) => {
    _ = announce(pat, canceled, days("06-05"))
    kill()
    start(["NOTICE_WEEKS=20"])
    expect pat.get("/trains/T/announcements").int_at("items.0.late.size") == 0
    listed = pat.get("/trains/T/runs")
    expect listed.text_at("runs.0.deadline") == "2027-03-13"
    expect listed.text_at("runs.1.deadline") == "2027-01-17"
  })
}

test "the report has each late announcement, even one that has been replaced" with scenarios {
  with_railway(sleeper_railway, (pat, eve) => {
    _ = announce(pat, canceled, days("06-06", "06-07"))
    move_clock(day * 20)
    _ = announce(pat, canceled, days("06-05"))
    _ = eve.delete("/closures/W1")
    _ = announce(pat, restored, days("06-05", "06-07"))

    report = eve.get("/late-announcements")
    expect report.int_at("items.size") == 2
    expect report.text_at("items.0.late.0.caused_by") == "planners"
    expect report.json_at("items.1.late")
      == `[{"caused_by":"engineers","dates":"Sat-Mon, 5 Jun 2027 to 7 Jun 2027",`
        + `"days":[{"first":"2027-06-05","last":"2027-06-07","weekdays":["mon","sat","sun"]}],`
        + `"run_count":3,"most_days_late":8}]`

    filtered = eve.get("/late-announcements?caused_by=engineers")
    expect filtered.int_at("items.size") == 1
      and filtered.text_at("items.0.plan.action") == "restore"
  })
}
