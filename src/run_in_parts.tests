// Tests of announcing a run in parts, and of when it's reopened.
import tasks
import server/scenarios { Reply, day, move_clock, power_loss, start }
import ./daily { announce, runs_of_t }
import ./scene { closure_json }
import ./scenes/requests { logged_in }
import ./split { add_special, around, bus, in_parts, route, send, train, with_april_work }

fn refusal(reply: Reply) -> Text { "{reply.status()} {reply.text_at("error")}" }

test "a plan in parts settles its runs, and can be sent back as it's shown" with scenarios {
  with_april_work((pat, _) => {
    announced = send(pat, in_parts(around), 10, 11)
    expect announced.status() == 201 and announced.json_at("late") == "[]"
    expect announced.json_at("plan") == in_parts(around)

    power_loss()
    start([])
    expect pat.get("/trains/T/announcements").json_at("items.0.plan") == in_parts(around)
    listed = pat.get("/runs")
    expect listed.int_at("items.0.groups.size") == 1
    expect listed.text_at("items.0.groups.0.status") == "settled"
    expect listed.int_at("items.0.groups.0.run_count") == 2
    expect listed.json_at("items.0.groups.0.closed") == `[{"from":"B","to":"C"}]`

    (dates, plan) =
      (listed.json_at("items.0.groups.0.days"), listed.json_at("items.0.groups.0.announced"))
    expect refusal(pat.post("/trains/T/announcements", "\{\"days\":{dates},{plan[1..]}"))
      == "409 already_announced"
  })
}

test "a plan that would be too large to send back is shown with one time at each place"
    with scenarios {
  with_april_work((pat, eve) => {
    (one, other) = ("F".repeat(80), "G".repeat(80))
    _ = eve.post("/sections", "\{\"from\":\"{one}\",\"to\":\"{other}\"}")
    detour = "{one} 12:00, {other} 12:00, ".repeat(249)
    add_special(pat, "L", "A 12:00, B 12:20, C 12:40, B 13:00, A 13:20, E 13:40")
    ends = [("A", "B"), ("B", "C"), ("C", "B"), ("B", "A")]
    buses = ends.map(((from, to)) => bus("{from} 12:00, {detour}{to} 12:00"))
    last = bus("A 12:00, {detour[..detour.size / 249 * 150]}B 12:10, E 12:30")
      .replace(`"depart":"12:10"`, `"arrive":"12:10","depart":"12:20"`)
    plan = in_parts(buses + [last])
    expect send(pat, plan, 10, 10, "L").status() == 201

    shown = pat.get("/runs").json_at("items.0.groups.0.announced")
    expect shown == plan
    expect refusal(send(pat, shown, 10, 10, "L")) == "409 already_announced"
  })
}

test "a plan is only the same if its parts have the same vehicles, places and times"
    with scenarios {
  with_april_work((pat, eve) => {
    _ = eve.put("/closures/W1", closure_json("A", "B", "04-10T00:00", "04-12T00:00"))
    way = "A 10:00, E 10:15, B 10:30, C 10:50, D 11:10"
    diversion = "\{\"action\":\"divert\",\"route\":{route(way)}}"
    plans: List<Text> = [
      diversion,
      in_parts([train(way)]),
      in_parts([bus(way)]),
      in_parts([bus(way.replace("10:15", "10:16"))]),
      in_parts([bus(way.replace("E 10:15", "C 10:16"))]),
      diversion,
    ]
    for plan in plans {
      expect send(pat, plan, 10, 10).status() == 201
      expect refusal(send(pat, plan, 10, 10)) == "409 already_announced"
    }
  })
}

test "parts that are badly written get 400" with scenarios {
  with_april_work((pat, _) => {
    plan = in_parts(around)
    mistakes: List<(Text, Text)> = [
      (`{"action":"run_in_parts"}`, "parts"),
      (in_parts([]), "parts"),
      (in_parts(List.filled(11, bus("A 10:00, B 10:00"))), "parts"),
      (plan.replace(`"parts":`, "\"route\":{route("A 10:00, B 10:20")},\"parts\":"), "route"),
      (plan.replace("run_in_parts", "cancel"), "parts"),
      (plan.replace(`"run_in_parts"`, "\"divert\",\"route\":{route("A 10:00, B 10:20")}"), "parts"),
      (plan.replace("10:30", "10:19"), "parts"),
      (plan.replace("bus", "taxi"), "parts[1].by"),
      (plan.replace("11:20", "10:29"), "parts[1].route[1]"),
      (in_parts([bus("A 10:00")]), "parts[0].route"),
    ]
    for (mistake, field) in mistakes {
      refused = send(pat, mistake, 10, 10)
      expect refused.status() == 400 and refused.text_at("field") == field
    }

    expect send(pat, plan.replace("10:30", "10:20"), 10, 10).status() == 201
  })
}

test "parts are checked for their sections, places, fit and closures, in that order"
    with scenarios {
  with_april_work((pat, _) => {
    mistakes: List<(List<Text>, Text)> = [
      ([train("A 10:00, D 11:00")], "422 unknown_section"),
      ([bus("Z 09:00, A 10:00"), train("A 10:00, D 11:00")], "422 unknown_section"),
      ([bus("B 10:30, Z 11:00, C 11:20")], "422 unknown_place"),
      ([bus("b 10:30, C 11:20")], "422 unknown_place"),
      ([bus("B 10:30, Z 11:20")], "422 unknown_place"),
      ([train("A 10:00, E 10:15")], "422 wrong_ends"),
      ([bus("C 10:00, B 10:30")], "422 wrong_ends"),
      ([train("C 10:00, B 10:30")], "422 wrong_ends"),
      ([bus("A 10:00, C 11:00"), bus("B 11:00, D 12:00")], "422 wrong_ends"),
    ]
    for (parts, expected) in mistakes {
      expect refusal(send(pat, in_parts(parts), 10, 10)) == expected
    }

    expect refusal(send(pat, in_parts(around), 10, 12)) == "409 not_affected"
    for plan in [in_parts([train("A 10:00, B 10:20, C 10:40")]), `{"action":"restore"}`] {
      refused = send(pat, plan, 10, 10)
      expect refusal(refused) == "409 blocked" and refused.text_at("date") == "2027-04-10"
      expect refused.json_at("closures") == `["W1"]`
    }

    expect pat.get("/trains/T/announcements").json_at("items") == "[]"
  })
}

// This is after the booked train has gone, but in the way of the last of `around`.
const late_morning_work: Text = closure_json("C", "D", "04-10T11:40", "04-10T12:00")

test "a closure on a train part opens the run for as long as it's there" with scenarios {
  with_april_work((pat, eve) => {
    _ = send(pat, in_parts(around), 10, 11)
    _ = eve.put("/closures/W2", late_morning_work)
    expect runs_of_t(pat) == ["2027-04-10 open", "2027-04-11 settled"]
    expect runs_of_t(pat, "closure=W2") == ["2027-04-10 open"]
    listed = pat.get("/trains/T/runs")
    expect listed.text_at("runs.0.opened_by") == "engineers"
    expect listed.json_at("runs.0.closures") == `["W1","W2"]`
    expect pat.get("/runs").json_at("items.0.groups.0.closed")
      == `[{"from":"B","to":"C"},{"from":"C","to":"D"}]`

    refused = send(pat, in_parts(around), 10, 10)
    expect refusal(refused) == "409 blocked" and refused.json_at("closures") == `["W2"]`

    _ = eve.delete("/closures/W2")
    expect runs_of_t(pat) == ["2027-04-10 settled", "2027-04-11 settled"]
    _ = eve.delete("/closures/W1")
    expect runs_of_t(pat, "closure=W1") == ["2027-04-10 open", "2027-04-11 open"]
    expect announce(pat, "restore", "04-10", "04-10").status() == 201
    expect runs_of_t(pat) == ["2027-04-11 open"]
  })
}

test "parts that race with a closure on one of them never leave the run settled" with scenarios {
  with_april_work((pat, eve) => {
    replies = simulate(only: [], () => tasks.map_index(2, at => {
      if at == 0 {
        send(pat, in_parts(around), 10, 10)
      } else {
        eve.put("/closures/W2", late_morning_work)
      }
    }))

    expect replies[0].status() is 201 | 409 and replies[1].status() == 201
    expect runs_of_t(pat) == ["2027-04-10 open", "2027-04-11 open"]
    expect pat.get("/trains/T/announcements").int_at("items.size")
      == if replies[0].status() == 201 { 1 } else { 0 }
  })
}

test "the whole booked route counts, even where no train now runs" with scenarios {
  with_april_work((pat, eve) => {
    _ = send(pat, in_parts(around[..1]), 10, 11)
    _ = eve.put("/closures/W3", closure_json("C", "D", "04-11T10:00", "04-11T12:00"))
    expect runs_of_t(pat) == ["2027-04-10 settled", "2027-04-11 open"]

    confirmed = send(pat, in_parts(around[..1]), 10, 11)
    expect confirmed.status() == 201 and confirmed.text_at("dates") == "Sun 11 Apr 2027"
  })
}

test "a late plan in parts is reported, and its journey lasts until its bus arrives"
    with scenarios {
  (extended_on, status) = each((11, "overdue"), (12, "settled"))
  with_april_work((pat, _) => {
    add_special(pat, "N", "A 23:00, B 23:20, C 23:40")
    move_clock(day * 10)
    plan = in_parts([train("A 23:00, B 23:20"), bus("B 23:30, C 24:20")])
    expect send(pat, plan, 10, 10, "N").status() == 201

    report = pat.get("/late-announcements")
    expect report.json_at("items.0.plan") == plan
    expect report.text_at("items.0.late.0.caused_by") == "planners"
    expect report.int_at("items.0.late.0.most_days_late") == 1

    move_clock(day * (73 + extended_on))  // 17 January is 73 days before 31 March.
    eve = logged_in("eve")
    _ = eve.put("/closures/W1", closure_json("B", "C", "04-10T00:00", "04-13T00:00"))
    expect eve.get("/trains/N/runs").text_at("runs.0.status") == status
  })
}
