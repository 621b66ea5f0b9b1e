// Tests of announcing a run in parts, and of when it's reopened.
import json
import tasks
import server/scenarios { Reply, day, move_clock, power_loss, start }
import ./bodies {
  Closure, Part, Plan, Range, Section, by_bus, by_train, closure, days, diverted, in_parts,
  restored, route, train,
}
import ./railways { around, split_railway, with_railway }
import ./requests { add_section, announce, logged_in, put_closure, put_train, runs }

fn refusal(reply: Reply) -> Text { "{reply.status()} {reply.text_at("error")}" }

test "a plan in parts settles its runs, and can be sent back as it's shown" with scenarios {
  with_railway(split_railway, (pat, _) => {
    announced = announce(pat, in_parts(around), days("04-10", "04-11"))
    expect announced.status() == 201 and announced.json_at("late") == "[]"
    expect announced.json_at("plan") == json.encode(in_parts(around))

    power_loss()
    start([])
    expect pat.get("/trains/T/announcements").json_at("items.0.plan")
      == json.encode(in_parts(around))
    listed = pat.get("/runs")
    expect listed.int_at("items.0.groups.size") == 1
    expect listed.text_at("items.0.groups.0.status") == "settled"
    expect listed.int_at("items.0.groups.0.run_count") == 2
    expect listed.json_at("items.0.groups.0.closed") == `[{"from":"B","to":"C"}]`

    group = json.parse(listed.json_at("items.0.groups.0"))
    (plan, dates) = (group.at("announced").decode<Plan>(), group.at("days").decode<List<Range>>())
    expect json.encode(plan) == group.at("announced").json()
    expect refusal(announce(pat, plan, dates)) == "409 already_announced"
  })
}

test "a plan that would be too large to send back is shown with one time at each place"
    with scenarios {
  with_railway(split_railway, (pat, eve) => {
    (one, other) = ("F".repeat(80), "G".repeat(80))
    _ = add_section(eve, Section { from: one, to: other })
    detour = "{one} 12:00, {other} 12:00, ".repeat(249)
    expect put_train(
      pat,
      "L",
      train("A 12:00, B 12:20, C 12:40, B 13:00, A 13:20, E 13:40", days("04-10")),
    ).status() == 201
    ends = [("A", "B"), ("B", "C"), ("C", "B"), ("B", "A")]
    buses = ends.map(((from, to)) => by_bus("{from} 12:00, {detour}{to} 12:00"))
    last = by_bus("A 12:00, {detour[..detour.size / 249 * 150]}B 12:10-12:20, E 12:30")
    plan = in_parts(buses + [last])
    expect announce(pat, plan, days("04-10"), "L").status() == 201

    shown = pat.get("/runs").json_at("items.0.groups.0.announced")
    expect shown == json.encode(plan)
    expect refusal(announce(pat, plan, days("04-10"), "L")) == "409 already_announced"
  })
}

test "a plan is only the same if its parts have the same vehicles, places and times"
    with scenarios {
  with_railway(split_railway, (pat, eve) => {
    _ = put_closure(eve, "W1", closure("A-B", "04-10T00:00", "04-12T00:00"))
    way = "A 10:00, E 10:15, B 10:30, C 10:50, D 11:10"
    diversion = diverted(way)
    plans: List<Plan> = [
      diversion,
      in_parts([by_train(way)]),
      in_parts([by_bus(way)]),
      in_parts([by_bus(way.replace("10:15", "10:16"))]),
      in_parts([by_bus(way.replace("E 10:15", "C 10:16"))]),
      diversion,
    ]
    for plan in plans {
      expect announce(pat, plan, days("04-10")).status() == 201
      expect refusal(announce(pat, plan, days("04-10"))) == "409 already_announced"
    }
  })
}

fn with_middle(part: Part) -> Plan { in_parts([around[0], part, around[2]]) }

test "parts that are badly written get 400" with scenarios {
  with_railway(split_railway, (pat, _) => {
    (plan, short) = (in_parts(around), route("A 10:00, B 10:20"))
    mistakes: List<(Plan, Text)> = [
      (Plan { action: "run_in_parts" }, "parts"),
      (in_parts([]), "parts"),
      (in_parts(List.filled(11, by_bus("A 10:00, B 10:00"))), "parts"),
      (Plan { ..plan, route: short }, "route"),
      (Plan { ..plan, action: "cancel" }, "parts"),
      (Plan { ..plan, action: "divert", route: short }, "parts"),
      (with_middle(by_bus("B 10:19, C 11:20")), "parts"),
      (with_middle(Part { ..around[1], by: "taxi" }), "parts[1].by"),
      (with_middle(by_bus("B 10:30, C 10:29")), "parts[1].route[1]"),
      (in_parts([Part { by: "bus", route: short[..1] }]), "parts[0].route"),
    ]
    for (mistake, field) in mistakes {
      refused = announce(pat, mistake, days("04-10"))
      expect refused.status() == 400 and refused.text_at("field") == field
    }

    expect announce(pat, with_middle(by_bus("B 10:20, C 11:20")), days("04-10")).status() == 201
  })
}

test "parts are checked for their sections, places, fit and closures, in that order"
    with scenarios {
  with_railway(split_railway, (pat, _) => {
    mistakes: List<(List<Part>, Text)> = [
      ([by_train("A 10:00, D 11:00")], "422 unknown_section"),
      ([by_bus("Z 09:00, A 10:00"), by_train("A 10:00, D 11:00")], "422 unknown_section"),
      ([by_bus("B 10:30, Z 11:00, C 11:20")], "422 unknown_place"),
      ([by_bus("b 10:30, C 11:20")], "422 unknown_place"),
      ([by_bus("B 10:30, Z 11:20")], "422 unknown_place"),
      ([by_train("A 10:00, E 10:15")], "422 wrong_ends"),
      ([by_bus("C 10:00, B 10:30")], "422 wrong_ends"),
      ([by_train("C 10:00, B 10:30")], "422 wrong_ends"),
      ([by_bus("A 10:00, C 11:00"), by_bus("B 11:00, D 12:00")], "422 wrong_ends"),
    ]
    for (parts, expected) in mistakes {
      expect refusal(announce(pat, in_parts(parts), days("04-10"))) == expected
    }

    expect refusal(announce(pat, in_parts(around), days("04-10", "04-12"))) == "409 not_affected"
    for plan in [in_parts([by_train("A 10:00, B 10:20, C 10:40")]), restored] {
      refused = announce(pat, plan, days("04-10"))
      expect refusal(refused) == "409 blocked" and refused.text_at("date") == "2027-04-10"
      expect refused.json_at("closures") == `["W1"]`
    }

    expect pat.get("/trains/T/announcements").json_at("items") == "[]"
  })
}

// This is after the booked train has gone, but in the way of the last of `around`.
const late_morning_work: Closure = closure("C-D", "04-10T11:40", "04-10T12:00")

test "a closure on a train part opens the run for as long as it's there" with scenarios {
  with_railway(split_railway, (pat, eve) => {
    _ = announce(pat, in_parts(around), days("04-10", "04-11"))
    _ = put_closure(eve, "W2", late_morning_work)
    expect runs(pat) == ["04-10 open", "04-11 settled"]
    expect runs(pat, "closure=W2") == ["04-10 open"]
    listed = pat.get("/trains/T/runs")
    expect listed.text_at("runs.0.opened_by") == "engineers"
    expect listed.json_at("runs.0.closures") == `["W1","W2"]`
    expect pat.get("/runs").json_at("items.0.groups.0.closed")
      == `[{"from":"B","to":"C"},{"from":"C","to":"D"}]`

    refused = announce(pat, in_parts(around), days("04-10"))
    expect refusal(refused) == "409 blocked" and refused.json_at("closures") == `["W2"]`

    _ = eve.delete("/closures/W2")
    expect runs(pat) == ["04-10 settled", "04-11 settled"]
    _ = eve.delete("/closures/W1")
    expect runs(pat, "closure=W1") == ["04-10 open", "04-11 open"]
    expect announce(pat, restored, days("04-10")).status() == 201
    expect runs(pat) == ["04-11 open"]
  })
}

test "parts that race with a closure on one of them never leave the run settled" with scenarios {
  with_railway(split_railway, (pat, eve) => {
    replies = simulate(only: [], () => tasks.map_index(2, at => {
      if at == 0 {
        announce(pat, in_parts(around), days("04-10"))
      } else {
        put_closure(eve, "W2", late_morning_work)
      }
    }))

    expect replies[0].status() is 201 | 409 and replies[1].status() == 201
    expect runs(pat) == ["04-10 open", "04-11 open"]
    expect pat.get("/trains/T/announcements").int_at("items.size")
      == if replies[0].status() == 201 { 1 } else { 0 }
  })
}

test "the whole booked route counts, even where no train now runs" with scenarios {
  with_railway(split_railway, (pat, eve) => {
    _ = announce(pat, in_parts(around[..1]), days("04-10", "04-11"))
    _ = put_closure(eve, "W3", closure("C-D", "04-11T10:00", "04-11T12:00"))
    expect runs(pat) == ["04-10 settled", "04-11 open"]

    confirmed = announce(pat, in_parts(around[..1]), days("04-10", "04-11"))
    expect confirmed.status() == 201 and confirmed.text_at("dates") == "Sun 11 Apr 2027"
  })
}

test "a late plan in parts is reported, and its journey lasts until its bus arrives"
    with scenarios {
  (extended_on, status) = each((11, "overdue"), (12, "settled"))
  with_railway(split_railway, (pat, _) => {
    expect put_train(pat, "N", train("A 23:00, B 23:20, C 23:40", days("04-10"))).status() == 201
    move_clock(day * 10)
    plan = in_parts([by_train("A 23:00, B 23:20"), by_bus("B 23:30, C 24:20")])
    expect announce(pat, plan, days("04-10"), "N").status() == 201

    report = pat.get("/late-announcements")
    expect report.json_at("items.0.plan") == json.encode(plan)
    expect report.text_at("items.0.late.0.caused_by") == "planners"
    expect report.int_at("items.0.late.0.most_days_late") == 1

    move_clock(day * (73 + extended_on))  // 17 January is 73 days before 31 March.
    eve = logged_in("eve")
    _ = put_closure(eve, "W1", closure("B-C", "04-10T00:00", "04-13T00:00"))
    expect eve.get("/trains/N/runs").text_at("runs.0.status") == status
  })
}
