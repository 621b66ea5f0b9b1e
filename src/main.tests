// Tests of the whole server: races, failures, and who may send what.
import tasks
import server/access_test { Customer }
import server/request_search
import server/scenarios { Reply, TestClient }
import ./scene {
  add_network, cancel, closure_json, divert, restore, sleeper, statuses, weekend_work, with_closure,
}
import ./scenes/railways { with_server }
import ./scenes/requests { hire, logged_in }
import ./split { bus, in_parts }

test "a diversion that races with a closure on it never leaves the run settled" with scenarios {
  with_closure((pat, eve) => {
    on_diversion = closure_json("Avon", "Dale", "06-05T22:00", "06-06T05:00")
    replies = simulate(only: [], () => tasks.map_index(2, at => {
      if at == 0 { divert(pat, "06-05", "06-05") } else { eve.put("/closures/W2", on_diversion) }
    }))

    expect replies[0].status() is 201 | 409 and replies[1].status() == 201
    expect statuses(pat) == ["open", "open", "open"]
    expect pat.get("/trains/1S25/announcements").int_at("items.size")
      == if replies[0].status() == 201 { 1 } else { 0 }
  })
}

test "when three planners cancel the same runs at once, it's announced once" with scenarios {
  with_closure((pat, _) => {
    planners = [pat, hire("paul", :planners), hire("pia", :planners)]
    codes = simulate(
      only: [],
      () => tasks.map_index(3, at => cancel(planners[at], "06-05", "06-07").status()),
    )
    expect codes.sorted() == [201, 409, 409]
  })
}

fn cancel_one(pat: TestClient, at: Int) -> Reply {
  date = "06-0{5 + at}"
  cancel(pat.with_header("idempotency-key", "key-{at}"), date, date)
}

test "whatever fails, an accepted announcement is kept and a retry doesn't repeat it"
    with scenarios {
  with_closure((pat, _) => {
    replies = simulate(() => tasks.map_index(3, at => cancel_one(pat, at)))
    for at, status in statuses(pat) {
      if replies[at].end is :status(201) { expect status == "settled" }
    }

    for at in 0..3 { expect cancel_one(pat, at).status() == 201 }
    expect pat.get("/trains/1S25/announcements").int_at("items.size") == 3
  })
}

// Everyone works for the one railway. This sends each kind of write, for the next two tests to
// copy.
fn set_up_people(name: Str) -> Customer {
  (pat, eve) = (hire("{name}-pat", :planners), hire("{name}-eve", :engineers))
  add_network(eve)
  for train in ["1S25", name] { _ = pat.put("/trains/{train}", sleeper) }
  _ = eve.put("/closures/{name}", weekend_work)
  _ = eve.put("/closures/{name}-may", closure_json("Avon", "Bridge", "05-01T00:00", "05-02T00:00"))
  _ = (cancel(pat, "06-05", "06-06"), divert(pat, "06-06", "06-07"))
  _ = eve.put("/closures/brief", closure_json("Avon", "Bridge", "06-20T22:00", "06-21T00:00"))
  _ = (cancel(pat, "06-20", "06-20"), eve.delete("/closures/brief"), restore(pat, "06-20", "06-20"))

  mondays = `"days":[{"first":"2027-06-07","last":"2027-06-07","weekdays":["mon"]}]`
  _ = pat.post("/trains/{name}/announcements", "\{{mondays},\"action\":\"cancel\"}")
  by_bus = in_parts([split.train("Avon 23:00, Bridge 23:40"), bus("Bridge 23:50, Castle 25:30")])
  _ = pat.post("/trains/{name}/announcements", "\{{mondays},{by_bus[1..]}")
  _ = pat.put(
    "/trains/{name}-sundays",
    sleeper.replace(
      `}],"route"`,
      `,"weekdays":["sun"]}],"except":["2027-06-13","2027-06-20"],"route"`,
    ),
  )

  by_dale = `[{"place":"Avon","depart":"22:00"},{"place":"Dale","arrive":"23:00"}]`
  later = "\"later_routes\":[\{\"from\":\"2027-06-06\",\"route\":{by_dale}}]"
  _ = pat.put("/trains/{name}-summer", "{sleeper.trim_suffix("}")},{later}}")

  _ = eve.put("/closures/{name}", weekend_work.replace("T05:00", "T06:00"))
  _ = pat.post("/closures/{name}/confirm", "")

  spare = hire("{name}-spare", :planners)
  _ = spare.post(
    "/password",
    "\{\"old_password\":\"{name}-spare password\",\"new_password\":\"another password\"}",
  )

  Customer {
    people: [pat, eve],
    staff: [logged_in("admin")],
    staff_only: ["/people/*"],
    refused: [
      (pat, "PUT DELETE /closures/*"),
      (eve, "POST /closures/*"),
      (eve, "POST PUT DELETE /trains/*"),
    ],
  }
}

test "each route refuses those who may not use it" with scenarios {
  set_time_limit(5m)
  access_test.run(with_server, set_up_people, [:shared("/*")])
}

test "no sequence of requests breaks a rule or panics" (seed: request_search.Seed) with scenarios {
  set_time_limit(5m)
  request_search.run(with_server, seed, set_up_people)
}
