// Tests of the whole server: races, failures, and who may send what.
import tasks
import server/access_test { Customer }
import server/request_search
import server/scenarios { Reply, TestClient }
import ./scenes/bodies {
  Part, Range, Train, by_bus, by_train, canceled, closure, days, in_parts, later, restored,
  sections,
}
import ./scenes/railways {
  by_dale, castle_network, sleeper, sleeper_railway, weekend_work, with_railway, with_server,
}
import ./scenes/requests {
  add_section, announce, confirm, hire, logged_in, put_closure, put_train, runs,
}

test "a diversion that races with a closure on it never leaves the run settled" with scenarios {
  with_railway(sleeper_railway, (pat, eve) => {
    on_diversion = closure("Avon-Dale", "06-05T22:00", "06-06T05:00")
    replies = simulate(only: [], () => tasks.map_index(2, at => {
      if at == 0 {
        announce(pat, by_dale, days("06-05"))
      } else {
        put_closure(eve, "W2", on_diversion)
      }
    }))

    expect replies[0].status() is 201 | 409 and replies[1].status() == 201
    expect runs(pat) == ["06-05 open", "06-06 open", "06-07 open"]
    expect pat.get("/trains/T/announcements").int_at("items.size")
      == if replies[0].status() == 201 { 1 } else { 0 }
  })
}

test "when three planners cancel the same runs at once, it's announced once" with scenarios {
  with_railway(sleeper_railway, (pat, _) => {
    planners = [pat, hire("paul", :planners), hire("pia", :planners)]
    codes = simulate(
      only: [],
      () => tasks.map_index(
        3,
        at => announce(planners[at], canceled, days("06-05", "06-07")).status(),
      ),
    )
    expect codes.sorted() == [201, 409, 409]
  })
}

fn cancel_one(pat: TestClient, at: Int) -> Reply {
  announce(pat.with_header("idempotency-key", "key-{at}"), canceled, days("06-0{5 + at}"))
}

test "whatever fails, an accepted announcement is kept and a retry doesn't repeat it"
    with scenarios {
  with_railway(sleeper_railway, (pat, _) => {
    replies = simulate(() => tasks.map_index(3, at => cancel_one(pat, at)))
    for at, run in runs(pat) {
      if replies[at].end is :status(201) { expect run == "06-0{5 + at} settled" }
    }

    for at in 0..3 { expect cancel_one(pat, at).status() == 201 }
    expect pat.get("/trains/T/announcements").int_at("items.size") == 3
  })
}

// Everyone works for the one railway. This sends each kind of write, for the next two tests to
// copy.
fn set_up_people(name: Str) -> Customer {
  (pat, eve) = (hire("{name}-pat", :planners), hire("{name}-eve", :engineers))
  for section in sections(castle_network.track) { _ = add_section(eve, section) }
  for it in ["T", name] { _ = put_train(pat, it, sleeper()) }
  _ = put_closure(eve, name, weekend_work())
  _ = put_closure(eve, "{name}-may", closure("Avon-Bridge", "05-01T00:00", "05-02T00:00"))
  _ = (
    announce(pat, canceled, days("06-05", "06-06")),
    announce(pat, by_dale, days("06-06", "06-07")),
  )
  _ = put_closure(eve, "brief", closure("Avon-Bridge", "06-20T22:00", "06-21T00:00"))
  _ = (
    announce(pat, canceled, days("06-20")),
    eve.delete("/closures/brief"),
    announce(pat, restored, days("06-20")),
  )

  monday: List<Range> = [Range { first: "2027-06-07", last: "2027-06-07", weekdays: ["mon"] }]
  _ = announce(pat, canceled, monday, name)
  parts: List<Part> = [by_train("Avon 23:00, Bridge 23:40"), by_bus("Bridge 23:50, Castle 25:30")]
  _ = announce(pat, in_parts(parts), monday, name)

  var sundays = Train { ..sleeper(), except: ["2027-06-13", "2027-06-20"] }
  sundays.days[0].weekdays = ["sun"]
  _ = put_train(pat, "{name}-sundays", sundays)
  summer = Train { ..sleeper(), later_routes: [later("06-06", "Avon 22:00, Dale 23:00")] }
  _ = put_train(pat, "{name}-summer", summer)

  _ = put_closure(eve, name, weekend_work(until: "06-08T06:00"))
  _ = confirm(pat, name)

  spare = hire("{name}-spare", :planners)
  _ = spare.post(
    "/password",
    "\{\"old_password\":\"{name}-spare password\",\"new_password\":\"another password\"}",
  )

  Customer {
    people: [pat, eve],
    staff: [logged_in("admin")],
    staff_only: ["/people/*"],
    refused: [
      (pat, "PUT DELETE /closures/*"),
      (eve, "POST /closures/*"),
      (eve, "POST PUT DELETE /trains/*"),
    ],
  }
}

test "each route refuses those who may not use it" with scenarios {
  set_time_limit(5m)
  access_test.run(with_server, set_up_people, [:shared("/*")])
}

test "no sequence of requests breaks a rule or panics" (seed: request_search.Seed) with scenarios {
  set_time_limit(5m)
  request_search.run(with_server, seed, set_up_people)
}
