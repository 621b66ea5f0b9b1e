// Tests of a train whose route changes with a new timetable.
import server/scenarios { TestClient }
import ./daily { announce, daily_train, route_at, runs_of_t, with_daily_train }
import ./scene { closure_json }

// A later route from a date in 2027, as in "05-16".
fn later(from: Str, route: Str) -> Text { "\{\"from\":\"2027-{from}\",\"route\":{route}}" }

fn with_later(train: Str, routes: [Text]) -> Text {
  "{train.trim_suffix("}")},\"later_routes\":[{routes.join(",")}]}"
}

// W0 and W2 are in the way of a train at 11:00 on 15 December, and on 15 and 16 May.
fn enter_may_timetable(pat: TestClient, eve: TestClient) {
  december = closure_json("A", "B", "12-15T11:00", "12-15T12:00").replace("2027", "2026")
  _ = eve.put("/closures/W0", december)
  _ = eve.put("/closures/W2", closure_json("A", "B", "05-15T11:00", "05-17T11:00"))
  expect announce(pat, "cancel", "04-10", "04-11").status() == 201
  expect pat.put("/trains/T", with_later(daily_train(), [later("05-16", route_at(11))])).status()
    == 200
}

test "a new timetable leaves the runs before it as they were" with scenarios {
  with_daily_train((pat, eve) => {
    enter_may_timetable(pat, eve)
    expect runs_of_t(pat) == ["2027-04-10 settled", "2027-04-11 settled", "2027-05-16 open"]
    expect pat.get("/trains/T/runs").text_at("runs.2.deadline") == "2027-02-21"

    shown = "[{later("05-16", route_at(11))}]"
    expect eve.get("/trains/T").json_at("later_routes") == shown
    expect eve.get("/trains").json_at("items.0.later_routes") == shown
  })
}

test "moving a timetable's first day reopens only the runs whose own route changes" with scenarios {
  with_daily_train((pat, eve) => {
    enter_may_timetable(pat, eve)
    expect announce(pat, "cancel", "05-16", "05-16").status() == 201
    _ = pat.put("/trains/T", with_later(daily_train(), [later("04-11", route_at(11))]))
    expect runs_of_t(pat)
      == ["2027-04-10 settled", "2027-04-11 open", "2027-05-15 open", "2027-05-16 settled"]
    expect pat.get("/trains/T/runs").text_at("runs.1.opened_by") == "planners"
  })
}

test "an overnight run keeps its own route into the new timetable's first day" with scenarios {
  with_daily_train((pat, eve) => {
    route = `[{"place":"B","depart":"23:50"},{"place":"C","arrive":"24:20"}]`
    both_days = `"days":[{"first":"2027-05-15","last":"2027-05-16"}]`
    train =
      with_later("\{{both_days},\"route\":{route}}", [later("05-16", route.replace("B", "D"))])
    expect pat.put("/trains/N", train).status() == 201
    work = closure_json("B", "C", "05-16T00:00", "05-17T01:00")
    _ = eve.put("/closures/W3", work.replace("}]", `},{"from":"D","to":"C"}]`))

    listed = pat.get("/runs")
    expect listed.text_at("items.0.train") == "N" and listed.int_at("items.0.groups.size") == 2
    expect listed.text_at("items.0.groups.0.dates") == "Sat 15 May 2027"
    expect listed.json_at("items.0.groups.0.closed") == `[{"from":"B","to":"C"}]`
    expect listed.text_at("items.0.groups.1.dates") == "Sun 16 May 2027"
    expect listed.json_at("items.0.groups.1.closed") == `[{"from":"D","to":"C"}]`

    path = "/trains/N/announcements"
    diverted = pat.post(path, "\{{both_days},\"action\":\"divert\",\"route\":{route}}")
    expect diverted.status() == 422 and diverted.text_at("error") == "wrong_ends"
    expect pat.post(path, "\{{both_days},\"action\":\"cancel\"}").status() == 201
  })
}

test "runs share a group if their routes are the same, whichever timetables they're in"
    with scenarios {
  with_daily_train((pat, eve) => {
    _ = eve.put("/closures/W1", closure_json("A", "B", "04-10T00:00", "04-13T00:00"))
    routes = [later("04-11", route_at(11)), later("04-12", route_at(10))]
    _ = pat.put("/trains/T", with_later(daily_train(), routes))

    listed = pat.get("/runs")
    expect listed.int_at("items.0.groups.size") == 2
    expect listed.text_at("items.0.groups.0.dates") == "Mon/Sat, 10 Apr 2027 to 12 Apr 2027"
    expect listed.text_at("items.0.groups.1.dates") == "Sun 11 Apr 2027"
  })
}

test "a train has up to 20 later routes, in order, and each is checked as its first is"
    with scenarios {
  with_daily_train((pat, _) => {
    many = List.filled_by(21, at => later("05-{(at + 1).zero_pad(2)}", route_at(11)))
    mistakes: List<(List<Text>, Text)> = [
      (List.filled(2, many[15]), "later_routes"),
      (many[..2].reversed(), "later_routes"),
      (many, "later_routes"),
      ([many[0], later("05-16", route_at(24))], "later_routes[1].route[0]"),
      ([later("05-16", route_at(11).replace("11:40", "11:10"))], "later_routes[0].route[2]"),
      ([later("05-16", `[{"place":"A","depart":"11:00"}]`)], "later_routes[0].route"),
    ]
    for (routes, field) in mistakes {
      refused = pat.put("/trains/T", with_later(daily_train(), routes))
      expect refused.status() == 400 and refused.text_at("field") == field
    }

    direct = `[{"place":"A","depart":"11:00"},{"place":"D","arrive":"11:40"}]`
    unknown = pat.put("/trains/T", with_later(daily_train(), [later("05-16", direct)]))
    expect unknown.status() == 422 and unknown.text_at("error") == "unknown_section"
    expect pat.get("/trains/T").json_at("later_routes") == "[]"

    expect pat.put("/trains/T", with_later(daily_train(), many[..20])).int_at("later_routes.size")
      == 20
    expect pat.put("/trains/T", daily_train()).json_at("later_routes") == "[]"
  })
}
