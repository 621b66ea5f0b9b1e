// Tests of a train whose route changes with a new timetable.
import json
import server/scenarios { Reply, TestClient }
import ./bodies { LaterRoute, Train, canceled, closure, days, diverted, later, route, train }
import ./railways { Railway, daily_railway, lettered_network, way_at, with_railway }
import ./requests { announce, put_closure, put_train, runs }

// T also ran in December 2026.
const since_december = train(way_at(10), days("2026-12-01", "12-10"))
const railway = Railway { ..daily_railway, train: since_december }

fn put_timetables(pat: TestClient, later_routes: List<LaterRoute>) -> Reply {
  put_train(pat, "T", Train { ..since_december, later_routes })
}

// W0 and W2 are in the way of a train at 11:00 on 15 December, and on 15 and 16 May.
fn enter_may_timetable(pat: TestClient, eve: TestClient) {
  _ = put_closure(eve, "W0", closure("A-B", "2026-12-15T11:00", "2026-12-15T12:00"))
  _ = put_closure(eve, "W2", closure("A-B", "05-15T11:00", "05-17T11:00"))
  expect announce(pat, canceled, days("04-10", "04-11")).status() == 201
  expect put_timetables(pat, [later("05-16", way_at(11))]).status() == 200
}

test "a new timetable leaves the runs before it as they were" with scenarios {
  with_railway(railway, (pat, eve) => {
    enter_may_timetable(pat, eve)
    expect runs(pat) == ["04-10 settled", "04-11 settled", "05-16 open"]
    expect pat.get("/trains/T/runs").text_at("runs.2.deadline") == "2027-02-21"

    shown = json.encode([later("05-16", way_at(11))])
    expect eve.get("/trains/T").json_at("later_routes") == shown
    expect eve.get("/trains").json_at("items.0.later_routes") == shown
  })
}

test "moving a timetable's first day reopens only the runs whose own route changes" with scenarios {
  with_railway(railway, (pat, eve) => {
    enter_may_timetable(pat, eve)
    expect announce(pat, canceled, days("05-16")).status() == 201
    _ = put_timetables(pat, [later("04-11", way_at(11))])
    expect runs(pat) == ["04-10 settled", "04-11 open", "05-15 open", "05-16 settled"]
    expect pat.get("/trains/T/runs").text_at("runs.1.opened_by") == "planners"
  })
}

test "an overnight run keeps its own route into the new timetable's first day" with scenarios {
  with_railway(railway, (pat, eve) => {
    (way, both_days) = ("B 23:50, C 24:20", days("05-15", "05-16"))
    night = Train { ..train(way, both_days), later_routes: [later("05-16", "D 23:50, C 24:20")] }
    expect put_train(pat, "N", night).status() == 201
    _ = put_closure(eve, "W3", closure("B-C D-C", "05-16T00:00", "05-17T01:00"))

    listed = pat.get("/runs")
    expect listed.text_at("items.0.train") == "N" and listed.int_at("items.0.groups.size") == 2
    expect listed.text_at("items.0.groups.0.dates") == "Sat 15 May 2027"
    expect listed.json_at("items.0.groups.0.closed") == `[{"from":"B","to":"C"}]`
    expect listed.text_at("items.0.groups.1.dates") == "Sun 16 May 2027"
    expect listed.json_at("items.0.groups.1.closed") == `[{"from":"D","to":"C"}]`

    refused = announce(pat, diverted(way), both_days, "N")
    expect refused.status() == 422 and refused.text_at("error") == "wrong_ends"
    expect announce(pat, canceled, both_days, "N").status() == 201
  })
}

test "runs share a group if their routes are the same, whichever timetables they're in"
    with scenarios {
  with_railway(railway, (pat, eve) => {
    _ = put_closure(eve, "W1", closure("A-B", "04-10T00:00", "04-13T00:00"))
    routes = [later("04-11", way_at(11)), later("04-12", way_at(10))]
    _ = put_timetables(pat, routes)

    listed = pat.get("/runs")
    expect listed.int_at("items.0.groups.size") == 2
    expect listed.text_at("items.0.groups.0.dates") == "Mon/Sat, 10 Apr 2027 to 12 Apr 2027"
    expect listed.text_at("items.0.groups.1.dates") == "Sun 11 Apr 2027"
  })
}

test "a train has up to 20 later routes, in order, and each is checked as its first is"
    with scenarios {
  with_railway(railway, (pat, _) => {
    many = List.filled_by(21, at => later("05-{(at + 1).zero_pad(2)}", way_at(11)))
    mistakes: List<(List<LaterRoute>, Text)> = [
      (List.filled(2, many[15]), "later_routes"),
      (many[..2].reversed(), "later_routes"),
      (many, "later_routes"),
      ([many[0], later("05-16", way_at(24))], "later_routes[1].route[0]"),
      ([later("05-16", way_at(11).replace("11:40", "11:10"))], "later_routes[0].route[2]"),
      ([LaterRoute { from: "2027-05-16", route: route(way_at(11))[..1] }], "later_routes[0].route"),
    ]
    for (routes, field) in mistakes {
      refused = put_timetables(pat, routes)
      expect refused.status() == 400 and refused.text_at("field") == field
    }

    unknown = put_timetables(pat, [later("05-16", "A 11:00, D 11:40")])
    expect unknown.status() == 422 and unknown.text_at("error") == "unknown_section"
    expect pat.get("/trains/T").json_at("later_routes") == "[]"

    expect put_timetables(pat, many[..20]).int_at("later_routes.size") == 20
    expect put_train(pat, "T", since_december).json_at("later_routes") == "[]"
  })
}

test "an unknown section is counted through the first route, and then the later ones"
    with scenarios {
  with_railway(lettered_network, (pat, _) => {
    direct = Train { ..train(way_at(10)), later_routes: [later("09-06", "A 11:00, C 11:40")] }
    refused = put_train(pat, "V", direct)
    expect refused.status() == 422 and refused.text_at("error") == "unknown_section"
    expect refused.text_at("message") == "section 3 of 3 isn't in the network"
    expect pat.get("/trains/V").status() == 404
  })
}
