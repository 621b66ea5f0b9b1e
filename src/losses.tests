import json
import server/scenarios { TestClient }
import ./parts { buses, by_way_of }
import ./scenes/bodies { Plan, Train, by_bus, by_train, canceled, days, in_parts, later, train }
import ./scenes/railways { around, split_railway, split_way, with_railway }
import ./scenes/requests { announce, put_train, runs }

fn Losses.words(self) -> Text {
  "gaps [{@gaps.map(gap => "{gap.from}-{gap.to}").join(" ")}], missed [{@missed.join(" ")}]"
}

fn lost(booked: Str, ways: Str) -> Text? { find(buses(ways), by_way_of(booked))?.words() }

test lost {
  "ABCDEF", "BC DE" => "gaps [A-B C-D E-F], missed [A F]"
  "ABCD", "ADB"     => "gaps [B-D], missed [C]"
  "ABCB", "AB"      => "gaps [B-B], missed [C]"
  "DCDBCAE", "AE"   => "gaps [D-A], missed [D C B]"
  "ABCD", "BA"      => none
}

// What each group of the first train in `/runs` loses, or "neither" if it has neither field.
fn listed(client: TestClient) -> List<Text> {
  page = json.parse(client.get("/runs").body)
  page.at("items").item(0).at("groups").items().map(group => {
    if not group.json().contains(`"gaps"`) and not group.json().contains(`"missed"`) {
      return "neither"
    }

    Losses {
      gaps: group.at("gaps").decode<List<Ends>>(),
      missed: group.at("missed").decode<List<Place>>(),
    }.words()
  })
}

test "a train that's cut short loses the rest of its journey" with scenarios {
  with_railway(split_railway, (pat, _) => {
    expect listed(pat) == ["neither"]
    _ = announce(pat, in_parts(around), days("04-10", "04-11"))
    expect listed(pat) == ["gaps [], missed []"]
    expect announce(pat, in_parts(around[..1]), days("04-11")).status() == 201
    expect listed(pat) == ["gaps [], missed []", "gaps [B-D], missed [C D]"]
  })
}

test "a gap needn't miss a place, and a missed place needn't be in a gap" with scenarios {
  with_railway(split_railway, (pat, _) => {
    plans: List<(Plan, Text)> = [
      (in_parts(around[2..]), "gaps [A-C], missed [A B]"),
      (in_parts([by_train("A 10:00, E 10:15, B 10:30"), around[2]]), "gaps [B-C], missed []"),
      (in_parts([by_bus("A 10:00, D 12:00")]), "gaps [], missed [B C]"),
      (canceled, "neither"),
    ]
    for (plan, expected) in plans {
      expect announce(pat, plan, days("04-10")).status() == 201
      expect listed(pat) == [expected, "neither"]
    }
  })
}

fn book_from_11_april(pat: TestClient, way: Str) {
  changed = Train { ..train(split_way), later_routes: [later("04-11", way)] }
  expect put_train(pat, "T", changed).status() == 200
}

test "each group's losses go by its own booked route, as it is now" with scenarios {
  with_railway(split_railway, (pat, _) => {
    book_from_11_april(pat, "A 10:00, B 10:20, C 10:40")
    refused = announce(pat, in_parts(around), days("04-10", "04-11"))
    expect refused.status() == 422 and refused.text_at("error") == "wrong_ends"
    expect announce(pat, in_parts(around[..2]), days("04-10", "04-11")).status() == 201
    expect listed(pat) == ["gaps [C-D], missed [D]", "gaps [], missed []"]

    first_group = pat.get("/runs").json_at("items.0.groups.0")
    book_from_11_april(pat, "B 10:20, C 10:40")
    expect runs(pat) == ["04-10 settled", "04-11 open"]
    expect pat.get("/trains/T/runs").text_at("runs.1.opened_by") == "planners"
    expect listed(pat) == ["gaps [C-D], missed [D]", "neither"]
    expect pat.get("/runs").json_at("items.0.groups.0") == first_group
    expect pat.get("/runs").json_at("items.0.groups.1.announced")
      == json.encode(in_parts(around[..2]))
  })
}

test "on a route that doubles back, parts take the earliest visits that fit" with scenarios {
  with_railway(split_railway, (pat, _) => {
    expect put_train(pat, "L", train("A 12:00, B 12:20, C 12:40, B 13:00, A 13:20", days("04-10")))
        .status()
      == 201
    home = by_train("B 13:00, A 13:20")
    expect announce(pat, in_parts([home]), days("04-10"), "L").status() == 201
    expect listed(pat) == ["gaps [A-B], missed [C]"]
    expect announce(pat, in_parts([by_bus("C 12:20, B 12:55"), home]), days("04-10"), "L").status()
      == 201
    expect listed(pat) == ["gaps [A-C], missed []"]
  })
}
