// Tests of the lists of trains, runs and closures while they're edited between pages.
import json
import random { Rng }
import server/scenarios { Reply, TestClient }
import ./daily { route_at, with_daily_train }
import ./scene { closure_json }
import ./split

// Enters or corrects a train that runs daily through 2027, from A at 10:00.
fn put_train(pat: TestClient, name: Str, more: Str = "", route: Str = route_at(10)) {
  body = `{"days":[{"first":"2027-01-01","last":"2027-12-31"}],"route":` + route + more + "}"
  expect pat.put("/trains/{name}", body).status() is 200 | 201
}

fn put_closure(eve: TestClient, name: Str, reason: Str = "") {
  work = closure_json("A", "B", "04-10T00:00", "04-13T00:00").trim_suffix("}")
  expect eve.put("/closures/{name}", "{work},\"reason\":\"{reason}\"}").status() is 200 | 201
}

// Runs a scene in which the closure W stops any train from 10 to 12 April, and there's none yet.
fn with_no_trains(scene: fn(TestClient, TestClient)) {
  with_daily_train((pat, eve) => {
    _ = (pat.delete("/trains/T"), eve.delete("/closures/W1"))
    put_closure(eve, "W")
    scene(pat, eve)
  })
}

fn names_on(page: Reply, field: Str) -> List<Text> {
  List.filled_by(page.int_at("items.size"), at => page.text_at("items.{at}.{field}"))
}

fn run_count(page: Reply) -> Int {
  trains = json.parse(page.body)
  trains.at("items").items().map(it => it.at("groups").item(0).at("run_count").int()).sum()
}

test "a train that's edited between two pages isn't on both" with scenarios {
  with_no_trains((pat, _) => {
    for at in 1..=51 { put_train(pat, "T{at.zero_pad(2)}") }

    runs = pat.get("/runs")
    expect names_on(runs, "train").last() == "T50"
    put_train(pat, "T50", ",\"later_routes\":[\{\"from\":\"2027-09-06\",\"route\":{route_at(11)}}]")
    more_runs = pat.get("/runs?cursor={runs.text_at("next")}")
    expect names_on(more_runs, "train") == ["T51"]
    expect run_count(runs) + run_count(more_runs) == 153

    trains = pat.get("/trains")
    put_train(pat, "T50", route: split.route("A 10:10, B 10:30, C 10:50"))
    expect names_on(pat.get("/trains?cursor={trains.text_at("next")}"), "train") == ["T51"]
  })
}

test "a closure that's edited between two pages isn't on both" with scenarios {
  with_no_trains((_, eve) => {
    for name in ["X", "Y", "Z"] { put_closure(eve, name) }
    first = eve.get("/closures?limit=2")
    expect names_on(first, "closure") == ["W", "X"]

    if each(false, true) { expect eve.delete("/closures/X").status() == 204 }
    put_closure(eve, "X", "New rails")
    expect names_on(eve.get("/closures?limit=2&cursor={first.text_at("next")}"), "closure")
      == ["Y", "Z"]
  })
}

table Paged | path: Str   | field: Str {
  runs      | "/runs"     | "train"
  trains    | "/trains"   | "train"
  closures  | "/closures" | "closure"
}

// Some of these begin with others.
const all_names: List<Text> = ["-", "0", "A", "A-", "A0", "AA", "A_", "B", "_", "a"]

// Enters, edits or removes one item, and returns whether it then belongs in the list.
fn Paged.change(self, edit rng: Rng, pat: TestClient, eve: TestClient, name: Str) -> Bool {
  if rng.below(4) == 0 {
    _ = if self is :closures {
      eve.delete("/closures/{name}")
    } else {
      pat.delete("/trains/{name}")
    }

    return false
  }

  if self is :closures {
    put_closure(eve, name, "{rng.below(1_000)}")
  } else if rng.below(4) == 0 {
    put_train(pat, name, route: split.route("C 10:00, D 10:20"))
    return self is :trains
  } else {
    put_train(pat, name, route: route_at(rng.below(24)))
  }

  true
}

test "whatever is edited between pages, each has the items that come after the last" (seed: u64)
    with scenarios {
  set_time_limit(120s)
  with_no_trains((pat, eve) => {
    var rng = random.new(seed)
    for list in Paged.all {
      if list is :closures { _ = eve.delete("/closures/W") }
      var belongs = Map.of(all_names, name => (name, list.change(edit rng, pat, eve, name)))
      var listed = List<Text>(), cursor = ""
      loop {
        limit = 1 + rng.below(3)
        page = pat.get("{list.path}?limit={limit}&cursor={cursor}")
        left = all_names.filter(name => belongs[name] and listed.all(seen => seen < name))
        expect names_on(page, list.field) == left.first_items(limit)
        expect (page.json_at("next") == "null") == (left.size <= limit)
        if left.size <= limit { break }

        listed.extend(left[..limit])
        cursor = page.text_at("next")
        for name in all_names {
          for _ in 0..rng.below(3) { belongs[name] = list.change(edit rng, pat, eve, name) }
        }
      }
    }
  })
}

test "a cursor that isn't from this list gets the first page" with scenarios {
  with_no_trains((pat, eve) => {
    for name in ["A", "B"] {
      put_train(pat, name)
      put_closure(eve, name)
    }

    for (path, other) in [
      ("/runs", "/closures"),
      ("/trains", "/closures"),
      ("/closures", "/runs"),
    ] {
      for cursor in ["A", "zzz", pat.get("{other}?limit=1").text_at("next")] {
        expect pat.get("{path}?cursor={cursor}").body == pat.get(path).body
      }
    }
  })
}
