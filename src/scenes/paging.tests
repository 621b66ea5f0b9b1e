// Tests of how lists are sent in pages.
import json
import random { Rng }
import server/scenarios { Reply, TestClient }
import ./bodies { Closure, Train, closure, later, train }
import ./railways {
  Railway, april_work, castle_network, daily_railway, lettered_network, sleeper, way_at,
  with_railway,
}
import ./requests { expect_saved, put_closure, put_train }

// This stops any train between A and B from 10 to 12 April.
const work: Closure = april_work(until: "04-13T00:00")

// It has that work as W1, and no train yet.
const railway = Railway { ..lettered_network, closure: work }

fn names_on(page: Reply, field: Str) -> List<Text> {
  List.filled_by(page.int_at("items.size"), at => page.text_at("items.{at}.{field}"))
}

fn run_count(page: Reply) -> Int {
  trains = json.parse(page.body)
  trains.at("items").items().map(it => it.at("groups").item(0).at("run_count").int()).sum()
}

test "a train that's edited between two pages isn't on both" with scenarios {
  with_railway(railway, (pat, _) => {
    for at in 1..=51 {
      expect_saved(put_train(pat, "T{at.zero_pad(2)}", train(way_at(10))))
    }

    runs = pat.get("/runs")
    expect names_on(runs, "train").last() == "T50"
    retimed = Train { ..train(way_at(10)), later_routes: [later("09-06", way_at(11))] }
    expect_saved(put_train(pat, "T50", retimed))
    more_runs = pat.get("/runs?cursor={runs.text_at("next")}")
    expect names_on(more_runs, "train") == ["T51"]
    expect run_count(runs) + run_count(more_runs) == 153

    trains = pat.get("/trains")
    expect_saved(put_train(pat, "T50", train("A 10:10, B 10:30, C 10:50")))
    expect names_on(pat.get("/trains?cursor={trains.text_at("next")}"), "train") == ["T51"]
  })
}

test "a closure that's edited between two pages isn't on both" with scenarios {
  with_railway(railway, (_, eve) => {
    for name in ["X", "Y", "Z"] { expect_saved(put_closure(eve, name, work)) }
    first = eve.get("/closures?limit=2")
    expect names_on(first, "closure") == ["W1", "X"]

    if each(false, true) { expect eve.delete("/closures/X").status() == 204 }
    expect_saved(put_closure(eve, "X", Closure { ..work, reason: "New rails" }))
    expect names_on(eve.get("/closures?limit=2&cursor={first.text_at("next")}"), "closure")
      == ["Y", "Z"]
  })
}

table Paged | path: Str   | field: Str {
  runs      | "/runs"     | "train"
  trains    | "/trains"   | "train"
  closures  | "/closures" | "closure"
}

// Some of these begin with others.
const all_names: List<Text> = ["-", "0", "A", "A-", "A0", "AA", "A_", "B", "_", "a"]

// Enters, edits or removes one item, and returns whether it then belongs in the list.
fn Paged.change(self, edit rng: Rng, pat: TestClient, eve: TestClient, name: Str) -> Bool {
  if rng.below(4) == 0 {
    _ = if self is :closures {
      eve.delete("/closures/{name}")
    } else {
      pat.delete("/trains/{name}")
    }

    return false
  }

  if self is :closures {
    expect_saved(put_closure(eve, name, Closure { ..work, reason: "{rng.below(1_000)}" }))
  } else if rng.below(4) == 0 {
    expect_saved(put_train(pat, name, train("C 10:00, D 10:20")))
    return self is :trains
  } else {
    expect_saved(put_train(pat, name, train(way_at(rng.below(24)))))
  }

  true
}

test "whatever is edited between pages, each has the items that come after the last" (seed: u64)
    with scenarios {
  set_time_limit(120s)
  with_railway(railway, (pat, eve) => {
    var rng = random.new(seed)
    for list in Paged.all {
      if list is :closures { _ = eve.delete("/closures/W1") }
      var belongs = Map.of(all_names, name => (name, list.change(edit rng, pat, eve, name)))
      var listed = List<Text>(), cursor = ""
      loop {
        limit = 1 + rng.below(3)
        page = pat.get("{list.path}?limit={limit}&cursor={cursor}")
        left = all_names.filter(name => belongs[name] and listed.all(seen => seen < name))
        expect names_on(page, list.field) == left.first_items(limit)
        expect (page.json_at("next") == "null") == (left.size <= limit)
        if left.size <= limit { break }

        listed.extend(left[..limit])
        cursor = page.text_at("next")
        for name in all_names {
          for _ in 0..rng.below(3) { belongs[name] = list.change(edit rng, pat, eve, name) }
        }
      }
    }
  })
}

test "a cursor that isn't from this list gets the first page" with scenarios {
  with_railway(railway, (pat, eve) => {
    for name in ["A", "B"] {
      expect_saved(put_train(pat, name, train(way_at(10))))
      expect_saved(put_closure(eve, name, work))
    }

    for (path, other) in [
      ("/runs", "/closures"),
      ("/trains", "/closures"),
      ("/closures", "/runs"),
    ] {
      for cursor in ["A", "zzz", pat.get("{other}?limit=1").text_at("next")] {
        expect pat.get("{path}?cursor={cursor}").body == pat.get(path).body
      }
    }
  })
}

test "each affected train is on one page, and the others are on none" with scenarios {
  with_railway(castle_network, (pat, eve) => {
    for name in ["A", "C", "E"] { _ = put_train(pat, "{name}", sleeper()) }
    for name in ["B", "D"] { _ = put_train(pat, "{name}", sleeper(via: "Dale")) }

    _ = put_closure(eve, "W1", closure("Bridge-Castle", "06-06T00:30", "06-06T05:00"))

    first = pat.get("/runs?limit=2")
    expect first.text_at("items.0.train") == "A" and first.text_at("items.1.train") == "C"

    _ = put_train(pat, "A", sleeper(leaves: "23:01"))
    second = pat.get("/runs?limit=2&cursor={first.text_at("next")}")
    expect second.int_at("items.size") == 1 and second.text_at("items.0.train") == "E"
    expect second.json_at("next") == "null"
  })
}

// What a request costs mustn't grow with the size of the timetable, however few trains match.
test "a page goes through at most 200 trains, and the pages have each match once" (seed: u64)
    with scenarios {
  set_time_limit(120s)
  with_railway(castle_network, (pat, eve) => {
    _ = put_closure(eve, "W1", closure("Bridge-Castle", "06-06T00:30", "06-06T05:00"))
    var rng = random.new(seed), affected = List<Int>()
    (count, rarity) = (399 + rng.below(4), [2, 20, 1_000][rng.below(3)])
    for at in 0..count {
      is_affected = rng.below(if at % 200 is 0 | 199 { 2 } else { rarity }) == 0
      if is_affected { affected.push(at) }
      via = if is_affected { "Bridge" } else { "Dale" }
      _ = put_train(pat, "{at.zero_pad(3)}", sleeper(via: via))
    }

    for limit in [7, 50, 200] {
      var listed = List<Int>(), cursor = "", pages = 0
      loop {
        page = json.parse(pat.get("/runs?limit={limit}&cursor={cursor}").body)
        pages += 1
        trains = page.at("items").items().filter_map(it => it.at("train").text().to_int())
        expect trains.size <= limit and trains.all(at => at < 200 * pages)
        listed.extend(trains)
        cursor = copy (page.at("next").opt_text() else break)
      }

      expect listed == affected and count <= 200 * pages
    }
  })
}

test "each list takes a limit of 1 to 200" with scenarios {
  with_railway(Railway { ..daily_railway, track: "A-B B-C" }, (pat, _) => {
    for path in [
      "/runs", "/trains", "/closures", "/sections", "/late-announcements",
      "/trains/T/announcements",
    ] {
      statuses = [0, 1, 200, 201].map(limit => pat.get("{path}?limit={limit}").status())
      expect statuses == [400, 200, 200, 400]
    }

    first = pat.get("/sections?limit=1")
    expect first.json_at("items") == `[{"from":"A","to":"B"}]`
    expect pat.get("/sections?limit=1&cursor={first.text_at("next")}").body
      == `{"items":[{"from":"B","to":"C"}],"next":null}`
  })
}

test "a cursor from an older release still works" with scenarios {
  with_railway(Railway { ..lettered_network, track: "A-B" }, (pat, eve) => {
    for name in ["W", "X", "Y", "Z"] { expect_saved(put_closure(eve, name, work)) }

    // The release at 6ceb642 gave this one after X.
    expect names_on(eve.get("/closures?limit=2&cursor=tcFl7VgAgKEC"), "closure") == ["Y", "Z"]

    // And it gave this one after T, in both lists.
    for name in ["S", "T", "U", "V"] {
      expect_saved(put_train(pat, name, train("A 10:00, B 10:20")))
    }

    for path in ["/trains", "/runs"] {
      expect names_on(pat.get("{path}?limit=2&cursor=IKLPf1QAgKEG"), "train") == ["U", "V"]
    }
  })
}
