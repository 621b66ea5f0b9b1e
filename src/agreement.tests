// Takes the same random steps on the real server and on the model, and compares all that's listed.
import json
import random { Rng }
import server/scenarios { Reply, TestClient, day, kill, move_clock, start }
import ./model { Answer, Journey, Model, Timetabled, Works }
import ./scene { with_network }

const trains: List<Text> = ["T0", "T1"]

const network: List<(Text, Text)> = [
  ("Avon", "Bridge"),
  ("Avon", "Dale"),
  ("Bridge", "Castle"),
  ("Castle", "Dale"),
]

// These go from Avon to Castle by day, overnight, and over two nights.
fn any_journey(edit rng: Rng) -> Journey {
  hours: List<Int> = match rng.below(4) {
    0 => [8, 10, 12]
    1 => [22, 24, 28]
    2 => [20, 26, 30]
    else => [22, 40, 50]
  }

  Journey { places: ["Avon", if rng.below(2) == 0 { "Bridge" } else { "Dale" }, "Castle"], hours }
}

fn route_json(journey: Journey) -> Text {
  stops = List.filled_by(3, at => {
    json.object()
      .put("place", journey.places[at])
      .put(if at == 2 { "arrive" } else { "depart" }, "{journey.hours[at].zero_pad(2)}:00")
      .finish()
  })

  "[{stops.join(",")}]"
}

fn march(date: Int) -> Text { "2027-03-{date.zero_pad(2)}" }

fn days_json(dates: [Int]) -> Text {
  ranges =
    dates.map(date => json.object().put("first", march(date)).put("last", march(date)).finish())
  "[{ranges.join(",")}]"
}

fn put_train(edit rng: Rng, edit model: Model, pat: TestClient, train: Str) {
  var dates: List<Int> = [8]
  for date in 9..=17 {
    if rng.below(8) > 0 { dates.push(date) }
  }

  journey = any_journey(edit rng)
  reply =
    pat.put("/trains/{train}", "\{\"days\":{days_json(dates)},\"route\":{route_json(journey)}}")
  is_accepted = model.set_train(train, Timetabled { journey, dates })
  expect if is_accepted { reply.status() is 200 | 201 } else { reply.status() == 409 }
}

fn put_closure(edit rng: Rng, edit model: Model, eve: TestClient) {
  (name, first, from) = ("W{rng.below(3)}", rng.below(4), 8 * 24 + 2 * rng.below(100))
  sections = copy network[first..min(first + 1 + rng.below(2), 4)]
  works = Works { sections, from, until: from + 2 + 2 * rng.below(60) }

  ends = sections.map(((a, b)) => json.object().put("from", b).put("to", a).finish()).join(",")
  times =
    [works.from, works.until].map(hour => "\"{march(hour / 24)}T{(hour % 24).zero_pad(2)}:00\"")
  reply =
    eve.put("/closures/{name}", "\{\"sections\":[{ends}],\"from\":{times[0]},\"until\":{times[1]}}")
  expect reply.status() == if model.works.has(name) { 200 } else { 201 }
  model.works[name] = works
  model.update("engineers")
}

fn withdraw(edit rng: Rng, edit model: Model, eve: TestClient) {
  name = "W{rng.below(3)}"
  expect eve.delete("/closures/{name}").status()
    == if model.works.swap_remove(name) is none { 404 } else { 204 }
  model.update("engineers")
}

fn announce(edit rng: Rng, edit model: Model, pat: TestClient, train: Str) {
  var dates = List<Int>()
  for date in 8..=17 {
    if rng.below(if model.status(train, date) is none { 60 } else { 3 }) == 0 { dates.push(date) }
  }

  if dates.is_empty() { return }
  answer: Answer = match rng.below(4) {
    0 => :cancel
    1 => :restore
    else => :divert(any_journey(edit rng))
  }

  action = match answer {
    :divert(journey) => "\"divert\",\"route\":{route_json(journey)}"
    :cancel => `"cancel"`
    :restore => `"restore"`
  }

  reply =
    pat.post("/trains/{train}/announcements", "\{\"days\":{days_json(dates)},\"action\":{action}}")
  expected = model.announce(train, dates, answer)
  expect reply.status() == if expected is none { 409 } else { 201 }
  if expected is some(late) { expect labeled_dates(reply, "late", "caused_by") == late }
}

// Expands the ranges of each item in a list, and pairs each date with a field of its item.
fn labeled_dates(reply: Reply, list: Str, field: Str) -> List<(Int, Text)> {
  weekdays: List<Text> = ["sun", "mon", "tue", "wed", "thu", "fri", "sat"]  // 1 March is a Monday.
  var found = List<(Int, Text)>()
  for item in json.parse(reply.json_at(list)).root().items() {
    size_before = found.size
    for range in item.at("days").items() {
      for date in 1..=31 {
        if range.at("first").text() <= march(date) <= range.at("last").text()
            and range.at("weekdays").decode<List<Text>>().has(weekdays[date % 7]) {
          found.push((date, item.at(field).text()))
        }
      }
    }

    expect item.at("run_count").int() == found.size - size_before
  }

  found.sorted()
}

fn compare(model: Model, client: TestClient) {
  grouped = client.get("/runs")
  var item = 0
  for train in trains {
    var expected = List<(Int, Text)>()
    for date in 1..=31 {
      if model.status(train, date) is some(status) { expected.push((date, status)) }
    }

    listed = client.get("/trains/{train}/runs")
    expect listed.int_at("runs.size") == expected.size
    for at, (date, status) in expected {
      expect listed.text_at("runs.{at}.date") == march(date)
        and listed.text_at("runs.{at}.status") == status
      expect listed.json_at("runs.{at}.closures") == json.encode(model.closures_of(train, date))
    }

    if expected.is_empty() { continue }
    expect grouped.text_at("items.{item}.train") == train
    expect labeled_dates(grouped, "items.{item}.groups", "status") == expected
    item += 1
  }

  expect grouped.int_at("items.size") == item
}

test "the server agrees with a plain model" (seed: u64) with scenarios {
  set_time_limit(5m)
  with_network((pat, eve) => {
    kill()
    start(["NOTICE_WEEKS=1"])
    var rng = random.new(seed), model = Model {}
    for train in trains { put_train(edit rng, edit model, pat, train) }

    for _ in 0..50 {
      train = trains[rng.below(2)]
      match rng.below(16) {
        0 => put_train(edit rng, edit model, pat, train)
        1 => withdraw(edit rng, edit model, eve)
        2..=5 => put_closure(edit rng, edit model, eve)
        6..=9 => if model.today < 20 {
          model.today += 1
          move_clock(day)
        }
        else => announce(edit rng, edit model, pat, train)
      }

      compare(model, eve)
    }
  })
}
