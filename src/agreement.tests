// Takes the same random steps on the real server and on the model, and compares all that's listed.
import json
import random { Rng }
import server/scenarios { Reply, TestClient, day, kill, move_clock, start }
import ./model { Answer, Hop, Journey, Model, Timetabled, Works }
import ./scene { with_network }

const trains: List<Text> = ["T0", "T1"]

const network: List<(Text, Text)> = [
  ("Avon", "Bridge"),
  ("Avon", "Castle"),
  ("Avon", "Dale"),
  ("Bridge", "Castle"),
  ("Bridge", "Dale"),
  ("Castle", "Dale"),
]

fn pick<T: Copy + Owned>(edit rng: Rng, choices: [T]) -> T { choices[rng.below(choices.size)] }

// These go from Avon to Castle at any time of day, and some double back or take several nights. A
// leg may take no time at all.
fn any_journey(edit rng: Rng) -> Journey {
  places = pick(edit rng, [
    "Avon Bridge Castle",
    "Avon Dale Castle",
    "Avon Castle",
    "Avon Bridge Dale Castle",
    "Avon Dale Avon Bridge Castle",
  ])
    .words()
    .list()

  var hops = List<Hop>(), minute = pick(edit rng, [0, 481, 1_380, 1_425, 1_439])
  for at in 1..places.size {
    arrives = minute + pick(edit rng, [0, 1, 15, 15, 59, 60, 200])
    hops.push(Hop { from: places[at - 1], to: places[at], leaves: minute, arrives })
    minute = arrives + pick(edit rng, [0, 0, 1, 7, 45, 1_500])
  }

  Journey { hops }
}

fn clock(minute: Int) -> Text { "{(minute / 60).zero_pad(2)}:{(minute % 60).zero_pad(2)}" }

fn route_json(journey: Journey) -> Text {
  stops = List.filled_by(journey.hops.size + 1, at => {
    (before, after) = (journey.hops.get(at - 1), journey.hops.get(at))
    var stop = json.object().put("place", if before is some(hop) { hop.to } else { "Avon" })
    if before is some(hop) { stop = stop.put("arrive", clock(hop.arrives)) }
    if after is some(hop) { stop = stop.put("depart", clock(hop.leaves)) }
    stop.finish()
  })

  "[{stops.join(",")}]"
}

fn march(date: Int) -> Text { "2027-03-{date.zero_pad(2)}" }

fn days_json(dates: [Int]) -> Text {
  ranges =
    dates.map(date => json.object().put("first", march(date)).put("last", march(date)).finish())
  "[{ranges.join(",")}]"
}

fn put_train(edit rng: Rng, edit model: Model, pat: TestClient, train: Str) {
  var dates = List<Int>()
  for date in 8..=17 {
    if date == 12 or rng.below(8) > 0 { dates.push(date) }
  }

  journey = if rng.below(3) == 0 and model.trains.get(train) is some(it) {
    copy it.journey
  } else {
    any_journey(edit rng)
  }

  reply =
    pat.put("/trains/{train}", "\{\"days\":{days_json(dates)},\"route\":{route_json(journey)}}")
  is_accepted = model.set_train(train, Timetabled { journey, dates })
  expect if is_accepted { reply.status() is 200 | 201 } else { reply.status() == 409 }
}

fn remove_train(edit model: Model, pat: TestClient, train: Str) {
  expect pat.delete("/trains/{train}").status() == model.remove_train(train)
}

// Most closures begin and end within a minute of when some train enters or leaves one of their
// sections.
fn any_works(edit rng: Rng, model: Model) -> Works {
  hops = model.hops() + any_journey(edit rng).hops
  hop = pick(edit rng, hops)
  other = pick(edit rng, network)
  sections =
    network.filter(it => it == other or it == (hop.from, hop.to) or it == (hop.to, hop.from))

  date = 7 + rng.below(11)
  from = date * 1_440 + pick(edit rng, [hop.leaves, hop.arrives, 600]) + rng.below(3) - 1
  until = (date + rng.below(6)) * 1_440
    + pick(edit rng, [hop.leaves, hop.arrives, 900])
    + rng.below(3)
    - 1
  Works { sections, from, until: max(until, from + 1) }
}

// Some of these only reword a closure, or put back one that was there before.
fn put_closure(edit rng: Rng, edit model: Model, edit past: List<(Text, Works)>, eve: TestClient) {
  (name, works) = if rng.below(4) == 0 and not past.is_empty() {
    pick(edit rng, past.last_items(3))
  } else {
    ("W{rng.below(3)}", any_works(edit rng, model))
  }

  ends =
    works.sections.map(((a, b)) => json.object().put("from", b).put("to", a).finish()).join(",")
  times =
    [works.from, works.until].map(minute => "\"{march(minute / 1_440)}T{clock(minute % 1_440)}\"")
  reply = eve.put(
    "/closures/{name}",
    "\{\"sections\":[{ends}],\"from\":{times[0]},\"until\":{times[1]},\"reason\":\"{rng.below(9)}\"}",
  )
  expect reply.status() == if model.works.has(name) { 200 } else { 201 }
  past.push((name, works))
  model.works[name] = works
  model.update("engineers")
}

fn withdraw(edit rng: Rng, edit model: Model, eve: TestClient) {
  name = "W{rng.below(3)}"
  expect eve.delete("/closures/{name}").status()
    == if model.works.swap_remove(name) is none { 404 } else { 204 }
  model.update("engineers")
}

fn announce(edit rng: Rng, edit model: Model, pat: TestClient, train: Str) {
  var dates = List<Int>()
  for date in 8..=17 {
    if rng.below(if model.status(train, date) is none { 60 } else { 3 }) == 0 { dates.push(date) }
  }

  if dates.is_empty() { return }
  answer: Answer = match rng.below(4) {
    0 => :cancel
    1 => :restore
    else => :divert(any_journey(edit rng))
  }

  action = match answer {
    :divert(journey) => "\"divert\",\"route\":{route_json(journey)}"
    :cancel => `"cancel"`
    :restore => `"restore"`
  }

  reply =
    pat.post("/trains/{train}/announcements", "\{\"days\":{days_json(dates)},\"action\":{action}}")
  expected = model.announce(train, dates, answer)
  expect reply.status()
    == if not model.trains.has(train) { 404 } else if expected is none { 409 } else { 201 }
  if expected is some(late) { expect labeled_dates(reply, "late", "caused_by") == late }
}

// Expands the ranges of each item in a list, and pairs each date with a field of its item.
fn labeled_dates(reply: Reply, list: Str, field: Str) -> List<(Int, Text)> {
  weekdays: List<Text> = ["sun", "mon", "tue", "wed", "thu", "fri", "sat"]  // 1 March is a Monday.
  var found = List<(Int, Text)>()
  for item in json.parse(reply.json_at(list)).root().items() {
    size_before = found.size
    for range in item.at("days").items() {
      for date in 1..=31 {
        if range.at("first").text() <= march(date) <= range.at("last").text()
            and range.at("weekdays").decode<List<Text>>().has(weekdays[date % 7]) {
          found.push((date, item.at(field).text()))
        }
      }
    }

    expect item.at("run_count").int() == found.size - size_before
  }

  found.sorted()
}

fn compare(model: Model, client: TestClient) {
  grouped = client.get("/runs")
  var item = 0
  for train in trains {
    var expected = List<(Int, Text)>()
    for date in 1..=31 {
      if model.status(train, date) is some(status) { expected.push((date, status)) }
    }

    listed = client.get("/trains/{train}/runs")
    if not model.trains.has(train) {
      expect listed.status() == 404
      continue
    }

    expect listed.int_at("runs.size") == expected.size
    for at, (date, status) in expected {
      expect listed.text_at("runs.{at}.date") == march(date)
        and listed.text_at("runs.{at}.status") == status
      expect listed.json_at("runs.{at}.closures") == json.encode(model.closures_of(train, date))
    }

    if expected.is_empty() { continue }
    expect grouped.text_at("items.{item}.train") == train
    expect labeled_dates(grouped, "items.{item}.groups", "status") == expected
    item += 1
  }

  expect grouped.int_at("items.size") == item
}

test "the server agrees with a plain model" (seed: u64) with scenarios {
  set_time_limit(5m)
  with_network((pat, eve) => {
    kill()
    start(["NOTICE_WEEKS=1"])
    for (from, to) in network {
      _ = eve.post("/sections", json.object().put("from", from).put("to", to).finish())
    }

    var rng = random.new(seed), model = Model {}, past = List<(Text, Works)>()
    for train in trains { put_train(edit rng, edit model, pat, train) }

    for _ in 0..50 {
      train = trains[rng.below(2)]
      if not model.trains.has(train) and rng.below(2) == 0 {
        put_train(edit rng, edit model, pat, train)
      }

      match rng.below(17) {
        0 => put_train(edit rng, edit model, pat, train)
        1 => remove_train(edit model, pat, train)
        2 => withdraw(edit rng, edit model, eve)
        3..=6 => put_closure(edit rng, edit model, edit past, eve)
        7..=10 => if model.today < 20 {
          model.today += 1
          move_clock(day)
        }
        else => announce(edit rng, edit model, pat, train)
      }

      compare(model, eve)
    }
  })
}
