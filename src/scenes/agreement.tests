// Takes the same random steps on the real server and on the model, and compares all that's listed.
import json
import random { Rng }
import server/scenarios { TestClient, kill, move_clock, start }
import ./bodies { Closure, LaterRoute, Range, Section, Train, days }
import ./comparison { Filter, clock, march, plan_of, route_of }
import ./model { Answer, Hop, Journey, Model, Notice, Ride, Timetabled, Works, trains }
import ./railways { castle_network, with_railway }
import ./requests { add_section, announce, confirm, put_closure, put_train }

const network: List<(Text, Text)> = [
  ("Avon", "Bridge"),
  ("Avon", "Castle"),
  ("Avon", "Dale"),
  ("Bridge", "Castle"),
  ("Bridge", "Dale"),
  ("Castle", "Dale"),
]

const all_places: List<Text> = ["Avon", "Bridge", "Castle", "Dale"]

fn pick<T: Copy + Owned>(edit rng: Rng, choices: [T]) -> T { choices[rng.below(choices.size)] }

// Most of these go from Avon to Castle, at any time of day. Some double back or take several
// nights, and a leg may take no time at all.
fn any_journey(edit rng: Rng) -> Journey {
  way = if rng.below(12) == 0 {
    pick(edit rng, ["Bridge Dale Castle", "Avon Bridge Dale"])
  } else {
    pick(edit rng, [
      "Avon Bridge Castle",
      "Avon Dale Castle",
      "Avon Castle",
      "Avon Bridge Dale Castle",
      "Avon Dale Avon Bridge Castle",
    ])
  }

  timed(edit rng, way.words().map(place => copy place), pick(edit rng, start_times))
}

const start_times: List<Int> = [0, 481, 1_380, 1_425, 1_439]

fn timed(edit rng: Rng, places: [Text], leaves: Int) -> Journey {
  var hops = List<Hop>(), minute = leaves
  for at in 1..places.size {
    arrives = minute + pick(edit rng, [0, 1, 15, 15, 59, 60, 200])
    hops.push(Hop { from: places[at - 1], to: places[at], leaves: minute, arrives })
    minute = arrives + pick(edit rng, [0, 0, 1, 7, 45, 1_500])
  }

  Journey { hops }
}

// Up to three parts that follow `along`, with or without gaps. Some go by way of another place.
fn any_rides(edit rng: Rng, along: Journey) -> List<Ride> {
  places = along.places()
  var rides = List<Ride>(), reached = 0, minute = pick(edit rng, start_times)
  while rides.is_empty() or (rides.size < 3 and reached < places.size - 1 and rng.below(4) > 0) {
    start = pick(edit rng, [reached, reached + rng.below(places.size - 1 - reached)])
    reached = pick(edit rng, [start + 1, start + 1 + rng.below(places.size - 1 - start)])
    var way: List<Text> = [places[start], places[reached]]
    if way[0] == way[1] or rng.below(3) == 0 {
      way.insert(1, pick(edit rng, all_places.filter(place => not way.has(place))))
    }

    journey = timed(edit rng, way, minute)
    minute = journey.hops[journey.hops.size - 1].arrives + pick(edit rng, [0, 10, 1_500])
    rides.push(Ride { by: pick<Text>(edit rng, ["train", "bus"]), journey })
  }

  rides
}

fn days_of(dates: [Int]) -> List<Range> { dates.flat_map(date => days(march(date))) }

fn send_train(edit model: Model, pat: TestClient, train: Str, timetabled: Timetabled) {
  reply = put_train(pat, train, Train {
    days: days_of(timetabled.dates),
    route: route_of(timetabled.journey),
    later_routes: timetabled.later.map(((from, journey)) => LaterRoute {
      from: march(from),
      route: route_of(journey),
    }),
  })

  is_accepted = model.set_train(train, timetabled)
  expect if is_accepted { reply.status() is 200 | 201 } else { reply.status() == 409 }
}

// A train often keeps some of its journeys, on the same dates or on others.
fn put_any_train(edit rng: Rng, edit model: Model, pat: TestClient, train: Str) {
  var dates = List<Int>()
  for date in 8..=17 {
    if date == 12 or rng.below(8) > 0 { dates.push(date) }
  }

  var journeys: List<Journey> = [any_journey(edit rng), any_journey(edit rng)]
  if model.trains.get(train) is some(it) {
    journeys.push(it.journey)
    for (_, journey) in it.later { journeys.push(journey) }
  }

  var later = List<(Int, Journey)>()
  for from in 7..=18 {
    if rng.below(10) == 0 { later.push((from, pick(edit rng, journeys))) }
  }

  send_train(edit model, pat, train, Timetabled { journey: pick(edit rng, journeys), later, dates })
}

// Whatever the model says, neither list may change by a byte for the runs before the new route.
fn add_later_route(edit rng: Rng, edit model: Model, pat: TestClient, train: Str) {
  var timetabled = copy (model.trains.get(train) else return)
  from = 8 + rng.below(11)
  if timetabled.later.any(it => it.0 == from) { return }
  timetabled.later.push((from, any_journey(edit rng)))
  timetabled.later.sort_by(it => it.0)

  paths = ["/runs", "/trains/{train}/runs"].map(path => "{path}?to={march(from - 1)}")
  before = paths.map(path => pat.get(path).body)
  send_train(edit model, pat, train, timetabled)
  expect paths.map(path => pat.get(path).body) == before
}

fn remove_train(edit model: Model, pat: TestClient, train: Str) {
  expect pat.delete("/trains/{train}").status() == model.remove_train(train)
}

// Most closures begin and end within a minute of when some train enters or leaves one of their
// sections.
fn any_works(edit rng: Rng, model: Model) -> Works {
  hops = model.hops() + any_journey(edit rng).hops
  hop = pick(edit rng, hops)
  other = pick(edit rng, network)
  sections =
    network.filter(it => it == other or it == (hop.from, hop.to) or it == (hop.to, hop.from))

  date = 7 + rng.below(11)
  from = date * 1_440 + pick(edit rng, [hop.leaves, hop.arrives, 600]) + rng.below(3) - 1
  until = (date + rng.below(6)) * 1_440
    + pick(edit rng, [hop.leaves, hop.arrives, 900])
    + rng.below(3)
    - 1
  Works { sections, from, until: max(until, from + 1) }
}

fn time_of(minute: Int) -> Text { "{march(minute / 1_440)}T{clock(minute % 1_440)}" }

// Some of these only reword a closure, or put back one that was there before.
fn put_any_closure(
  edit rng: Rng,
  edit model: Model,
  edit past: List<(Text, Works)>,
  eve: TestClient,
) {
  (name, works) = if rng.below(4) == 0 and not past.is_empty() {
    pick(edit rng, past.last_items(3))
  } else {
    ("W{rng.below(3)}", any_works(edit rng, model))
  }

  reply = put_closure(eve, name, Closure {
    sections: works.sections.map(((a, b)) => Section { from: b, to: a }),
    from: time_of(works.from),
    until: time_of(works.until),
    reason: "{rng.below(9)}",
  })

  expect reply.status() == if model.works.has(name) { 200 } else { 201 }
  past.push((name, works))
  model.works[name] = works
  model.update("engineers")
}

fn withdraw(edit rng: Rng, edit model: Model, eve: TestClient) {
  name = "W{rng.below(3)}"
  expect eve.delete("/closures/{name}").status()
    == if model.works.swap_remove(name) is none { 404 } else { 204 }
  model.update("engineers")
}

fn announce_any(edit rng: Rng, edit model: Model, pat: TestClient, train: Str) {
  var dates = List<Int>()
  for date in 8..=17 {
    if rng.below(if model.status(train, date) is none { 60 } else { 3 }) == 0 { dates.push(date) }
  }

  if dates.is_empty() { return }
  answer: Answer = match rng.below(7) {
    0 => :cancel
    1 => :restore
    2 | 3 => :divert(any_journey(edit rng))
    4 => :split(any_rides(edit rng, any_journey(edit rng)))
    else => :split(any_rides(edit rng, model.booked(train, dates[0]) else any_journey(edit rng)))
  }

  reply = announce(pat, plan_of(answer), days_of(dates), train)
  expected = model.announce(train, dates, answer)
  refusal = if model.has_wrong_ends(train, dates, answer) { 422 } else { 409 }
  expect reply.status()
    == if not model.trains.has(train) { 404 } else if expected is none { refusal } else { 201 }
  if expected is some(notice) {
    model.notices.push(Notice { ..notice, number: reply.int_at("number") })
    comparison.expect_notice(json.parse(reply.body).root(), model.notices[model.notices.size - 1])
  } else if reply.status() == 409 {
    comparison.expect_conflict(json.parse(reply.body).root(), model, train, dates, answer)
  }
}

// Whatever the model says, a second confirmation finds nothing left.
fn confirm_any(edit rng: Rng, edit model: Model, pat: TestClient) {
  (name, first) = ("W{rng.below(3)}", model.notices.size)
  reply = confirm(pat, name)
  expect reply.status() == if model.works.has(name) { 200 } else { 404 }
  if not model.works.has(name) { return }

  model.confirm(name)
  expect reply.int_at("announcements.size") == model.notices.size - first
  expect reply.int_at("run_count") == model.notices[first..].sum(it => it.dates.size)
  body = json.parse(reply.body)
  for at in first..model.notices.size {
    item = body.at("announcements").item(at - first)
    model.notices[at].number = item.at("number").int()
    comparison.expect_notice(item, model.notices[at])
  }

  expect confirm(pat, name).body == `{"run_count":0,"announcements":[]}`
}

// The clock goes on to the first or the last hour of the railway's next day.
fn pass_a_day(edit rng: Rng, edit model: Model, edit hour: Int) {
  if model.today == 20 { return }
  next_hour = pick(edit rng, [0, 23])
  move_clock(1h * (24 + next_hour - hour))
  (model.today, hour) = (model.today + 1, next_hour)
}

fn restart(edit model: Model, weeks: Int) {
  kill()
  start(["NOTICE_WEEKS={weeks}"])
  model.weeks = weeks
}

fn any_filter(edit rng: Rng) -> Filter {
  var filter = Filter {}
  if rng.below(2) == 0 { filter.from = 7 + rng.below(8) }
  if rng.below(2) == 0 { filter.to = 11 + rng.below(8) }
  if rng.below(3) == 0 { filter.closure = "W{rng.below(3)}" }
  for status in ["open", "overdue", "settled"] {
    if rng.below(3) == 0 { filter.statuses.push(status) }
  }

  filter
}

test "the server agrees with a plain model" (seed: u64) with scenarios {
  set_time_limit(5m)
  with_railway(castle_network, (pat, eve) => {
    for (from, to) in network { _ = add_section(eve, Section { from, to }) }

    var rng = random.new(seed), model = Model {}, past = List<(Text, Works)>(), hour = 10
    restart(edit model, 1)
    for train in trains { put_any_train(edit rng, edit model, pat, train) }

    for _ in 0..58 {
      train = trains[rng.below(2)]
      if not model.trains.has(train) and rng.below(2) == 0 {
        put_any_train(edit rng, edit model, pat, train)
      }

      match rng.below(22) {
        0 => put_any_train(edit rng, edit model, pat, train)
        1 => remove_train(edit model, pat, train)
        2 => withdraw(edit rng, edit model, eve)
        3..=6 => put_any_closure(edit rng, edit model, edit past, eve)
        7..=10 => pass_a_day(edit rng, edit model, edit hour)
        11 => restart(edit model, pick(edit rng, [0, 1, 1, 2]))
        12 => add_later_route(edit rng, edit model, pat, train)
        13..=15 => confirm_any(edit rng, edit model, pat)
        else => announce_any(edit rng, edit model, pat, train)
      }

      comparison.expect_runs(model, eve, Filter {}, 50)
      comparison.expect_runs(model, eve, any_filter(edit rng), 1)
      comparison.expect_runs(model, eve, Filter { closure: "W{rng.below(3)}" }, 50)
      comparison.expect_report(model, eve, pick<Text>(edit rng, ["", "engineers", "planners"]))
    }

    for team in ["", "engineers", "planners"] { comparison.expect_report(model, eve, team) }
    comparison.expect_announcements(model, eve)
  })
}
