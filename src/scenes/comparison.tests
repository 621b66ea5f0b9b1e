// Compares what the server lists with what the model says that it should.
import json { Node }
import server/scenarios { TestClient }
import ./bodies { Part, Plan, Stop, canceled, in_parts, restored }
import ./model { Answer, Journey, Listed, Model, Notice, trains }
import ./reader { dates_in }

pub fn clock(minute: Int) -> Text { "{(minute / 60).zero_pad(2)}:{(minute % 60).zero_pad(2)}" }

pub fn route_of(journey: Journey) -> List<Stop> {
  List.filled_by(journey.hops.size + 1, at => {
    (before, after) = (journey.hops.get(at - 1), journey.hops.get(at))
    Stop {
      place: before?.to else journey.hops[0].from,
      arrive: before.map(hop => clock(hop.arrives)),
      depart: after.map(hop => clock(hop.leaves)),
    }
  })
}

// A date of 0 or less is in February.
pub fn march(date: Int) -> Text {
  if date > 0 { "2027-03-{date.zero_pad(2)}" } else { "2027-02-{date + 28}" }
}

pub data Filter {
  from: Int? = none,
  to: Int? = none,
  closure: Text? = none,
  statuses: List<Text> = [],
}

fn Filter.query(self) -> Text {
  var parts = @statuses.map(status => "status={status}")
  if @from is some(date) { parts.push("from={march(date)}") }
  if @to is some(date) { parts.push("to={march(date)}") }
  if @closure is some(name) { parts.push("closure={name}") }
  parts.join("&")
}

fn Filter.runs(self, model: Model, train: Str) -> List<Listed> {
  var runs = List<Listed>()
  for date in (@from else 1)..=(@to else 31) {
    run = model.listed(train, date) else continue
    names = run.closures + if run.status == "settled" { [] } else { run.told_for }
    if @closure is some(name) and not names.has(name) { continue }
    if @statuses.is_empty() or @statuses.has(run.status) { runs.push(run) }
  }

  runs
}

// Returns the JSON of each item, from the first page to the last.
fn all_items(client: TestClient, path: Str, limit: Int) -> List<Text> {
  var items = List<Text>(), cursor = ""
  loop {
    page = json.parse(client.get("{path}&limit={limit}&cursor={cursor}").body)
    for item in page.at("items").items() { items.push(item.json()) }
    cursor = copy (page.at("next").opt_text() else return items)
  }
}

// Expands an item's `days`, and checks that its words name the same dates.
fn dates_of(item: Node) -> List<Int> {
  weekdays: List<Text> = ["sun", "mon", "tue", "wed", "thu", "fri", "sat"]  // 1 March is a Monday.
  var found = List<Int>()
  for range in item.at("days").items() {
    named = range.at("weekdays").decode<List<Text>>()
    for date in 1..=31 {
      if range.at("first").text() <= march(date) <= range.at("last").text()
          and named.has(weekdays[date % 7]) {
        found.push(date)
      }
    }
  }

  expect dates_in(item.at("dates").text()).map(date => "{date}") == found.map(date => march(date))
  found
}

// A plan as it's both sent and shown.
pub fn plan_of(answer: Answer) -> Plan {
  match answer {
    :divert(journey) => Plan { action: "divert", route: route_of(journey) }
    :split(rides) =>
      in_parts(rides.map(ride => Part { by: ride.by, route: route_of(ride.journey) }))
    :cancel => canceled
    :restore => restored
  }
}

fn expect_plan(plan: Node, answer: Answer) { expect plan.json() == json.encode(plan_of(answer)) }

pub fn expect_runs(model: Model, client: TestClient, filter: Filter, limit: Int) {
  var affected = List<(Text, List<Listed>)>()
  for train in trains {
    reply = client.get("/trains/{train}/runs?{filter.query()}")
    expect reply.status() == if model.trains.has(train) { 200 } else { 404 }
    if not model.trains.has(train) { continue }

    runs = filter.runs(model, train)
    expect reply.int_at("runs.size") == runs.size
    listed = json.parse(reply.body)
    for at, run in runs { expect_run(listed.at("runs").item(at), run) }
    if not runs.is_empty() { affected.push((train, runs)) }
  }

  items = all_items(client, "/runs?{filter.query()}", limit)
  expect items.size == affected.size
  for at, (train, runs) in affected {
    item = json.parse(items[at])
    expect item.at("train").text() == train
    var grouped = List<Int>()
    for group in item.at("groups").items() {
      dates = dates_of(group)
      expect_group(group, runs.filter(run => dates.has(run.date)))
      grouped.extend(dates)
    }

    expect grouped.sorted() == runs.map(run => run.date)
  }
}

fn expect_run(item: Node, run: Listed) {
  expect item.at("date").text() == march(run.date)
  expect item.at("deadline").text() == march(run.deadline)
  expect item.at("status").text() == run.status
  expect item.at("closures").decode<List<Text>>() == run.closures
  expect item.at("announcement").opt_int() == run.notice?.number
  expect item.at("opened_by").opt_text() == run.opened?.0
  expect item.at("opened_on").opt_text() == run.opened.map(((_, date)) => march(date))
  expect item.at("late_by").opt_text() == run.late_by
}

fn expect_group(group: Node, runs: [Listed]) {
  expect group.at("run_count").int() == runs.size
  expect group.at("first_deadline").text() == march(runs[0].deadline)
  expect group.at("closures").decode<List<Text>>()
    == Set.of(runs.flat_map(run => run.closures)).keys().sorted()

  closed =
    Set.of(group.at("closed").items().map(it => "{it.at("from").text()}-{it.at("to").text()}"))
  for run in runs {
    expect group.at("status").text() == run.status
    expect run.booked == runs[0].booked
    expect closed == Set.of(run.closed.map(hop => "{hop.from}-{hop.to}"))
    if run.notice is some(notice) {
      expect_plan(group.at("announced"), notice.answer)
    } else {
      expect group.at("announced").at("action").as_text() is none
    }

    if run.notice?.answer.losses(run.booked) is some((gaps, missed)) {
      expect group.at("gaps").items().map(it => "{it.at("from").text()}-{it.at("to").text()}")
        == gaps.map(((from, to)) => "{from}-{to}")
      expect group.at("missed").decode<List<Text>>() == missed
    } else {
      expect not group.json().contains(`"gaps"`) and not group.json().contains(`"missed"`)
    }
  }
}

pub fn expect_notice(item: Node, notice: Notice) {
  expect item.at("number").int() == notice.number and item.at("train").text() == notice.train
  expect dates_of(item) == notice.dates
  expect_plan(item.at("plan"), notice.answer)

  var late = List<(Int, Text)>()
  for runs in item.at("late").items() {
    dates = dates_of(runs)
    expect runs.at("run_count").int() == dates.size
    expect runs.at("most_days_late").int() == notice.made_on - (dates[0] - 7 * notice.weeks)
    for date in dates { late.push((date, runs.at("caused_by").text())) }
  }

  expect late.sorted() == notice.late
}

// A 409 is about the first run that can't be given the answer, if there is one.
pub fn expect_conflict(reply: Node, model: Model, train: Str, dates: [Int], answer: Answer) {
  for date in dates {
    (is_affected, met) =
      (model.status(train, date) is not none, model.closures_met(train, date, answer))
    if is_affected and met.is_empty() { continue }
    expect reply.at("date").text() == march(date)
    expect reply.at("error").text() == if is_affected { "blocked" } else { "not_affected" }
    if is_affected { expect reply.at("closures").decode<List<Text>>() == met }
    return
  }

  expect reply.at("error").text() == "already_announced"
}

fn expect_notices(items: [Text], notices: [Notice]) {
  expect items.size == notices.size
  for at, notice in notices { expect_notice(json.parse(items[at]).root(), notice) }
}

// `team` is "" for the whole report.
pub fn expect_report(model: Model, client: TestClient, team: Str) {
  late = model.notices.filter(notice => notice.late.any(((_, by)) => team == "" or by == team))
  expect_notices(all_items(client, "/late-announcements?caused_by={team}", 3), late)
}

pub fn expect_announcements(model: Model, client: TestClient) {
  for train, _ in model.trains {
    notices = model.notices.filter(notice => notice.train == train)
    expect_notices(all_items(client, "/trains/{train}/announcements?", 3), notices)
  }
}
