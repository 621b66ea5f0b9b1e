// The routes that list affected runs.
import error
import json { Json }
import time { Date }
import server/http { Request, SignedIn }
import server/verbs { Verbs }
import ../announcement { Plan }
import ../days { DateRange, Day, are_apart }
import ../groups { Group }
import ../history { Name }
import ../losses { Losses }
import ../notice { Promise, Status }
import ../openings { has_sound_history, is_to_blame }
import ../parts
import ../railway
import ../route { Route }
import ../state { State, database }
import ../team { Team }
import ../track { Ends, Place }
import ../train { Train }
import ../train_file { Run, Situation, TrainFile, are_in_order }
import ./paging { Listing, Named, Paging }
import ./plan_json { PlanReply }

pub fn add_routes(edit router: http.Router<Text>) {
  router.read("GET /runs", list_grouped)
  router.read("GET /trains/:name/runs", list_for_train)
}

// A run has to match all that's given. `from` and `to` are its first and last possible dates.
data Filter is http.Query {
  from: Date = Date { year: 0, month: 1, day: 1 },
  to: Date = Date { year: 9999, month: 12, day: 31 },
  status: List<Status> = [],
  closure: Name? = none,
}

fn Filter.runs(self, file: TrainFile, promise: Promise) -> List<Run> {
  claim every day: Day {
    result.any(run => run.day == day) == @lists(file, day, promise)
  }

  claim are_in_order(result)
  claim every run in result { file.is_described_by(run, promise) }

  var first = @from.day_number(), last = @to.day_number()
  if @closure is some(name) {
    span = file.span_of(name) else return []
    (first, last) = (max(first, span.first_run()), min(last, span.last_run()))
  }

  file.runs(first, last, promise).filter(run => @matches(file, run))
}

fn Filter.matches(self, file: TrainFile, run: Run) -> Bool {
  status = run.situation.status
  if not @status.is_empty() and not @status.has(status) { return false }
  name = @closure else return true
  run.closures.has(name) or (status is not :settled and file.was_announced_for(name, run.day))
}

spec fn Filter.lists(self, file: TrainFile, day: Day, promise: Promise) -> Bool {
  file.train.days.has(day)
    and file.is_affected(day)
    and @from.day_number() <= day <= @to.day_number()
    and (@status.size == 0 or @status.has(file.status_of(day, promise)))
    and if @closure is some(name) {
      file.is_touched_by(name, day)
        or (file.is_waiting(day, history.now) and file.was_in_way_when_announced(name, day))
    }
}

// With no filter, a run is listed if any closure that engineers have entered is in its way.
pub proof fn no_stopped_run_is_hidden(
  state: State,
  name: Text,
  train: Train,
  day: Day,
  promise: Promise,
) {
  require state.has_train(name, train) and train.days.has(day)
  require not state.avoids_closures(train.route_on(day), day)
  claim if state.train_file(name, promise.today) returns found {
    found is some(file) and Filter {}.lists(file, day, promise)
  }

  if state.train_file(name, promise.today) returns some(file) {
    prove state.has_all_closures(file, train.route_on(day), day)
  }
}

// A run that's listed as settled is canceled, or its diversion or each of its train parts avoids
// every closure that engineers have entered.
pub proof fn no_settled_run_meets_a_closure(state: State, name: Text, day: Day, promise: Promise) {
  claim if state.train_file(name, promise.today) is some(file)
      and Filter { status: [:settled] }.lists(file, day, promise) {
    match file.revision(day)?.plan {
      some(:divert(route)) => state.avoids_closures(route, day)
      some(:run_in_parts(all_parts)) => every part in all_parts {
        part.by is :bus or state.avoids_closures(part.route, day)
      }
      some(:cancel) => true
      some(:restore) | none => false
    }
  }

  if state.train_file(name, promise.today) is some(file)
      and Filter { status: [:settled] }.lists(file, day, promise)
      and file.revision(day) is some(announced) {
    prove every route in announced.plan.train_routes() { state.avoids_closures(route, day) } by {
      prove state.has_all_closures(file, route, day)
    }
  }
}

data TrainGroups is Json { train: Text, groups: List<GroupReply> }

// `first_deadline` is that of the group's first run. It only has `gaps` and `missed` if its plan is
// in parts, and they still fit its booked route.
data GroupReply is Json {
  status: Status,
  dates: Text,
  days: List<DateRange>,
  run_count: Int,
  first_deadline: Date,
  closures: List<Name>,
  closed: List<Ends>,
  announced: PlanReply?,
  gaps: List<Ends>?,
  missed: List<Place>?,
}

// The most trains that one page goes through, however few of them match. That's as many as the
// largest page can have.
const max_searched = 200

// Each item is a train with all of its groups, so that no run can be on two pages.
fn list_grouped(
  _: SignedIn<Text>,
  request: Request,
  filter: Filter,
  wanted: Paging,
) -> Listing<TrainGroups> {
  promise = railway.current().promise_at(Clock.now())
  seen = Named.trains.last_seen(wanted)
  database.read(request, state => {
    left = state.trains.all_by(it => it.current).after(seen)
    searched = left.page(wanted.cursor, max_searched, (_, it) => it.name)
    last = searched.items.last() else return Listing { items: [], next: none }
    trains = state.trains.all_by(it => it.current).after(seen).through(last)
    page = trains.page(wanted.cursor, wanted.limit, (_, train) => {
      file =
        state.train_file(train.name, promise.today) else panic("this train is in the timetable")
      found = group_replies(file, filter, promise)
      if found.is_empty() { return none }
      TrainGroups { train: train.name, groups: found }
    })

    var listed = Named.trains.listing(page, it => it.train)
    if listed.next is none {
      listed.next = Named.trains.listing(searched, name => name).next
    }

    listed
  })
}

fn group_replies(file: TrainFile, filter: Filter, promise: Promise) -> List<GroupReply> {
  claim every day: Day {
    result.any(group => group.covers(day)) == filter.lists(file, day, promise)
  }

  // No run is in two groups, or in two ranges of one.
  claim every day: Day {
    every i in 0..result.size {
      every j in 0..i { not (result[i].covers(day) and result[j].covers(day)) }
    }
  }

  claim every group in result { are_apart(group.days) }
  claim every group in result {
    every day: Day {
      if group.covers(day) { group.status == file.status_of(day, promise) }
    }
  }

  // Runs whose booked routes differ never share a group.
  claim every group in result {
    every one: Day, other: Day {
      if group.covers(one) and group.covers(other) {
        file.train.route_on(one) == file.train.route_on(other)
      }
    }
  }

  claim every group in result {
    every day: Day {
      if group.covers(day) {
        group.has_losses(file.revision(day)?.plan, file.train.route_on(day))
      }
    }
  }

  runs = filter.runs(file, promise)
  groups.group_runs(runs).map(group => group_reply(file, group, runs, promise))
}

spec fn GroupReply.covers(self, day: Day) -> Bool { @days.any(range => range.covers(day)) }

spec fn GroupReply.has_losses(self, plan: Plan?, booked: Route) -> Bool {
  if plan is some(:run_in_parts(all_parts)) and parts.fit(all_parts, booked) is not none {
    @gaps is some(gaps)
      and @missed is some(missed)
      and Losses { gaps, missed }.describes(all_parts, booked)
  } else {
    @gaps is none and @missed is none
  }
}

fn group_reply(file: TrainFile, group: Group, runs: [Run], promise: Promise) -> GroupReply {
  claim result.days == group.ranges and result.status == group.situation.status
  claim result.has_losses(group.situation.announced, group.situation.booked)

  members = runs.filter(run => run.situation == group.situation)
  var closures = members.flat_map(run => run.closures).sorted()
  closures.dedup()
  lost = losses_of(group.situation)
  GroupReply {
    status: group.situation.status,
    dates: days.describe(group.ranges),
    days: group.ranges,
    run_count: members.size,
    first_deadline: deadline_of(file, members[0], promise),
    closures,
    closed: closed_track(group.situation),
    announced: group.situation.announced.map(plan => plan_json.reply(plan)),
    gaps: lost?.gaps,
    missed: lost?.missed,
  }
}

fn losses_of(situation: Situation) -> Losses? {
  some(:run_in_parts(all_parts)) = situation.announced else return none
  losses.find(all_parts, situation.booked)
}

// The legs on which a group's runs meet a closure, as booked and then as diverted.
fn closed_track(situation: Situation) -> List<Ends> {
  var closed = situation.closed_legs.map(at => situation.booked.legs[at].ends())
  for index, route in situation.announced?.train_routes() else [] {
    for at in situation.closed_diverted_legs[index] { closed.push_unique(route.legs[at].ends()) }
  }

  closed
}

data RunReply is Json {
  date: Date,
  deadline: Date,
  status: Status,
  closures: List<Name>,
  announcement: Int?,  // The number of the diversion or the cancellation that stands.
  opened_on: Date?,
  opened_by: Team?,
  late_by: Team?,  // For an overdue run, or one that was settled late.
}

data RunsReply is Json { train: Text, runs: List<RunReply> }

fn list_for_train(_: SignedIn<Text>, request: Request, name: Name, filter: Filter) -> RunsReply {
  promise = railway.current().promise_at(Clock.now())
  database.read(request, state => {
    file = error.found(state.train_file(name, promise.today))
    RunsReply { train: name, runs: run_replies(file, filter, promise) }
  })
}

fn run_replies(file: TrainFile, filter: Filter, promise: Promise) -> List<RunReply> {
  claim every day: Day {
    result.any(run => run.date.day_number() == day) == filter.lists(file, day, promise)
  }

  claim every i in 0..result.size {
    every j in 0..i { result[j].date.day_number() < result[i].date.day_number() }
  }

  claim every run in result { run.status == file.status_of(run.date.day_number(), promise) }

  filter.runs(file, promise).map(run => run_reply(file, run, promise))
}

fn run_reply(file: TrainFile, run: Run, promise: Promise) -> RunReply {
  claim result.date.day_number() == run.day and result.status == run.situation.status
  claim if run.situation.status is not :settled {
    result.deadline.day_number() == run.day - 7 * promise.weeks
      and (result.late_by is not none) == (result.deadline.day_number() < promise.today)
      and if result.late_by is some(team) and has_sound_history(file, run.day) {
        is_to_blame(file, run.day, promise.weeks, team)
      }
  }

  (announced, opening) = (file.revision(run.day), openings.opening_of(file, run.day))
  late_by = if run.situation.status is :settled and announced is some(it) {
    it.late_by(run.day)
  } else {
    openings.blame(file, run.day, promise)
  }

  RunReply {
    date: Date.from_day_number(run.day),
    deadline: deadline_of(file, run, promise),
    status: run.situation.status,
    closures: run.closures,
    announcement: announced?.stamp.number,
    opened_on: opening.map(it => Date.from_day_number(it.day)),
    opened_by: opening?.team,
    late_by,
  }
}

// A settled run keeps the deadline that its announcement was judged by.
fn deadline_of(file: TrainFile, run: Run, promise: Promise) -> Date {
  is_settled = run.situation.status is :settled
  weeks = if is_settled and file.revision(run.day) is some(it) {
    it.notice_weeks
  } else {
    promise.weeks
  }

  Date.from_day_number(notice.deadline(run.day, weeks))
}
