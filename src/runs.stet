// The routes that list affected runs.
import error
import json { Json }
import time { Date }
import server/http { Request, SignedIn }
import server/verbs { Verbs }
import ./days { DateRange }
import ./groups { Group }
import ./history { Name }
import ./notice { Promise, Status }
import ./openings
import ./paging { Listing, Paging }
import ./plan_json { PlanReply }
import ./railway
import ./state { State, database }
import ./team { Team }
import ./track { Ends }
import ./train_file { Run, Situation, TrainFile, are_in_order }

pub fn add_routes(edit router: http.Router<Text>) {
  router.read("GET /runs", list_grouped)
  router.read("GET /trains/:name/runs", list_for_train)
}

// A run has to match all that's given. `from` and `to` are its first and last possible dates.
data Filter is http.Query {
  from: Date = Date { year: 0, month: 1, day: 1 },
  to: Date = Date { year: 9999, month: 12, day: 31 },
  status: List<Status> = [],
  closure: Name? = none,
}

fn Filter.runs(self, file: TrainFile, promise: Promise) -> List<Run> {
  claim are_in_order(result)

  file.runs(@from.day_number(), @to.day_number(), promise).filter(run => @matches(run))
}

fn Filter.matches(self, run: Run) -> Bool {
  if @closure is some(name) and not run.closures.has(name) { return false }
  @status.is_empty() or @status.has(run.situation.status)
}

data TrainGroups is Json { train: Text, groups: List<GroupReply> }

// `first_deadline` is that of the group's first run.
data GroupReply is Json {
  status: Status,
  dates: Text,
  days: List<DateRange>,
  run_count: Int,
  first_deadline: Date,
  closures: List<Name>,
  closed: List<Ends>,
  announced: PlanReply?,
}

// Each item is a train with all of its groups, so that no run can be on two pages.
fn list_grouped(
  _: SignedIn<Text>,
  request: Request,
  filter: Filter,
  wanted: Paging,
) -> Listing<TrainGroups> {
  promise = railway.current().promise_at(Clock.now())
  database.read(request, state => {
    trains = state.trains.all_by(it => it.current)
    paging.listing(trains.page(wanted.cursor, wanted.limit, (_, train) => {
      file = state.train_file(train.name) else panic("this train is in the timetable")
      runs = filter.runs(file, promise)
      if runs.is_empty() { return none }
      TrainGroups {
        train: train.name,
        groups: groups.group_runs(runs).map(group => group_reply(file, group, runs, promise)),
      }
    }))
  })
}

fn group_reply(file: TrainFile, group: Group, runs: [Run], promise: Promise) -> GroupReply {
  members = runs.filter(run => run.situation == group.situation)
  var closures = members.flat_map(run => run.closures).sorted()
  closures.dedup()
  GroupReply {
    status: group.situation.status,
    dates: days.describe(group.ranges),
    days: group.ranges,
    run_count: members.size,
    first_deadline: deadline_of(file, members[0], promise),
    closures,
    closed: closed_legs(file, group.situation),
    announced: group.situation.announced.map(plan => plan_json.reply(plan)),
  }
}

// The legs on which a group's runs meet a closure, as booked and then as diverted.
fn closed_legs(file: TrainFile, situation: Situation) -> List<Ends> {
  var closed = situation.closed_legs.map(at => file.train.route.legs[at].ends())
  if situation.announced is some(:divert(route)) {
    for at in situation.closed_diverted_legs { closed.push_unique(route.legs[at].ends()) }
  }

  closed
}

data RunReply is Json {
  date: Date,
  deadline: Date,
  status: Status,
  closures: List<Name>,
  announcement: Int?,  // The number of the diversion or the cancellation that stands.
  opened_on: Date?,
  opened_by: Team?,
  late_by: Team?,  // For an overdue run, or one that was settled late.
}

data RunsReply is Json { train: Text, runs: List<RunReply> }

fn list_for_train(_: SignedIn<Text>, request: Request, name: Name, filter: Filter) -> RunsReply {
  promise = railway.current().promise_at(Clock.now())
  database.read(request, state => {
    file = error.found(state.train_file(name))
    RunsReply {
      train: name,
      runs: filter.runs(file, promise).map(run => run_reply(file, run, promise)),
    }
  })
}

fn run_reply(file: TrainFile, run: Run, promise: Promise) -> RunReply {
  (announced, opening) = (file.revision(run.day), openings.opening_of(file, run.day))
  late_by = if run.situation.status is :settled and announced is some(it) {
    it.late_by(run.day)
  } else {
    promise.blame(run.day, opening)
  }

  RunReply {
    date: Date.from_day_number(run.day),
    deadline: deadline_of(file, run, promise),
    status: run.situation.status,
    closures: run.closures,
    announcement: announced?.stamp.number,
    opened_on: opening.map(it => Date.from_day_number(it.day)),
    opened_by: opening?.team,
    late_by,
  }
}

// A settled run keeps the deadline that its announcement was judged by.
fn deadline_of(file: TrainFile, run: Run, promise: Promise) -> Date {
  is_settled = run.situation.status is :settled
  weeks = if is_settled and file.revision(run.day) is some(it) {
    it.notice_weeks
  } else {
    promise.weeks
  }

  Date.from_day_number(notice.deadline(run.day, weeks))
}
