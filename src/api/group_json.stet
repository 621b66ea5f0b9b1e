// A train's runs as `GET /runs` shows them, in groups.
import json { Json }
import time { Date }
import ../announcement { Plan }
import ../days { DateRange, Day, are_apart }
import ../filter { Filter }
import ../groups { Group }
import ../history { Name }
import ../losses { Losses }
import ../notice { Promise, Status }
import ../parts
import ../route { Route }
import ../track { Ends, Place }
import ../train_file { Run, Situation, TrainFile }
import ./plan_json { PlanReply }
import ./run_json { deadline_of }

// `first_deadline` is that of the group's first run. It only has `gaps` and `missed` if its plan is
// in parts, and they still fit its booked route.
pub data GroupReply is Json {
  status: Status,
  dates: Text,
  days: List<DateRange>,
  run_count: Int,
  first_deadline: Date,
  closures: List<Name>,
  closed: List<Ends>,
  announced: PlanReply?,
  gaps: List<Ends>?,
  missed: List<Place>?,
}

pub fn group_replies(file: TrainFile, filter: Filter, promise: Promise) -> List<GroupReply> {
  claim every day: Day {
    result.any(group => group.covers(day)) == filter.lists(file, day, promise)
  }

  // No run is in two groups, or in two ranges of one.
  claim every day: Day {
    every i in 0..result.size {
      every j in 0..i { not (result[i].covers(day) and result[j].covers(day)) }
    }
  }

  claim every group in result { are_apart(group.days) }
  claim every group in result {
    every day: Day {
      if group.covers(day) { group.status == file.status_of(day, promise) }
    }
  }

  // Runs whose booked routes differ never share a group.
  claim every group in result {
    every one: Day, other: Day {
      if group.covers(one) and group.covers(other) {
        file.train.route_on(one) == file.train.route_on(other)
      }
    }
  }

  claim every group in result {
    every day: Day {
      if group.covers(day) {
        group.has_losses(file.revision(day)?.plan, file.train.route_on(day))
      }
    }
  }

  runs = filter.runs(file, promise)
  groups.group_runs(runs).map(group => group_reply(file, group, runs, promise))
}

spec fn GroupReply.covers(self, day: Day) -> Bool { @days.any(range => range.covers(day)) }

spec fn GroupReply.has_losses(self, plan: Plan?, booked: Route) -> Bool {
  if plan is some(:run_in_parts(all_parts)) and parts.fit(all_parts, booked) is not none {
    @gaps is some(gaps)
      and @missed is some(missed)
      and Losses { gaps, missed }.describes(all_parts, booked)
  } else {
    @gaps is none and @missed is none
  }
}

fn group_reply(file: TrainFile, group: Group, runs: [Run], promise: Promise) -> GroupReply {
  claim result.days == group.ranges and result.status == group.situation.status
  claim result.has_losses(group.situation.announced, group.situation.booked)

  members = runs.filter(run => run.situation == group.situation)
  var closures = members.flat_map(run => run.closures).sorted()
  closures.dedup()
  lost = losses_of(group.situation)
  GroupReply {
    status: group.situation.status,
    dates: days.describe(group.ranges),
    days: group.ranges,
    run_count: members.size,
    first_deadline: deadline_of(file, members[0], promise),
    closures,
    closed: closed_track(group.situation),
    announced: group.situation.announced.map(plan => plan_json.reply(plan)),
    gaps: lost?.gaps,
    missed: lost?.missed,
  }
}

fn losses_of(situation: Situation) -> Losses? {
  some(:run_in_parts(all_parts)) = situation.announced else return none
  losses.find(all_parts, situation.booked)
}

// The legs on which a group's runs meet a closure, as booked and then as diverted.
fn closed_track(situation: Situation) -> List<Ends> {
  var closed = situation.closed_legs.map(at => situation.booked.legs[at].ends())
  for index, route in situation.announced?.train_routes() else [] {
    for at in situation.closed_diverted_legs[index] { closed.push_unique(route.legs[at].ends()) }
  }

  closed
}
