// Decides which of a train's runs are settled again when planners confirm a closure's plans.
import ../announcement { Announcement, Plan }
import ../closure { Work }
import ../days { Day }
import ../history { Stamp }
import ../notice { Weeks }
import ../route { Route }
import ../span { Span }
import ../train { Train }
import ../train_file { TrainFile }
import ./announcing { is_judged }

// Returns the announcements to save, one for each plan, in the order of their first runs. They're
// numbered on from `first`.
pub fn confirm(file: TrainFile, work: Work, first: Stamp, weeks: Weeks) -> List<Announcement> {
  claim every day: Day {
    result.any(it => it.days.has(day)) == is_confirmable(file, work, day)
  }

  claim every it in result { repeats_plan(file, it) and is_judged(file, it, weeks) }
  claim every at, it in result { is_nth(it.stamp, first, at) }
  claim are_in_order(result)

  reopened = file.train.days.filter(day => can_confirm(file, work, day))
  prove days.is_ascending(reopened)
  var made = List<Announcement>()
  for at, day in reopened {
    invariant are_in_order(made)
    invariant every done in reopened[..at] { made.any(it => it.days.has(done)) }
    invariant every it in made {
      any done in reopened[..at] { it.days.has(done) }
    }

    invariant every it in made {
      every other: Day {
        it.days.has(other) == (reopened.has(other) and file.revision(other)?.plan == it.plan)
      }
    }

    plan = (file.revision(day) else panic("only a run with a plan can be confirmed")).plan
    if made.any(it => it.plan == plan) { continue }

    // No two of these share a run, so the file needn't have the ones that were just made.
    wanted = reopened.filter(other => file.revision(other)?.plan == plan)
    stamp = Stamp { ..first, number: first.number + made.size }
    announced = announcing.announce(file, plan, wanted, stamp, weeks) catch _ {
      panic("each of these runs is open, and can take this plan")
    }

    prove announced.days.has(day)
    prove every it in made { not it.days.has(day) }
    prove every it in made { it.plan != plan }
    prove every other in announced.days { not made.any(it => it.days.has(other)) }
    prove every other in announced.days { day <= other }
    prove every it in made { it.plan != plan and begins_before(it, announced) }
    made.push(announced)
  }

  made
}

// The run is waiting, still has a plan that it can take, and has this work in its way.
pub spec fn is_confirmable(file: TrainFile, work: Work, day: Day) -> Bool {
  file.train.days.has(day)
    and file.revision(day) is some(announced)
    and is_touched(work, file.train.route_on(day), announced.plan, day)
    and file.is_waiting(day, history.now)
    and announcing.can_take(file, announced.plan, day)
}

pub spec fn is_touched(work: Work, booked: Route, plan: Plan, day: Day) -> Bool {
  (any leg in booked.legs { work.stops(leg, day) }) or any route in plan.train_routes() {
    any leg in route.legs { work.stops(leg, day) }
  }
}

// Each run is given the plan that it already has.
pub spec fn repeats_plan(file: TrainFile, announced: Announcement) -> Bool {
  every day in announced.days { file.revision(day)?.plan == announced.plan }
}

// No two have the same plan, and they're in the order of their first runs.
spec fn are_in_order(made: [Announcement]) -> Bool {
  every i in 0..made.size {
    every j in 0..i {
      made[j].plan != made[i].plan and begins_before(made[j], made[i])
    }
  }
}

spec fn begins_before(one: Announcement, other: Announcement) -> Bool {
  any day in one.days {
    every later in other.days { day < later }
  }
}

pub spec fn is_nth(stamp: Stamp, first: Stamp, at: Int) -> Bool {
  stamp.number == first.number + at and stamp.day == first.day
}

// A plan that would be refused if planners sent it again can't settle its run, which stays open.
fn can_confirm(file: TrainFile, work: Work, day: Day) -> Bool {
  claim if file.train.days.has(day) { result == is_confirmable(file, work, day) }

  // Most runs are on other days, and this saves looking for their announcements.
  if not Span.of_runs([day]).overlaps_work(work) { return false }

  (plan, booked) = ((file.revision(day) else return false).plan, file.train.route_on(day))
  touches(work, booked, plan, day)
    and file.is_open(day)
    and announcing.fits(plan, booked)
    and file.is_workable(plan, day)
}

// Whether the work touches any run that was ever announced, under the plan that it was given then.
pub fn touches_any(work: Work, train: Train, announcements: [Announcement]) -> Bool {
  claim result == any it in announcements {
    any day in it.days { is_touched(work, train.route_on(day), it.plan, day) }
  }

  announcements.any(it => it.days.any(day => touches(work, train.route_on(day), it.plan, day)))
}

fn touches(work: Work, booked: Route, plan: Plan, day: Day) -> Bool {
  claim result == is_touched(work, booked, plan, day)

  work.blocks(booked, day) or plan.train_routes().any(route => work.blocks(route, day))
}
