// Decides whether a planner's announcement is accepted.
import ../announcement { Announcement, Plan }
import ../days { Day, Days }
import ../history { Name, Stamp }
import ../notice { Promise, Weeks }
import ../openings { has_sound_history, is_to_blame }
import ../parts { Stretch, is_fit }
import ../route { Route }
import ../track { Place }
import ../train_file { TrainFile }

// `blocked` has the names of the closures that the plan would meet on that day.
pub type Refusal = wrong_ends | not_affected(Day) | blocked(Day, List<Name>) | already_announced

// Returns the announcement to save. It leaves out the runs that this plan has already settled,
// since it tells their passengers nothing new. If any run can't take the plan, none does.
pub fn announce(
  file: TrainFile,
  plan: Plan,
  wanted: Days,
  stamp: Stamp,
  weeks: Weeks,
) -> Announcement {
  claim succeeds == is_acceptable(file, plan, wanted)
  claim if succeeds { result.plan == plan and result.stamp == stamp }
  claim if succeeds { is_judged(file, result, weeks) }

  claim if succeeds {
    every day: Day {
      result.days.has(day) == (wanted.has(day) and is_news(file, plan, day))
    }
  }

  claim if succeeds {
    every day in result.days {
      every route in result.plan.train_routes() { file.avoids_closures(route, day) }
    }
  }

  claim if succeeds and result.plan is :restore {
    every day in result.days { file.avoids_closures(file.train.route_on(day), day) }
  }

  // A blocked plan is told just the closures that it would meet.
  claim if fails :blocked(day, names) {
    wanted.has(day) and every name: Name { names.has(name) == file.would_meet(name, plan, day) }
  }

  if wanted.any(day => not fits(plan, file.train.route_on(day))) { fail Refusal.wrong_ends }

  for day in wanted {
    if not days.has(file.train.days, day) or not file.is_affected(day) {
      fail Refusal.not_affected(day)
    }

    if not file.is_workable(plan, day) { fail Refusal.blocked(day, file.closures_met(plan, day)) }
  }

  news = wanted.filter(day => file.is_open(day) or file.revision(day)?.plan != plan)
  if news.is_empty() { fail Refusal.already_announced }

  promise = Promise { weeks, today: stamp.day }
  late = news.filter(day => promise.is_past_deadline(day))
  by_engineers = late.filter(day => openings.blame(file, day, promise) == :engineers)
  Announcement {
    plan,
    days: news,
    stamp,
    notice_weeks: weeks,
    late_by_engineers: by_engineers,
    late_by_planners: late.filter(day => not days.has(by_engineers, day)),
  }
}

pub fn fits(plan: Plan, booked: Route) -> Bool {
  claim result == has_right_ends(plan, booked)

  match plan {
    :divert(route) => route.has_same_ends(booked)
    :run_in_parts(all_parts) => parts.fit(all_parts, booked) is not none
    :cancel | :restore => true
  }
}

// Each of the runs is affected and can take the plan, and one of them hasn't been settled by it.
pub spec fn is_acceptable(file: TrainFile, plan: Plan, wanted: Days) -> Bool {
  (every day in wanted {
    file.train.days.has(day) and file.is_affected(day) and can_take(file, plan, day)
  }) and (any day in wanted { is_news(file, plan, day) })
}

pub spec fn can_take(file: TrainFile, plan: Plan, day: Day) -> Bool {
  has_right_ends(plan, file.train.route_on(day))
    and (every route in plan.train_routes() { file.avoids_closures(route, day) })
    and if plan is :restore { file.avoids_closures(file.train.route_on(day), day) }
}

spec fn has_right_ends(plan: Plan, booked: Route) -> Bool {
  match plan {
    :divert(route) => ends_of(route) == ends_of(booked)
    :run_in_parts(all_parts) => any stretches: List<Stretch> {
      is_fit(stretches, all_parts, booked)
    }
    :cancel | :restore => true
  }
}

// Each run with too little notice is put down to the team that's to blame, and no other run is.
// An announcement and a confirmation are both judged by this.
pub spec fn is_judged(file: TrainFile, announced: Announcement, weeks: Weeks) -> Bool {
  announced.notice_weeks == weeks and every day: Day {
    (engineers, planners) =
      (announced.late_by_engineers.has(day), announced.late_by_planners.has(day))
    if announced.days.has(day) and day - announced.stamp.day < 7 * weeks {
      engineers != planners
        and if has_sound_history(file, day) {
          is_to_blame(file, day, weeks, if engineers { :engineers } else { :planners })
        }
    } else {
      not engineers and not planners
    }
  }
}

pub spec fn is_news(file: TrainFile, plan: Plan, day: Day) -> Bool {
  file.is_waiting(day, history.now) or file.revision(day)?.plan != plan
}

spec fn ends_of(route: Route) -> (Place, Place) {
  (route.legs[0].from(), route.legs[route.legs.size - 1].to())
}
