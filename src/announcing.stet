// Decides whether a planner's announcement is accepted.
import ./announcement { Announcement, Plan }
import ./days { Day, Days }
import ./history { Stamp }
import ./train_file { TrainFile }

pub type Refusal = wrong_ends | not_affected(Day) | blocked(Day) | already_announced

// Returns the announcement to save. It leaves out the runs that this plan has already settled,
// since it tells their passengers nothing new. If any run can't take the plan, none does.
pub fn announce(file: TrainFile, plan: Plan, wanted: Days, stamp: Stamp) -> Announcement {
  claim if succeeds and result.plan is :divert(route) {
    every day in result.days { file.avoids_closures(route, day) }
  }

  claim if succeeds and result.plan is :restore {
    every day in result.days { file.avoids_closures(file.train.route, day) }
  }

  if plan is :divert(route) and not route.has_same_ends(file.train.route) {
    fail Refusal.wrong_ends
  }

  for day in wanted {
    if not days.has(file.train.days, day) or not file.is_affected(day) {
      fail Refusal.not_affected(day)
    }

    if not file.is_workable(plan, day) { fail Refusal.blocked(day) }
  }

  news = wanted.filter(day => file.is_open(day) or file.revision(day)?.plan != plan)
  if news.is_empty() { fail Refusal.already_announced }
  Announcement { plan, days: news, stamp }
}
