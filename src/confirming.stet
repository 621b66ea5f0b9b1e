// Decides which of a train's runs are settled again when planners confirm a closure's plans.
import ./announcement { Announcement, Plan }
import ./announcing
import ./closure { Work }
import ./days { Day }
import ./history { Stamp }
import ./notice { Weeks }
import ./periods { Span }
import ./route { Route }
import ./train { Train }
import ./train_file { TrainFile }

// Returns the announcements to save, one for each plan, in the order of their first runs. They're
// numbered on from `first`.
pub fn confirm(file: TrainFile, work: Work, first: Stamp, weeks: Weeks) -> List<Announcement> {
  reopened = file.train.days.filter(day => can_confirm(file, work, day))
  var made = List<Announcement>()
  for day in reopened {
    plan = (file.revision(day) else panic("only a run with a plan can be confirmed")).plan
    if made.any(it => days.has(it.days, day)) { continue }

    // No two of these share a run, so the file needn't have the ones that were just made.
    wanted = reopened.filter(other => file.revision(other)?.plan == plan)
    stamp = Stamp { ..first, number: first.number + made.size }
    announced = announcing.announce(file, plan, wanted, stamp, weeks) catch _ {
      panic("each of these runs is open, and can take this plan")
    }

    made.push(announced)
  }

  made
}

// A plan that would be refused if planners sent it again can't settle its run, which stays open.
fn can_confirm(file: TrainFile, work: Work, day: Day) -> Bool {
  // Most runs are on other days, and this saves looking for their announcements.
  if not Span.of_runs([day]).overlaps(work) { return false }

  (plan, booked) = ((file.revision(day) else return false).plan, file.train.route_on(day))
  touches(work, booked, plan, day)
    and file.is_open(day)
    and announcing.fits(plan, booked)
    and file.is_workable(plan, day)
}

// Whether the work touches any run that was ever announced, under the plan that it was given then.
pub fn touches_any(work: Work, train: Train, announcements: [Announcement]) -> Bool {
  announcements.any(it => it.days.any(day => touches(work, train.route_on(day), it.plan, day)))
}

fn touches(work: Work, booked: Route, plan: Plan, day: Day) -> Bool {
  work.blocks(booked, day) or plan.train_routes().any(route => work.blocks(route, day))
}
