// The rules that every change to the stored data has to follow, whichever route makes it.
part of state

pub State is saved_state.Stored {
  keeps_members = true

  fn rules(before: State, after: State, edit tx: Tx) {
    // A new table won't compile until it's listed here.
    State { teams, sections, trains, closures, announcements, last_change } = after

    by_admin = teams.all_changes(before.teams, (_, _, _) => tx.role >= admin_role)
    kept_by_admin = tx.keeps_rule("only an admin changes the teams", by_admin)
    proved require kept_by_admin

    sections_stay = sections.all_old_rows(before.sections, _ => false)
    kept_sections = tx.keeps_rule("a section stays in the network", sections_stay)
    proved require kept_sections

    is_planner = before.is_in_team(tx.user_id, :planners)
    trains_by_planner = trains.all_changes(before.trains, (_, _, _) => is_planner)
    kept_trains_by_planner = tx.keeps_rule("only planners change trains", trains_by_planner)
    proved require kept_trains_by_planner

    train_history = trains.all_changes(before.trains, (_, was, now) => keeps_history(was, now))
    kept_train_history = tx.keeps_rule("a train's history isn't rewritten", train_history)
    proved require kept_train_history

    is_engineer = before.is_in_team(tx.user_id, :engineers)
    closures_by_engineer = closures.all_changes(before.closures, (_, _, _) => is_engineer)
    kept_closures_by_engineer =
      tx.keeps_rule("only engineers change closures", closures_by_engineer)
    proved require kept_closures_by_engineer

    closure_history =
      closures.all_changes(before.closures, (_, was, now) => keeps_history(was, now))
    kept_closure_history = tx.keeps_rule("a closure's history isn't rewritten", closure_history)
    proved require kept_closure_history

    announced_by_planner = announcements.all_changes(before.announcements, (_, _, _) => is_planner)
    kept_announced_by_planner = tx.keeps_rule("only planners announce", announced_by_planner)
    proved require kept_announced_by_planner

    announcements_stay = announcements.all_old_rows(before.announcements, _ => false)
    kept_announcements =
      tx.keeps_rule("an announcement is never changed or removed", announcements_stay)
    proved require kept_announcements

    // An announcement is only listed through its train, so it would be lost with the run.
    runs_stay = trains.all_changes(before.trains, (_, _, now) => {
      version = now else return true
      after.are_announced_runs_in(version.name, after.train(version.name)?.days else [])
    })

    kept_runs = tx.keeps_rule("an announced run stays in the timetable", runs_stay)
    proved require kept_runs

    // Runs are reopened, and teams are blamed, by the order of these numbers.
    in_order = before.last_change <= last_change
      and trains.all_changes(
        before.trains,
        (_, was, now) => is_stamped_within(was, now, before.last_change, last_change),
      )
      and closures.all_changes(
        before.closures,
        (_, was, now) => is_stamped_within(was, now, before.last_change, last_change),
      )
      and announcements.all_changes(before.announcements, (key, _, now) => {
        now?.stamp.number == key.1 and before.last_change < key.1 <= last_change
      })

    kept_in_order = tx.keeps_rule("a change is numbered after all the earlier ones", in_order)
    proved require kept_in_order

    if not tx.skips_proof {
      proved require if before.is_numbered() { after.is_numbered() }
      proved require if before.is_numbered() and before.has_distinct_changes() {
        after.has_distinct_changes()
      }
    }
  }
}

// A version may be added, or ended once. Nothing else about it changes.
fn keeps_history<T: Equal + Copy + Owned>(was: Version<T>?, now: Version<T>?) -> Bool {
  earlier = was else return true
  now is some(later) and Version { ..later, ended: none } == earlier
}

// Whether the change that added or ended a version has a number above `after`, and up to `last`.
fn is_stamped_within<T: Copy + Owned>(
  was: Version<T>?,
  now: Version<T>?,
  after: Int,
  last: Int,
) -> Bool {
  version = now else return false
  (was is not none or after < version.entered.number <= last)
    and not (version.ended is some(end) and not (after < end.number <= last))
}
