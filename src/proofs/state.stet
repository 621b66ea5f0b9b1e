// Lemmas that tie a train's file to the tables that it came from.
part of state

proof fn settles_its_runs(state: State, name: Str, announced: Announcement, file: TrainFile) {
  require state.is_numbered() and state.announcements.row((name, state.last_change)) == announced
  require state.has_all_versions(file.versions, name)
  require state.has_all_announcements(file.announcements, name) and are_in_order(file.announcements)
  require every closure in file.closures { state.has_closure(closure) }
  require state.is_clear(name, announced) and state.has_train(name, file.train)
  claim every day in announced.days { not file.is_waiting(day, history.now) }

  prove file.announcements.has(announced)
  prove every other in file.announcements { other.stamp.number <= announced.stamp.number }
  prove every version in file.versions { is_numbered_by(version, announced.stamp.number) }
  prove every closure in file.closures { is_numbered_by(closure, announced.stamp.number) }
  prove every day in announced.days { not file.is_waiting(day, history.now) } by {
    prove file.last_announcement(day) == announced
  }
}

proof fn sees_every_closure(state: State, file: TrainFile, route: Route, day: Day) {
  require state.has_all_closures(file, route, day) and file.train.days.has(day)
  require every closure in file.closures { state.has_closure(closure) }
  claim file.avoids_closures(route, day) == state.avoids_closures(route, day)
}

proof fn has_closures_of_journeys(
  state: State,
  file: TrainFile,
  journeys: Set<Journeys>,
  proposed: Plan?,
) {
  require are_made(journeys, file.train.days, file.versions, file.announcements, proposed)
  require every _, version in state.closures.contents() {
    if Span.of_runs(file.train.days).overlaps_work(version.value.work)
        and are_met(journeys, version.value.work) {
      any found in file.closures { identical(found, version) }
    }
  }

  claim every version in file.versions {
    every day: Day {
      state.has_all_closures(file, version.value.route_on(day), day)
    }
  }

  claim state.has_closures_of_plans(file)
  claim if proposed is some(plan) {
    every route in plan.train_routes() {
      every day: Day { state.has_all_closures(file, route, day) }
    }
  }

  prove every route: Frozen<Route>, day: Day {
    if has_journey(journeys, route, day) { state.has_all_closures(file, route, day) }
  }
}

proof fn is_in_way_when_met(
  file: TrainFile,
  journeys: Set<Journeys>,
  proposed: Plan?,
  closure: Version<Closure>,
) {
  require are_made(journeys, file.train.days, file.versions, file.announcements, proposed)
  require are_met(journeys, closure.value.work)
  claim is_in_way_of(file, proposed, closure)
}

// The prover finds this by itself, but only after a long search.
proof fn keeps_changes_distinct(state: State, name: Str, file: TrainFile) {
  require state.has_all_versions(file.versions, name)
  require every closure in file.closures { state.has_closure(closure) }
  claim if state.has_distinct_changes() { openings.has_distinct_changes(file) }
}
