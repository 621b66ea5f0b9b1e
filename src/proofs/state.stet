// Lemmas that tie a train's file to the tables that it came from.
part of state

proof fn settles_its_runs(state: State, name: Str, announced: Announcement, file: TrainFile) {
  require state.is_numbered() and state.announcements.row((name, state.last_change)) == announced
  require state.has_all_versions(file.versions, name)
  require state.has_all_announcements(file.announcements, name) and are_in_order(file.announcements)
  require every closure in file.closures { state.has_closure(closure) }
  require state.is_clear(name, announced) and state.has_train(name, file.train)
  claim every day in announced.days { not file.is_waiting(day, history.now) }

  prove file.announcements.has(announced)
  prove every other in file.announcements { other.stamp.number <= announced.stamp.number }
  prove every version in file.versions { is_numbered_by(version, announced.stamp.number) }
  prove every closure in file.closures { is_numbered_by(closure, announced.stamp.number) }
  prove every day in announced.days { not file.is_waiting(day, history.now) } by {
    prove file.last_announcement(day) == announced
  }
}

proof fn sees_every_closure(state: State, file: TrainFile, route: Route, day: Day) {
  require state.has_all_closures(file, route, day) and file.train.days.has(day)
  require every closure in file.closures { state.has_closure(closure) }
  claim file.avoids_closures(route, day) == state.avoids_closures(route, day)
}
