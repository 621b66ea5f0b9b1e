// What confirming a closure does to a run, by its train's file before and after.
part of state

// A run has a closure in its `closures` just when that closure's work touches it.
pub proof fn touches_the_runs_that_name_it(
  state: State,
  closure: Name,
  name: Name,
  today: Day,
  day: Day,
) {
  claim if state.closure(closure) returns some(found)
      and state.train_file(name, today) returns some(file)
      and file.train.days.has(day)
      and file.revision(day) is some(announced) {
    file.is_touched_by(closure, day)
      == confirming.is_touched(found.work, file.train.route_on(day), announced.plan, day)
  }

  if state.train_file(name, today) returns some(file) and file.revision(day) is some(announced) {
    prove file.diversions(day) == announced.plan.train_routes()
    if state.closure(closure) returns some(found) and file.train.days.has(day) {
      finds_closure(state, closure, found, file, file.train.route_on(day), day)
      prove every route in announced.plan.train_routes() {
        if any leg in route.legs { found.work.stops(leg, day) } {
          file.is_closed_by(closure, route, day)
        }
      } by {
        finds_closure(state, closure, found, file, route, day)
      }
    }
  }
}

proof fn finds_closure(
  state: State,
  name: Name,
  closure: Closure,
  file: TrainFile,
  route: Route,
  day: Day,
) {
  require any _, version in state.closures.contents() {
    version.name == name and version.ended is none and identical(version.value, closure)
  }

  require state.has_all_closures(file, route, day) and file.train.days.has(day)
  claim if any leg in route.legs { closure.work.stops(leg, day) } {
    file.is_closed_by(name, route, day)
  }
}

proof fn is_clear_when_confirmed(
  state: State,
  name: Name,
  file: TrainFile,
  work: Work,
  announced: Announcement,
) {
  require state.has_closures_of_plans(file)
  require every closure in file.closures { state.has_closure(closure) }
  require confirming.repeats_plan(file, announced)
  require every day in announced.days { confirming.is_confirmable(file, work, day) }
  claim state.is_clear(name, announced)

  prove every _ in announced.days { announced.plan != :restore }
  prove every day in announced.days {
    every route in announced.plan.train_routes() { state.avoids_closures(route, day) }
  } by {
    sees_every_closure(state, file, route, day)
  }
}

// `State.confirm` claims that `before` and `after` are related in this way.
pub proof fn confirming_only_settles_its_own_runs(
  before: State,
  after: State,
  work: Work,
  first: Stamp,
  weeks: Weeks,
  name: Name,
  day: Day,
) {
  require before.is_numbered()
  claim if before.confirmations(work, first, weeks) returns made
      and after.only_adds(before, made)
      and before.train_file(name, first.day) returns some(was)
      and after.train_file(name, first.day) returns some(now)
      and was.train.days.has(day) {
    is_confirmed(was, now, work, day)
  }

  if before.confirmations(work, first, weeks) returns made
      and after.only_adds(before, made)
      and before.train_file(name, first.day) returns some(was)
      and after.train_file(name, first.day) returns some(now)
      and was.train.days.has(day) {
    prove after.is_numbered()
    prove now.train == was.train
    prove now.versions == was.versions
    adds_to_file(before, after, made, name, was, now)
    if confirming.is_confirmable(was, work, day) {
      settles_confirmed_run(before, made, name, was, now, day)
    } else {
      keeps_last_announcement(was, now, day)
      finds_closures_of_run(before, was, day)
      finds_closures_of_run(after, now, day)
      waits_as_before(before, was, now, day)
      prove now.revision(day) == was.revision(day)
      if was.revision(day) is some(announced) {
        prove every route in announced.plan.train_routes() {
          now.avoids_closures(route, day) == was.avoids_closures(route, day)
        } by {
          sees_every_closure(before, was, route, day)
        }
      }
    }
  }
}

// The run has the same plan, and nothing left to confirm. If it could be confirmed it's settled,
// and otherwise it's as it was.
spec fn is_confirmed(was: TrainFile, now: TrainFile, work: Work, day: Day) -> Bool {
  now.revision(day)?.plan == was.revision(day)?.plan
    and not confirming.is_confirmable(now, work, day)
    and if confirming.is_confirmable(was, work, day) {
      not now.is_waiting(day, history.now)
    } else {
      now.last_announcement(day) == was.last_announcement(day)
        and now.is_waiting(day, history.now) == was.is_waiting(day, history.now)
    }
}

spec fn has_added(was: TrainFile, now: TrainFile, made: [Confirmation], name: Name) -> Bool {
  every announced: Announcement {
    now.announcements.has(announced)
      == (was.announcements.has(announced)
        or any it in made { it.train == name and it.announced == announced })
  }
}

proof fn adds_to_file(
  before: State,
  after: State,
  made: [Confirmation],
  name: Name,
  was: TrainFile,
  now: TrainFile,
) {
  require after.only_adds(before, made)
  require before.has_all_announcements(was.announcements, name)
  require after.has_all_announcements(now.announcements, name)
  claim has_added(was, now, made, name)
}

proof fn settles_confirmed_run(
  before: State,
  made: [Confirmation],
  name: Name,
  was: TrainFile,
  now: TrainFile,
  day: Day,
) {
  require before.is_numbered() and before.has_all_announcements(was.announcements, name)
  require before.has_all_versions(now.versions, name)
  require every closure in now.closures { before.has_closure(closure) }
  require has_added(was, now, made, name) and are_in_order(now.announcements)
  require has_run(made, name, day)
  require every it in made {
    before.last_change < it.announced.stamp.number
      and before.is_clear(it.train, it.announced)
      and if it.train == name { confirming.repeats_plan(was, it.announced) }
  }

  claim now.revision(day)?.plan == was.revision(day)?.plan and not now.is_waiting(day, history.now)

  prove now.last_announcement(day) is some(last) and before.last_change < last.stamp.number

  if now.last_announcement(day) is some(last) {
    prove any it in made { it.train == name and it.announced == last }
    prove was.revision(day)?.plan == last.plan
    train_file.only_a_change_reopens_the_run(now, day, last)
  }
}

proof fn keeps_last_announcement(was: TrainFile, now: TrainFile, day: Day) {
  require are_in_order(was.announcements) and are_in_order(now.announcements)
  require every it in was.announcements { now.announcements.has(it) }
  require every it in now.announcements {
    if it.days.has(day) { was.announcements.has(it) }
  }

  claim now.last_announcement(day) == was.last_announcement(day)
}

proof fn waits_as_before(state: State, was: TrainFile, now: TrainFile, day: Day) {
  require now.versions == was.versions and now.today == was.today
  require now.last_announcement(day) == was.last_announcement(day)
  require state.has_closures_of_run(was, day) and state.has_closures_of_run(now, day)
  claim now.is_waiting(day, history.now) == was.is_waiting(day, history.now)

  // Each of these gives one direction.
  train_file.waits_in_either_file(was, now, day)
  train_file.waits_in_either_file(now, was, day)
}

// The prover finds this by itself, but only after a long search.
proof fn finds_closures_of_run(state: State, file: TrainFile, day: Day) {
  require file.train.days.has(day) and state.has_closures_of_plans(file)
  require every it in file.versions { state.has_all_closures(file, it.value.route_on(day), day) }
  require every closure in file.closures { state.has_closure(closure) }
  claim state.has_closures_of_run(file, day)
}

spec fn State.has_closures_of_run(self, file: TrainFile, day: Day) -> Bool {
  (every closure in file.closures { @has_closure(closure) })
    and every _, closure in @closures.contents() {
      if train_file.is_in_any_way(file, day, closure) {
        any found in file.closures { identical(found, closure) }
      }
    }
}
