// Gathers all that's stored about one train. The claims here are about the whole of each table, so
// they carry what's proved of a TrainFile over to everything that the railway has entered.
part of state

// The file also has the closures in the way of `proposed`, a plan that's being considered.
pub fn State.train_file(self, name: Str, today: Day, proposed: Plan? = none) -> TrainFile? {
  claim every train: Train { (result?.train == train) == @has_train(name, train) }
  claim if result is some(file) { file.today == today }
  claim if result is some(file) { @has_all_versions(file.versions, name) }
  claim if result is some(file) { @has_all_announcements(file.announcements, name) }
  claim if result is some(file) and @is_numbered() { are_in_order(file.announcements) }
  claim if result is some(file) and @has_distinct_changes() { openings.has_distinct_changes(file) }
  claim if result is some(file) {
    every version in file.closures { @has_closure(version) }
  }

  claim if result is some(file) {
    every version in file.versions {
      every day: Day { @has_all_closures(file, version.value.route_on(day), day) }
    }
  }

  claim if result is some(file) { @has_closures_of_plans(file) }
  claim if result is some(file) and proposed is some(plan) {
    every route in plan.train_routes() {
      every day: Day { @has_all_closures(file, route, day) }
    }
  }

  // However many other closures there are, they take no room in it.
  claim if result is some(file) {
    every version in file.closures { is_in_way_of(file, proposed, version) }
  }

  train = try @train(name)
  (versions, announcements) = (@versions_of(name), @announcements_of(name))
  journeys = journeys_made(train.days, versions, announcements, proposed)
  closures = @closures_stopping(journeys, Span.of_runs(train.days))
  file = TrainFile(train, versions, closures, announcements, today)
  proof keeps_changes_distinct(self, name, file)
  proof has_closures_of_journeys(self, file, journeys, proposed)
  prove every version in file.closures { is_in_way_of(file, proposed, version) } by {
    is_in_way_when_met(file, journeys, proposed, version)
  }

  file
}

// The closure touches one of the train's runs, by a route that it has or had, or one of its plans.
spec fn is_in_way_of(file: TrainFile, proposed: Plan?, closure: Version<Closure>) -> Bool {
  (any version in file.versions {
    any day in file.train.days { is_in_way(closure, version.value.route_on(day), day) }
  })
    or (any it in file.announcements { is_in_way_of_plan(it.plan, it.days, closure) })
    or (proposed is some(plan) and is_in_way_of_plan(plan, file.train.days, closure))
}

spec fn is_in_way_of_plan(plan: Plan, days: [Day], closure: Version<Closure>) -> Bool {
  any route in plan.train_routes() {
    any day in days { is_in_way(closure, route, day) }
  }
}

fn State.versions_of(self, name: Str) -> List<Version<Train>> {
  claim @has_all_versions(result, name)

  @trains.all_with_key(it => it.name, name).values()
}

// These are the versions that are stored under this name, and no others.
pub spec fn State.has_all_versions(self, versions: [Version<Train>], name: Str) -> Bool {
  every version: Version<Train> {
    versions.has(version)
      == (version.name == name and any _, stored in @trains.contents() { stored == version })
  }
}

fn State.announcements_of(self, name: Str) -> List<Announcement> {
  claim @has_all_announcements(result, name)
  claim if @is_numbered() { are_in_order(result) }

  // A proof only knows the order of these rows if it sees their keys.
  @announcements.all().under(name).to_list().map(row => row.1)
}

// The announcements go from first to last.
pub spec fn are_in_order(found: [Announcement]) -> Bool {
  every i in 0..found.size {
    every j in 0..i { found[j].stamp.number < found[i].stamp.number }
  }
}

// These are the announcements that are stored for this train, and no others.
pub spec fn State.has_all_announcements(self, found: [Announcement], name: Str) -> Bool {
  every announced: Announcement {
    found.has(announced)
      == any key, stored in @announcements.contents() { key.0 == name and stored == announced }
  }
}

// If the train runs on this day, its file has every version of a closure that would stop it on this
// route.
pub spec fn State.has_all_closures(self, file: TrainFile, route: Route, day: Day) -> Bool {
  every _, version in @closures.contents() {
    if file.train.days.has(day) and is_in_way(version, route, day) {
      any found in file.closures { identical(found, version) }
    }
  }
}

pub spec fn State.has_closures_of_plans(self, file: TrainFile) -> Bool {
  every announced in file.announcements {
    every route in announced.plan.train_routes() {
      every day in announced.days { @has_all_closures(file, route, day) }
    }
  }
}

pub spec fn State.has_closure(self, version: Version<Closure>) -> Bool {
  any _, stored in @closures.contents() { identical(stored, version) }
}
