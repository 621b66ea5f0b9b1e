// Finds all that's stored about one train. The claims here are about the whole of each table, so
// they carry what's proved of a TrainFile over to everything that the railway has entered.
part of state

// The file also has the closures in the way of `proposed`, a plan that's being considered.
pub fn State.train_file(self, name: Str, today: Day, proposed: Plan? = none) -> TrainFile? {
  claim every train: Train { (result?.train == train) == @has_train(name, train) }
  claim if result is some(file) { file.today == today }
  claim if result is some(file) { @has_all_versions(file.versions, name) }
  claim if result is some(file) { @has_all_announcements(file.announcements, name) }
  claim if result is some(file) and @is_numbered() { are_in_order(file.announcements) }
  claim if result is some(file) and @has_distinct_changes() { openings.has_distinct_changes(file) }
  claim if result is some(file) {
    every version in file.closures { @has_closure(version) }
  }

  claim if result is some(file) {
    every version in file.versions {
      every day: Day { @has_all_closures(file, version.value.route_on(day), day) }
    }
  }

  claim if result is some(file) { @has_closures_of_plans(file) }
  claim if result is some(file) and proposed is some(plan) {
    every route in plan.train_routes() {
      every day: Day { @has_all_closures(file, route, day) }
    }
  }

  // However many other closures there are, they take no room in it.
  claim if result is some(file) {
    every version in file.closures { is_in_way_of(file, proposed, version) }
  }

  train = try @train(name)
  (versions, announcements) = (@versions_of(name), @announcements_of(name))
  journeys = journeys_made(train.days, versions, announcements, proposed)
  closures = @closures_met(journeys, Span.of_runs(train.days))
  file = TrainFile(train, versions, closures, announcements, today)
  proof has_closures_of_journeys(self, file, journeys, proposed)
  prove every version in file.closures { is_in_way_of(file, proposed, version) } by {
    is_in_way_when_met(file, journeys, proposed, version)
  }

  file
}

// The closure touches one of the train's runs, by a route that it has or had, or one of its plans.
spec fn is_in_way_of(file: TrainFile, proposed: Plan?, closure: Version<Closure>) -> Bool {
  (any version in file.versions {
    any day in file.train.days { is_in_way(closure, version.value.route_on(day), day) }
  })
    or (any it in file.announcements { is_in_way_of_plan(it.plan, it.days, closure) })
    or (proposed is some(plan) and is_in_way_of_plan(plan, file.train.days, closure))
}

spec fn is_in_way_of_plan(plan: Plan, days: [Day], closure: Version<Closure>) -> Bool {
  any route in plan.train_routes() {
    any day in days { is_in_way(closure, route, day) }
  }
}

fn State.versions_of(self, name: Str) -> List<Version<Train>> {
  claim @has_all_versions(result, name)

  @trains.all_with_key(it => it.name, name).values()
}

// These are the versions that are stored under this name, and no others.
pub spec fn State.has_all_versions(self, versions: [Version<Train>], name: Str) -> Bool {
  every version: Version<Train> {
    versions.has(version)
      == (version.name == name and any _, stored in @trains.contents() { stored == version })
  }
}

fn State.announcements_of(self, name: Str) -> List<Announcement> {
  claim @has_all_announcements(result, name)
  claim if @is_numbered() { are_in_order(result) }

  // A proof only knows the order of these rows if it sees their keys.
  @announcements.all().under(name).to_list().map(row => row.1)
}

// The announcements go from first to last.
pub spec fn are_in_order(found: [Announcement]) -> Bool {
  every i in 0..found.size {
    every j in 0..i { found[j].stamp.number < found[i].stamp.number }
  }
}

// These are the announcements that are stored for this train, and no others.
pub spec fn State.has_all_announcements(self, found: [Announcement], name: Str) -> Bool {
  every announced: Announcement {
    found.has(announced)
      == any key, stored in @announcements.contents() { key.0 == name and stored == announced }
  }
}

// Most of a train's versions have the same journeys, and a set has those once.
fn journeys_made(
  running_days: Days,
  versions: [Version<Train>],
  announcements: [Announcement],
  proposed: Plan?,
) -> Set<Journeys> {
  claim are_made(result, running_days, versions, announcements, proposed)

  var made = Set<Journeys>()
  if proposed is some(plan) { made.extend(plan.journeys(running_days)) }
  for version in versions { made.extend(version.value.journeys(running_days)) }
  for announced in announcements { made.extend(announced.plan.journeys(announced.days)) }
  made
}

spec fn are_made(
  journeys: Set<Journeys>,
  running_days: [Day],
  versions: [Version<Train>],
  announcements: [Announcement],
  proposed: Plan?,
) -> Bool {
  every route: Frozen<Route>, day: Day {
    has_journey(journeys, route, day)
      == ((running_days.has(day) and any it in versions { it.value.route_on(day) == route })
        or (any it in announcements { it.days.has(day) and it.plan.train_routes().has(route) })
        or (running_days.has(day) and proposed is some(plan) and plan.train_routes().has(route)))
  }
}

spec fn has_journey(journeys: Set<Journeys>, route: Frozen<Route>, day: Day) -> Bool {
  any it in journeys { it.has(route, day) }
}

// If the train runs on this day, its file has every version of a closure that would stop it on this
// route.
pub spec fn State.has_all_closures(self, file: TrainFile, route: Route, day: Day) -> Bool {
  every _, version in @closures.contents() {
    if file.train.days.has(day) and is_in_way(version, route, day) {
      any found in file.closures { identical(found, version) }
    }
  }
}

pub spec fn State.has_closures_of_plans(self, file: TrainFile) -> Bool {
  every announced in file.announcements {
    every route in announced.plan.train_routes() {
      every day in announced.days { @has_all_closures(file, route, day) }
    }
  }
}

pub spec fn State.has_closure(self, version: Version<Closure>) -> Bool {
  any _, stored in @closures.contents() { identical(stored, version) }
}

// Returns every version of a closure in `span` that any of these journeys would meet.
fn State.closures_met(self, journeys: Set<Journeys>, span: Span) -> List<Version<Closure>> {
  claim every version in result {
    @has_closure(version) and are_met(journeys, version.value.work)
  }

  claim every _, version in @closures.contents() {
    if span.overlaps(version.value.work) and are_met(journeys, version.value.work) {
      any found in result { identical(found, version) }
    }
  }

  var found = List<Version<Closure>>()
  numbers = @closure_numbers(journeys, span).keys()
  for at, number in numbers {
    invariant every done in numbers[..at] {
      if @closures.row(done) is some(version) and are_met(journeys, version.value.work) {
        any kept in found { identical(kept, version) }
      }
    }

    version = @closures.get(number) else panic("the index has just given this key")
    if journeys.any(it => it.meet(version.value.work)) { found.push(version) }
  }

  found
}

spec fn are_met(journeys: Set<Journeys>, work: Work) -> Bool {
  any it in journeys { it.are_stopped_by(work) }
}

// A closure that's in a train's way is under both the section and the hour in which they meet. So
// for each hour of the journeys, either index will do.
fn State.closure_numbers(self, journeys: Set<Journeys>, span: Span) -> Set<Int> {
  claim every number, version in @closures.contents() {
    if span.overlaps(version.value.work) and are_met(journeys, version.value.work) {
      result.has(number)
    }
  }

  slots = slots_used(journeys)
  var hours = Set<Hour>(), sections = Set<Section>()
  for hour in 0..24 {
    invariant every slot in slots {
      if slot.1 < hour { hours.has(slot.1) or sections.has(slot.0) }
    }

    passed = sections_in_hour(slots, hour)
    if @is_quicker_by_hour(hour, passed, span) { hours.add(hour) } else { sections.add_all(passed) }
  }

  @numbers_in_hours(periods.keys_to_search(hours, span))
    .union(@numbers_at_places(periods.keys_to_search(sections, span)))
}

// By place, a closure comes up once for each of these sections that it shuts. By hour, those of
// other lines come up too, and reading one of them takes about as long as eight of an index's keys.
fn State.is_quicker_by_hour(self, hour: Hour, sections: Set<Section>, span: Span) -> Bool {
  if sections.is_empty() { return false }

  places = periods.keys_to_search(sections, span)
  hours = periods.keys_to_search(Set.of([hour]), span)
  by_place = places.sum(key => @closures.count_by(it => it.place_and_time, key))
  by_hour = hours.sum(key => @closures.count_by(it => it.time_of_day, key))
  by_hour < by_place / 8
}

fn slots_used(journeys: Set<Journeys>) -> Set<Slot> {
  claim every work: Work {
    if are_met(journeys, work) { periods.shuts_any(work, result) }
  }

  var slots = Set<Slot>()
  for it in journeys {
    for leg in it.route.legs { periods.add_slots(edit slots, leg) }
  }

  slots
}

fn sections_in_hour(slots: Set<Slot>, hour: Hour) -> Set<Section> {
  claim every slot in slots {
    if slot.1 == hour { result.has(slot.0) }
  }

  Set.of(slots.filter_map(slot => if slot.1 == hour { slot.0 } else { none }))
}

fn State.numbers_at_places(self, keys: [PlaceKey]) -> Set<Int> {
  claim every key in keys {
    every number, version in @closures.contents() {
      if has_place_key(version.value.work, key) { result.has(number) }
    }
  }

  var numbers = Set<Int>()
  for key in keys {
    numbers.extend(@closures.all_with_key(it => it.place_and_time, key).keys())
  }

  numbers
}

fn State.numbers_in_hours(self, keys: [HourKey]) -> Set<Int> {
  claim every key in keys {
    every number, version in @closures.contents() {
      if has_hour_key(version.value.work, key) { result.has(number) }
    }
  }

  var numbers = Set<Int>()
  for key in keys {
    numbers.extend(@closures.all_with_key(it => it.time_of_day, key).keys())
  }

  numbers
}
