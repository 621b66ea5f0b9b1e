// Finds the closures that are in a train's way, without reading the years of others. This folder
// does that in four steps, of which the first three fill the train's file:
//
// 1. `journeys_made` lists each route that the train or its plans take, and on which days.
// 2. `closure_numbers` looks up the sections or the hours of those journeys in the two indexes of
//    closures, whose keys are in keys.stet. That finds all that could be in the way, and some more.
// 3. `closures_stopping` keeps those that a journey really meets, as journeys.stet decides.
// 4. To judge one run, nearby.stet looks at just the file's closures that are close to it in time.
part of state

// Most of a train's versions have the same journeys, and a set has those once.
fn journeys_made(
  running_days: Days,
  versions: [Version<Train>],
  announcements: [Announcement],
  proposed: Plan?,
) -> Set<Journeys> {
  claim are_made(result, running_days, versions, announcements, proposed)

  var made = Set<Journeys>()
  if proposed is some(plan) { made.extend(plan.journeys(running_days)) }
  for version in versions { made.extend(version.value.journeys(running_days)) }
  for announced in announcements { made.extend(announced.plan.journeys(announced.days)) }
  made
}

spec fn are_made(
  journeys: Set<Journeys>,
  running_days: [Day],
  versions: [Version<Train>],
  announcements: [Announcement],
  proposed: Plan?,
) -> Bool {
  every route: Frozen<Route>, day: Day {
    has_journey(journeys, route, day)
      == ((running_days.has(day) and any it in versions { it.value.route_on(day) == route })
        or (any it in announcements { it.days.has(day) and it.plan.train_routes().has(route) })
        or (running_days.has(day) and proposed is some(plan) and plan.train_routes().has(route)))
  }
}

spec fn has_journey(journeys: Set<Journeys>, route: Frozen<Route>, day: Day) -> Bool {
  any it in journeys { it.has(route, day) }
}

// Returns every version of a closure in `span` that any of these journeys would meet.
fn State.closures_stopping(self, journeys: Set<Journeys>, span: Span) -> List<Version<Closure>> {
  claim every version in result {
    @has_closure(version) and are_met(journeys, version.value.work)
  }

  claim every _, version in @closures.contents() {
    if span.overlaps_work(version.value.work) and are_met(journeys, version.value.work) {
      any found in result { identical(found, version) }
    }
  }

  var found = List<Version<Closure>>()
  numbers = @closure_numbers(journeys, span).keys()
  for at, number in numbers {
    invariant every done in numbers[..at] {
      if @closures.row(done) is some(version) and are_met(journeys, version.value.work) {
        any kept in found { identical(kept, version) }
      }
    }

    version = @closures.get(number) else panic("the index has just given this key")
    if journeys.any(it => it.meet(version.value.work)) { found.push(version) }
  }

  found
}

spec fn are_met(journeys: Set<Journeys>, work: Work) -> Bool {
  any it in journeys { it.are_stopped_by(work) }
}

// A closure that's in a train's way is under both the section and the hour in which they meet. So
// for each hour of the journeys, either index will do.
fn State.closure_numbers(self, journeys: Set<Journeys>, span: Span) -> Set<Int> {
  claim every number, version in @closures.contents() {
    if span.overlaps_work(version.value.work) and are_met(journeys, version.value.work) {
      result.has(number)
    }
  }

  slots = slots_used(journeys)
  var hours = Set<Hour>(), sections = Set<Section>()
  for hour in 0..24 {
    invariant every slot in slots {
      if slot.1 < hour { hours.has(slot.1) or sections.has(slot.0) }
    }

    passed = sections_in_hour(slots, hour)
    if @is_quicker_by_hour(hour, passed, span) { hours.add(hour) } else { sections.add_all(passed) }
  }

  @numbers_in_hours(keys.keys_to_search(hours, span))
    .union(@numbers_at_places(keys.keys_to_search(sections, span)))
}

// By place, a closure comes up once for each of these sections that it shuts. By hour, those of
// other lines come up too, and reading one of them takes about as long as eight of an index's keys.
fn State.is_quicker_by_hour(self, hour: Hour, sections: Set<Section>, span: Span) -> Bool {
  if sections.is_empty() { return false }

  places = keys.keys_to_search(sections, span)
  hours = keys.keys_to_search(Set.of([hour]), span)
  by_place = places.sum(key => @closures.count_by(it => it.place_and_time, key))
  by_hour = hours.sum(key => @closures.count_by(it => it.time_of_day, key))
  by_hour < by_place / 8
}

fn slots_used(journeys: Set<Journeys>) -> Set<Slot> {
  claim every work: Work {
    if are_met(journeys, work) { keys.shuts_any(work, result) }
  }

  var slots = Set<Slot>()
  for it in journeys {
    for leg in it.route.legs { keys.add_slots(edit slots, leg) }
  }

  slots
}

fn sections_in_hour(slots: Set<Slot>, hour: Hour) -> Set<Section> {
  claim every slot in slots {
    if slot.1 == hour { result.has(slot.0) }
  }

  Set.of(slots.filter_map(slot => if slot.1 == hour { slot.0 } else { none }))
}

fn State.numbers_at_places(self, wanted: [PlaceKey]) -> Set<Int> {
  claim every key in wanted {
    every number, version in @closures.contents() {
      if has_place_key(version.value.work, key) { result.has(number) }
    }
  }

  var numbers = Set<Int>()
  for key in wanted {
    numbers.extend(@closures.all_with_key(it => it.place_and_time, key).keys())
  }

  numbers
}

fn State.numbers_in_hours(self, wanted: [HourKey]) -> Set<Int> {
  claim every key in wanted {
    every number, version in @closures.contents() {
      if has_hour_key(version.value.work, key) { result.has(number) }
    }
  }

  var numbers = Set<Int>()
  for key in wanted {
    numbers.extend(@closures.all_with_key(it => it.time_of_day, key).keys())
  }

  numbers
}
