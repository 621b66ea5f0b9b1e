// Says for the proofs when a run is waiting for an announcement, and so when one is reopened.
part of train_file

pub spec fn TrainFile.is_waiting(self, day: Day, as_of: AsOf) -> Bool {
  if @revision(day) is some(announced) {
    (any route in announced.plan.train_routes() { @meets_closure(route, day, as_of) })
      or @has_changed_since(announced, day, as_of)
  } else {
    @booked(as_of) is some(train)
      and train.days.has(day)
      and @meets_closure(train.route_on(day), day, as_of)
  }
}

spec fn TrainFile.booked(self, as_of: AsOf) -> Train? {
  @versions.last_where(it => it.stood(as_of))?.value
}

pub spec fn is_in_way(closure: Version<Closure>, route: Route, day: Day) -> Bool {
  any leg in route.legs { closure.value.work.stops(leg, day) }
}

spec fn TrainFile.meets_closure(self, route: Route, day: Day, as_of: AsOf) -> Bool {
  any closure in @closures { closure.stood(as_of) and is_in_way(closure, route, day) }
}

spec fn TrainFile.has_changed_since(self, announced: Announcement, day: Day, as_of: AsOf) -> Bool {
  then = AsOf { number: announced.stamp.number }
  later = AsOf { number: as_of.number, since: then.number, day: @last_counted_day(announced, day) }
  @booked(then) is some(train)
    and (@booked(later)?.route_on(day) != train.route_on(day)
      or @had_other_work(train.route_on(day), day, then, later)
      or @had_other_work(train.route_on(day), day, later, then))
}

// Once the booked journey and its diversion have ended, changes that are dated later don't count.
spec fn TrainFile.last_counted_day(self, announced: Announcement, day: Day) -> Day {
  booked = @booked(AsOf { number: announced.stamp.number })?.route_on(day).last_leg().arrive else 0
  diverted = match announced.plan {
    :divert(route) => route.last_leg().arrive
    :run_in_parts(all_parts) => all_parts[all_parts.size - 1].route.last_leg().arrive
    :cancel | :restore => 0
  }

  ends_on = day + max(booked, diverted) / 1_440
  if ends_on < @today { ends_on } else { history.now.day }
}

spec fn TrainFile.had_other_work(self, route: Route, day: Day, one: AsOf, other: AsOf) -> Bool {
  any closure in @closures {
    closure.stood(one) and is_in_way(closure, route, day) and not @had_same_work(closure, other)
  }
}

spec fn TrainFile.had_same_work(self, closure: Version<Closure>, as_of: AsOf) -> Bool {
  any twin in @closures { twin.stood(as_of) and is_same_work(twin, closure) }
}

spec fn is_same_work(a: Version<Closure>, b: Version<Closure>) -> Bool {
  a.name == b.name and a.value.work == b.value.work
}

// Passengers are never left with an announcement that was made for other work. Until a run's date
// has passed, it's only settled if each closure that's in its way now was there, unchanged, when it
// was announced, if none that was in its way then has changed or gone, and if its route is the
// same. That's so whatever dates the changes have. Afterwards, it's so if none is dated later.
pub proof fn a_change_reopens_the_run(file: TrainFile, day: Day, announced: Announcement) {
  require file.revision(day) == announced
  require file.today <= day
    or ((every version in file.versions { is_dated_by(version, announced, day) })
      and every closure in file.closures { is_dated_by(closure, announced, day) })
  require any version in file.versions { was_there(version, announced) }
  require not file.is_waiting(day, history.now)

  claim any version in file.versions {
    was_there(version, announced) and version.value.route_on(day) == file.train.route_on(day)
  }

  claim every closure in file.closures {
    if is_in_way(closure, file.train.route_on(day), day) and closure.ended is none {
      any earlier in file.closures {
        was_there(earlier, announced) and is_same_work(earlier, closure)
      }
    }
  }

  claim every closure in file.closures {
    if is_in_way(closure, file.train.route_on(day), day) and was_there(closure, announced) {
      any later in file.closures { later.ended is none and is_same_work(later, closure) }
    }
  }
}

// A run that was announced clear of the closures stays settled until its train or a closure in the
// way of one of its routes is changed.
pub proof fn only_a_change_reopens_the_run(file: TrainFile, day: Day, announced: Announcement) {
  require file.revision(day) == announced
  require every route in announced.plan.train_routes() { file.avoids_closures(route, day) }
  require every version in file.versions { is_numbered_by(version, announced.stamp.number) }
  require every closure in file.closures {
    if any version in file.versions { is_in_way(closure, version.value.route_on(day), day) } {
      is_numbered_by(closure, announced.stamp.number)
    }
  }

  claim not file.is_waiting(day, history.now)
}

// If the latest change is today's edit of the train, from `was`, and it leaves this run's own route
// as it was, then it neither opens nor settles the run, whatever it does to the other routes.
pub proof fn only_its_own_route_matters(
  file: TrainFile,
  day: Day,
  was: Version<Train>,
  edited: Stamp,
) {
  require 0 < edited.number and edited.day == file.today
  require file.versions.has(was) and was.entered.number < edited.number and was.ended == edited
  require every version in file.versions {
    if version.ended is none {
      version.entered == edited
    } else {
      version == was or is_numbered_by(version, edited.number - 1)
    }
  }

  require every closure in file.closures { is_numbered_by(closure, edited.number - 1) }
  require if file.revision(day) is some(announced) { announced.stamp.number < edited.number }
  require was.value.route_on(day) == file.train.route_on(day)
  require was.value.days.has(day) == file.train.days.has(day)

  claim file.is_waiting(day, history.now)
    == file.is_waiting(day, AsOf { number: edited.number - 1 })
}

// The run is announced as diverted or canceled, and when that was done, this closure was in the way
// of the route that was booked for it then.
pub spec fn TrainFile.was_in_way_when_announced(self, name: Name, day: Day) -> Bool {
  @revision(day) is some(announced)
    and @versions.last_where(it => was_there(it, announced)) is some(train)
    and any closure in @closures {
      closure.name == name
        and was_there(closure, announced)
        and is_in_way(closure, train.value.route_on(day), day)
    }
}

spec fn was_there<T>(version: Version<T>, announced: Announcement) -> Bool {
  version.entered.number <= announced.stamp.number
    and if version.ended is some(end) { announced.stamp.number < end.number }
}

// Whatever has happened to the version since the announcement was no later than `day`.
spec fn is_dated_by<T>(version: Version<T>, announced: Announcement, day: Day) -> Bool {
  (version.entered.number <= announced.stamp.number or version.entered.day <= day)
    and if version.ended is some(end) { end.number <= announced.stamp.number or end.day <= day }
}

pub spec fn is_numbered_by<T>(version: Version<T>, number: Int) -> Bool {
  version.entered.number <= number and if version.ended is some(end) { end.number <= number }
}
