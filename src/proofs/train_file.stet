// Lemmas for src/proofs/openings.stet and src/proofs/confirmations.stet.
part of train_file

pub spec fn is_in_any_way(file: TrainFile, day: Day, closure: Version<Closure>) -> Bool {
  (any version in file.versions { is_in_way(closure, version.value.route_on(day), day) })
    or any route in file.diversions(day) { is_in_way(closure, route, day) }
}

pub spec fn is_same_at<T>(version: Version<T>, one: Int, other: Int) -> Bool {
  (version.entered.number <= one) == (version.entered.number <= other)
    and if version.ended is some(end) { (end.number <= one) == (end.number <= other) }
}

// Whether a run is waiting depends only on its train, and on the closures in its way.
pub proof fn depends_only_on_its_own(file: TrainFile, day: Day, one: AsOf, other: AsOf) {
  require one.since == other.since and one.day == other.day
  require every version in file.versions { is_same_at(version, one.number, other.number) }
  require every closure in file.closures {
    if is_in_any_way(file, day, closure) { is_same_at(closure, one.number, other.number) }
  }

  claim file.is_waiting(day, one) == file.is_waiting(day, other)

  if file.revision(day) is some(announced) {
    last_day = file.last_counted_day(announced, day)
    then = AsOf { number: announced.stamp.number }
    (first, second) = (
      AsOf { ..one, since: then.number, day: last_day },
      AsOf { ..other, since: then.number, day: last_day },
    )
    prove file.booked(first) == file.booked(second)
    if file.booked(then) is some(train) {
      prove every closure in file.closures {
        if is_in_way(closure, train.route_on(day), day) {
          closure.stood(first) == closure.stood(second)
        }
      }

      prove every closure in file.closures {
        if is_in_way(closure, train.route_on(day), day) {
          file.had_same_work(closure, first) == file.had_same_work(closure, second)
        }
      }
    }
  }
}

// Two files may differ in the closures that aren't in a run's way.
pub proof fn waits_in_either_file(one: TrainFile, other: TrainFile, day: Day) {
  require one.versions == other.versions and one.today == other.today
  require one.last_announcement(day) == other.last_announcement(day)
  require shares_closures(one, other, day) and shares_closures(other, one, day)
  claim if one.is_waiting(day, history.now) { other.is_waiting(day, history.now) }

  if one.revision(day) is some(announced) {
    then = AsOf { number: announced.stamp.number }
    later = AsOf {
      number: history.now.number,
      since: then.number,
      day: one.last_counted_day(announced, day),
    }

    if one.booked(then) is some(train) {
      route = train.route_on(day)
      prove every closure: Version<Closure> {
        if is_in_way(closure, route, day) {
          is_in_any_way(one, day, closure) and is_in_any_way(other, day, closure)
        }
      }

      prove if one.had_other_work(route, day, then, later) {
        other.had_other_work(route, day, then, later)
      }

      prove if one.had_other_work(route, day, later, then) {
        other.had_other_work(route, day, later, then)
      }
    }
  }
}

// `other` has each closure of `one`'s that's in this run's way.
pub spec fn shares_closures(one: TrainFile, other: TrainFile, day: Day) -> Bool {
  every closure in one.closures {
    if is_in_any_way(one, day, closure) {
      any found in other.closures { identical(found, closure) }
    }
  }
}
