// Why `opening_of` only has to look at a run just after each of a few changes.
part of openings

// The change with this number was to the train, or to a closure in the way of one of the run's
// routes.
spec fn could_matter(file: TrainFile, day: Day, number: Int) -> Bool {
  (any version in file.versions { has_change(version, number) }) or any closure in file.closures {
    has_change(closure, number) and is_in_any_way(file, day, closure)
  }
}

spec fn has_change<T>(version: Version<T>, number: Int) -> Bool {
  version.entered.number == number or version.ended?.number == number
}

proof fn nothing_else_matters(file: TrainFile, day: Day, one: Int, other: Int) {
  require Int.min_value() <= one <= other <= Int.max_value()
  require every number: Int {
    if one < number <= other { not could_matter(file, day, number) }
  }

  claim is_waiting_at(file, day, one) == is_waiting_at(file, day, other)

  prove every version in file.versions {
    could_matter(file, day, version.entered.number)
      and (if version.ended is some(end) { could_matter(file, day, end.number) })
      and is_same_at(version, one, other)
  }

  prove every closure in file.closures {
    if is_in_any_way(file, day, closure) {
      could_matter(file, day, closure.entered.number)
        and (if closure.ended is some(end) { could_matter(file, day, end.number) })
        and is_same_at(closure, one, other)
    }
  }

  train_file.depends_only_on_its_own(file, day, AsOf { number: one }, AsOf { number: other })
}

spec fn are_all_unanswered(file: TrainFile, day: Day, changes: [Change]) -> Bool {
  (every change in changes {
    is_made_by(file, change.stamp, change.team) and is_unanswered(file, day, change.stamp.number)
  })
    and (every i in 0..changes.size {
      every j in 0..i { changes[j].stamp.number <= changes[i].stamp.number }
    })
    and every number: Int {
      if could_matter(file, day, number) and is_unanswered(file, day, number) {
        has_number(changes, number)
      }
    }
}

// Up to `changes[next]`, the run stays as the change before that left it, or else as it was
// announced.
proof fn stays_until_next(file: TrainFile, day: Day, changes: [Change], next: Int, number: Int) {
  require are_all_unanswered(file, day, changes) and 0 <= next <= changes.size
  require Int.min_value() <= number <= Int.max_value()
  require next == changes.size or number < changes[next].stamp.number
  require if next > 0 { changes[next - 1].stamp.number <= number }
  require if file.last_announcement(day) is some(last) { last.stamp.number <= number }
  claim if next > 0 {
    is_waiting_at(file, day, number) == is_waiting_at(file, day, changes[next - 1].stamp.number)
  } else if was_settled_when_announced(file, day) {
    not is_waiting_at(file, day, number)
  }

  if next > 0 {
    nothing_else_matters(file, day, changes[next - 1].stamp.number, number)
  } else if file.last_announcement(day) is some(last) {
    // Nothing that could matter has happened since it was announced.
    nothing_else_matters(file, day, last.stamp.number, number)
  } else {
    prove every version in file.versions { could_matter(file, day, version.entered.number) }
  }
}

proof fn waits_until_next(file: TrainFile, day: Day, changes: [Change], at: Int) {
  require are_all_unanswered(file, day, changes) and 0 <= at < changes.size
  require is_waiting_at(file, day, changes[at].stamp.number)
  claim every later: Int {
    if changes[at].stamp.number <= later
        and (at + 1 == changes.size or later < changes[at + 1].stamp.number) {
      is_waiting_at(file, day, later)
    }
  } by {
    stays_until_next(file, day, changes, at + 1, later)
  }
}

proof fn was_not_waiting_before(file: TrainFile, day: Day, changes: [Change], first: Int) {
  require are_all_unanswered(file, day, changes) and 0 <= first <= changes.size
  require if first < changes.size { is_waiting_at(file, day, changes[first].stamp.number) }
  require if first > 0 {
    not is_waiting_at(file, day, changes[first - 1].stamp.number)
  }

  spec before = just_before(changes, first)
  claim if before >= Int.min_value() and was_settled_when_announced(file, day) {
    not is_waiting_at(file, day, before)
  }

  if before >= Int.min_value() { stays_until_next(file, day, changes, first, before) }
}

// Engineers made this change, and it ended a wait that was overdue through planners.
spec fn lets_off(file: TrainFile, day: Day, weeks: Weeks, change: Change) -> Bool {
  change.team is :engineers and ends_overdue_wait(file, day, weeks, change.stamp)
}

// A wait has only one opening, so if that excuses planners, no other can put the blame on them.
proof fn is_not_let_off(
  file: TrainFile,
  day: Day,
  weeks: Weeks,
  changes: [Change],
  first: Int,
  end: Int,
) {
  require are_all_unanswered(file, day, changes) and 0 <= first <= end < changes.size
  require if first < end {
    has_waited(file, day, changes[first].stamp.number, just_before(changes, end))
      and changes[first].opening().excuses_planners(day, weeks)
  }

  require if first > 0 {
    not is_waiting_at(file, day, changes[first - 1].stamp.number)
  }

  claim if has_sound_history(file, day) and lets_off(file, day, weeks, changes[end]) {
    end > 0 and changes[end - 1] == changes[end]
  }

  if has_sound_history(file, day) and lets_off(file, day, weeks, changes[end]) {
    if first < end {
      was_not_waiting_before(file, day, changes, first)
    } else if end == 0 or changes[end - 1].stamp.number < changes[end].stamp.number {
      stays_until_next(file, day, changes, end, just_before(changes, end))
    }
  }
}

// A change that ends a wait is one that could matter, so it's in the list.
proof fn is_left_overdue_by_a_change(file: TrainFile, day: Day, weeks: Weeks, changes: [Change]) {
  require are_all_unanswered(file, day, changes)
  claim if has_distinct_changes(file) and was_left_overdue(file, day, weeks) {
    any change in changes { lets_off(file, day, weeks, change) }
  }

  prove every end: Stamp {
    if ends_overdue_wait(file, day, weeks, end) { has_number(changes, end.number) }
  } by {
    if ends_overdue_wait(file, day, weeks, end) and not could_matter(file, day, end.number) {
      nothing_else_matters(file, day, end.number - 1, end.number)
    }
  }
}

// The last point in the history that comes before `changes[at]`, which is now if there's none.
spec fn just_before(changes: [Change], at: Int) -> Int {
  require 0 <= at

  if at < changes.size { changes[at].stamp.number - 1 } else { Int.max_value() }
}

spec fn has_number(changes: [Change], number: Int) -> Bool {
  any change in changes { change.stamp.number == number }
}

spec fn has_changes_of<T>(changes: [Change], version: Version<T>) -> Bool {
  has_number(changes, version.entered.number)
    and if version.ended is some(end) { has_number(changes, end.number) }
}
