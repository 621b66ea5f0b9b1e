// Finds the change that left a run waiting for an announcement, by going back through its history.
part proofs/openings

import ./days { Day }
import ./history { AsOf, Stamp, Version }
import ./notice { Opening, Weeks }
import ./team { Team }
import ./train_file { TrainFile, is_in_any_way, is_same_at }

data Change { team: Team, stamp: Stamp }

// Returns the change since which the run has been open without a break, or none if it isn't open.
pub fn opening_of(file: TrainFile, day: Day) -> Opening? {
  claim if not file.is_waiting(day, history.now) { result is none }
  claim if result is some(opening) {
    any stamp: Stamp {
      is_made_by(file, stamp, opening.team)
        and stamp.day == opening.day
        and has_waited_since(file, day, stamp.number)
    }
  }

  claim if was_settled_when_announced(file, day) and file.is_waiting(day, history.now) {
    result is some(opening) and is_opening(file, day, opening)
  }

  changes = unanswered_changes(file, day)
  var first = changes.size
  while first > 0 and file.is_open(day, AsOf { number: changes[first - 1].stamp.number }) {
    invariant first == changes.size or has_waited_since(file, day, changes[first].stamp.number)

    first -= 1
    proof waits_until_next(file, day, changes, first)
  }

  proof was_not_waiting_before(file, day, changes, first)
  change = try changes.get(first)
  Opening { team: change.team, day: change.stamp.day }
}

// Whether a late announcement for the run would be this team's doing. It's the engineers' if they
// opened the run after its deadline. It's the planners' if they opened it themselves, were given it
// in time, or are replacing a plan that had settled it.
pub spec fn is_to_blame(file: TrainFile, day: Day, weeks: Weeks, team: Team) -> Bool {
  if not was_settled_when_announced(file, day) { return true }
  if not file.is_waiting(day, history.now) { return team is :planners }
  any opening: Opening {
    is_opening(file, day, opening)
      and (team is :engineers) == (opening.team is :engineers and day - opening.day < 7 * weeks)
  }
}

// The team made a change on that day, just before which the run wasn't waiting, and since which it
// has been without a break.
spec fn is_opening(file: TrainFile, day: Day, opening: Opening) -> Bool {
  any stamp: Stamp {
    is_made_by(file, stamp, opening.team)
      and stamp.day == opening.day
      and has_waited_since(file, day, stamp.number)
      and (stamp.number == Int.min_value() or not is_waiting_at(file, day, stamp.number - 1))
  }
}

// The run's last announcement, if it has had one, left it with nothing to wait for at the time.
pub spec fn was_settled_when_announced(file: TrainFile, day: Day) -> Bool {
  if file.last_announcement(day) is some(last) { not is_waiting_at(file, day, last.stamp.number) }
}

spec fn is_waiting_at(file: TrainFile, day: Day, number: Int) -> Bool {
  require Int.min_value() <= number <= Int.max_value()

  file.is_waiting(day, AsOf { number })
}

spec fn has_waited_since(file: TrainFile, day: Day, number: Int) -> Bool {
  is_unanswered(file, day, number) and every later: Int {
    if number <= later { is_waiting_at(file, day, later) }
  }
}

spec fn is_unanswered(file: TrainFile, day: Day, number: Int) -> Bool {
  if file.last_announcement(day) is some(last) { last.stamp.number < number }
}

spec fn is_made_by(file: TrainFile, stamp: Stamp, team: Team) -> Bool {
  match team {
    :planners => any version in file.versions { version.entered == stamp or version.ended == stamp }
    :engineers => any closure in file.closures {
      closure.entered == stamp or closure.ended == stamp
    }
  }
}

// The changes that could have opened or closed a run since its last announcement, in order.
fn unanswered_changes(file: TrainFile, day: Day) -> List<Change> {
  claim are_all_unanswered(file, day, result)

  var changes = List<Change>()
  for at, version in file.versions {
    invariant every change in changes { is_made_by(file, change.stamp, change.team) }
    invariant every done in file.versions[..at] { has_changes_of(changes, done) }

    add_changes(edit changes, version, :planners)
  }

  plan = file.revision(day)?.plan
  for version in file.closures {
    invariant every change in changes { is_made_by(file, change.stamp, change.team) }

    work = version.value.work
    if file.versions.any(train => work.blocks(train.value.route, day))
        or (plan is some(:divert(route)) and work.blocks(route, day)) {
      add_changes(edit changes, version, :engineers)
    }
  }

  prove every number: Int {
    if could_matter(file, day, number) { has_number(changes, number) }
  }

  if file.last_announcement(day) is some(last) {
    changes.retain(it => it.stamp.number > last.stamp.number)
  }

  changes.sort_by(it => it.stamp.number)
  changes.dedup()
  changes
}

fn add_changes<T>(edit changes: List<Change>, version: Version<T>, team: Team) {
  changes.push(Change { team, stamp: version.entered })
  if version.ended is some(stamp) { changes.push(Change { team, stamp }) }
}
