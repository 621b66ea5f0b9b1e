// Finds the change that left a run waiting for an announcement, and so who is to blame if that's
// late, by going back through its history.
part proofs/openings

import ./days { Day }
import ./history { AsOf, Stamp, Version }
import ./notice { Opening, Promise, Weeks }
import ./span { Span }
import ./team { Team }
import ./train_file { TrainFile, is_in_any_way, is_same_at }

data Change { team: Team, stamp: Stamp }

fn Change.opening(self) -> Opening { Opening { team: @team, day: @stamp.day } }

fn Change.left_open(self, file: TrainFile, day: Day) -> Bool {
  file.is_open(day, AsOf { number: @stamp.number })
}

// Returns who is to blame if the run is announced today, or none if that's in time.
pub fn blame(file: TrainFile, day: Day, promise: Promise) -> Team? {
  claim (result is not none) == (day - promise.today < 7 * promise.weeks)
  claim if result is some(team) and has_sound_history(file, day) {
    is_to_blame(file, day, promise.weeks, team)
  }

  team = try promise.blame(day, opening_of(file, day))
  if team is :engineers and were_planners_late_first(file, day, promise.weeks) { return :planners }

  team
}

// Returns the change since which the run has been open without a break, or none if it isn't open.
pub fn opening_of(file: TrainFile, day: Day) -> Opening? {
  claim if not file.is_waiting(day, history.now) { result is none }
  claim if result is some(opening) {
    any stamp: Stamp {
      is_made_by(file, stamp, opening.team)
        and stamp.day == opening.day
        and has_waited(file, day, stamp.number, history.now.number)
    }
  }

  claim if was_settled_when_announced(file, day) and file.is_waiting(day, history.now) {
    result is some(opening) and is_opening(file, day, opening, history.now.number)
  }

  changes = unanswered_changes(file, day)
  first = start_of_wait(file, day, changes, changes.size)
  proof was_not_waiting_before(file, day, changes, first)
  (try changes.get(first)).opening()
}

// Whether the run was already overdue through planners when engineers took its closures away.
// Putting one back opens it again, but is no more of an excuse than editing it would have been.
fn were_planners_late_first(file: TrainFile, day: Day, weeks: Weeks) -> Bool {
  claim if result and was_settled_when_announced(file, day) { was_left_overdue(file, day, weeks) }
  claim if not result and has_sound_history(file, day) { not was_left_overdue(file, day, weeks) }

  changes = unanswered_changes(file, day)
  for end, change in changes {
    invariant if has_sound_history(file, day) {
      every done in changes[..end] { not lets_off(file, day, weeks, done) }
    }

    if change.opening().excuses_planners(day, weeks) and not change.left_open(file, day) {
      first = start_of_wait(file, day, changes, end)
      if first < end and not changes[first].opening().excuses_planners(day, weeks) {
        proof was_not_waiting_before(file, day, changes, first)
        return true
      }

      proof is_not_let_off(file, day, weeks, changes, first, end)
    }
  }

  proof is_left_overdue_by_a_change(file, day, weeks, changes)
  false
}

// Returns the position of the change that began the wait which `changes[end]` ended, or which is
// still going on if `end` is past the last. If there was no such wait, it returns `end`.
fn start_of_wait(file: TrainFile, day: Day, changes: [Change], end: Int) -> Int {
  proved require are_all_unanswered(file, day, changes) and 0 <= end <= changes.size
  proved require if end < changes.size { not is_waiting_at(file, day, changes[end].stamp.number) }
  claim 0 <= result <= end
  claim if result < end {
    has_waited(file, day, changes[result].stamp.number, just_before(changes, end))
  }

  claim if result > 0 {
    not is_waiting_at(file, day, changes[result - 1].stamp.number)
  }

  var first = end
  while first > 0 and changes[first - 1].left_open(file, day) {
    // The run has waited without a break since the earliest change that's been tried.
    invariant first == end
      or has_waited(file, day, changes[first].stamp.number, just_before(changes, end))

    first -= 1
    proof waits_until_next(file, day, changes, first)
  }

  first
}

// Whether a late announcement for the run would be this team's doing. It's the engineers' if they
// opened the run after its deadline, unless planners had already left it overdue. Otherwise it's
// the planners', who opened it themselves, were given it in time, or are replacing a plan that had
// settled it.
pub spec fn is_to_blame(file: TrainFile, day: Day, weeks: Weeks, team: Team) -> Bool {
  (team is :engineers)
    == (was_opened_late(file, day, weeks) and not was_left_overdue(file, day, weeks))
}

pub proof fn just_one_team_is_to_blame(file: TrainFile, day: Day, weeks: Weeks) {
  claim is_to_blame(file, day, weeks, :engineers) != is_to_blame(file, day, weeks, :planners)
}

// The run is waiting, and has been since engineers made a change after its deadline.
spec fn was_opened_late(file: TrainFile, day: Day, weeks: Weeks) -> Bool {
  any opening: Opening {
    is_opening(file, day, opening, history.now.number)
      and opening.team is :engineers
      and day - opening.day < 7 * weeks
  }
}

// Planners had opened the run, or been given it in time, and it was still waiting for them when
// engineers made a change after its deadline that ended the wait.
spec fn was_left_overdue(file: TrainFile, day: Day, weeks: Weeks) -> Bool {
  any end: Stamp {
    is_made_by(file, end, :engineers) and ends_overdue_wait(file, day, weeks, end)
  }
}

spec fn ends_overdue_wait(file: TrainFile, day: Day, weeks: Weeks, end: Stamp) -> Bool {
  day - end.day < 7 * weeks and not is_waiting_at(file, day, end.number) and any opening: Opening {
    is_opening(file, day, opening, end.number - 1)
      and (opening.team is :planners or day - opening.day >= 7 * weeks)
  }
}

// The team made a change on that day, just before which the run wasn't waiting, and from which it
// was without a break, up to and including change `last`.
spec fn is_opening(file: TrainFile, day: Day, opening: Opening, last: Int) -> Bool {
  any stamp: Stamp {
    is_made_by(file, stamp, opening.team)
      and stamp.day == opening.day
      and has_waited(file, day, stamp.number, last)
      and (stamp.number == Int.min_value() or not is_waiting_at(file, day, stamp.number - 1))
  }
}

// What the proof of blame takes for granted about a run.
pub spec fn has_sound_history(file: TrainFile, day: Day) -> Bool {
  was_settled_when_announced(file, day) and has_distinct_changes(file)
}

// No two changes share a number.
pub spec fn has_distinct_changes(file: TrainFile) -> Bool {
  every one: Stamp, other: Stamp, team: Team, other_team: Team {
    if is_made_by(file, one, team)
        and is_made_by(file, other, other_team)
        and one.number == other.number {
      one == other and team == other_team
    }
  }
}

// The run's last announcement, if it has had one, left it with nothing to wait for at the time.
spec fn was_settled_when_announced(file: TrainFile, day: Day) -> Bool {
  if file.last_announcement(day) is some(last) { not is_waiting_at(file, day, last.stamp.number) }
}

spec fn is_waiting_at(file: TrainFile, day: Day, number: Int) -> Bool {
  require Int.min_value() <= number <= Int.max_value()

  file.is_waiting(day, AsOf { number })
}

spec fn has_waited(file: TrainFile, day: Day, first: Int, last: Int) -> Bool {
  first <= last and is_unanswered(file, day, first) and every later: Int {
    if first <= later <= last { is_waiting_at(file, day, later) }
  }
}

spec fn is_unanswered(file: TrainFile, day: Day, number: Int) -> Bool {
  if file.last_announcement(day) is some(last) { last.stamp.number < number }
}

spec fn is_made_by(file: TrainFile, stamp: Stamp, team: Team) -> Bool {
  match team {
    :planners => any version in file.versions { version.entered == stamp or version.ended == stamp }
    :engineers => any closure in file.closures {
      closure.entered == stamp or closure.ended == stamp
    }
  }
}

// The changes that could have opened or closed a run since its last announcement, in order.
fn unanswered_changes(file: TrainFile, day: Day) -> List<Change> {
  claim are_all_unanswered(file, day, result)

  var changes = List<Change>()
  for at, version in file.versions {
    invariant every done in file.versions[..at] { has_changes_of(changes, done) }

    add_changes(edit changes, version, :planners)
  }

  (diversions, near) = (file.diversions(day), file.closures_during(Span.of_runs([day])))
  for at, version in near {
    invariant every change in changes { is_made_by(file, change.stamp, change.team) }
    invariant every done in file.versions { has_changes_of(changes, done) }
    invariant every done in near[..at] {
      if is_in_any_way(file, day, done) { has_changes_of(changes, done) }
    }

    work = version.value.work
    if file.versions.any(train => work.blocks(train.value.route_on(day), day))
        or diversions.any(route => work.blocks(route, day)) {
      add_changes(edit changes, version, :engineers)
    }
  }

  prove every number: Int {
    if could_matter(file, day, number) { has_number(changes, number) }
  }

  if file.last_announcement(day) is some(last) {
    changes.retain(it => it.stamp.number > last.stamp.number)
  }

  changes.sort_by(it => it.stamp.number)
  changes.dedup()
  changes
}

fn add_changes<T>(edit changes: List<Change>, version: Version<T>, team: Team) {
  changes.push(Change { team, stamp: version.entered })
  if version.ended is some(stamp) { changes.push(Change { team, stamp }) }
}
