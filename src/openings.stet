// Finds the change that left a run waiting for an announcement, by going back through its history.
import ./days { Day }
import ./history { AsOf, Stamp, Version }
import ./notice { Opening }
import ./team { Team }
import ./train_file { TrainFile }

data Change { team: Team, stamp: Stamp }

// Returns the change since which the run has been open without a break, or none if it isn't open.
pub fn opening_of(file: TrainFile, day: Day) -> Opening? {
  var opening: Opening? = none
  for change in reverse unanswered_changes(file, day) {
    if not file.is_open(day, AsOf { number: change.stamp.number }) { break }
    opening = Opening { team: change.team, day: change.stamp.day }
  }

  opening
}

// The changes that could have opened or closed a run since its last announcement, in order.
fn unanswered_changes(file: TrainFile, day: Day) -> List<Change> {
  var changes = List<Change>()
  for version in file.versions { add_changes(edit changes, version, :planners) }

  plan = file.revision(day)?.plan
  for version in file.closures {
    work = version.value.work
    if file.versions.any(train => work.blocks(train.value.route, day))
        or (plan is some(:divert(route)) and work.blocks(route, day)) {
      add_changes(edit changes, version, :engineers)
    }
  }

  if file.last_announcement(day) is some(last) {
    changes.retain(it => it.stamp.number > last.stamp.number)
  }

  changes.sort_by(it => it.stamp.number)
  changes.dedup()
  changes
}

fn add_changes<T>(edit changes: List<Change>, version: Version<T>, team: Team) {
  changes.push(Change { team, stamp: version.entered })
  if version.ended is some(stamp) { changes.push(Change { team, stamp }) }
}
