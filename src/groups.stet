// Groups a train's runs, so that a planner can deal with those in the same situation together.
import ./days { DateRange, Day, are_apart, is_ascending }
import ./train_file { Run, Situation, are_in_order }

pub data Group { situation: Situation, ranges: List<DateRange> }

// The groups are in the order of their first runs.
pub fn group_runs(runs: [Run]) -> List<Group> {
  proved require are_in_order(runs)

  // Each run's situation has one group, whose ranges stand for just the runs in that situation.
  claim every run in runs { result.any(group => group.situation == run.situation) }
  claim every i in 0..result.size {
    every j in 0..i { result[j].situation != result[i].situation }
  }

  claim every group in result { stands_for(group, runs) and are_apart(group.ranges) }

  var groups = List<Group>()
  for run in runs {
    if not groups.any(group => group.situation == run.situation) {
      groups.push(group_of(run.situation, runs))
    }
  }

  groups
}

fn group_of(situation: Situation, runs: [Run]) -> Group {
  proved require are_in_order(runs)
  claim result.situation == situation and stands_for(result, runs) and are_apart(result.ranges)

  members = runs.filter(run => run.situation == situation).map(run => run.day)
  Group { situation, ranges: days.group(members) }
}

spec fn stands_for(group: Group, runs: [Run]) -> Bool {
  every day: Day {
    group.ranges.any(range => range.covers(day))
      == runs.any(run => run.day == day and run.situation == group.situation)
  }
}
