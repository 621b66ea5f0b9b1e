// All that bears on one train's runs. A run's state is never stored. It's worked out from this each
// time, so it can't go stale, and a closure of any length is one small change.
import ./closure { Closure }
import ./days { Day }
import ./history { Name, Version }
import ./notice { Promise, Status }
import ./route { Route }
import ./track { Section }
import ./train { Train }

// `closures` has at least those that could be in the train's way, in the order of their names.
pub data TrainFile { train: Train, closures: List<Version<Closure>> }

// What the runs of a group have in common. `closed` has the sections that are closed to the run.
pub data Situation { status: Status, closed: List<Section> }

pub data Run { day: Day, closures: List<Name>, situation: Situation }

// Returns the affected runs from `first` to `last`, in order.
pub fn TrainFile.runs(self, first: Day, last: Day, promise: Promise) -> List<Run> {
  claim every day: Day {
    result.any(run => run.day == day)
      == (first <= day <= last and @train.days.has(day) and @is_affected(day))
  }

  claim are_in_order(result)

  @train.days
    .filter(day => first <= day <= last and @is_affected(day))
    .map(day => @run(day, promise))
}

// No day comes twice.
pub spec fn are_in_order(runs: [Run]) -> Bool {
  every i in 0..runs.size {
    every j in 0..i { runs[j].day < runs[i].day }
  }
}

fn TrainFile.is_affected(self, day: Day) -> Bool { @is_blocked(@train.route, day) }

fn TrainFile.is_blocked(self, route: Route, day: Day) -> Bool {
  @closures.any(it => it.ended is none and it.value.work.blocks(route, day))
}

fn TrainFile.run(self, day: Day, promise: Promise) -> Run {
  claim result.day == day

  (closures, closed) = @obstacles(@train.route, day)
  status: Status = if promise.is_past_deadline(day) { :overdue } else { :open }
  Run { day, closures, situation: Situation { status, closed } }
}

// Returns the names of the closures in a route's way, and the sections on which it meets them.
fn TrainFile.obstacles(self, route: Route, day: Day) -> (List<Name>, List<Section>) {
  var names = List<Name>(), closed = List<Section>()
  for version in @closures {
    work = version.value.work
    if version.ended is not none or not work.blocks(route, day) { continue }
    names.push(version.name)
    for leg in route.legs {
      if work.stops(leg, day) { closed.push(leg.section()) }
    }
  }

  closed.sort()
  closed.dedup()
  (names, closed)
}
