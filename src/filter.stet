// Which of a train's runs a list has.
part proofs/filter

import time { Date }
import server/http
import ./days { Day }
import ./history { Name }
import ./notice { Promise, Status }
import ./state { State }
import ./train { Train }
import ./train_file { Run, TrainFile, are_in_order }

// A run has to match all that's given. `from` and `to` are its first and last possible dates.
pub data Filter {
  from: Date = Date { year: 0, month: 1, day: 1 },
  to: Date = Date.from_day_number(days.last_day),
  status: List<Status> = [],
  closure: Name? = none,
}

pub Filter is http.Query

pub fn Filter.runs(self, file: TrainFile, promise: Promise) -> List<Run> {
  claim every day: Day {
    result.any(run => run.day == day) == @lists(file, day, promise)
  }

  claim are_in_order(result)
  claim every run in result { file.is_described_by(run, promise) }

  var first = @from.day_number(), last = @to.day_number()
  if @closure is some(name) {
    span = file.span_of(name) else return []
    (first, last) = (max(first, span.first_run()), min(last, span.last_run()))
  }

  file.runs(first, last, promise).filter(run => @matches(file, run))
}

fn Filter.matches(self, file: TrainFile, run: Run) -> Bool {
  status = run.situation.status
  if not @status.is_empty() and not @status.has(status) { return false }
  name = @closure else return true
  run.closures.has(name) or (status is not :settled and file.was_announced_for(name, run.day))
}

pub spec fn Filter.lists(self, file: TrainFile, day: Day, promise: Promise) -> Bool {
  file.train.days.has(day)
    and file.is_affected(day)
    and @from.day_number() <= day <= @to.day_number()
    and (@status.size == 0 or @status.has(file.status_of(day, promise)))
    and if @closure is some(name) {
      file.is_touched_by(name, day)
        or (file.is_waiting(day, history.now) and file.was_in_way_when_announced(name, day))
    }
}
