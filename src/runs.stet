// The routes that list affected runs.
import error
import json { Json }
import time { Date }
import server/http { Request, SignedIn }
import server/verbs { Verbs }
import ./history { Name }
import ./notice { Promise, Status }
import ./railway
import ./state { State, database }
import ./track { Ends }
import ./train_file { Run, TrainFile }

pub fn add_routes(edit router: http.Router<Text>) {
  router.read("GET /trains/:name/runs", list_for_train)
}

// A run has to match all that's given. `from` and `to` are its first and last possible dates.
data Filter is http.Query {
  from: Date = Date { year: 0, month: 1, day: 1 },
  to: Date = Date { year: 9999, month: 12, day: 31 },
  status: List<Status> = [],
  closure: Name? = none,
}

fn Filter.runs(self, file: TrainFile, promise: Promise) -> List<Run> {
  var runs = file.runs(@from.day_number(), @to.day_number(), promise)
  if not @status.is_empty() { runs.retain(run => @status.has(run.situation.status)) }
  if @closure is some(name) { runs.retain(run => run.closures.has(name)) }
  runs
}

data RunReply is Json {
  date: Date,
  deadline: Date,
  status: Status,
  closures: List<Name>,
  closed: List<Ends>,
}

data RunsReply is Json { train: Text, runs: List<RunReply> }

fn list_for_train(_: SignedIn<Text>, request: Request, name: Name, filter: Filter) -> RunsReply {
  promise = railway.current().promise_at(Clock.now())
  database.read(request, state => {
    file = error.found(state.train_file(name))
    RunsReply { train: name, runs: filter.runs(file, promise).map(run => run_reply(run, promise)) }
  })
}

fn run_reply(run: Run, promise: Promise) -> RunReply {
  RunReply {
    date: Date.from_day_number(run.day),
    deadline: Date.from_day_number(notice.deadline(run.day, promise.weeks)),
    status: run.situation.status,
    closures: run.closures,
    closed: run.situation.closed.map(section => section.ends()),
  }
}
