// The routes that list affected runs.
import error
import json { Json }
import server/http { Request, SignedIn }
import server/verbs { Verbs }
import ../filter { Filter }
import ../history { Name }
import ../railway
import ../state { database }
import ./group_json { GroupReply, group_replies }
import ./paging { Listing, Named, Paging }
import ./run_json { RunReply, run_replies }

pub fn add_routes(edit router: http.Router<Text>) {
  router.read("GET /runs", list_grouped)
  router.read("GET /trains/:name/runs", list_for_train)
}

data TrainGroups is Json { train: Text, groups: List<GroupReply> }

// Each item is a train with all of its groups, so that no run can be on two pages.
fn list_grouped(
  _: SignedIn<Text>,
  request: Request,
  filter: Filter,
  wanted: Paging,
) -> Listing<TrainGroups> {
  promise = railway.current().promise_at(Clock.now())
  database.read(request, state => {
    Named.trains.page(state.trains.all_by(it => it.current), wanted, train => {
      file =
        state.train_file(train.name, promise.today) else panic("this train is in the timetable")
      found = group_replies(file, filter, promise)
      if found.is_empty() { return none }
      TrainGroups { train: train.name, groups: found }
    })
  })
}

data RunsReply is Json { train: Text, runs: List<RunReply> }

fn list_for_train(_: SignedIn<Text>, request: Request, name: Name, filter: Filter) -> RunsReply {
  promise = railway.current().promise_at(Clock.now())
  database.read(request, state => {
    file = error.found(state.train_file(name, promise.today))
    RunsReply { train: name, runs: run_replies(file, filter, promise) }
  })
}
