// The routes for the timetable.
import error
import json { Json }
import time { Date }
import server/http { Request, Response, SignedIn }
import server/verbs { Verbs }
import ../days { DateRange, Days, SentRanges }
import ../history { Name, Version }
import ../railway
import ../route { Route, Stop, Stops, minutes_per_day }
import ../state { State, database }
import ../train { LaterRoute, LaterRoutes, Train }
import ./access
import ./paging { Listing, Named, Paging }
import ./sections

pub fn add_routes(edit router: http.Router<Text>) {
  router.read("GET /trains", list)
  router.read("GET /trains/:name", show)
  router.write("PUT /trains/:name", put)
  router.write("DELETE /trains/:name", remove)
}

data TrainReply is Json {
  train: Text,
  dates: Text,
  days: List<DateRange>,
  route: List<Stop>,
  later_routes: List<LaterRouteReply>,
}

data LaterRouteReply is Json { from: Date, route: List<Stop> }

fn reply(name: Str, train: Train) -> TrainReply {
  ranges = days.group(train.days)
  TrainReply {
    train: name,
    dates: days.describe(ranges),
    days: ranges,
    route: train.route.stops(),
    later_routes: train.later_routes.map(it => LaterRouteReply {
      from: Date.from_day_number(it.from),
      route: it.route.stops(),
    }),
  }
}

fn list(_: SignedIn<Text>, request: Request, wanted: Paging) -> Listing<TrainReply> {
  database.read(request, state => {
    rows = state.trains.all_by(it => it.current)
    Named.trains.page(rows, wanted, it => reply(it.name, it.value))
  })
}

fn show(_: SignedIn<Text>, request: Request, name: Name) -> TrainReply {
  database.read(request, state => reply(name, error.found(state.train(name))))
}

data SentLaterRoute is Json { from: Date, route: Stops }
type SentLaterRoutes = List<SentLaterRoute> where it.size <= 20, "must have at most 20 routes"

data SentTrain is Json {
  days: SentRanges,
  except: List<Date> = [],
  route: Stops,
  later_routes: SentLaterRoutes = [],
}

fn SentTrain.read(self) -> Train {
  route = read_booked(@route, "route")
  var later = List<LaterRoute>()
  for at, sent in @later_routes {
    later.push(LaterRoute {
      from: sent.from.day_number(),
      route: read_booked(sent.route, "later_routes[{at}].route"),
    })
  }

  later_routes = error.check_field(
    "later_routes",
    LaterRoutes.of(later),
    "each must be from a later date than the one before",
  )
  Train { days: days.read(@days, @except), route, later_routes }
}

fn read_booked(stops: Stops, field: Str) -> Frozen<Route> {
  route = Route.from_stops(stops, field)
  if route.first_leg().depart >= minutes_per_day {
    fail error.with_field(error.bad_request("must leave before 24:00"), "{field}[0]")
  }

  Frozen.of(route)
}

fn put(caller: SignedIn<Text>, request: Request, name: Name, sent: SentTrain) -> Response {
  (train, settings) = (sent.read(), railway.current())
  database.write(request, caller, (state, tx) => {
    access.require_team(state, tx, :planners)
    sections.require_known(state, train.sections())
    require_announced_runs(state, name, train.days)
    before = state.train(name)
    if before != train { state.set_train(name, train, state.new_stamp(tx, settings)) }
    http.json_of(if before is none { 201 } else { 200 }, reply(name, train))
  })
}

fn remove(caller: SignedIn<Text>, request: Request, name: Name) -> Response {
  settings = railway.current()
  database.write(request, caller, (state, tx) => {
    access.require_team(state, tx, :planners)
    _ = error.found(state.train(name))
    require_announced_runs(state, name, [])
    state.set_train(name, none, state.new_stamp(tx, settings))
    http.empty(204)
  })
}

// Passengers who were told of a diversion would never hear that their run had gone.
fn require_announced_runs(state: State, name: Str, running_days: Days) {
  if not state.are_announced_runs_in(name, running_days) {
    fail error.conflict(
      "a run that has been announced has to stay in the timetable",
      code: "announced_run",
    )
  }
}
