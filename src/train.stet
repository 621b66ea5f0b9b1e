// A train in the timetable. A run is one train on one of its days.
import ./days { Day, Days }
import ./finding/journeys { Journeys }
import ./route { Route, minutes_per_day }
import ./track { Section }

// Each run is dated by the day on which it's booked to leave its first place.
pub data Train { days: Days, route: Frozen<Route>, later_routes: LaterRoutes = [] }
  where days.size > 0 and route.first_leg().depart < minutes_per_day

// A new timetable's route, for the runs that are dated `from` or later.
pub data LaterRoute { from: Day, route: Frozen<Route> }
  where route.first_leg().depart < minutes_per_day

pub type LaterRoutes = List<LaterRoute> where every i in 1..it.size { it[i - 1].from < it[i].from }

// The booked route of the run on `day`, for its whole journey.
pub fn Train.route_on(self, day: Day) -> read Frozen<Route> {
  claim if every later in @later_routes { day < later.from } { result == @route }
  claim every later in @later_routes {
    if later.from <= day and not any other in @later_routes { later.from < other.from <= day } {
      result == later.route
    }
  }

  (@later_routes.last_where(it => it.from <= day) else return @route).route
}

// Each of its routes, with those of these days for which it's the booked one.
pub fn Train.journeys(self, wanted: Days) -> List<Journeys> {
  claim every route: Frozen<Route>, day: Day {
    (any it in result { it.has(route, day) }) == (wanted.has(day) and route == @route_on(day))
  }

  prove every i in 0..@later_routes.size {
    every j in 0..i { @later_routes[j].from < @later_routes[i].from }
  }

  List.filled_by(@later_routes.size + 1, at => {
    (begun, next) = (@later_routes.get(at - 1), @later_routes.get(at))
    (from, until) = (begun?.from else Int.min_value(), next?.from else Int.max_value())
    Journeys { route: begun?.route else @route, days: wanted.filter(day => from <= day < until) }
  })
}

// The sections of each of its routes, in order.
pub fn Train.sections(self) -> List<Section> {
  claim every day: Day {
    every leg in @route_on(day).legs { result.has(leg.section) }
  }

  @route.sections() + @later_routes.flat_map(it => it.route.sections())
}

// Adding, changing or dropping routes that begin after a run's date leaves its own as it was.
pub proof fn later_routes_leave_earlier_runs(was: Train, now: Train, day: Day) {
  require was.route == now.route
  require every later in was.later_routes { day < later.from or now.later_routes.has(later) }
  require every later in now.later_routes { day < later.from or was.later_routes.has(later) }
  claim was.route_on(day) == now.route_on(day)

  prove was.later_routes.last_where(it => it.from <= day)
    == now.later_routes.last_where(it => it.from <= day)
}
