// What passengers are told about some runs of one train.
import ./days { Day, Days }
import ./finding/journeys { Journeys }
import ./history { Stamp }
import ./notice { Weeks }
import ./parts { Parts }
import ./route { Route }
import ./team { Team }
import ./track { Place, Section }

// `restore` takes back any other plan, so that the train runs as booked. A run in parts counts as
// diverted, with its train parts as the diversion.
pub type Plan = divert(Frozen<Route>) | cancel | restore | run_in_parts(Parts)

// Lateness is judged once, by the promise that held when the announcement was made.
pub data Announcement {
  plan: Plan,
  days: Days,
  stamp: Stamp,
  notice_weeks: Weeks,
  late_by_engineers: Days,
  late_by_planners: Days,
}

pub fn Announcement.late_days(self, team: Team) -> read Days {
  match team {
    :engineers => @late_by_engineers
    :planners => @late_by_planners
  }
}

pub fn Announcement.is_late_by(self, team: Team) -> Bool { not @late_days(team).is_empty() }

pub fn Announcement.late_by(self, day: Day) -> Team? {
  Team.all.first_where(team => days.has(@late_days(team), day))
}

// The routes that trains take in place of the booked one, in order of travel.
pub fn Plan.train_routes(self) -> List<Frozen<Route>> {
  claim every route: Frozen<Route> {
    result.has(route) == match self {
      :divert(diverted) => route == diverted
      :run_in_parts(all_parts) => any part in all_parts {
        part.by is :train and part.route == route
      }
      :cancel | :restore => false
    }
  }

  match self {
    :divert(route) => [route]
    :run_in_parts(all_parts) => all_parts.filter(it => it.by is :train).map(it => it.route)
    :cancel | :restore => []
  }
}

pub fn Plan.journeys(self, wanted: Days) -> List<Journeys> {
  claim every route: Frozen<Route>, day: Day {
    (any it in result { it.has(route, day) }) == (@train_routes().has(route) and wanted.has(day))
  }

  @train_routes().map(route => Journeys { route, days: wanted })
}

// The sections that a plan uses in place of the booked ones.
pub fn Plan.new_sections(self) -> List<Section> {
  claim every route in @train_routes() {
    every leg in route.legs { result.has(leg.section) }
  }

  @train_routes().flat_map(route => route.sections())
}

// Each place on each of a plan's bus routes.
pub fn Plan.bus_places(self) -> List<Place> {
  :run_in_parts(all_parts) = self else return []
  all_parts.filter(it => it.by is :bus).flat_map(it => it.route.places())
}

// How many midnights pass before the plan's own journey is over, if it has one.
pub fn Plan.nights(self) -> Int {
  claim if self is :run_in_parts(all_parts) {
    every part in all_parts { part.route.nights() <= result }
  }

  match self {
    :divert(route) => route.nights()
    :run_in_parts(all_parts) => all_parts[all_parts.size - 1].route.nights()
    :cancel | :restore => 0
  }
}
