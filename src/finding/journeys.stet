// The journeys that a train makes, which decide the closures that matter to it. search.stet says
// how the files of this folder fit together.
import ../closure { Work }
import ../days { Day, Days }
import ../route { Route, minutes_per_day }

// One route, as it's followed on each of some days.
pub data Journeys { route: Frozen<Route>, days: Days }

pub spec fn Journeys.has(self, route: Frozen<Route>, day: Day) -> Bool {
  @route == route and @days.has(day)
}

pub spec fn Journeys.are_stopped_by(self, work: Work) -> Bool {
  any day in @days {
    any leg in @route.legs { work.stops(leg, day) }
  }
}

// Whether any of them would be on a section while this work shuts it.
pub fn Journeys.meet(self, work: Work) -> Bool {
  claim result == @are_stopped_by(work)

  // Only the journeys on these days are under way during the work.
  first = (work.from - @route.last_leg().arrive).ceil_div(minutes_per_day)
  last = (work.until - 1 - @route.first_leg().depart).floor_div(minutes_per_day)
  if last < first { return false }

  near = days.between(@days, first, last)
  not near.is_empty() and @route.legs.any(leg => {
    near.any(day => work.is_during(leg, day)) and work.sections.has(leg.section)
  })
}
