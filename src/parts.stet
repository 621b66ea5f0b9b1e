// A journey that's run in parts, and where those lie on the booked route.
import ./route { Route }
import ./track { Place }

pub type Vehicle = train | bus

// A bus's legs join any two places, so their sections needn't be in the network.
pub data Part { by: Vehicle, route: Frozen<Route> }

// In order of travel. No part leaves before the one before it arrives.
pub type Parts = List<Part>
  where it.size > 0 and every i in 1..it.size {
    it[i - 1].route.last_leg().arrive <= it[i].route.first_leg().depart
  }

// A stretch of a booked route, by the positions of its two ends among that route's places.
pub data Stretch { from: Int, to: Int }

// Returns the stretch that each part stands in for, or none if the parts don't fit the route.
pub fn fit(parts: [Part], booked: Route) -> List<Stretch>? {
  claim if result is some(stretches) { is_fit(stretches, parts, booked) }

  // If there's any way to fit them, it's found, and no other way has an earlier visit.
  claim every other: List<Stretch> {
    if is_fit(other, parts, booked) { result is some(stretches) and is_no_later(stretches, other) }
  }

  var stretches = List<Stretch>()
  for part in parts {
    reached = stretches.last()?.to else 0
    from = try next_visit(booked, part.route.first_leg().from(), reached)
    to = try next_visit(booked, part.route.last_leg().to(), from + 1)
    stretches.push(Stretch { from, to })
  }

  stretches
}

// Each part starts at a place on the route and ends at one further along it, and none starts
// further back than the one before it ended.
pub spec fn is_fit(stretches: [Stretch], parts: [Part], booked: Route) -> Bool {
  stretches.size == parts.size and every i in 0..parts.size {
    0 <= stretches[i].from < stretches[i].to <= booked.legs.size
      and booked.place(stretches[i].from) == parts[i].route.first_leg().from()
      and booked.place(stretches[i].to) == parts[i].route.last_leg().to()
      and (i == 0 or stretches[i - 1].to <= stretches[i].from)
  }
}

spec fn is_no_later(one: [Stretch], other: [Stretch]) -> Bool {
  one.size <= other.size
    and every i in 0..one.size { one[i].from <= other[i].from and one[i].to <= other[i].to }
}

// Returns the first position, from `earliest` on, at which the route is at this place.
fn next_visit(booked: Route, place: Place, earliest: Int) -> Int? {
  for at in earliest..booked.legs.size + 1 {
    if booked.place(at) == place { return at }
  }

  none
}
