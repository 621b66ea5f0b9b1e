// What passengers lose when a train is run in parts.
import ./parts { Part, Stretch, is_fit }
import ./route { Route }
import ./track { Ends, Place }

pub data Losses { gaps: List<Ends>, missed: List<Place> }

// Returns none if the parts don't fit the route.
pub fn find(all_parts: [Part], booked: Route) -> Losses? {
  claim (result is not none)
    == any stretches: List<Stretch> { is_fit(stretches, all_parts, booked) }
  claim if result is some(it) { it.describes(all_parts, booked) }

  stretches = try parts.fit(all_parts, booked)
  gaps = gaps_around(stretches, booked.legs.size)
  Losses {
    gaps: gaps.map(gap => Ends { from: booked.place(gap.from), to: booked.place(gap.to) }),
    missed: missed_places(all_parts, booked),
  }
}

pub spec fn Losses.describes(self, all_parts: [Part], booked: Route) -> Bool {
  are_missed(@missed, all_parts, booked)
    and parts.fit(all_parts, booked) is some(stretches)
    and any gaps: List<Stretch> {
      cover_the_journey(stretches, gaps, booked.legs.size) and are_named(gaps, @gaps, booked)
    }
}

// Each leg of the booked route is in one part's stretch or in one gap, and never in both. No gap
// begins where another ends.
spec fn cover_the_journey(stretches: [Stretch], gaps: [Stretch], leg_count: Int) -> Bool {
  are_in_order(stretches, leg_count)
    and are_in_order(gaps, leg_count)
    and (every leg in 0..leg_count { has_leg(stretches, leg) != has_leg(gaps, leg) })
    and every i in 1..gaps.size { gaps[i - 1].to < gaps[i].from }
}

// Each has at least one of the route's legs, and they're in order of travel, with no leg twice.
spec fn are_in_order(stretches: [Stretch], leg_count: Int) -> Bool {
  every i in 0..stretches.size {
    0 <= stretches[i].from < stretches[i].to <= leg_count
      and every j in 0..i { stretches[j].to <= stretches[i].from }
  }
}

spec fn has_leg(stretches: [Stretch], leg: Int) -> Bool {
  any stretch in stretches { stretch.from <= leg < stretch.to }
}

spec fn are_named(gaps: [Stretch], names: [Ends], booked: Route) -> Bool {
  names.size == gaps.size and every i in 0..gaps.size {
    names[i].from == booked.place(gaps[i].from) and names[i].to == booked.place(gaps[i].to)
  }
}

fn gaps_around(stretches: [Stretch], leg_count: Int) -> List<Stretch> {
  proved require leg_count >= 0 and are_in_order(stretches, leg_count)
  claim cover_the_journey(stretches, result, leg_count)

  var gaps = List<Stretch>(), reached = 0
  for stretch in stretches {
    if reached < stretch.from { gaps.push(Stretch { from: reached, to: stretch.from }) }
    reached = stretch.to
  }

  if reached < leg_count { gaps.push(Stretch { from: reached, to: leg_count }) }
  gaps
}

// These are the booked places that are in no part's route, once each.
spec fn are_missed(missed: [Place], all_parts: [Part], booked: Route) -> Bool {
  (every place: Place {
    missed.has(place)
      == (booked.places().has(place)
        and not any part in all_parts { part.route.places().has(place) })
  })
    and every i in 0..missed.size {
      every j in 0..i { missed[j] != missed[i] }
    }
}

fn missed_places(all_parts: [Part], booked: Route) -> List<Place> {
  claim are_missed(result, all_parts, booked)

  served = Set.of(all_parts.flat_map(part => part.route.places()))
  Set.of(booked.places().filter(place => not served.has(place))).keys()
}
