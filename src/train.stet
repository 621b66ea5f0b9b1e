// A train in the timetable. A run is one train on one of its days.
import ./days { Days }
import ./route { Route, minutes_per_day }

// Each run is dated by the day on which it's booked to leave its first place.
pub data Train { days: Days, route: Route }
  where days.size > 0 and route.first_leg().depart < minutes_per_day
