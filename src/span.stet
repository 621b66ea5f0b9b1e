// Stretches of time, for telling quickly which closures are anywhere near some runs.
import ./closure { Work }
import ./days { Day, Days }
import ./route { Route, max_journey_days, minutes_per_day }

// Some time on the railway's wall clock, in the minutes that `Work` uses.
pub data Span { from: Int, until: Int } where from < until

// The time in which runs on these days can be under way, by any route.
pub fn Span.of_runs(days: Days) -> Span {
  require days.size > 0

  (first, last) = (days[0], days[days.size - 1])
  Span { from: first * minutes_per_day, until: (last + max_journey_days) * minutes_per_day }
}

pub fn Span.of_journey(route: Route, day: Day) -> Span {
  midnight = day * minutes_per_day
  Span { from: midnight + route.first_leg().depart, until: midnight + route.last_leg().arrive + 1 }
}

pub fn Span.of_work(work: Work) -> Span { Span { from: work.from, until: work.until } }

// No run is under way in this time unless its date is from `first_run` to `last_run`.
pub fn Span.first_run(self) -> Int { @from.floor_div(minutes_per_day) - (max_journey_days - 1) }
pub fn Span.last_run(self) -> Int { (@until - 1).floor_div(minutes_per_day) }

pub fn Span.stretched_over(self, work: Work) -> Span {
  Span { from: min(@from, work.from), until: max(@until, work.until) }
}

pub spec fn Span.covers(self, work: Work) -> Bool { @from <= work.from and work.until <= @until }

pub fn Span.overlaps(self, other: Span) -> Bool { other.from < @until and @from < other.until }
pub fn Span.overlaps_work(self, work: Work) -> Bool { @overlaps(Span.of_work(work)) }
