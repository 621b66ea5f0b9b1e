// Closures are indexed by period, so that a train's are found without reading those of other years.
// It's done by exact keys, since a proof can't follow a walk over a range of that index.
import ./closure { Work }
import ./days { Day, Days }
import ./route { Route, minutes_per_day }
import ./track { Section }

// A count of 365 days from the start of 1970, or `long_work`.
type Period = Int

pub type Key = (Section, Period)

// Work that touches more than two periods is under this one alone, so that it takes few keys.
const long_work = -1

fn period_of(minute: Int) -> Period { minute.floor_div(365 * minutes_per_day) }

// Some time on the railway's wall clock, in the minutes that `Work` uses.
pub data Span { from: Int, until: Int } where from < until

// The time in which runs on these days can be under way, by any route.
pub fn Span.of_runs(days: Days) -> Span {
  require days.size > 0

  Span { from: days[0] * minutes_per_day, until: (days[days.size - 1] + 10) * minutes_per_day }
}

pub fn Span.of_journey(route: Route, day: Day) -> Span {
  midnight = day * minutes_per_day
  Span { from: midnight + route.first_leg().depart, until: midnight + route.last_leg().arrive + 1 }
}

pub fn Span.overlaps(self, work: Work) -> Bool { work.from < @until and @from < work.until }

pub spec fn shuts_any(work: Work, sections: Set<Section>, span: Span) -> Bool {
  span.overlaps(work) and any section in sections { work.sections.has(section) }
}

pub spec fn has_key(work: Work, key: Key) -> Bool {
  work.sections.has(key.0) and is_under(work, key.1)
}

spec fn is_under(work: Work, period: Period) -> Bool {
  (first, last) = (period_of(work.from), period_of(work.until))
  if last > first + 1 { period == long_work } else { first <= period <= last }
}

pub fn keys_of(work: Work) -> List<Key> {
  claim every key: Key { result.has(key) == has_key(work, key) }

  (first, last) = (period_of(work.from), period_of(work.until))
  if last > first + 1 {
    keys(work.sections, long_work, long_work)
  } else {
    keys(work.sections, first, last)
  }
}

pub fn keys_to_search(sections: Set<Section>, span: Span) -> List<Key> {
  claim every work: Work {
    if shuts_any(work, sections, span) {
      any key in result { has_key(work, key) }
    }
  }

  found = keys(sections, long_work, long_work)
    + keys(sections, period_of(span.from), period_of(span.until))

  // Work that overlaps the span is under the period in which it first does, unless it's long.
  prove every work: Work {
    every section in sections {
      if span.overlaps(work) and work.sections.has(section) {
        shared = (section, period_of(max(span.from, work.from)))
        (found.has(shared) and has_key(work, shared))
          or (found.has((section, long_work)) and has_key(work, (section, long_work)))
      }
    }
  }

  found
}

fn keys(sections: Set<Section>, first: Period, last: Period) -> List<Key> {
  claim every key: Key {
    result.has(key) == (sections.has(key.0) and first <= key.1 <= last)
  }

  var found = List<Key>()
  for period in first..last + 1 {
    for section in sections {
      invariant every key: Key {
        found.has(key)
          == (sections.has(key.0)
            and (first <= key.1 < period or (key.1 == period and not _rest.has(key.0))))
      }

      found.push((section, period))
    }
  }

  found
}
