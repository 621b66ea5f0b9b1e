// The keys under which closures are indexed. Each is a period of about a year, with either a
// section that the closure shuts or an hour of the day in which it does. A train's closures are
// looked up by its slots, which say in which hours it's on each section. That's done by exact keys,
// since a proof can't follow a walk over a range of an index.
import ../closure { Work }
import ../days { Day }
import ../route { Leg, minutes_per_day }
import ../span { Span }
import ../track { Section }

// A count of 365 days from the start of 1970, or `long_work`.
type Period = Int

// An hour of the day.
pub type Hour = Int where 0 <= it < 24

pub type PlaceKey = (Section, Period)
pub type HourKey = (Hour, Period)

pub spec fn has_place_key(work: Work, key: PlaceKey) -> Bool {
  work.sections.has(key.0) and is_under(work, key.1)
}

pub spec fn has_hour_key(work: Work, key: HourKey) -> Bool {
  is_in_hour(work, key.0) and is_under(work, key.1)
}

// Work that touches more than two periods is under this one alone, so that it takes few keys.
const long_work = -1

fn period_of(minute: Int) -> Period { minute.floor_div(365 * minutes_per_day) }

// Whether any of the span is in this hour of some day.
fn has_hour(span: Span, hour: Hour) -> Bool {
  (first, last) = (span.from.floor_div(60), (span.until - 1).floor_div(60))
  (hour - first).floor_mod(24) <= last - first
}

// The hours of the day in which this work shuts its sections.
pub fn hours_of(work: Work) -> Set<Hour> {
  claim every hour: Hour { result.has(hour) == is_in_hour(work, hour) }

  span = Span.of_work(work)
  var hours = Set<Hour>()
  for hour in 0..24 {
    if has_hour(span, hour) { hours.add(hour) }
  }

  hours
}

pub spec fn is_in_hour(work: Work, hour: Hour) -> Bool {
  has_hour(Span { from: work.from, until: work.until }, hour)
}

// A section, and an hour of the day in which a train is on it.
pub type Slot = (Section, Hour)

pub spec fn shuts_any(work: Work, slots: Set<Slot>) -> Bool {
  any slot in slots { work.sections.has(slot.0) and is_in_hour(work, slot.1) }
}

pub fn add_slots(edit slots: Set<Slot>, leg: Leg) {
  claim every slot in old slots { slots.has(slot) }
  claim every work: Work, day: Day {
    if work.stops(leg, day) { shuts_any(work, slots) }
  }

  (first, last) = (leg.depart / 60, max(leg.arrive - 1, leg.depart) / 60)
  end = min(last + 1, first + 24)
  for hour in first..end {
    invariant every done: Hour {
      if first + (done - first).floor_mod(24) < hour { slots.has((leg.section, done)) }
    }

    slots.add((leg.section, hour % 24))
  }

  prove every work: Work, day: Day {
    if work.stops(leg, day) {
      hour = hour_of_meeting(work, leg, day)
      is_in_hour(work, hour) and slots.has((leg.section, hour))
    }
  }
}

spec fn hour_of_meeting(work: Work, leg: Leg, day: Day) -> Hour {
  max(work.from, day * minutes_per_day + leg.depart).floor_div(60).floor_mod(24)
}

pub spec fn is_under(work: Work, period: Period) -> Bool {
  (first, last) = (period_of(work.from), period_of(work.until))
  if last > first + 1 { period == long_work } else { first <= period <= last }
}

// `parts` are the work's sections, or its hours.
pub fn keys_of<T: Key + Copy + Owned>(parts: Set<T>, work: Work) -> List<(T, Period)> {
  claim every key: (T, Period) {
    result.has(key) == (parts.has(key.0) and is_under(work, key.1))
  }

  (first, last) = (period_of(work.from), period_of(work.until))
  if last > first + 1 {
    in_periods(parts, long_work, long_work)
  } else {
    in_periods(parts, first, last)
  }
}

pub fn keys_to_search<T: Key + Copy + Owned>(parts: Set<T>, span: Span) -> List<(T, Period)> {
  claim every work: Work {
    every part in parts {
      if span.overlaps_work(work) {
        any key in result { key.0 == part and is_under(work, key.1) }
      }
    }
  }

  found = in_periods(parts, long_work, long_work)
    + in_periods(parts, period_of(span.from), period_of(span.until))

  // Work that overlaps the span is under the period in which it first does, unless it's long.
  prove every work: Work {
    every part in parts {
      if span.overlaps_work(work) {
        shared = (part, period_of(max(span.from, work.from)))
        (found.has(shared) and is_under(work, shared.1))
          or (found.has((part, long_work)) and is_under(work, long_work))
      }
    }
  }

  found
}

fn in_periods<T: Key + Copy + Owned>(
  parts: Set<T>,
  first: Period,
  last: Period,
) -> List<(T, Period)> {
  claim every key: (T, Period) {
    result.has(key) == (parts.has(key.0) and first <= key.1 <= last)
  }

  var found = List<(T, Period)>()
  for period in first..last + 1 {
    for part in parts {
      invariant every key: (T, Period) {
        found.has(key)
          == (parts.has(key.0)
            and (first <= key.1 < period or (key.1 == period and not _rest.has(key.0))))
      }

      found.push((part, period))
    }
  }

  found
}
