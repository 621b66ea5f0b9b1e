// A track closure, and whether it's in a train's way.
import time { Date, TimeOfDay }
import zone { LocalTime }
import ./days { Day }
import ./route { Leg, Route, minutes_per_day }
import ./track { Section }

// A time on the railway's wall clock, in minutes from the start of 1970-01-01.
pub type WallMinute = Int where 0 <= it < (days.last_day + 1) * minutes_per_day

// Returns none for a time before 1970, or one that isn't a whole minute.
pub fn wall_minute(local: LocalTime) -> WallMinute? {
  if local.time.second != 0 or local.time.ms != 0 { return none }
  WallMinute.of(
    local.date.day_number() * minutes_per_day + local.time.hour * 60 + local.time.minute
  )
}

pub fn local_time(minute: WallMinute) -> LocalTime {
  LocalTime {
    date: Date.from_day_number(minute / minutes_per_day),
    time: TimeOfDay.from_ms_since_midnight(minute % minutes_per_day * 60_000),
  }
}

// The sections are closed in both directions at `from`, and are open again at `until`. They're
// shared, since a train's file can have thousands of closures, each of hundreds of sections.
pub data Work { sections: Frozen<Set<Section>>, from: WallMinute, until: WallMinute }
  where from < until

// The reason is kept apart from the work, since rewording it changes nothing for any train.
pub data Closure { work: Work, reason: Text }

// Whether a train that follows `route` on `day` would be on a closed section.
pub fn Work.blocks(self, route: Route, day: Day) -> Bool {
  claim result == any leg in route.legs { @is_during(leg, day) and @sections.has(leg.section) }

  // Most closures are on other days, and this saves looking at each leg for those.
  midnight = day * minutes_per_day
  if @until <= midnight + route.first_leg().depart { return false }
  if midnight + route.last_leg().arrive < @from { return false }

  route.legs.any(leg => @stops(leg, day))
}

pub fn Work.stops(self, leg: Leg, day: Day) -> Bool {
  @is_during(leg, day) and @sections.has(leg.section)
}

pub fn Work.is_during(self, leg: Leg, day: Day) -> Bool {
  claim result == any minute: Int { is_closed_at(self, minute) and is_on_leg(leg, day, minute) }

  enters = day * minutes_per_day + leg.depart
  leaves = day * minutes_per_day + max(leg.arrive, leg.depart + 1)

  // If the two share any minute, they share this one.
  spec first = max(enters, @from)
  prove if enters < @until and @from < leaves {
    is_closed_at(self, first) and is_on_leg(leg, day, first)
  }

  enters < @until and @from < leaves
}

spec fn is_closed_at(work: Work, minute: Int) -> Bool { work.from <= minute < work.until }

// A train is on a section from the minute that it departs, and has left by the minute that it
// arrives. If those are the same, it's there for that minute.
spec fn is_on_leg(leg: Leg, day: Int, minute: Int) -> Bool {
  minute == day * 1_440 + leg.depart
    or day * 1_440 + leg.depart <= minute < day * 1_440 + leg.arrive
}
