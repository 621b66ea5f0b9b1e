// A timed route, which is a train's booked journey, a diversion, or one part of a journey.
import error
import json { Json }
import ./track { Ends, Place, Section }

pub const minutes_per_day = 1_440

// A journey is over within this many days, counting its run's own date.
pub const max_journey_days = 10

// Minutes after the midnight that begins a run's date.
pub type Minutes = Int where 0 <= it < max_journey_days * minutes_per_day

// A train's trip over one section. It's ascending if it goes from the section's low end to its
// high.
pub data Leg { section: Section, is_ascending: Bool, depart: Minutes, arrive: Minutes }
  where depart <= arrive

pub fn Leg.from(self) -> read Place {
  if @is_ascending { @section.low } else { @section.high }
}

pub fn Leg.to(self) -> read Place {
  if @is_ascending { @section.high } else { @section.low }
}

pub fn Leg.ends(self) -> Ends { Ends { from: @from(), to: @to() } }

pub data Route { legs: List<Leg> }
  where legs.size > 0 and every leg in legs {
    legs[0].depart <= leg.depart and leg.arrive <= legs[legs.size - 1].arrive
  }

pub fn Route.first_leg(self) -> read Leg { @legs[0] }
pub fn Route.last_leg(self) -> read Leg { @legs[@legs.size - 1] }
pub fn Route.sections(self) -> List<Section> { @legs.map(leg => leg.section) }

// The place that's reached after this many legs.
pub fn Route.place(self, at: Int) -> read Place {
  require 0 <= at <= @legs.size

  if at == 0 { @first_leg().from() } else { @legs[at - 1].to() }
}

pub fn Route.places(self) -> List<Place> { List.filled_by(@legs.size + 1, at => @place(at)) }

// How many midnights pass before the journey is over.
pub fn Route.nights(self) -> Int { @last_leg().arrive / minutes_per_day }

pub fn Route.has_same_ends(self, other: Route) -> Bool {
  @first_leg().from() == other.first_leg().from() and @last_leg().to() == other.last_leg().to()
}

// A time as a timetable gives it. The hours go on counting after midnight, as in 25:10.
pub data ClockTime { minutes: Minutes }

pub ClockTime is Shown {
  fn text(self) -> Text {
    "{(@minutes / 60).zero_pad(2)}:{(@minutes % 60).zero_pad(2)}"
  }
}

pub ClockTime is FromText {
  misfit = "must be a time from 00:00 to {max_journey_days * 24 - 1}:59"

  fn read(text: Str) -> ClockTime? {
    (hours, some(minutes)) = text.cut(':') else return none
    if not (2 <= hours.size <= 3) or minutes.size != 2 { return none }
    (hour, minute) = (try hours.to_u64(), try minutes.to_u64())
    if minute >= 60 { return none }
    ClockTime { minutes: try Minutes.of(Int(hour) * 60 + Int(minute)) }
  }
}

// A place on a route, as clients write it. Where a train only passes, one time is enough.
pub data Stop is Json { place: Place, arrive: ClockTime? = none, depart: ClockTime? = none }

pub type Stops = List<Stop> where 2 <= it.size <= 500, "must have 2 to 500 places"

// Fails with 400 unless the stops make a journey that goes forward in time. `field` is where they
// are in the request.
pub fn Route.from_stops(stops: Stops, field: Str = "route") -> Route {
  if stops[0].arrive is not none { fail invalid(field, 0, "the first place has no arrival") }
  if stops[stops.size - 1].depart is not none {
    fail invalid(field, stops.size - 1, "the last place has no departure")
  }

  var legs = List<Leg>()
  for at in 1..stops.size {
    (from, to) = (stops[at - 1], stops[at])
    depart = (from.depart else from.arrive else fail invalid(field, at - 1, "needs a time")).minutes
    arrive = (to.arrive else to.depart else fail invalid(field, at, "needs a time")).minutes
    section = Section.between(from.place, to.place)
      else fail invalid(field, at, "must differ from the place before it")
    if legs.last() is some(previous) and depart < previous.arrive {
      fail invalid(field, at - 1, goes_back)
    }

    if arrive < depart { fail invalid(field, at, goes_back) }
    legs.push(Leg { section, is_ascending: from.place == section.low, depart, arrive })
  }

  Route { legs }
}

const goes_back: error.Sentence = "goes back in time; write 00:40 on the next day as 24:40"

fn invalid(field: Str, at: Int, reason: error.Sentence) -> error.Error {
  error.with_field(error.bad_request(reason), "{field}[{at}]")
}

pub fn Route.stops(self) -> List<Stop> {
  var stops: List<Stop> = [Stop { place: @first_leg().from() }]
  for at, leg in @legs {
    stops[at].depart = ClockTime { minutes: leg.depart }
    stops.push(Stop { place: leg.to(), arrive: ClockTime { minutes: leg.arrive } })
  }

  stops
}
