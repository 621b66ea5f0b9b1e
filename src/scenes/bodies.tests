// The JSON that scenes send. These share nothing with the server's own types, and their fields are
// plain text, so that a test can also send what the server has to refuse.
import json { Json }

// Every helper takes a date or a time in this form: "06-05" and "06-05T23:00" are in 2027, and one
// in any other year is written in full.
pub fn dated(text: Str) -> Text {
  if text.get(2) == '-' { "2027-{text}" } else { text }
}

pub data Range is Json { first: Text, last: Text, weekdays: List<Text>? = none }

// Each day from `first` to `last`, or else just `first`.
pub fn days(first: Str, last: Str? = none) -> List<Range> {
  [Range { first: dated(first), last: dated(last else first) }]
}

pub data Stop is Json { place: Text, arrive: Text? = none, depart: Text? = none }

// Reads a way such as "A 10:00, B 10:20-10:25, C 10:40". A single time is sent as a departure,
// except at the last place.
pub fn route(way: Str) -> List<Stop> {
  calls = way.split(',').map(call => call.words().list())
  List.filled_by(calls.size, at => {
    place = calls[at][0]
    match calls[at][1].cut('-') {
      (arrive, some(depart)) => Stop { place, arrive, depart }
      (arrive, none) if at == calls.size - 1 => Stop { place, arrive }
      (depart, none) => Stop { place, depart }
    }
  })
}

pub data LaterRoute is Json { from: Text, route: List<Stop> }

pub fn later(from: Str, way: Str) -> LaterRoute {
  LaterRoute { from: dated(from), route: route(way) }
}

pub data Train is Json {
  days: List<Range>,
  except: List<Text>? = none,
  route: List<Stop>,
  later_routes: List<LaterRoute>? = none,
}

// It runs daily through 2027, unless it's given other days.
pub fn train(way: Str, running_days: List<Range> = days("01-01", "12-31")) -> Train {
  Train { days: running_days, route: route(way) }
}

pub data Section is Json { from: Text, to: Text }

// Reads a list such as "A-B B-C".
pub fn sections(track: Str) -> List<Section> {
  track.words().map(word => {
    (from, to) = word.cut('-')
    Section { from, to: to else panic("a section needs two ends") }
  })
}

pub data Closure is Json { sections: List<Section>, from: Text, until: Text, reason: Text? = none }

pub fn closure(track: Str, from: Str, until: Str) -> Closure {
  Closure { sections: sections(track), from: dated(from), until: dated(until) }
}

pub data Part is Json { by: Text, route: List<Stop> }

pub fn by_train(way: Str) -> Part { Part { by: "train", route: route(way) } }
pub fn by_bus(way: Str) -> Part { Part { by: "bus", route: route(way) } }

pub data Plan is Json { action: Text, route: List<Stop>? = none, parts: List<Part>? = none }

pub const canceled = Plan { action: "cancel" }
pub const restored = Plan { action: "restore" }

pub fn diverted(way: Str) -> Plan { Plan { action: "divert", route: route(way) } }
pub fn in_parts(take parts: List<Part>) -> Plan { Plan { action: "run_in_parts", parts } }
