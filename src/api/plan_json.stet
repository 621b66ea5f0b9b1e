// A plan as clients write and read it.
import error
import json { Json }
import ../announcement { Plan }
import ../parts { Part, Parts, Vehicle }
import ../route { Route, Stop, Stops }
import ./request_size

pub type Action = divert | cancel | restore | run_in_parts

pub data PartReply is Json { by: Vehicle, route: List<Stop> }

pub data PlanReply is Json {
  action: Action,
  route: List<Stop>? = none,
  parts: List<PartReply>? = none,
}

pub fn reply(plan: Plan) -> PlanReply {
  match plan {
    :divert(route) => PlanReply { action: :divert, route: route.stops() }
    :run_in_parts(all_parts) => PlanReply { action: :run_in_parts, parts: part_replies(all_parts) }
    :cancel => PlanReply { action: :cancel }
    :restore => PlanReply { action: :restore }
  }
}

// Room in a request for the action and a few ranges of days.
const rest_of_request = 1_024

// A plan has to be fit to send back. One that was sent with a single time at each place that it
// passes can be too large for that with both, so then it's shown with one.
fn part_replies(all_parts: Parts) -> List<PartReply> {
  var replies = all_parts.map(it => PartReply { by: it.by, route: it.route.stops() })
  if json.encode(replies).size + rest_of_request <= request_size.limit { return replies }

  for edit part in replies {
    for edit stop in part.route {
      if stop.arrive == stop.depart { stop.arrive = none }
    }
  }

  replies
}

pub data SentPart is Json { by: Vehicle, route: Stops }
pub type SentParts = List<SentPart> where 1 <= it.size <= 10, "must have 1 to 10 parts"

pub fn read(action: Action, route: Stops?, sent_parts: SentParts?) -> Plan {
  if (action is :run_in_parts) != (sent_parts is not none) {
    fail error.with_field(error.bad_request("is needed to run in parts, and only then"), "parts")
  }

  match (action, route, sent_parts) {
    (:divert, some(stops), none) => :divert(Frozen.of(Route.from_stops(stops)))
    (:run_in_parts, none, some(sent)) => :run_in_parts(read_parts(sent))
    (:cancel, none, none) => :cancel
    (:restore, none, none) => :restore
    else => fail error.with_field(error.bad_request("is needed to divert, and only then"), "route")
  }
}

fn read_parts(sent: SentParts) -> Parts {
  var found = List<Part>()
  for at, part in sent {
    route = Route.from_stops(part.route, "parts[{at}].route")
    found.push(Part { by: part.by, route: Frozen.of(route) })
  }

  error.check_field("parts", Parts.of(found), "none may leave before the one before it arrives")
}
