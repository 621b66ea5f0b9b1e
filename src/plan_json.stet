// A plan as clients write and read it.
import error
import json { Json }
import ./announcement { Plan }
import ./route { Route, Stop, Stops }

pub type Action = divert | cancel | restore

pub data PlanReply is Json { action: Action, route: List<Stop>? = none }

pub fn reply(plan: Plan) -> PlanReply {
  match plan {
    :divert(route) => PlanReply { action: :divert, route: route.stops() }
    :cancel => PlanReply { action: :cancel }
    :restore => PlanReply { action: :restore }
  }
}

pub fn read(action: Action, route: Stops?) -> Plan {
  match (action, route) {
    (:divert, some(stops)) => :divert(Frozen.of(Route.from_stops(stops)))
    (:cancel, none) => :cancel
    (:restore, none) => :restore
    else => fail error.with_field(error.bad_request("is needed to divert, and only then"), "route")
  }
}
