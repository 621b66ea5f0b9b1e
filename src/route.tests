fn read_route(text: Str) -> Route { Route.from_stops(json.decode<List<Stop>>(text)) }

fn minutes_of(text: Str) -> Int? { ClockTime.read(text)?.minutes }

test minutes_of {
  "00:00"    => 0
  "25:10"    => 1_510
  "239:59"   => 14_399
  "240:00"   => none
  "9:00"     => none
  "09:60"    => none
  "+9:00"    => none
  "09:00:00" => none
}

test "a time reads back" (clock: ClockTime) { expect ClockTime.read("{clock}") == clock }

test "an overnight route keeps its times, and a passing time serves as both" {
  route = read_route(
    `[{"place":"A","depart":"23:30"},{"place":"B","depart":"23:55"},{"place":"C","arrive":"24:40"}]`
  )
  expect route.legs.map(leg => "{leg.from()}{leg.to()} {leg.depart}-{leg.arrive}")
    == ["AB 1410-1435", "BC 1435-1480"]
  expect Route.from_stops(route.stops()) == route
}

test "a route keeps its direction" {
  route = read_route(
    `[{"place":"B","depart":"10:00"},{"place":"A","depart":"10:30"},{"place":"B","arrive":"11:00"}]`
  )
  expect route.stops().map(stop => stop.place) == ["B", "A", "B"]
}

test "a route that can't be run is refused" {
  text = each(
    `[{"place":"A","depart":"23:30"},{"place":"B","arrive":"00:40"}]`,
    `[{"place":"A","depart":"10:00"},{"place":"A","arrive":"11:00"}]`,
    `[{"place":"A"},{"place":"B","arrive":"11:00"}]`,
    `[{"place":"A","depart":"10:00"},{"place":"B"}]`,
    `[{"place":"A","arrive":"10:00"},{"place":"B","arrive":"11:00"}]`,
    `[{"place":"A","depart":"10:00"},{"place":"B","depart":"11:00"}]`,
    `[{"place":"A","depart":"10:00"},{"place":"B","arrive":"11:00","depart":"10:59"},{"place":"C","arrive":"12:00"}]`,
  )
  expect read_route(text) fails error.Error { status: 400, .. }
}

test "any stops are refused, or make a route that reads back" (stops: Stops) {
  route = Route.from_stops(stops) catch _ { return }
  expect Route.from_stops(route.stops()) == route
}
