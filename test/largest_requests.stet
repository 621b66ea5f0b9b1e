// Enters a year of a regional railway, sends the largest requests that the server takes, and then
// kills it. The dates start in 2010, so that every announcement is late.
import json
import web { Client }
import ./support/railway {
  Dates, LaterRoute, Line, Part, add_line, announce, close, count_runs, date, days_after, put_train,
}
import ./support/server { Server, send, timed, with_server }

const place_count = 500
const train_count = 2_000
const closure_count = 2_000

const first_day = date("2010-01-01")
const year = Dates.starting(first_day, 365)
const ten_years = Dates.starting(first_day, 3_660)

// The network is a ring of two lines, which meet at their first and last places.
const main_line = Line("P", place_count)
const loop_line = between_ends_of(main_line, Line("Q", place_count))

fn between_ends_of(ends: Line, way: Line) -> Line {
  Line {
    places: ends.places.first_items(1)
      + way.places[1..way.places.size - 1]
      + ends.places.last_items(1),
  }
}

fn enter_railway(pat: Client, eve: Client) {
  for it in [main_line, loop_line] { add_line(eve, it) }
  for at in 0..train_count {
    put_train(pat, "T{at}", year, main_line.stretch(at % 23 * 20, 39).route(at * 7 % 1_440, 5))
  }

  for at in 0..closure_count {
    (night, morning) = (days_after(first_day, at % 365), days_after(first_day, at % 365 + 1))
    close(eve, "N{at}", main_line.stretch(at * 37 % 497, 2), "{night}T23:00", "{morning}T05:00")
  }
}

// How many of an announcement's runs were late, for each team that has any.
fn late_counts(reply: json.Doc) -> List<Int> {
  reply.at("late").items().map(it => it.at("run_count").int())
}

// The longest route, on the most days, under a closure of the whole line.
fn time_longest_train(pat: Client, eve: Client) {
  put_train(pat, "longest", ten_years, main_line.route(0, 28))
  close(eve, "all", main_line, "{first_day}T00:00", "{days_after(first_day, 3_700)}T00:00")
  timed("list every run", () => count_runs(pat, "all", "overdue") == train_count * 365 + 3_660)
  timed("list the longest train's runs", () => {
    send(pat, "GET", "/trains/longest/runs").at("runs").items().count() == 3_660
  })

  // Planners entered the train over the first year's closures, and engineers closed the rest.
  timed("divert the longest train", () => {
    late = late_counts(announce(pat, "longest", ten_years, :divert(loop_line.route(0, 28))))
    late.size == 2 and late.sum() == 3_660
  })
}

// The most later routes, as long as will fit in a request. They differ only in their last minute,
// so they're as slow as they can be to tell apart.
fn time_most_timetables(pat: Client) {
  first_route = main_line.stretch(0, 349).route(0, 4)  // It arrives at 23:16.
  later = List.filled_by(20, at => {
    var route = copy first_route
    route[route.size - 1].arrive = "23:{17 + at}"
    LaterRoute { from: days_after(first_day, 174 * (at + 1)), route }
  })

  timed("enter a train with the most timetables", () => {
    put_train(pat, "Most", ten_years, first_route, later)
    send(pat, "GET", "/trains/Most").at("later_routes").items().count() == 20
  })

  timed("cancel its runs", () => late_counts(announce(pat, "Most", ten_years, :cancel)) == [3_660])
  timed("group its runs", () => {
    first = send(pat, "GET", "/runs?limit=1")
    first.at("items").item(0).at("groups").items().count() == 21
  })
}

// The most parts, each of the most places. Each goes 49 sections along the loop line, and then
// shuttles over the last of them.
fn longest_parts(by: Str) -> List<Part> {
  List.filled_by(10, part => {
    places = List.filled_by(place_count, at => {
      copy loop_line.places[1 + 49 * part + if at < 50 { at } else { 48 + at % 2 }]
    })

    Part { by, route: Line { places }.route(part * 1_000, 2) }
  })
}

// The train goes along the loop line, and then back over the main line's last section, which is
// closed.
fn time_most_parts(pat: Client) {
  way = Line { places: loop_line.places[1..] + [copy main_line.places[place_count - 2]] }
  put_train(pat, "InParts", ten_years, way.route(0, 28))
  for by in ["bus", "train"] {
    timed("run a train in the most parts", () => {
      late_counts(announce(pat, "InParts", ten_years, :run_in_parts(longest_parts(by)))) == [3_660]
    })

    timed("find what its passengers lose", () => {
      first = send(pat, "GET", "/runs?limit=1")
      group = first.at("items").item(0).at("groups").item(0)
      group.at("gaps").json() == `[{"from":"Q491","to":"P498"}]`
        and group.at("missed").items().count() == 9
    })
  }
}

fn send_largest_requests(edit server: Server) {
  enter_railway(server.pat, server.eve)
  timed("search every train for nothing", () => count_runs(server.pat, "N0", "settled") == 0)
  time_longest_train(server.pat, server.eve)
  time_most_timetables(server.pat)
  time_most_parts(server.pat)

  server.kill_and_restart()
  timed("find the announcements after a kill", () => {
    count_runs(server.pat, "all", "settled") == 3 * 3_660
  })
}

fn main() { with_server(stop_within: 10s, send_largest_requests) }
