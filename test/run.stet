// Runs the built server on real sockets and files: a year of a regional railway, and then the
// largest requests that it takes. It's run in an empty folder, with the program's path in PROGRAM,
// a free port in PORT, and its address in URL.
import exec
import json
import settings
import time { Date }
import web

const place_count = 500
const train_count = 2_000
const closure_count = 2_000

// Starts the server, and waits until it says that it's ready.
pub fn start(folder: Path? = none) -> exec.Child {
  program = settings.program("PROGRAM") else panic("PROGRAM isn't set")
  options = exec.Start {
    output: :pipe,
    folder,
    overrides: exec.any_environment(),
    settings: [
      exec.EnvVar { name: "ADMIN_NAME", value: "admin" },
      exec.EnvVar { name: "ADMIN_PASSWORD", value: "a long password" },
    ],
  }

  :started(server) = exec.start(program, options) else panic("the server didn't start")
  if Exec.stream(server, :output)?.next() is none { panic("the server didn't start") }
  server
}

pub fn send(api: web.Client, method: Str, path: Url, body: Str = "") -> json.Doc {
  request = web.Request {
    method,
    body: if body == "" { :empty } else { :bytes("application/json", body) },
  }

  json.parse(api.request(path, request).body)
}

pub fn person(name: Str) -> json.Writer {
  json.object().put("name", name).put("password", "a long password")
}

pub fn log_in(url: Url, name: Str) -> web.Client {
  var api = web.Client { site: web.site(url) }
  token = send(api, "POST", "/login", person(name).finish()).at("token").text()
  api.auth = web.bearer_from_secret(copy token, url)
  api
}

// The network has two lines, P and Q, which meet at their first and last places.
fn place(line: Str, at: Int) -> Text {
  if at == 0 or at == place_count - 1 { "P{at}" } else { "{line}{at}" }
}

pub fn section(line: Str, at: Int) -> Text {
  json.object().put("from", place(line, at)).put("to", place(line, at + 1)).finish()
}

fn stop(name: Str, minute: Int, is_last: Bool) -> Text {
  clock = "{(minute / 60).zero_pad(2)}:{(minute % 60).zero_pad(2)}"
  json.object().put("place", name).put(if is_last { "arrive" } else { "depart" }, clock).finish()
}

pub fn route(line: Str, first: Int, size: Int, leaves: Int, minutes_apart: Int) -> Text {
  stops = List.filled_by(
    size,
    at => stop(place(line, first + at), leaves + at * minutes_apart, at == size - 1),
  )
  "\"route\":[{stops.join(",")}]"
}

// Dates count from the start of 2010, so that every announcement here is late.
pub fn date(offset: Int) -> Date {
  Date { year: 2010, month: 1, day: 1 }.plus_days(offset) else panic("too far")
}

pub fn first_days(count: Int) -> Text {
  "\"days\":[\{\"first\":\"{date(0)}\",\"last\":\"{date(count - 1)}\"}]"
}

pub fn closure(first: Int, size: Int, from: Str, until: Str) -> Text {
  sections = List.filled_by(size, at => section("P", first + at)).join(",")
  "\{\"sections\":[{sections}],\"from\":\"{from}\",\"until\":\"{until}\"}"
}

pub fn count_runs(api: web.Client, closure_name: Str, status: Str) -> Int {
  var total = 0, cursor = ""
  loop {
    page = send(api, "GET", "/runs?closure={closure_name}&status={status}&cursor={cursor}")
    for train in page.at("items").items() {
      for group in train.at("groups").items() { total += group.at("run_count").int() }
    }

    cursor = copy (page.at("next").opt_text() else return total)
  }
}

pub fn timed<E>(what: Literal, step: fn() -> Bool fails E) fails E {
  began = Clock.monotonic()
  if not step() { panic("a step got the wrong answer") }
  Console.print("{what}: {Clock.monotonic() - began}")
}

fn enter_railway(pat: web.Client, eve: web.Client) {
  for at in 0..place_count - 1 {
    for line in ["P", "Q"] { _ = send(eve, "POST", "/sections", section(line, at)) }
  }

  for at in 0..train_count {
    journey = route("P", at % 23 * 20, 40, at * 7 % 1_440, 5)
    _ = send(pat, "PUT", "/trains/T{at}", "\{{first_days(365)},{journey}}")
  }

  for at in 0..closure_count {
    night = closure(at * 37 % 497, 2, "{date(at % 365)}T23:00", "{date(at % 365 + 1)}T05:00")
    _ = send(eve, "PUT", "/closures/N{at}", night)
  }
}

// The most later routes, as long as will fit in a request. They differ only in their last minute,
// so they're as slow as they can be to tell apart.
fn time_most_timetables(pat: web.Client) {
  journeys = List.filled_by(21, at => route("P", 0, 350, 0, 4).replace("23:16", "23:{16 + at}"))
  later = List.filled_by(20, at => "\{\"from\":\"{date(174 * (at + 1))}\",{journeys[at + 1]}}")
  train = "\{{first_days(3_660)},{journeys[0]},\"later_routes\":[{later.join(",")}]}"
  timed(
    "enter a train with the most timetables",
    () => send(pat, "PUT", "/trains/Most", train).at("later_routes").items().count() == 20,
  )
  timed("cancel its runs", () => {
    reply = send(
      pat,
      "POST",
      "/trains/Most/announcements",
      "\{{first_days(3_660)},\"action\":\"cancel\"}",
    )
    reply.at("late").item(0).at("run_count").int() == 3_660
  })

  timed("group its runs", () => {
    first = send(pat, "GET", "/runs?limit=1")
    first.at("items").item(0).at("groups").items().count() == 21
  })
}

// The most parts, each of the most places. Each goes 49 sections along Q, and then shuttles over
// the last of them.
fn longest_parts(by: Str) -> Text {
  parts = List.filled_by(10, part => {
    stops = List.filled_by(place_count, at => {
      name = place("Q", 1 + 49 * part + if at < 50 { at } else { 48 + at % 2 })
      stop(name, part * 1_000 + at * 2, at == place_count - 1)
    })

    "\{\"by\":\"{by}\",\"route\":[{stops.join(",")}]}"
  })

  "\"action\":\"run_in_parts\",\"parts\":[{parts.join(",")}]"
}

// The train goes along Q, and then back over the last section of P, which is closed.
fn time_most_parts(pat: web.Client) {
  booked = List.filled_by(place_count, at => {
    is_last = at == place_count - 1
    stop(if is_last { place("P", at - 1) } else { place("Q", at + 1) }, at * 28, is_last)
  })

  _ = send(pat, "PUT", "/trains/InParts", "\{{first_days(3_660)},\"route\":[{booked.join(",")}]}")
  for by in ["bus", "train"] {
    timed("run a train in the most parts", () => {
      plan = "\{{first_days(3_660)},{longest_parts(by)}}"
      send(pat, "POST", "/trains/InParts/announcements", plan)
          .at("late")
          .item(0)
          .at("run_count")
          .int()
        == 3_660
    })

    timed("find what its passengers lose", () => {
      first = send(pat, "GET", "/runs?limit=1")
      group = first.at("items").item(0).at("groups").item(0)
      group.at("gaps").json() == `[{"from":"Q491","to":"P498"}]`
        and group.at("missed").items().count() == 9
    })
  }
}

fn main() {
  url = settings.url("URL") else panic("URL isn't set")
  var server = start()
  admin = log_in(url, "admin")
  for team in ["planners", "engineers"] {
    _ = send(admin, "POST", "/people", person(team).put("team", team).finish())
  }

  (pat, eve) = (log_in(url, "planners"), log_in(url, "engineers"))
  enter_railway(pat, eve)

  timed("search every train for nothing", () => count_runs(pat, "N0", "settled") == 0)

  // The longest route, on the most days, under a closure of the whole line.
  ten_years = first_days(3_660)
  _ = send(pat, "PUT", "/trains/longest", "\{{ten_years},{route("P", 0, place_count, 0, 28)}}")
  _ = send(
    eve,
    "PUT",
    "/closures/all",
    closure(0, place_count - 1, "{date(0)}T00:00", "{date(3_700)}T00:00"),
  )
  timed("list every run", () => count_runs(pat, "all", "overdue") == train_count * 365 + 3_660)
  timed(
    "list the longest train's runs",
    () => send(pat, "GET", "/trains/longest/runs").at("runs").items().count() == 3_660,
  )

  diversion = "\{{ten_years},\"action\":\"divert\",{route("Q", 0, place_count, 0, 28)}}"
  timed("divert the longest train", () => {
    reply = send(pat, "POST", "/trains/longest/announcements", diversion)

    // Planners entered the train over the first year's closures, and engineers closed the rest.
    late = reply.at("late").items().map(it => it.at("run_count").int())
    late.size == 2 and late.sum() == 3_660
  })

  time_most_timetables(pat)
  time_most_parts(pat)

  _ = exec.stop(server, :kill, 0s)
  server = start()
  timed("find the announcements after a kill", () => count_runs(pat, "all", "settled") == 3 * 3_660)
  if exec.stop(server, :term, 10s) is not :exited(0) { panic("the server didn't stop cleanly") }
}
