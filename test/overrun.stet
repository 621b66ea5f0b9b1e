// Confirms a month's closure that touches 100 daily trains, on a railway of 1,000 that also has a
// year of nightly work. It's run as run.stet is.
import exec
import settings
import web
import ./run { closure, count_runs, date, log_in, person, route, section, send, timed }

// The year begins in 2201, since runs in the past aren't reopened.
const first_day = 70_000
const month_begins = first_day + 100

fn days(first: Int, count: Int) -> Text {
  "\"days\":[\{\"first\":\"{date(first)}\",\"last\":\"{date(first + count - 1)}\"}]"
}

fn close_for(eve: web.Client, day_count: Int) {
  work = closure(0, 1, "{date(month_begins)}T00:00", "{date(month_begins + day_count)}T00:00")
  _ = send(eve, "PUT", "/closures/month", work)
}

// Every tenth train is on P, and the rest are on Q.
fn enter_railway(pat: web.Client, eve: web.Client) {
  for at in 0..39 {
    for line in ["P", "Q"] { _ = send(eve, "POST", "/sections", section(line, at)) }
  }

  for at in 0..1_000 {
    journey = route(if at % 10 == 0 { "P" } else { "Q" }, 0, 40, 360 + at % 900, 3)
    _ = send(pat, "PUT", "/trains/T{at}", "\{{days(first_day, 365)},{journey}}")
  }
}

// Three gangs work on P each night, when no train runs, and each closure is changed twice.
fn enter_nightly_work(eve: web.Client) {
  for until in ["05:00", "05:10", "05:20"] {
    for at in 0..3 * 365 {
      night = date(first_day + at / 3)
      _ = send(eve, "PUT", "/closures/N{at}", closure(0, 39, "{night}T01:00", "{night}T{until}"))
    }
  }
}

// Each run has a bus at a time of its own, so it takes the most announcements to confirm them.
fn announce_buses(pat: web.Client) {
  for train in 0..1_000 by 10 {
    for at in 0..31 {
      bus = "\{\"by\":\"bus\",{route("P", 0, 40, 360 + at, 5)}}"
      plan = "\{{days(month_begins + at, 1)},\"action\":\"run_in_parts\",\"parts\":[{bus}]}"
      _ = send(pat, "POST", "/trains/T{train}/announcements", plan)
    }
  }
}

fn confirms(pat: web.Client, count: Int) -> Bool {
  reply = send(pat, "POST", "/closures/month/confirm")
  reply.at("run_count").int() == count and reply.at("announcements").items().count() == count
}

fn main() {
  url = settings.url("URL") else panic("URL isn't set")
  server = run.start()
  admin = log_in(url, "admin")
  for team in ["planners", "engineers"] {
    _ = send(admin, "POST", "/people", person(team).put("team", team).finish())
  }

  (pat, eve) = (log_in(url, "planners"), log_in(url, "engineers"))
  enter_railway(pat, eve)
  close_for(eve, 31)
  announce_buses(pat)
  enter_nightly_work(eve)
  close_for(eve, 32)

  timed("confirm a month of 100 trains", () => confirms(pat, 3_100))
  timed("confirm it again", () => confirms(pat, 0))
  timed("find its settled runs", () => count_runs(pat, "month", "settled") == 3_100)
  if exec.stop(server, :term, 10s) is not :exited(0) { panic("the server didn't stop cleanly") }
}
