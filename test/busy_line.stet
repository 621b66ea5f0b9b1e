// Searches a year of a line on which every train passes every closure. It's run as run.stet is.
import exec
import settings
import ./run { closure, count_runs, date, first_days, log_in, person, route, section, send }

fn main() {
  url = settings.url("URL") else panic("URL isn't set")
  var server = run.start()
  admin = log_in(url, "admin")
  for team in ["planners", "engineers"] {
    _ = send(admin, "POST", "/people", person(team).put("team", team).finish())
  }

  (pat, eve) = (log_in(url, "planners"), log_in(url, "engineers"))
  for at in 0..60 { _ = send(eve, "POST", "/sections", section("P", at)) }
  for at in 0..3_000 {
    journey = route("P", 0, 40, at * 7 % 1_440, 3)
    _ = send(pat, "PUT", "/trains/T{at}", "\{{first_days(365)},{journey}}")
  }

  // Three gangs work each night, and each closure is changed twice.
  for until in ["05:00", "05:10", "05:20"] {
    for at in 0..3 * 365 {
      night = closure(at % 3 * 6, 40, "{date(at / 3)}T23:00", "{date(at / 3 + 1)}T{until}")
      _ = send(eve, "PUT", "/closures/N{at}", night)
    }
  }

  run.timed("search every train for nothing", () => count_runs(pat, "N0", "settled") == 0)
  _ = exec.stop(server, :term, 10s)
}
