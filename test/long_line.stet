// Lists, announces and confirms a train whose long line has had years of nightly closures.
import web { Client }
import ./support/railway {
  Dates, Line, add_line, announce, close, confirm, enter_nightly_job, groups, put_train,
}
import ./support/server { in_time, send, with_server }

fn on(date: Str) -> Dates { Dates(date, date) }

fn run_beside_nightly_job(pat: Client, eve: Client, places: Int, since: Str) {
  (line, other) = (Line("P", places), Line("Q", 3))
  for it in [line, other] { add_line(eve, it) }

  years = Dates(since, "2427-12-31")
  put_train(pat, "T", years, line.route(360))
  close(eve, "X", line.stretch(0, 1), "{since}T00:00", "{since}T23:00")
  _ = announce(pat, "T", on(since), :cancel)
  close(eve, "W", line.stretch(0, 1), "2427-06-01T00:00", "2427-07-01T00:00")
  _ = announce(pat, "T", on("2427-06-30"), :cancel)
  put_train(pat, "U", Dates("2427-01-01", "2427-12-31"), other.route(360))
  close(eve, "V", other.stretch(0, 1), "2427-06-01T00:00", "2427-06-02T00:00")
  enter_nightly_job(eve, List.filled(3, line), years, "01:00")

  in_time("cancel one run", () => {
    announce(pat, "T", on("2427-06-01"), :cancel).at("train").text() == "T"
  })

  in_time("list that run", () => {
    listed = send(pat, "GET", "/trains/T/runs?from=2427-06-01&to=2427-06-01")
    listed.at("runs").items().map(it => it.at("status").text() == "settled") == [true]
  })

  in_time("search for another line's closure", () => {
    groups(pat, "/runs?closure=V") == [("U", "open", 1)]
  })

  close(eve, "W", line.stretch(0, 1), "2427-06-01T00:00", "2427-07-01T00:01")
  in_time("confirm", () => confirm(pat, "W").at("run_count").int() == 2)
  in_time("list every run", () => {
    groups(pat, "/runs") == [("T", "settled", 3), ("T", "open", 28), ("U", "open", 1)]
  })

  put_train(pat, "Night", years, line.route(120))
  in_time("list a train that meets every closure", () => {
    groups(pat, "/runs?closure=2427-06-01-0") == [("Night", "open", 1)]
  })
}

// The longer the line, the fewer the years.
fn main() {
  for (places, since) in [(100, "2420-01-01"), (200, "2424-01-01"), (500, "2426-01-01")] {
    with_server(it => run_beside_nightly_job(it.pat, it.eve, places, since))
  }
}
