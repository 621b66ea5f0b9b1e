// Searches and confirms 100 long night journeys, after ten years of nightly closures that shut the
// start of their line while they're further along it.
import web { Client }
import ./support/railway {
  Dates, Line, add_line, announce, close, confirm, enter_nightly_job, groups, put_train,
}
import ./support/server { in_time, with_server }

fn run_ahead_of_work(pat: Client, eve: Client) {
  line = Line("P", 500)
  add_line(eve, line)

  years = Dates("2418-01-01", "2427-12-31")
  for at in 0..100 { put_train(pat, "T{at}", years, line.route(1_380 - at)) }
  close(eve, "W", line.stretch(0, 1), "2427-06-01T00:00", "2427-07-01T00:00")
  for at in 0..100 {
    _ = announce(pat, "T{at}", Dates("2427-06-01", "2427-06-30"), :cancel)
  }

  close(eve, "W", line.stretch(0, 1), "2427-06-01T00:00", "2427-07-01T00:01")
  enter_nightly_job(eve, List.filled(3, line.stretch(0, 39)), years, "01:00")

  in_time("confirm", () => confirm(pat, "W").at("run_count").int() == 3_000)
  in_time("find nothing left", () => groups(pat, "/runs?status=open&status=overdue").is_empty())
}

fn main() { with_server(it => run_ahead_of_work(it.pat, it.eve)) }
