// Searches and confirms 100 long night journeys, after ten years of nightly closures that shut the
// start of their line while they're further along it.
import web { Client }
import ./nightly { Dates, Line, cancel, close, groups, in_time, with_railway }
import ./run { send }

fn run_ahead_of_work(pat: Client, eve: Client) {
  line = Line { name: "P", places: 500 }
  line.add(eve)

  years = Dates { first: "2418-01-01", last: "2427-12-31" }
  for at in 0..100 { line.put_train(pat, "T{at}", years, 1_380 - at) }
  close(eve, "W", line.sections(1), "2427-06-01T00:00", "2427-07-01T00:00")
  for at in 0..100 {
    _ = cancel(pat, "T{at}", Dates { first: "2427-06-01", last: "2427-06-30" })
  }

  close(eve, "W", line.sections(1), "2427-06-01T00:00", "2427-07-01T00:01")
  Line { ..line, places: 40 }.enter_nightly_job(eve, years, "01:00")

  in_time("confirm", () => send(pat, "POST", "/closures/W/confirm").at("run_count").int() == 3_000)
  in_time("find nothing left", () => groups(pat, "/runs?status=open&status=overdue").is_empty())
}

fn main() { with_railway(run_ahead_of_work) }
