// Searches a year of a line on which every train passes every closure.
import web { Client }
import ./support/railway { Dates, Line, add_line, count_runs, enter_nightly_job, put_train }
import ./support/server { timed, with_server }

fn search_busy_line(pat: Client, eve: Client) {
  (line, year) = (Line("P", 61), Dates("2010-01-01", "2010-12-31"))
  add_line(eve, line)
  for at in 0..3_000 {
    put_train(pat, "T{at}", year, line.stretch(0, 39).route(at * 7 % 1_440, 3))
  }

  enter_nightly_job(eve, List.filled_by(3, gang => line.stretch(gang * 6, 40)), year, "23:00")

  timed("search every train for nothing", () => count_runs(pat, "2010-01-01-0", "settled") == 0)
}

fn main() {
  with_server(stop_within: 10s, it => search_busy_line(it.pat, it.eve))
}
