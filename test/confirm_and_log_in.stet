// Confirms a month of 100 trains after seven years of nightly closures, while someone logs in.
import tasks
import web { Client }
import ./support/railway {
  Dates, Line, add_line, announce, close, confirm, enter_nightly_job, put_train,
}
import ./support/server { in_time, log_in, with_server }

fn confirm_a_month(pat: Client, eve: Client) {
  (line, other) = (Line("P", 40), Line("Q", 40))
  for it in [line, other] { add_line(eve, it) }

  years = Dates("2421-01-02", "2427-12-31")
  for at in 0..1_000 {
    own = if at < 100 { line } else { other }
    put_train(pat, "T{at}", years, own.route(360 + 7 * (at % 100)))
  }

  enter_nightly_job(eve, List.filled(3, line), years, "01:00")
  close(eve, "W", line.stretch(0, 1), "2427-06-01T00:00", "2427-07-01T00:00")
  for at in 0..100 {
    _ = announce(pat, "T{at}", Dates("2427-06-01", "2427-06-30"), :cancel)
  }

  close(eve, "W", line.stretch(0, 1), "2427-06-01T00:00", "2427-07-01T00:01")

  in_time("confirm and log in", limit: 4s, () => {
    tasks.map_index(2, at => {
      if at == 0 { return confirm(pat, "W").at("run_count").int() == 3_000 }

      _ = tasks.sleep(500ms)
      _ = log_in("eve")
      true
    }) == [true, true]
  })
}

fn main() { with_server(it => confirm_a_month(it.pat, it.eve)) }
