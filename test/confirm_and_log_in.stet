// Confirms a month of 100 trains after seven years of nightly closures, while someone logs in.
import settings
import tasks
import web { Client }
import ./nightly { Dates, Line, cancel, close, in_time, with_railway }
import ./run { log_in, send }

fn confirm_a_month(pat: Client, eve: Client) {
  (line, other) = (Line { name: "P", places: 40 }, Line { name: "Q", places: 40 })
  (line.add(eve), other.add(eve))

  years = Dates { first: "2421-01-02", last: "2427-12-31" }
  for at in 0..1_000 {
    (if at < 100 { line } else { other }).put_train(pat, "T{at}", years, 360 + 7 * (at % 100))
  }

  line.enter_nightly_job(eve, years, "01:00")
  close(eve, "W", line.sections(1), "2427-06-01T00:00", "2427-07-01T00:00")
  for at in 0..100 {
    _ = cancel(pat, "T{at}", Dates { first: "2427-06-01", last: "2427-06-30" })
  }

  close(eve, "W", line.sections(1), "2427-06-01T00:00", "2427-07-01T00:01")

  url = settings.url("URL") else panic("URL isn't set")
  in_time("confirm and log in", limit: 4s, () => {
    tasks.map_index(2, at => {
      if at == 0 {
        return send(pat, "POST", "/closures/W/confirm").at("run_count").int() == 3_000
      }

      _ = tasks.sleep(500ms)
      _ = log_in(url, "engineers")
      true
    }) == [true, true]
  })
}

fn main() { with_railway(confirm_a_month) }
