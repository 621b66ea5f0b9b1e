// Searches 200 trains for a closure's unsettled runs, after seven years of nightly closures that
// a quarter of them meet.
import web { Client }
import ./support/railway {
  Dates, Line, add_line, announce, close, enter_nightly_job, groups, put_train,
}
import ./support/server { in_time, with_server }

fn find_the_open_run(pat: Client, eve: Client) {
  line = Line("P", 40)
  add_line(eve, line)

  years = Dates("2421-01-02", "2427-12-31")
  for at in 0..200 { put_train(pat, "T{at}", years, line.route(7 * at)) }
  close(eve, "W", line.stretch(0, 1), "2427-05-31T00:00", "2427-06-30T00:00")
  enter_nightly_job(eve, List.filled(3, line), years, "23:00")
  for at in 0..200 {
    last = if at == 99 { "2427-06-28" } else { "2427-06-29" }
    _ = announce(pat, "T{at}", Dates("2427-05-31", last), :cancel)
  }

  unsettled: Url = "/runs?closure=W&status=open&status=overdue"
  in_time("find the open run", () => groups(pat, unsettled) == [("T99", "open", 1)])
  in_time("find it among W's dates", () => {
    groups(pat, "{unsettled}&from=2427-05-31&to=2427-06-29") == [("T99", "open", 1)]
  })
}

fn main() { with_server(it => find_the_open_run(it.pat, it.eve)) }
