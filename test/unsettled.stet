// Searches 200 trains for a closure's unsettled runs, after seven years of nightly closures that
// a quarter of them meet.
import web { Client }
import ./nightly { Dates, Line, cancel, close, groups, in_time, with_railway }

fn find_the_open_run(pat: Client, eve: Client) {
  line = Line { name: "P", places: 40 }
  line.add(eve)

  years = Dates { first: "2421-01-02", last: "2427-12-31" }
  for at in 0..200 { line.put_train(pat, "T{at}", years, 7 * at) }
  close(eve, "W", line.sections(1), "2427-05-31T00:00", "2427-06-30T00:00")
  line.enter_nightly_job(eve, years, "23:00")
  for at in 0..200 {
    last = if at == 99 { "2427-06-28" } else { "2427-06-29" }
    _ = cancel(pat, "T{at}", Dates { first: "2427-05-31", last })
  }

  unsettled: Url = "/runs?closure=W&status=open&status=overdue"
  in_time("find the open run", () => groups(pat, unsettled) == ["T99 open 1"])
  in_time("find it among W's dates", () => {
    groups(pat, "{unsettled}&from=2427-05-31&to=2427-06-29") == ["T99 open 1"]
  })
}

fn main() { with_railway(find_the_open_run) }
