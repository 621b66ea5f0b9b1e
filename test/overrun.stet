// Confirms a month's closure that touches 100 daily trains, on a railway of 1,000 that also has a
// year of nightly work.
import web { Client }
import ./support/railway {
  Dates, Line, Part, add_line, announce, close, confirm, count_runs, date, days_after,
  enter_nightly_job, put_train,
}
import ./support/server { timed, with_server }

const year = Dates.starting(date("2201-08-28"), 365)
const month_begins = days_after(year.first, 100)
const line = Line("P", 40)
const other = Line("Q", 40)

fn close_for(eve: Client, day_count: Int) {
  until = days_after(month_begins, day_count)
  close(eve, "month", line.stretch(0, 1), "{month_begins}T00:00", "{until}T00:00")
}

// Every tenth train is on the line that's closed.
fn enter_railway(pat: Client, eve: Client) {
  for it in [line, other] { add_line(eve, it) }
  for at in 0..1_000 {
    own = if at % 10 == 0 { line } else { other }
    put_train(pat, "T{at}", year, own.route(360 + at % 900, 3))
  }
}

// Each run has a bus at a time of its own, so it takes the most announcements to confirm them.
fn announce_buses(pat: Client) {
  for train in 0..1_000 by 10 {
    for at in 0..31 {
      bus = Part { by: "bus", route: line.route(360 + at, 5) }
      run = Dates.starting(days_after(month_begins, at), 1)
      _ = announce(pat, "T{train}", run, :run_in_parts([bus]))
    }
  }
}

fn confirms_one_by_one(pat: Client, count: Int) -> Bool {
  reply = confirm(pat, "month")
  reply.at("run_count").int() == count and reply.at("announcements").items().count() == count
}

fn confirm_overrun(pat: Client, eve: Client) {
  enter_railway(pat, eve)
  close_for(eve, 31)
  announce_buses(pat)
  enter_nightly_job(eve, List.filled(3, line), year, "01:00")  // No train runs at that time.
  close_for(eve, 32)

  timed("confirm a month of 100 trains", () => confirms_one_by_one(pat, 3_100))
  timed("confirm it again", () => confirms_one_by_one(pat, 0))
  timed("find its settled runs", () => count_runs(pat, "month", "settled") == 3_100)
}

fn main() {
  with_server(stop_within: 10s, it => confirm_overrun(it.pat, it.eve))
}
