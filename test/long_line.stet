// Lists, announces and confirms a train whose long line has had years of nightly closures.
import web { Client }
import ./nightly { Dates, Line, cancel, close, groups, in_time, with_railway }
import ./run { send }

fn on(date: Str) -> Dates { Dates { first: date, last: date } }

pub fn run_beside_nightly_job(pat: Client, eve: Client, places: Int, since: Str) {
  (line, other) = (Line { name: "P", places }, Line { name: "Q", places: 3 })
  (line.add(eve), other.add(eve))

  years = Dates { first: since, last: "2427-12-31" }
  line.put_train(pat, "T", years, 360)
  close(eve, "X", line.sections(1), "{since}T00:00", "{since}T23:00")
  _ = cancel(pat, "T", on(since))
  close(eve, "W", line.sections(1), "2427-06-01T00:00", "2427-07-01T00:00")
  _ = cancel(pat, "T", on("2427-06-30"))
  other.put_train(pat, "U", Dates { first: "2427-01-01", last: "2427-12-31" }, 360)
  close(eve, "V", other.sections(1), "2427-06-01T00:00", "2427-06-02T00:00")
  line.enter_nightly_job(eve, years, "01:00")

  in_time("cancel one run", () => cancel(pat, "T", on("2427-06-01")).at("train").text() == "T")
  in_time("list that run", () => {
    listed = send(pat, "GET", "/trains/T/runs?from=2427-06-01&to=2427-06-01")
    listed.at("runs").items().map(it => it.at("status").text() == "settled") == [true]
  })

  in_time("search for another line's closure", () => groups(pat, "/runs?closure=V") == ["U open 1"])

  close(eve, "W", line.sections(1), "2427-06-01T00:00", "2427-07-01T00:01")
  in_time("confirm", () => send(pat, "POST", "/closures/W/confirm").at("run_count").int() == 2)
  in_time("list every run", () => groups(pat, "/runs") == ["T settled 3", "T open 28", "U open 1"])

  line.put_train(pat, "Night", years, 120)
  in_time("list a train that meets every closure", () => {
    groups(pat, "/runs?closure=P-2427-06-01-0") == ["Night open 1"]
  })
}

fn main() {
  with_railway((pat, eve) => run_beside_nightly_job(pat, eve, 200, "2424-01-01"))
}
