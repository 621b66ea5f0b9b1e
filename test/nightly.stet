// Helpers for the scripts that run a railway with years of closures. They're run as run.stet is.
// Their years are 400 ahead, so that no deadline has passed.
import exec
import io
import json
import settings
import tasks
import time { Date }
import web { Client }
import ./run { log_in, person, route, section, send }

// Runs `steps` with a planner and an engineer, on a fresh server.
pub fn with_railway<E>(steps: fn(Client, Client) fails E) {
  url = settings.url("URL") else panic("URL isn't set")
  io.with_temp_folder(folder => {
    server = run.start(folder)
    admin = log_in(url, "admin")
    for team in ["planners", "engineers"] {
      _ = send(admin, "POST", "/people", person(team).put("team", team).finish())
    }

    steps(log_in(url, "planners"), log_in(url, "engineers"))
    if exec.stop(server, :term, 60s) is not :exited(0) { panic("the server didn't stop cleanly") }
  })
}

pub fn in_time<E>(what: Literal, limit: Duration = 10s, step: fn() -> Bool fails E) fails E {
  began = Clock.monotonic()
  run.timed(what, step)
  if Clock.monotonic() - began > limit { panic("a step took too long") }
}

// Its places are numbered from 1, so that no two lines meet.
pub data Line { name: Text, places: Int }

pub fn Line.add(self, eve: Client) {
  for at in 1..@places { _ = send(eve, "POST", "/sections", section(@name, at)) }
}

// Each date from `first` to `last`.
pub data Dates { first: Text, last: Text }

pub fn Dates.list(self) -> List<Date> {
  (Date.parse(@first) else panic("no date")).through(Date.parse(@last) else panic("no date"))
}

pub fn Dates.field(self) -> Text { "\"days\":[\{\"first\":\"{@first}\",\"last\":\"{@last}\"}]" }

// The train takes a minute between places.
pub fn Line.put_train(self, pat: Client, name: Str, dates: Dates, leaves: Int) {
  _ = send(pat, "PUT", "/trains/{name}", "\{{dates.field()},{route(@name, 1, @places, leaves, 1)}}")
}

// The JSON of the line's first few sections.
pub fn Line.sections(self, count: Int) -> Text {
  List.filled_by(count, at => section(@name, at + 1)).join(",")
}

pub fn close(eve: Client, name: Str, sections: Str, from: Str, until: Str) {
  work = "\{\"sections\":[{sections}],\"from\":\"{from}\",\"until\":\"{until}\"}"
  _ = send(eve, "PUT", "/closures/{name}", work)
}

// Three gangs shut the whole line on each date, until about the next 05:00. Each closure is changed
// twice.
pub fn Line.enter_nightly_job(self, eve: Client, dates: Dates, from: Str) {
  sections = @sections(@places - 1)
  _ = tasks.map(dates.list(), max_tasks: 8, date => {
    morning = if from < "05:00" { date } else { date.plus_days(1) else panic("too far") }
    for gang in 0..3 {
      for until in ["05:00", "05:10", "05:20"] {
        close(eve, "{@name}-{date}-{gang}", sections, "{date}T{from}", "{morning}T{until}")
      }
    }
  })
}

pub fn cancel(pat: Client, train: Str, dates: Dates) -> json.Doc {
  send(pat, "POST", "/trains/{train}/announcements", "\{{dates.field()},\"action\":\"cancel\"}")
}

// The groups on all the pages of a list of runs, as in "T open 28".
pub fn groups(api: Client, list: Url) -> List<Text> {
  var found = List<Text>(), cursor = ""
  loop {
    listed = send(api, "GET", list.add_query_param("cursor", cursor))
    for train in listed.at("items").items() {
      for it in train.at("groups").items() {
        found.push("{train.at("train").text()} {it.at("status").text()} {it.at("run_count").int()}")
      }
    }

    cursor = copy (listed.at("next").opt_text() else return found)
  }
}
