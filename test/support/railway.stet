// Enters lines, trains, closures and plans for the scripts in test/, and reads back their runs.
// A script whose deadlines mustn't have passed sets its dates centuries ahead.
import json { Json }
import tasks
import time { Date }
import web { Client }
import ./server { send }

// Each date from `first` to `last`. It's sent as one range of `days`.
pub data Dates is Json { first: Date, last: Date, weekdays: List<Text>? = none }

pub fn date(text: Str) -> Date { Date.parse(text) else panic("that isn't a date") }

pub fn days_after(start: Date, count: Int) -> Date {
  start.plus_days(count) else panic("that's beyond the calendar")
}

pub fn Dates.new(first: Str, last: Str) -> Dates { Dates { first: date(first), last: date(last) } }

pub fn Dates.starting(first: Date, count: Int) -> Dates {
  Dates { first, last: days_after(first, count - 1) }
}

// Minutes after midnight, as in "25:10".
pub fn clock(minute: Int) -> Text { "{(minute / 60).zero_pad(2)}:{(minute % 60).zero_pad(2)}" }

// Some places in order of travel, with a section between each and the next.
pub data Line { places: List<Text> }

// Its places are numbered from 0, as in P0 and P1.
pub fn Line.new(name: Str, size: Int) -> Line {
  Line { places: List.filled_by(size, at => "{name}{at}") }
}

// The stretch that has this many sections, from the place at `first`.
pub fn Line.stretch(self, first: Int, section_count: Int) -> Line {
  Line { places: @places[first..=first + section_count] }
}

data Section is Json { from: Text, to: Text }

fn Line.sections(self) -> List<Section> {
  List.filled_by(@places.size - 1, at => Section { from: @places[at], to: @places[at + 1] })
}

pub data Stop is Json { place: Text, arrive: Text? = none, depart: Text? = none }

// A journey along the whole line, with one time at each place.
pub fn Line.route(self, leaves: Int, minutes_apart: Int = 1) -> List<Stop> {
  List.filled_by(@places.size, at => {
    (place, time) = (@places[at], clock(leaves + at * minutes_apart))
    if at == @places.size - 1 { Stop { place, arrive: time } } else { Stop { place, depart: time } }
  })
}

pub fn add_line(eve: Client, line: Line) {
  for section in line.sections() { _ = send(eve, "POST", "/sections", json.encode(section)) }
}

pub data LaterRoute is Json { from: Date, route: List<Stop> }

pub fn put_train(pat: Client, name: Str, dates: Dates, route: [Stop], later: [LaterRoute] = []) {
  train = json.object().put("days", [dates]).put("route", route).put("later_routes", later)
  _ = send(pat, "PUT", "/trains/{name}", train.finish())
}

// Enters or changes a closure of the whole of `line`.
pub fn close(eve: Client, name: Str, line: Line, from: Str, until: Str) {
  work = json.object().put("sections", line.sections()).put("from", from).put("until", until)
  _ = send(eve, "PUT", "/closures/{name}", work.finish())
}

// On each date, each gang shuts its stretch until about the next 05:00, and changes that closure
// twice. The closures have names like "2427-06-01-0", which is the first gang's.
pub fn enter_nightly_job(eve: Client, gangs: [Line], dates: Dates, from: Str) {
  _ = tasks.map(dates.first.through(dates.last), max_tasks: 8, night => {
    morning = if from < "05:00" { night } else { days_after(night, 1) }
    for gang, stretch in gangs {
      for until in ["05:00", "05:10", "05:20"] {
        close(eve, "{night}-{gang}", stretch, "{night}T{from}", "{morning}T{until}")
      }
    }
  })
}

pub data Part is Json { by: Text, route: List<Stop> }
pub type Plan = cancel | divert(List<Stop>) | run_in_parts(List<Part>)

pub fn announce(pat: Client, train: Str, dates: Dates, plan: Plan) -> json.Doc {
  days = json.object().put("days", [dates])
  body = match plan {
    :cancel => days.put("action", "cancel")
    :divert(route) => days.put("action", "divert").put("route", route)
    :run_in_parts(parts) => days.put("action", "run_in_parts").put("parts", parts)
  }

  send(pat, "POST", "/trains/{train}/announcements", body.finish())
}

pub fn confirm(pat: Client, closure: Str) -> json.Doc {
  send(pat, "POST", "/closures/{closure}/confirm")
}

// The train, the status and the `run_count` of each group, on all the pages of a list of runs.
pub fn groups(api: Client, list: Url) -> List<(Text, Text, Int)> {
  var found = List<(Text, Text, Int)>(), cursor = ""
  loop {
    listed = send(api, "GET", list.add_query_param("cursor", cursor))
    for train in listed.at("items").items() {
      for it in train.at("groups").items() {
        found.push((train.at("train").text(), it.at("status").text(), it.at("run_count").int()))
      }
    }

    cursor = copy (listed.at("next").opt_text() else return found)
  }
}

pub fn count_runs(api: Client, closure: Str, status: Str) -> Int {
  groups(api, "/runs?closure={closure}&status={status}").sum(((_, _, run_count)) => run_count)
}
