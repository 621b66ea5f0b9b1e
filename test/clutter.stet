// Draws ten years of closures of every kind that has no bearing on one month's runs. The answers
// about that month have to be just as they were without them, and to come in good time.
import random { Rng }
import tasks
import time { Date }
import web { Client }
import ./nightly { Dates, Line, cancel, close, in_time, with_railway }
import ./run { route, section, send }

const train_count = 50
const years = Dates { first: "2418-01-01", last: "2427-12-31" }
const june = Dates { first: "2427-06-01", last: "2427-06-30" }

// The trains are on P from 06:00 to 08:20 on weekdays, but were first entered for 14:00.
fn enter_trains(pat: Client) {
  days = years.field().replace("}", `,"weekdays":["mon","tue","wed","thu","fri"]}`)
  for leaves in [840, 360] {
    for at in 0..train_count {
      _ = send(pat, "PUT", "/trains/T{at}", "\{{days},{route("P", 1, 100, leaves + at % 40, 1)}}")
    }
  }
}

type Kind = at_night | just_before | other_line | behind_the_trains | old_route | whole_day

// The line, its first and last sections, and the minutes from which and until which they're shut.
fn any_work(edit rng: Rng, date: Date) -> (Text, Int, Int, Int, Int) {
  (some_way, a_while) = (rng.below(20), 1 + rng.below(120))
  is_spared = june.first <= "{date}" <= june.last and date.weekday() <= 5
  match Kind.all[rng.below(Kind.all.size)] {
    :just_before => ("P", 1, 99, 360 - a_while, 360)
    :other_line => ("Q", 1 + some_way, 99, 300, 400 + a_while)
    :behind_the_trains => ("P", 1, 1 + some_way, 420, 420 + a_while)
    :old_route if not is_spared => ("P", 1, 99 - some_way, 840, 900 + a_while)
    :whole_day if not is_spared => ("P", 1 + some_way, 99, 0, 1_439)
    else => ("P", 1, 99, a_while, 300)
  }
}

fn at_minute(date: Date, minute: Int) -> Text {
  "{date}T{(minute / 60).zero_pad(2)}:{(minute % 60).zero_pad(2)}"
}

// Each date has two closures, and each is changed twice. Some are then withdrawn.
fn enter_clutter(eve: Client) {
  _ = tasks.map(years.list(), max_tasks: 8, date => {
    var rng = random.new(u64(date.day_number()))
    for gang in 0..2 {
      for _ in 0..3 {
        (line, first, last, from, until) = any_work(edit rng, date)
        sections = List.filled_by(last - first + 1, at => section(line, first + at)).join(",")
        close(eve, "{date}-{gang}", sections, at_minute(date, from), at_minute(date, until))
      }

      if rng.below(10) == 0 { _ = eve.request("/closures/{date}-{gang}", withdrawal) }
    }
  })
}

const withdrawal = web.Request { method: "DELETE" }

fn answers(pat: Client) -> List<Text> {
  lists: List<Url> = [
    "/runs?closure=W&limit=200",
    "/runs?closure=W&status=open&status=overdue&limit=200",
    "/runs?from=2427-06-01&to=2427-06-30&limit=200",
    "/trains/T0/runs?closure=W",
  ]

  lists.map(list => send(pat, "GET", list).json())
}

fn compare(pat: Client, eve: Client) {
  line = Line { name: "P", places: 100 }
  (line.add(eve), Line { name: "Q", places: 100 }.add(eve))
  enter_trains(pat)

  // 1 June is a Tuesday.
  days = Dates { first: "2427-06-01", last: "2427-06-04" }
  close(eve, "W", line.sections(1), "2427-06-01T00:00", "2427-07-01T00:00")
  for at in 1..train_count { _ = cancel(pat, "T{at}", days) }
  close(eve, "W", line.sections(1), "2427-06-01T00:00", "2427-07-01T00:01")

  before = answers(pat)
  enter_clutter(eve)
  in_time("list the month four ways", limit: 20s, () => answers(pat) == before)
  in_time("begin to list every run", () => {
    send(pat, "GET", "/runs").at("items").item(0).at("train").text() == "T0"
  })

  in_time("cancel some runs", () => cancel(pat, "T0", days).at("late").items().count() == 0)
  in_time("confirm the rest", () => {
    send(pat, "POST", "/closures/W/confirm").at("run_count").int() == 4 * (train_count - 1)
  })
}

fn main() { with_railway(compare) }
