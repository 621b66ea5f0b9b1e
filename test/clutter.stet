// Draws ten years of closures of every kind that has no bearing on one month's runs. The answers
// about that month have to be just as they were without them, and to come in good time.
import random { Rng }
import tasks
import time { Date }
import web { Client }
import ./support/railway { Dates, Line, add_line, announce, clock, close, confirm, put_train }
import ./support/server { in_time, send, with_server }

const train_count = 50
const years = Dates("2418-01-01", "2427-12-31")
const june = Dates("2427-06-01", "2427-06-30")
const line = Line("P", 100)
const other = Line("Q", 100)

// The trains are on their line from 06:00 to 08:20 on weekdays, but were first entered for 14:00.
fn enter_trains(pat: Client) {
  days = Dates { ..years, weekdays: ["mon", "tue", "wed", "thu", "fri"] }
  for leaves in [840, 360] {
    for at in 0..train_count { put_train(pat, "T{at}", days, line.route(leaves + at % 40)) }
  }
}

type Kind = at_night | just_before | other_line | behind_the_trains | old_route | whole_day

// A stretch, and the minutes from which and until which it's shut.
fn any_work(edit rng: Rng, date: Date) -> (Line, Int, Int) {
  (some_way, a_while) = (rng.below(20), 1 + rng.below(120))
  is_spared = june.first <= date <= june.last and date.weekday() <= 5
  match Kind.all[rng.below(Kind.all.size)] {
    :just_before => (line, 360 - a_while, 360)
    :other_line => (other.stretch(some_way, 99 - some_way), 300, 400 + a_while)
    :behind_the_trains => (line.stretch(0, 1 + some_way), 420, 420 + a_while)
    :old_route if not is_spared => (line.stretch(0, 99 - some_way), 840, 900 + a_while)
    :whole_day if not is_spared => (line.stretch(some_way, 99 - some_way), 0, 1_439)
    else => (line, a_while, 300)
  }
}

// Each date has two closures, and each is changed twice. Some are then withdrawn.
fn enter_clutter(eve: Client) {
  _ = tasks.map(years.first.through(years.last), max_tasks: 8, date => {
    var rng = random.new(u64(date.day_number()))
    for gang in 0..2 {
      for _ in 0..3 {
        (stretch, from, until) = any_work(edit rng, date)
        close(eve, "{date}-{gang}", stretch, "{date}T{clock(from)}", "{date}T{clock(until)}")
      }

      if rng.below(10) == 0 { _ = eve.request("/closures/{date}-{gang}", withdrawal) }
    }
  })
}

const withdrawal = web.Request { method: "DELETE" }

fn answers(pat: Client) -> List<Text> {
  lists: List<Url> = [
    "/runs?closure=W&limit=200",
    "/runs?closure=W&status=open&status=overdue&limit=200",
    "/runs?from=2427-06-01&to=2427-06-30&limit=200",
    "/trains/T0/runs?closure=W",
  ]

  lists.map(list => send(pat, "GET", list).json())
}

fn compare(pat: Client, eve: Client) {
  for it in [line, other] { add_line(eve, it) }
  enter_trains(pat)

  // 1 June is a Tuesday.
  days = Dates("2427-06-01", "2427-06-04")
  close(eve, "W", line.stretch(0, 1), "2427-06-01T00:00", "2427-07-01T00:00")
  for at in 1..train_count { _ = announce(pat, "T{at}", days, :cancel) }
  close(eve, "W", line.stretch(0, 1), "2427-06-01T00:00", "2427-07-01T00:01")

  before = answers(pat)
  enter_clutter(eve)
  in_time("list the month four ways", limit: 20s, () => answers(pat) == before)
  in_time("begin to list every run", () => {
    send(pat, "GET", "/runs").at("items").item(0).at("train").text() == "T0"
  })

  in_time("cancel some runs", () => {
    announce(pat, "T0", days, :cancel).at("late").items().count() == 0
  })

  in_time(
    "confirm the rest",
    () => confirm(pat, "W").at("run_count").int() == 4 * (train_count - 1),
  )
}

fn main() { with_server(it => compare(it.pat, it.eve)) }
