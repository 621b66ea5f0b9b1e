// Tests a harm over random histories, knowing nothing of how the server decides who is to blame.
import json
import random
import server/scenarios { TestClient, day, move_clock }
import ./bodies { canceled, closure, days }
import ./railways { sleeper, sleeper_railway, with_railway }
import ./requests { announce, logged_in, put_closure, put_train }

// Who is blamed for each of the sleeper's overdue runs, by date.
fn overdue(client: TestClient) -> Map<Text, Text> {
  listed = json.parse(client.get("/trains/T/runs?status=overdue").body)
  var blamed = Map<Text, Text>()
  for run in listed.at("runs").items() { blamed[run.at("date").text()] = run.at("late_by").text() }
  blamed
}

test "once planners are late, nothing that engineers do moves the blame to them" (seed: u64)
    with scenarios {
  with_railway(sleeper_railway, (planner, engineer) => {
    var pat = copy planner, eve = copy engineer
    var rng = random.new(seed), planners_late = Set<Text>()
    move_clock(day * 11)  // The runs of 5 to 7 June are due in the next three days.
    for _ in 0..100 {
      (name, date) = ("W{1 + rng.below(2)}", 5 + rng.below(3))
      match rng.below(16) {
        0..=5 => {
          from = "06-0{date + 1}T00:{10 + rng.below(2)}"
          _ = put_closure(eve, "{name}", closure("Bridge-Castle", from, "06-0{date + 2}T05:00"))
        }
        6..=11 => _ = eve.delete("/closures/{name}")
        12 | 13 => {
          move_clock(day)
          (pat, eve) = (logged_in("pat"), logged_in("eve"))  // A session only lasts 30 days.
        }
        14 => {
          _ = announce(pat, canceled, days("06-0{date}"))
          _ = planners_late.swap_remove("2027-06-0{date}")
        }
        else => {
          via = if rng.below(3) == 0 { "Dale" } else { "Bridge" }
          _ = put_train(pat, "T", sleeper(via: via))
          planners_late.clear()
        }
      }

      for run, team in overdue(eve) {
        if team == "planners" { planners_late.add(run) }
        expect team == "planners" or not planners_late.has(run)
      }
    }
  })
}
