// These break each rule in `State.rules` on purpose. The routes never do, so nothing else would
// notice if a rule were weakened.
import ./closure { Work }
import ./route { Leg, Route }

const section = Section { low: "Avon", high: "Bridge" }

fn a_train(running_days: Days = [5]) -> Train {
  route = Route { legs: [Leg { section, is_ascending: true, depart: 0, arrive: 9 }] }
  Train { days: running_days, route: Frozen.of(route) }
}

fn a_closure() -> Closure {
  work = Work { sections: Frozen.of(Set.of([section])), from: 0, until: 9_000 }
  Closure { work, reason: "" }
}

fn stamp(number: Int) -> Stamp { Stamp { number, at: Moment.epoch(), day: 0, by: "" } }

fn announce(edit state: State, number: Int, day: Day) {
  announced = Announcement {
    plan: :cancel,
    days: [day],
    stamp: stamp(number),
    notice_weeks: 0,
    late_by_engineers: [],
    late_by_planners: [],
  }

  state.announcements.put(("T", number), announced)
}

// Returns the rule that `user_id` would break by this edit, or "" if there's none.
fn broken_rule(user_id: Str, make_edit: fn(edit State)) -> Text {
  var before = State {}
  before.teams.insert("pat", :planners)
  before.teams.insert("eve", :engineers)
  before.sections.insert(section, Moment.epoch())
  before.set_train("T", a_train(), stamp(1))
  before.set_closure("W", a_closure(), stamp(2))
  announce(edit before, 3, 5)
  before.last_change = 3

  var after = copy before, tx = saved_state.fake_tx(user_id, Moment.epoch())
  after.last_change = 4
  make_edit(edit after)
  saved_state.run_rules(before, after, edit tx)
  if tx.broken_rule is some(rule) { "{rule.text()}" } else { "" }
}

test "each team makes only its own kind of change" {
  expect broken_rule("pat", it => it.set_train("U", a_train(), stamp(4))) == ""
  expect broken_rule("eve", it => it.set_train("U", a_train(), stamp(4)))
    == "only planners change trains"
  expect broken_rule("eve", it => it.set_closure("W", none, stamp(4))) == ""
  expect broken_rule("pat", it => it.set_closure("W", none, stamp(4)))
    == "only engineers change closures"
  expect broken_rule("pat", it => announce(edit it, 4, 5)) == ""
  expect broken_rule("eve", it => announce(edit it, 4, 5)) == "only planners announce"
  expect broken_rule("eve", it => it.teams.put("eve", :planners))
    == "only an admin changes the teams"
}

test "the past isn't rewritten" {
  expect broken_rule("pat", it => it.sections.remove(section)) == "a section stays in the network"
  expect broken_rule("pat", it => it.trains.remove(1)) == "a train's history isn't rewritten"

  backdated = Version { name: "W", value: a_closure(), entered: stamp(0) }
  expect broken_rule("eve", it => it.closures.put(2, backdated))
    == "a closure's history isn't rewritten"

  kept = "an announcement is never changed or removed"
  expect broken_rule("pat", it => announce(edit it, 3, 6)) == kept
  expect broken_rule("pat", it => it.announcements.remove(("T", 3))) == kept
}

test "a change can't be given a place in the past, or in the future" {
  (number, in_order) = (each(0, 5), "a change is numbered after all the earlier ones")
  expect broken_rule("pat", it => it.set_train("U", a_train(), stamp(number))) == in_order
  expect broken_rule("eve", it => it.set_closure("W", none, stamp(number))) == in_order
  expect broken_rule("pat", it => announce(edit it, number, 5)) == in_order
  expect broken_rule("pat", it => it.last_change = 2) == in_order
}

test "an announced run can't be taken out of the timetable" {
  stays = "an announced run stays in the timetable"
  expect broken_rule("pat", it => it.set_train("T", none, stamp(4))) == stays
  expect broken_rule("pat", it => it.set_train("T", a_train([6]), stamp(4))) == stays
  expect broken_rule("pat", it => it.set_train("T", a_train([5, 6]), stamp(4))) == ""
}

test "places that looked alike before that was refused can all still be used" {
  var state = State {}
  state.sections.insert(Section { low: "York", high: "york" }, Moment.epoch())
  state.sections.insert(Section { low: "Selby", high: "YORK" }, Moment.epoch())
  state.add_section(Section { low: "Leeds", high: "york" }, Moment.epoch())
  state.add_section(Section { low: "YORK", high: "York" }, Moment.epoch())
  expect state.sections.size() == 4
  expect state.add_section(
    Section { low: "Leeds", high: "York." },
    Moment.epoch(),
  ) fails SimilarPlace { new: "York.", other: "york" }  // It names the one in the first section.
}
