import server/scenarios { day, move_clock }
import ./bodies { Closure, canceled, closure, days, restored }
import ./railways { by_dale, castle_network, sleeper, sleeper_railway, weekend_work, with_railway }
import ./requests { announce, logged_in, put_closure, put_train, runs }

test "changing a closure's times reopens its runs, until they're announced again" with scenarios {
  with_railway(sleeper_railway, (pat, eve) => {
    _ = (announce(pat, by_dale, days("06-05", "06-06")), announce(pat, canceled, days("06-07")))
    _ = put_closure(eve, "W1", weekend_work(until: "06-09T05:00"))
    expect runs(pat) == ["06-05 open", "06-06 open", "06-07 open", "06-08 open"]
    expect pat.get("/runs").text_at("items.0.groups.0.announced.action") == "divert"

    expect announce(pat, by_dale, days("06-05", "06-08")).status() == 201
    expect runs(pat) == ["06-05 settled", "06-06 settled", "06-07 settled", "06-08 settled"]
  })
}

test "another closure reopens only the runs that it touches" with scenarios {
  with_railway(sleeper_railway, (pat, eve) => {
    _ = announce(pat, canceled, days("06-05", "06-07"))
    _ = put_closure(eve, "W2", closure("Avon-Bridge", "06-06T22:00", "06-07T05:00"))
    expect runs(pat) == ["06-05 settled", "06-06 open", "06-07 settled"]
  })
}

test "a withdrawn closure reopens its announced runs, which can then be restored" with scenarios {
  with_railway(sleeper_railway, (pat, eve) => {
    _ = announce(pat, canceled, days("06-05", "06-06"))
    _ = eve.delete("/closures/W1")
    expect runs(pat) == ["06-05 open", "06-06 open"]

    expect announce(pat, restored, days("06-05")).status() == 201
    expect announce(pat, canceled, days("06-06")).status() == 201
    expect runs(pat) == ["06-06 settled"]

    _ = put_closure(eve, "W1", weekend_work())
    expect runs(pat) == ["06-05 open", "06-06 open", "06-07 open"]
  })
}

test "rewording a closure, or undoing a change to it, leaves its runs settled" with scenarios {
  with_railway(sleeper_railway, (pat, eve) => {
    _ = announce(pat, by_dale, days("06-05", "06-07"))
    _ = put_closure(eve, "W1", Closure { ..weekend_work(), reason: "New rails" })
    expect runs(pat) == ["06-05 settled", "06-06 settled", "06-07 settled"]

    _ = eve.delete("/closures/W1")
    _ = put_closure(eve, "W1", weekend_work())
    expect runs(pat) == ["06-05 settled", "06-06 settled", "06-07 settled"]
  })
}

test "retiming a train reopens its runs, but giving it more days doesn't" with scenarios {
  with_railway(sleeper_railway, (pat, _) => {
    _ = announce(pat, by_dale, days("06-05", "06-07"))
    _ = put_train(pat, "T", sleeper(last: "07-31"))
    expect runs(pat) == ["06-05 settled", "06-06 settled", "06-07 settled"]
    _ = put_train(pat, "T", sleeper(leaves: "22:45"))
    expect runs(pat) == ["06-05 open", "06-06 open", "06-07 open"]
  })
}

test "ending work early reopens the run that's under way, but not one that has arrived"
    with scenarios {
  with_railway(sleeper_railway, (first_session, _) => {
    _ = announce(first_session, by_dale, days("06-05", "06-07"))
    move_clock(day * 97 + 13h + 30m)  // It's 00:30 on 7 June in Paris.
    eve = logged_in("eve")
    _ = put_closure(eve, "W1", weekend_work(until: "06-07T05:00"))
    expect runs(eve) == ["06-05 settled", "06-06 overdue", "06-07 overdue"]
  })
}

test "a run still reopens if its train or its closure was entered while the clock was far ahead"
    with scenarios {
  is_train_ahead = each(true, false)
  with_railway(castle_network, (pat, eve) => {
    _ = if is_train_ahead {
      put_closure(eve, "W1", weekend_work())
    } else {
      put_train(pat, "T", sleeper())
    }

    move_clock(day * 365)
    entered = if is_train_ahead {
      put_train(logged_in("pat"), "T", sleeper())
    } else {
      put_closure(logged_in("eve"), "W1", weekend_work())
    }

    expect entered.status() == 201
    move_clock(day * -365)

    expect announce(logged_in("pat"), canceled, days("06-05", "06-07")).status() == 201
    engineer = logged_in("eve")
    expect runs(engineer) == ["06-05 settled", "06-06 settled", "06-07 settled"]
    expect engineer.delete("/closures/W1").status() == 204
    expect runs(engineer) == ["06-05 open", "06-06 open", "06-07 open"]
  })
}

test "a run reopens for a change that was made while the clock was far ahead, or after one"
    with scenarios {
  change = each("withdrawn", "retimed", "reworded, and withdrawn once the clock is right")
  with_railway(sleeper_railway, (pat, _) => {
    _ = announce(pat, canceled, days("06-05", "06-07"))
    move_clock(day * 365)
    changed = match change {
      "withdrawn" => logged_in("eve").delete("/closures/W1")
      "retimed" => put_train(logged_in("pat"), "T", sleeper(leaves: "22:45"))
      else => put_closure(logged_in("eve"), "W1", Closure { ..weekend_work(), reason: "New rails" })
    }

    expect changed.status() is 200 | 204
    move_clock(day * -365)

    eve = logged_in("eve")
    if change.starts_with("reworded") { expect eve.delete("/closures/W1").status() == 204 }
    expect runs(eve) == ["06-05 open", "06-06 open", "06-07 open"]

    expect announce(logged_in("pat"), canceled, days("06-05")).status() == 201
    expect runs(eve) == ["06-05 settled", "06-06 open", "06-07 open"]
  })
}
