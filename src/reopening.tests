import server/scenarios { day, move_clock }
import ./scene {
  cancel, closure_json, divert, restore, sleeper, statuses, weekend_work, with_closure,
  with_network,
}
import ./scenes/requests { logged_in }

test "changing a closure's times reopens its runs, until they're announced again" with scenarios {
  with_closure((pat, eve) => {
    _ = (divert(pat, "06-05", "06-06"), cancel(pat, "06-07", "06-07"))
    _ = eve.put("/closures/W1", weekend_work.replace("06-08T05", "06-09T05"))
    expect statuses(pat) == ["open", "open", "open", "open"]
    expect pat.get("/runs").text_at("items.0.groups.0.announced.action") == "divert"

    expect divert(pat, "06-05", "06-08").status() == 201
    expect statuses(pat) == ["settled", "settled", "settled", "settled"]
  })
}

test "another closure reopens only the runs that it touches" with scenarios {
  with_closure((pat, eve) => {
    _ = cancel(pat, "06-05", "06-07")
    _ = eve.put("/closures/W2", closure_json("Avon", "Bridge", "06-06T22:00", "06-07T05:00"))
    expect statuses(pat) == ["settled", "open", "settled"]
  })
}

test "a withdrawn closure reopens its announced runs, which can then be restored" with scenarios {
  with_closure((pat, eve) => {
    _ = cancel(pat, "06-05", "06-06")
    _ = eve.delete("/closures/W1")
    expect statuses(pat) == ["open", "open"]

    expect restore(pat, "06-05", "06-05").status() == 201
    expect cancel(pat, "06-06", "06-06").status() == 201
    expect statuses(pat) == ["settled"]

    _ = eve.put("/closures/W1", weekend_work)
    expect statuses(pat) == ["open", "open", "open"]
  })
}

test "rewording a closure, or undoing a change to it, leaves its runs settled" with scenarios {
  with_closure((pat, eve) => {
    _ = divert(pat, "06-05", "06-07")
    _ = eve.put("/closures/W1", weekend_work.replace(`"until"`, `"reason":"New rails","until"`))
    expect statuses(pat) == ["settled", "settled", "settled"]

    _ = eve.delete("/closures/W1")
    _ = eve.put("/closures/W1", weekend_work)
    expect statuses(pat) == ["settled", "settled", "settled"]
  })
}

test "retiming a train reopens its runs, but giving it more days doesn't" with scenarios {
  with_closure((pat, _) => {
    _ = divert(pat, "06-05", "06-07")
    _ = pat.put("/trains/1S25", sleeper.replace("06-30", "07-31"))
    expect statuses(pat) == ["settled", "settled", "settled"]
    _ = pat.put("/trains/1S25", sleeper.replace("23:00", "22:45"))
    expect statuses(pat) == ["open", "open", "open"]
  })
}

test "ending work early reopens the run that's under way, but not one that has arrived"
    with scenarios {
  with_closure((first_session, _) => {
    _ = divert(first_session, "06-05", "06-07")
    move_clock(day * 97 + 13h + 30m)  // It's 00:30 on 7 June in Paris.
    eve = logged_in("eve")
    _ = eve.put("/closures/W1", weekend_work.replace("06-08T05", "06-07T05"))
    expect statuses(eve) == ["settled", "overdue", "overdue"]
  })
}

test "a run still reopens if its train or its closure was entered while the clock was far ahead"
    with scenarios {
  is_train_ahead = each(true, false)
  with_network((pat, eve) => {
    _ = if is_train_ahead {
      eve.put("/closures/W1", weekend_work)
    } else {
      pat.put("/trains/1S25", sleeper)
    }

    move_clock(day * 365)
    entered = if is_train_ahead {
      logged_in("pat").put("/trains/1S25", sleeper)
    } else {
      logged_in("eve").put("/closures/W1", weekend_work)
    }

    expect entered.status() == 201
    move_clock(day * -365)

    expect cancel(logged_in("pat"), "06-05", "06-07").status() == 201
    engineer = logged_in("eve")
    expect statuses(engineer) == ["settled", "settled", "settled"]
    expect engineer.delete("/closures/W1").status() == 204
    expect statuses(engineer) == ["open", "open", "open"]
  })
}

test "a run reopens for a change that was made while the clock was far ahead, or after one"
    with scenarios {
  change = each("withdrawn", "retimed", "reworded, and withdrawn once the clock is right")
  with_closure((pat, _) => {
    _ = cancel(pat, "06-05", "06-07")
    move_clock(day * 365)
    changed = match change {
      "withdrawn" => logged_in("eve").delete("/closures/W1")
      "retimed" => logged_in("pat").put("/trains/1S25", sleeper.replace("23:00", "22:45"))
      else => logged_in("eve")
        .put("/closures/W1", weekend_work.replace(`"until"`, `"reason":"New rails","until"`))
    }

    expect changed.status() is 200 | 204
    move_clock(day * -365)

    eve = logged_in("eve")
    if change.starts_with("reworded") { expect eve.delete("/closures/W1").status() == 204 }
    expect statuses(eve) == ["open", "open", "open"]

    expect cancel(logged_in("pat"), "06-05", "06-05").status() == 201
    expect statuses(eve) == ["settled", "open", "open"]
  })
}
