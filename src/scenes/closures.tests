import server/scenarios
import ./bodies { Closure, canceled, closure, days, sections }
import ./railways { Railway, april_work, castle_network, daily_railway, with_railway }
import ./requests { announce, put_closure, runs }

test "an engineer enters, changes and withdraws a closure" with scenarios {
  with_railway(castle_network, (pat, eve) => {
    night = closure("Castle-Bridge", "06-06T00:30", "06-06T05:00")
    expect put_closure(pat, "W1", night).status() == 403
    expect put_closure(eve, "W1", night).status() == 201
    expect put_closure(eve, "W1", Closure { ..night, until: "2027-06-06T06:00" }).status() == 200
    expect pat.get("/closures").int_at("items.size") == 1
    expect pat.get("/closures/W1").text_at("until") == "2027-06-06T06:00:00"

    expect pat.delete("/closures/W1").status() == 403
    expect eve.delete("/closures/W1").status() == 204
    expect pat.get("/closures/W1").status() == 404
  })
}

test "a closure needs known track, and whole minutes in the railway's own time" with scenarios {
  with_railway(castle_network, (_, eve) => {
    night = closure("Bridge-Castle", "06-06T00:30", "06-06T05:00")
    expect put_closure(eve, "W1", Closure { ..night, sections: sections("Avon-Castle") }).status()
      == 422
    for until in ["00:30", "00:00", "05:00:30", "05:00:00Z", "05:00:00+01:00"] {
      expect put_closure(eve, "W1", Closure { ..night, until: "2027-06-06T{until}" }).status()
        == 400
    }

    expect eve.get("/closures").int_at("items.size") == 0
  })
}

test "a closure's end needs a time of day, but its start doesn't" with scenarios {
  with_railway(daily_railway, (_, eve) => {
    refused = put_closure(eve, "W4", closure("A-B", "06-05", "06-06"))
    expect refused.status() == 400 and refused.text_at("field") == "until"
    expect eve.get("/closures/W4").status() == 404

    expect put_closure(eve, "W4", closure("A-B", "06-05", "06-07T00:00")).status() == 201
    expect eve.get("/closures/W4").text_at("from") == "2027-06-05T00:00:00"
    expect runs(eve, "closure=W4") == ["06-05 open", "06-06 open"]
  })
}

// These are all the ways in which ISO 8601 writes 6 June.
test "however a closure's last day is written, it only ends at a time that engineers gave"
    with scenarios {
  (date, time) = if each(true, false) {
    (each("2027-06-06", "2027-W22-7", "2027-157"), each("", "T12", "t12:00:00", " 12:00", "T24:00"))
  } else {
    (each("20270606", "2027W227", "2027157"), each("", "T12", "T1200"))
  }

  with_railway(daily_railway, (_, eve) => {
    reply = put_closure(eve, "W4", closure("A-B", "06-05", "{date}{time}"))
    if time == "" {
      expect reply.status() == 400 and reply.text_at("field") == "until"
    } else {
      expect runs(eve, "closure=W4") == ["06-05 open", "06-06 open"]
    }
  })
}

test "a section that's named twice counts once, and a reason has up to 2,000 bytes" with scenarios {
  work = april_work(until: "04-13T00:00")
  with_railway(Railway { ..daily_railway, closure: work }, (pat, eve) => {
    expect announce(pat, canceled, days("04-10", "04-12")).status() == 201
    reason = "x".repeat(2_000)
    again = Closure { ..work, sections: sections("A-B B-A"), reason }
    expect put_closure(eve, "W1", again).status() == 200

    shown = eve.get("/closures/W1")
    expect shown.json_at("sections") == `[{"from":"A","to":"B"}]`
    expect shown.text_at("reason") == reason
    expect runs(pat) == ["04-10 settled", "04-11 settled", "04-12 settled"]

    refused = put_closure(eve, "W1", Closure { ..again, reason: reason + "x" })
    expect refused.status() == 400 and refused.text_at("field") == "reason"
  })
}
