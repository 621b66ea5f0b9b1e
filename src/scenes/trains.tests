import server/scenarios
import ./bodies { Train, days, train }
import ./railways { castle_network, lettered_network, sleeper, way_at, with_railway }
import ./requests { put_train }

test "a planner enters, corrects and removes a train" with scenarios {
  with_railway(castle_network, (pat, eve) => {
    expect put_train(eve, "T", sleeper()).status() == 403
    expect put_train(pat, "T", sleeper()).status() == 201
    expect eve.get("/trains/T").text_at("dates") == "Daily, 1 Jun 2027 to 30 Jun 2027"
    expect eve.get("/trains/T").text_at("route.2.arrive") == "25:00"

    with_holiday = Train { ..sleeper(), except: ["2027-06-29"] }
    expect put_train(pat, "T", with_holiday).status() == 200
    listed = eve.get("/trains")
    expect listed.int_at("items.size") == 1
    expect listed.text_at("items.0.dates") == "Daily, 1 Jun 2027 to 28 Jun 2027; Wed 30 Jun 2027"

    expect eve.delete("/trains/T").status() == 403
    expect pat.delete("/trains/T").status() == 204
    expect pat.delete("/trains/T").status() == 404
    expect eve.get("/trains").int_at("items.size") == 0
  })
}

test "a train needs known track, some days, and a start on its own date" with scenarios {
  with_railway(castle_network, (pat, _) => {
    expect put_train(pat, "1", sleeper(via: "Brigde")).text_at("error") == "unknown_section"
    expect put_train(pat, "1", sleeper(last: "05-30")).status() == 400
    expect put_train(pat, "1", sleeper(last: "9999-12-31")).status() == 400
    expect put_train(pat, "1", sleeper("0000-06-01", "0000-06-30")).status() == 400
    after_midnight = train("Avon 24:00, Bridge 24:40-24:50, Castle 25:00")
    expect put_train(pat, "1", after_midnight).status() == 400
    expect pat.get("/trains").int_at("items.size") == 0
  })
}

test "a train's days span at most 3,660" with scenarios {
  with_railway(lettered_network, (pat, _) => {
    expect put_train(pat, "L", train(way_at(10), days("01-01", "2037-01-07"))).status() == 201
    refused = put_train(pat, "L", train(way_at(10), days("01-01", "2037-01-08")))
    expect refused.status() == 400 and refused.text_at("field") == "days"
  })
}
