import server/scenarios
import ./scene { hire, sleeper, with_network }

test "a planner enters, corrects and removes a train" with scenarios {
  with_network((pat, eve) => {
    expect eve.put("/trains/1S25", sleeper).status() == 403
    expect pat.put("/trains/1S25", sleeper).status() == 201
    expect eve.get("/trains/1S25").text_at("dates") == "Daily, 1 Jun 2027 to 30 Jun 2027"
    expect eve.get("/trains/1S25").text_at("route.2.arrive") == "25:00"

    with_holiday = sleeper.replace(`"route"`, `"except":["2027-06-29"],"route"`)
    expect pat.put("/trains/1S25", with_holiday).status() == 200
    listed = eve.get("/trains")
    expect listed.int_at("items.size") == 1
    expect listed.text_at("items.0.dates") == "Daily, 1 Jun 2027 to 28 Jun 2027; Wed 30 Jun 2027"

    expect eve.delete("/trains/1S25").status() == 403
    expect pat.delete("/trains/1S25").status() == 204
    expect pat.delete("/trains/1S25").status() == 404
    expect eve.get("/trains").int_at("items.size") == 0
  })
}

test "a train needs known track, some days, and a start on its own date" with scenarios {
  with_network((pat, _) => {
    expect pat.put("/trains/1", sleeper.replace("Bridge", "Brigde")).text_at("error")
      == "unknown_section"
    expect pat.put("/trains/1", sleeper.replace("2027-06-30", "2027-05-30")).status() == 400
    expect pat.put("/trains/1", sleeper.replace("2027-06-30", "9999-12-31")).status() == 400
    expect pat.put("/trains/1", sleeper.replace("2027", "0000")).status() == 400
    expect pat.put("/trains/1", sleeper.replace("23:", "24:")).status() == 400
    expect pat.get("/trains").int_at("items.size") == 0
  })
}
