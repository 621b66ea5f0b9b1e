import server/scenarios { anonymous }
import ./railways { daily_railway, with_railway, with_server }
import ./requests { hire, logged_in }

test "only the admin adds and removes people, and removal ends their session" with scenarios {
  with_server(() => {
    (admin, pat) = (logged_in("admin"), hire("pat", :planners))
    people = admin.get("/people")
    expect people.text_at("items.0.name") == "pat" and people.text_at("items.0.team") == "planners"
    id = people.text_at("items.0.id")

    eve = `{"name":"eve","password":"eve password","team":"engineers"}`
    expect pat.post("/people", eve).status() == 403
    expect pat.delete("/people/{id}").status() == 403

    expect pat.get("/sections").status() == 200
    expect admin.delete("/people/{id}").status() == 204
    expect pat.get("/sections").status() == 401
    expect admin.get("/people").int_at("items.size") == 0
  })
}

test "people can replace the password that the admin gave them" with scenarios {
  with_server(() => {
    pat = hire("pat", :planners)
    changed =
      pat.post("/password", `{"old_password":"pat password","new_password":"only mine now"}`)
    expect changed.status() == 200
    expect pat.get("/sections").status() == 401
    expect pat.with_login(changed).get("/sections").status() == 200
  })
}

test "logging out ends just that session, and only the health check needs none" with scenarios {
  with_railway(daily_railway, (pat, eve) => {
    expect pat.post("/logout", "").status() == 204
    expect pat.get("/runs").status() == 401 and anonymous().get("/runs").status() == 401
    expect eve.get("/runs").status() == 200
    expect anonymous().get("/healthz").status() == 200
  })
}
