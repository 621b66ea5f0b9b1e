import server/scenarios { anonymous, power_loss, start }
import ./scene { logged_in, with_server }

test "a section is kept once, whichever end is named first" with scenarios {
  with_server(() => {
    admin = logged_in("admin")
    expect admin.post("/sections", `{"from":"York","to":"Selby"}`).status() == 201
    expect admin.post("/sections", `{"from":"Selby","to":"York"}`).status() == 200
    expect admin.post("/sections", `{"from":"York","to":"York"}`).status() == 400
    expect admin.post("/sections", `{"from":"York ","to":"Selby"}`).status() == 400
    expect anonymous().get("/sections").status() == 401

    power_loss()
    start([])
    expect admin.get("/sections").json_at("items") == `[{"from":"Selby","to":"York"}]`
  })
}
