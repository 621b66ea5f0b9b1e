import json
import server/scenarios { Reply, TestClient, anonymous, power_loss, start }
import ./scene { logged_in, with_server }

test "a section is kept once, whichever end is named first" with scenarios {
  with_server(() => {
    admin = logged_in("admin")
    expect admin.post("/sections", `{"from":"York","to":"Selby"}`).status() == 201
    expect admin.post("/sections", `{"from":"Selby","to":"York"}`).status() == 200
    expect admin.post("/sections", `{"from":"York","to":"York"}`).status() == 400
    expect admin.post("/sections", `{"from":"York ","to":"Selby"}`).status() == 400
    expect anonymous().get("/sections").status() == 401

    power_loss()
    start([])
    expect admin.get("/sections").json_at("items") == `[{"from":"Selby","to":"York"}]`
  })
}

fn add_between(client: TestClient, from: Str, to: Str) -> Reply {
  client.post("/sections", json.object().put("from", from).put("to", to).finish())
}

test "a second spelling of a place is refused" with scenarios {
  with_server(() => {
    admin = logged_in("admin")
    expect add_between(admin, "Doncaster", "King's Cross").status() == 201
    refused = add_between(admin, "Doncaster", "kings cross")
    expect refused.status() == 409 and refused.text_at("error") == "similar_place"
    expect refused.text_at("message").contains("King's Cross")

    expect add_between(admin, "Selby", "selby").status() == 409
    expect add_between(admin, "Selby", "King's Cross").status() == 201
    expect admin.get("/sections").int_at("items.size") == 2
  })
}
