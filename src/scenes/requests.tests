// The requests that scenes make. One that names no train is about T.
import format { Flat }
import json { Json }
import server/scenarios { Reply, TestClient, anonymous, as_user }
import ../team { Team }
import ./bodies { Closure, Plan, Range, Section, Train }

pub fn logged_in(name: Str) -> TestClient {
  as_user(name)
    .with_login(anonymous().post("/login", "name={name}&password={name}+password", :form))
}

// Has the admin add someone, and logs them in.
pub fn hire(name: Str, team: Team) -> TestClient {
  person = json.object().put("name", name).put("password", "{name} password").put("team", team.name)
  expect logged_in("admin").post("/people", person.finish()).status() == 201
  logged_in(name)
}

pub fn add_section(client: TestClient, section: Section) -> Reply {
  client.post("/sections", json.encode(section))
}

pub fn put_train(client: TestClient, name: Str, train: Train) -> Reply {
  client.put("/trains/{name}", json.encode(train))
}

pub fn put_closure(client: TestClient, name: Str, closure: Closure) -> Reply {
  client.put("/closures/{name}", json.encode(closure))
}

// For a step that has to work, whether it enters something or changes it.
pub fn expect_saved(reply: Reply) { expect reply.status() is 200 | 201 }

data Announcement is Json { days: List<Range>, plan: Flat<Plan> }

pub fn announce(client: TestClient, plan: Plan, days: List<Range>, train: Str = "T") -> Reply {
  client.post("/trains/{train}/announcements", json.encode(Announcement { days, plan: Flat(plan) }))
}

pub fn confirm(client: TestClient, closure: Str) -> Reply {
  client.post("/closures/{closure}/confirm", "")
}

// The date and the status of each of a train's affected runs, as in "04-10 open".
pub fn runs(client: TestClient, query: Str = "", train: Str = "T") -> List<Text> {
  listed = json.parse(client.get("/trains/{train}/runs?{query}").body)
  listed.at("runs").items().map(run => {
    "{run.at("date").text().trim_prefix("2027-")} {run.at("status").text()}"
  })
}
