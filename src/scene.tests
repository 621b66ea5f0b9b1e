// Helpers for tests that run the real server on a simulated network, disk and clock.
import json
import server/scenarios { TestClient, anonymous, as_user }
import ./main
import ./team { Team }

// The clock starts on Monday 2027-03-01, just after 09:00 UTC.
pub fn with_server(scene: fn()) {
  scenarios.run(main.main, settings: ["ADMIN_NAME=admin", "ADMIN_PASSWORD=admin password"], scene)
}

pub fn logged_in(name: Str) -> TestClient {
  as_user(name)
    .with_login(anonymous().post("/login", "name={name}&password={name}+password", :form))
}

// Has the admin add someone, and logs them in.
pub fn hire(name: Str, team: Team) -> TestClient {
  person = json.object().put("name", name).put("password", "{name} password").put("team", team.name)
  expect logged_in("admin").post("/people", person.finish()).status() == 201
  logged_in(name)
}
