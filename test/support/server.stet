// Runs the built server on real sockets and files, for the scripts in test/. Stet gives each script
// the program's path in PROGRAM, a free port in PORT, and its address in URL.
import exec
import io
import json
import settings
import web { Client }

const password = "a long password"

// A running server, with a planner and an engineer who are logged in.
pub type Server { pub pat: Client, pub eve: Client, folder: Path, child: exec.Child }

// Runs `steps` on a fresh server, which then has to stop cleanly.
pub fn with_server<E>(stop_within: Duration = 60s, steps: fn(edit Server) fails E) {
  io.with_temp_folder(folder => {
    child = start(folder)
    admin = log_in("admin")
    (pat, eve) = (hire(admin, "pat", "planners"), hire(admin, "eve", "engineers"))
    var server = Server { pat, eve, folder, child }
    steps(edit server)
    if exec.stop(server.child, :term, stop_within) is not :exited(0) {
      panic("the server didn't stop cleanly")
    }
  })
}

pub fn Server.kill_and_restart(edit self) {
  _ = exec.stop(@child, :kill, 0s)
  @child = start(@folder)
}

// Starts the server, and waits until it says that it's ready.
fn start(folder: Path) -> exec.Child {
  program = settings.program("PROGRAM") else panic("PROGRAM isn't set")
  options = exec.Start {
    output: :pipe,
    folder,
    overrides: exec.any_environment(),
    settings: [
      exec.EnvVar { name: "ADMIN_NAME", value: "admin" },
      exec.EnvVar { name: "ADMIN_PASSWORD", value: password },
    ],
  }

  :started(child) = exec.start(program, options) else panic("the server didn't start")
  if Exec.stream(child, :output)?.next() is none { panic("the server didn't start") }
  child
}

fn person(name: Str) -> json.Writer { json.object().put("name", name).put("password", password) }

fn hire(admin: Client, name: Str, team: Str) -> Client {
  _ = send(admin, "POST", "/people", person(name).put("team", team).finish())
  log_in(name)
}

pub fn log_in(name: Str) -> Client {
  url = settings.url("URL") else panic("URL isn't set")
  var api = Client { site: web.site(url) }
  token = send(api, "POST", "/login", person(name).finish()).at("token").text()
  api.auth = web.bearer_from_secret(copy token, url)
  api
}

// Fails unless the reply's status is 2xx.
pub fn send(api: Client, method: Str, path: Url, body: Str = "") -> json.Doc {
  request = web.Request {
    method,
    body: if body == "" { :empty } else { :bytes("application/json", body) },
  }

  json.parse(api.request(path, request).body)
}

// Runs a step that has to return true, and prints how long it took.
pub fn timed<E>(what: Literal, step: fn() -> Bool fails E) fails E {
  began = Clock.monotonic()
  if not step() { panic("a step got the wrong answer") }
  Console.print("{what}: {Clock.monotonic() - began}")
}

// The same, for a step that also has to be done within a limit.
pub fn in_time<E>(what: Literal, limit: Duration = 10s, step: fn() -> Bool fails E) fails E {
  began = Clock.monotonic()
  timed(what, step)
  if Clock.monotonic() - began > limit { panic("a step took too long") }
}
