// The route for confirming all of a closure's plans at once.
import error
import json { Json }
import server/http { Request, Response, SignedIn }
import server/verbs { Verbs }
import ../history { Name }
import ../railway
import ../state { database }
import ./access
import ./announcements { AnnouncementReply }

pub fn add_routes(edit router: http.Router<Text>) {
  // A confirmation can't be sent in pieces, so it gets more than a change's usual second.
  router.with(http.Options { cpu: 20s, time_limit: 60s }, group => {
    group.write("POST /closures/:name/confirm", confirm)
  })
}

data ConfirmReply is Json { run_count: Int, announcements: List<AnnouncementReply> }

fn confirm(caller: SignedIn<Text>, request: Request, name: Name, body: http.Body) -> Response {
  require_no_options(request, body)
  settings = railway.current()
  database.write(request, caller, (state, tx) => {
    access.require_team(state, tx, :planners)
    made = state.confirm(error.found(state.closure(name)).work, tx, settings)
    http.json_of(200, ConfirmReply {
      run_count: made.sum(it => it.announced.days.size),
      announcements: made.map(it => announcements.reply(it.train, it.announced)),
    })
  })
}

data NoOptions is Json {}

// An option that was ignored would announce more than was asked for, and that can't be taken back.
fn require_no_options(request: Request, body: http.Body) {
  if request.target().cut('?').1 is some(query) and query != "" {
    fail error.bad_request("a confirmation takes no query parameters")
  }

  if body.bytes.is_empty() { return }
  _ = json.decode_strict<NoOptions>(body.bytes) catch _ {
    fail error.bad_request("a confirmation takes no body, or just an empty object")
  }
}
