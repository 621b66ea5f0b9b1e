// The routes for track closures.
import error
import json { Json }
import zone { LocalTime }
import server/http { Request, Response, SignedIn }
import server/verbs { Verbs }
import ../closure { Closure, Work, local_time, wall_minute }
import ../history { Name }
import ../railway
import ../state { database }
import ../track { Ends, Section }
import ./access
import ./paging { Listing, Named, Paging }
import ./sections

pub fn add_routes(edit router: http.Router<Text>) {
  router.read("GET /closures", list)
  router.read("GET /closures/:name", show)
  router.write("PUT /closures/:name", put)
  router.write("DELETE /closures/:name", withdraw)
}

data ClosureReply is Json {
  closure: Text,
  sections: List<Ends>,
  from: LocalTime,
  until: LocalTime,
  reason: Text,
}

fn reply(name: Str, closure: Closure) -> ClosureReply {
  ClosureReply {
    closure: name,
    sections: closure.work.sections.keys().map(section => section.ends()),
    from: local_time(closure.work.from),
    until: local_time(closure.work.until),
    reason: closure.reason,
  }
}

fn list(_: SignedIn<Text>, request: Request, wanted: Paging) -> Listing<ClosureReply> {
  database.read(request, state => {
    rows = state.closures.all_by(it => it.current)
    Named.closures.page(rows, wanted, it => reply(it.name, it.value))
  })
}

fn show(_: SignedIn<Text>, request: Request, name: Name) -> ClosureReply {
  database.read(request, state => reply(name, error.found(state.closure(name))))
}

type SentSections = List<Ends> where 1 <= it.size <= 500, "must have 1 to 500 sections"
type Reason = Text where it.size <= 2_000

// A LocalTime reads a bare date as 00:00, which would leave a closure's last day open.
data EndTime { local: LocalTime }

EndTime is Shown {
  fn text(self) -> Text { "{@local}" }
}

EndTime is FromText {
  misfit = "must be a date and a time of day with no offset, as in 2027-06-07T00:00"

  fn read(text: Str) -> EndTime? {
    has_time = text.bytes.any(b => b is 'T' | 't' | ' ')  // No form of date has any of these.
    if has_time { EndTime { local: try LocalTime.read(text) } } else { none }
  }
}

data SentClosure is Json {
  sections: SentSections,
  from: LocalTime,
  until: EndTime,
  reason: Reason = "",
}

fn SentClosure.named_sections(self) -> List<Section> {
  @sections.map(ends => {
    error.check_field(
      "sections",
      Section.between(ends.from, ends.to),
      "each needs two different places",
    )
  })
}

fn SentClosure.read(self) -> Closure {
  from = error.check_field("from", wall_minute(@from), "must be a whole minute, from 1970 on")
  until =
    error.check_field("until", wall_minute(@until.local), "must be a whole minute, from 1970 on")
  if until <= from {
    fail error.with_field(error.bad_request("must be after `from`"), "until")
  }

  work = Work { sections: Frozen.of(Set.of(@named_sections())), from, until }
  Closure { work, reason: @reason }
}

fn put(caller: SignedIn<Text>, request: Request, name: Name, sent: SentClosure) -> Response {
  (closure, settings) = (sent.read(), railway.current())
  database.write(request, caller, (state, tx) => {
    access.require_team(state, tx, :engineers)
    sections.require_known(state, sent.named_sections())
    before = state.closure(name)
    if before != closure {
      state.set_closure(name, closure, state.new_stamp(tx, settings))
    }

    http.json_of(if before is none { 201 } else { 200 }, reply(name, closure))
  })
}

fn withdraw(caller: SignedIn<Text>, request: Request, name: Name) -> Response {
  settings = railway.current()
  database.write(request, caller, (state, tx) => {
    access.require_team(state, tx, :engineers)
    _ = error.found(state.closure(name))
    state.set_closure(name, none, state.new_stamp(tx, settings))
    http.empty(204)
  })
}
