// The routes for the network's sections. Trains and closures can only name these, so a misspelled
// place, or a journey that skips one, can't slip past a closure.
import error
import json
import server/http { Request, Response, SignedIn }
import server/verbs { Verbs }
import ../state { SimilarPlace, State, database }
import ../track { Ends, Place, Section }
import ./paging { Listing, Paging }

pub fn add_routes(edit router: http.Router<Text>) {
  router.read("GET /sections", list)
  router.write("POST /sections", add)
}

fn list(_: SignedIn<Text>, request: Request, wanted: Paging) -> Listing<Ends> {
  database.read(request, state => {
    paging.listing(
      state.sections.all().page(wanted.cursor, wanted.limit, (section, _) => section.ends())
    )
  })
}

fn add(caller: SignedIn<Text>, request: Request, ends: Ends) -> Response {
  section = error.check_field("to", Section.between(ends.from, ends.to), "must differ from `from`")
  database.write(request, caller, (state, tx) => {
    if state.sections.has(section) { return http.json_of(200, section.ends()) }
    state.add_section(section, tx.now) catch similar { return refuse(similar) }
    http.json_of(201, section.ends())
  })
}

// This is the server's usual error, but an `error.Error` can't have a place's name in its message.
fn refuse(similar: SimilarPlace) -> Response {
  message = "\"{similar.new}\" looks like \"{similar.other}\", and a place has only one spelling"
  http.json(409, json.object().put("error", "similar_place").put("message", message).finish())
}

// Fails with 422 unless all of these are in the network.
pub fn require_known(state: State, wanted: [Section]) {
  if wanted.find_where(section => not state.sections.has(section)) is some(at) {
    fail error.new(
      422,
      "section {at + 1} of {wanted.size} isn't in the network",
      code: "unknown_section",
    )
  }
}

// Fails with 422 unless each of these is an end of some section.
pub fn require_known_places(state: State, wanted: [Place]) {
  if wanted.find_where(place => not state.is_known(place)) is some(at) {
    fail error.new(
      422,
      "bus stop {at + 1} of {wanted.size} isn't in the network",
      code: "unknown_place",
    )
  }
}
