// Logging in and out, and the admin's routes for planners' and engineers' accounts.
import error
import json { Json }
import server/account
import server/http { Anyone, NoLimit, Request, Response, SignedIn, Staff }
import server/members
import server/verbs { Verbs }
import ../state { database }
import ../team { Team }
import ./paging { Listing, Paging }

pub fn add_routes(edit router: http.Router<Text>) {
  router.write("POST /logout", log_out)
  router.read("GET /people", list_people)
  router.write("DELETE /people/:id", remove_person)

  // These hash a password, so they get a longer time limit.
  router.with(members.slow, group => {
    group.write("POST /login", log_in)
    group.write("POST /password", change_password)
    group.write("POST /people", add_person)
  })
}

// server/members limits the rate of logins itself.
fn log_in(_: Anyone<NoLimit>, request: Request) -> Response {
  members.log_in_by_name(request, database)
}

fn log_out(caller: SignedIn<Text>, request: Request) -> Response {
  members.log_out(request, caller, database)
}

data Passwords is Json { old_password: account.Password, new_password: account.Password }

fn change_password(caller: SignedIn<Text>, request: Request, sent: Passwords) -> Response {
  members.new_password(
    request,
    caller,
    sent.old_password,
    sent.new_password,
    database,
    (_, member) => member.to_response(),
  )
}

data NewPerson is Json { name: Text, password: Text, team: Team }
data Person is Json { id: Text, name: Text, team: Team }

fn add_person(admin: Staff<Text>, request: Request, new: NewPerson) -> Response {
  password = members.hash_password(new.password, database)
  database.write(request, admin, (state, tx) => {
    member = members.add_account(edit tx, new.name, password, database)
    state.teams.insert(member.id, new.team)
    http.json_of(201, Person { id: member.id, name: member.name, team: new.team })
  })
}

fn list_people(_: Staff<Text>, request: Request, wanted: Paging) -> Listing<Person> {
  accounts = database.members()
  database.read(request, state => {
    paging.listing(state.teams.all().page(wanted.cursor, wanted.limit, (id, team) => {
      member = try accounts.get(id)  // It's none for someone who was added a moment ago.
      Person { id, name: member.name, team }
    }))
  })
}

fn remove_person(admin: Staff<Text>, request: Request, id: Str) -> Response {
  database.write(request, admin, (state, tx) => {
    _ = error.found(state.teams.get(id))
    state.teams.remove(id)
    members.remove_account(edit tx, id, members.as_staff(admin), database)
    http.empty(204)
  })
}
