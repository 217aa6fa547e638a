// The people who use the service, with their roles, teams and tokens. Admins manage them.
import codec
import error
import json { Json }
import server/auth
import server/http { Created, Reply, Request, Response, SignedIn, Staff }
import server/store
import server/verbs { Verbs }
import ./history { AccessGiven, OfPerson }
import ./names { Name }
import ./paging { Page, Wanted }
import ./room
import ./state { database }

pub type Role = developer | approver | release_manager
pub type Roles = List<Role> where it.size <= 3
pub type Teams = List<Name> where it.size <= 100

// `token_hash` is none once their token is revoked. Nobody is ever removed, so that a name in an
// old record can't come to mean someone else.
pub data Person { roles: Roles, teams: Teams, token_hash: Text? }
pub data PersonIndexes { token_hash: store.Index<Text> }

pub PersonIndexes is store.Indexes<Text, Person> {
  fn add_keys(edit self, _name: Text, person: Person) {
    if person.token_hash is some(hash) { @token_hash.add_unique(hash) }
  }
}

pub fn add_routes(edit router: http.Router<Text>) {
  router.read("GET /people", list)
  router.write("POST /people", add)
  router.write("PUT /people/:name", set_access)
  router.write("POST /people/:name/token", replace_token)
  router.write("DELETE /people/:name/token", revoke_token)
}

data PersonView is Json { name: Text, roles: List<Role>, teams: List<Text>, has_token: Bool }

fn view(name: Str, person: Person) -> PersonView {
  PersonView {
    name,
    roles: person.roles,
    teams: person.teams,
    has_token: person.token_hash is not none,
  }
}

fn list(_: SignedIn<Text>, request: Request, wanted: Wanted) -> Page<PersonView> {
  database.read(request, state => {
    page = state.people.all().page(wanted.from, wanted.limit, (name, person) => view(name, person))
    Page { items: page.items, next: page.next }
  })
}

data NewPerson is Json { name: Name, roles: Roles, teams: Teams = [] }

fn add(caller: Staff<Text>, request: Request, new: NewPerson) -> Response {
  token = auth.new_token()
  database.write(request, caller, (state, tx) => {
    if state.people.has(new.name) {
      fail error.conflict("that name is taken", code: "name_taken")
    }

    person = Person { roles: new.roles, teams: new.teams, token_hash: codec.hex(token.hash) }
    room.leave_to_store()
    state.people.insert(new.name, person)
    given = AccessGiven { person: new.name, roles: new.roles, teams: new.teams }
    history.record(edit state, tx, :person_added(given))
    Created(view(new.name, person)).respond().with_token("token", token)
  })
}

data Access is Json { roles: Roles, teams: Teams }

fn set_access(caller: Staff<Text>, request: Request, name: Name, access: Access) -> Response {
  database.write(request, caller, (state, tx) => {
    Access { roles, teams } = access
    person = Person { ..error.found(state.people.get(name)), roles, teams }
    room.leave_to_store()
    state.people.put(name, person)
    history.record(edit state, tx, :access_changed(AccessGiven { person: name, roles, teams }))
    http.json_of(200, view(name, person))
  })
}

fn replace_token(caller: Staff<Text>, request: Request, name: Name) -> Response {
  token = auth.new_token()
  database.write(request, caller, (state, tx) => {
    was = error.found(state.people.get(name))
    person = Person { ..was, token_hash: codec.hex(token.hash) }
    if person.token_hash == was.token_hash { panic("a random token isn't the old one") }

    room.leave_to_store()
    state.people.put(name, person)
    history.record(edit state, tx, :token_replaced(OfPerson { person: name }))
    Created(view(name, person)).respond().with_token("token", token)
  })
}

fn revoke_token(caller: Staff<Text>, request: Request, name: Name) -> Response {
  database.write(request, caller, (state, tx) => {
    room.admit_always(edit tx)
    state.people.put(name, Person { ..error.found(state.people.get(name)), token_hash: none })
    history.record(edit state, tx, :token_revoked(OfPerson { person: name }))
    http.empty(204)
  })
}
