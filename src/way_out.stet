// Works out, on paper, the moves that take a build out of a ring and leave the ring compatible.
import error
import json { Json }
import server/http { Request, SignedIn }
import server/verbs { Verbs }
import ./names { Name }
import ./plans { Move, Moves }
import ./rings { Running }
import ./state { database, State }
import ./versions { Range, Version }
import ./services

const max_moves = 100  // the most that a rollout can have
const any_version = Range { at_least: Version { major: 0, minor: 0, patch: 0 } }

// A ring, as it would be after the steps so far. It starts out compatible, so a need can only be
// unmet if one of its two services has moved, and a step looks at no others.
type Paper {
  ring: Text,
  running: Running,
  // Each service that has moved, with those that may need it.
  users: Map<Text, List<Text>> = Map(),
  // Each service that has unmet needs, with the services that they're of.
  unmet: Map<Text, Set<Text>> = Map(),
}

// Returns none if it takes more moves than a rollout can have.
fn moves_out(state: State, ring: Text, running: Running, service: Text) -> Moves? {
  var paper = Paper { ring, running }
  paper.step_back(state, service)

  // Services only go back, so this ends, and one that has moved never returns to where it was.
  while paper.users.size <= max_moves {
    user = paper.unmet.map((name, _) => name[..]).min() else return paper.moves()
    needed = paper.unmet[user].keys().min() else panic("it has an unmet need")
    range = build_of(state, user, paper.running[user]).needs[needed]
    if paper.newest_fallback(state, needed, range) is some(version) {
      paper.move(state, needed, version)
    } else {
      paper.step_back(state, user)
    }
  }

  none
}

fn Paper.moves(self) -> Moves {
  Map.of(@users.keys().sorted(), service => {
    (
      Name(service),
      if @running.get(service) is some(version) { Move.roll_back(version) } else { :remove },
    )
  })
}

fn Paper.step_back(edit self, state: State, service: Text) {
  @move(state, service, @newest_fallback(state, service, any_version))
}

fn Paper.newest_fallback(self, state: State, service: Text, range: Range) -> Version? {
  reached = try @running.get(service)
  limit = min(reached, range.below else reached)
  older = state.has_run.all().from((@ring, service, range.at_least)).before((@ring, service, limit))
  for row in older.reversed() {
    (_, _, version) = row.key()
    if range.allows(version) and not state.recalls.has((service, version)) { return version }
  }

  none
}

// With no target, this removes the service.
fn Paper.move(edit self, state: State, service: Text, target: Version?) {
  _ = @unmet.swap_remove(service)
  if target is some(version) {
    @running[service] = version
    for needed, _ in build_of(state, service, version).needs {
      if edit @users.get(needed) is some(users) { users.push_unique(service) }
      @note(service, needed, @judge(state, service, needed))
    }
  } else {
    _ = @running.swap_remove(service)
  }

  var users = List<Text>()
  for user in take (@users.swap_remove(service) else @running.keys()) {
    need = @judge(state, user, service)
    @note(user, service, need)
    if need is not :absent { users.push(user) }
  }

  @users[service] = users
}

fn Paper.note(edit self, user: Text, needed: Text, need: Need) {
  if need is :unmet {
    @unmet.get_or_insert(user, Set()).add(needed)
  } else if edit @unmet.get(user) is some(others) {
    _ = others.swap_remove(needed)
    if others.is_empty() { _ = @unmet.swap_remove(user) }
  }
}

type Need = absent | met | unmet

fn Paper.judge(self, state: State, user: Text, needed: Text) -> Need {
  version = @running.get(user) else return :absent
  need = state.builds.read((user, version), build => {
    range = build.needs.get(needed) else return Need.absent
    if @running.get(needed) is some(found) and range.allows(found) { :met } else { :unmet }
  })

  need else panic("a build that has run exists")
}

fn build_of(state: State, service: Text, version: Version) -> services.Build {
  state.builds.get((service, version)) else panic("a build that has run exists")
}

pub fn add_routes(edit router: http.Router<Text>) {
  router.read("GET /services/:service/builds/:version/way-out", show)
}

// An item is the body of a request for a rollout.
data Item { ring: Text, moves: Moves? }
Item is Json { writes_null = true }
data WayOut is Json { items: List<Item> }

fn show(_: SignedIn<Text>, request: Request, service: Name, version: Version) -> WayOut {
  database.read(request, state => {
    _ = error.found(state.builds.get((service, version)))
    var items = List<Item>()
    for (name, ring) in rings.widest_first(state) {
      if ring.running.get(service) != version { continue }
      items.push(Item { ring: name, moves: moves_out(state, name, ring.running, service) })
    }

    WayOut { items }
  })
}
