// Works out, on paper, the moves that take a build out of a ring and leave the ring compatible.
part proofs/way_out

import error
import json { Json }
import server/http { Request, SignedIn }
import server/verbs { Verbs }
import ./approvals
import ./compatibility { is_compatible }
import ./exposure
import ./fallbacks { is_fallback }
import ./freezes
import ./gate
import ./ladder
import ./names { Name }
import ./plans { Move, moved, Moves, version_after }
import ./recalls
import ./rings { Ring, Running }
import ./rollouts { Rollout }
import ./services { Build, Needs }
import ./state { database, State }
import ./taken_back
import ./versions { is_in_range, is_older, Range, Version }

const max_moves = 100  // the most that a rollout can have
const oldest = Version { major: 0, minor: 0, patch: 0 }
const any_version = Range { at_least: oldest }

// A ring, as it would be after the steps so far. It starts out compatible, so a need can only be
// unmet if one of its two services has moved, and a step looks at no others.
type Paper {
  ring: Text,
  running: Running,
  // Each service that has moved, with those that may need it, and the edge of each one's need.
  users: Map<Text, Map<Text, Version>> = Map(),
  // Each service that has unmet needs, with the services that it lacks.
  unmet: Map<Text, Set<Text>> = Map(),
}

// Returns none if it takes more moves than a rollout can have.
fn moves_out(state: State, ring: Text, running: Running, service: Text) -> Moves? {
  claim if result is some(moves) and is_compatible(state.builds, running) and running.has(service) {
    leads_out(state, ring, running, service, moves)
  }

  var paper = Paper { ring, running }
  paper.step_back(state, service)

  // Services only go back, so this ends, and one that has moved never returns to where it was.
  while paper.users.size <= max_moves {
    invariant paper.ring == ring and paper.users.has(service)
    invariant if running.has(service) { paper.only_went_back(state, running) }
    invariant if is_compatible(state.builds, running) { paper.overlooks_nothing(state) }

    user = paper.unmet.map((name, _) => name[..]).min() else return paper.moves()
    needed = paper.unmet[user].keys().min() else panic("it has an unmet need")
    range = build_of(state, user, paper.running[user]).needs[needed]
    if paper.newest_fallback(state, needed, range) is some(version) {
      paper.move(state, needed, version)
    } else {
      paper.step_back(state, user)
    }
  }

  none
}

fn Paper.moves(self) -> Moves {
  claim every service: Text {
    result.get(service)
      == if not @users.has(service) {
        none
      } else if @running.get(service) is some(version) {
        some(Move.roll_back(version))
      } else {
        some(Move.remove)
      }
  }

  Map.of(@users.keys().sorted(), service => {
    move = if @running.get(service) is some(version) { Move.roll_back(version) } else { :remove }
    (Name(service), move)
  })
}

fn Paper.step_back(edit self, state: State, service: Text) {
  @move(state, service, @newest_fallback(state, service, any_version))
}

fn Paper.newest_fallback(self, state: State, service: Text, range: Range) -> Version? {
  claim if result is some(version) {
    @running.get(service) is some(from) and is_fallback(state, @ring, service, version, from)
  }

  reached = try @running.get(service)

  // A service may have thousands of builds, so this only walks those that could do.
  builds = state.has_run.all()
    .under((@ring, service))
    .from((@ring, service, range.at_least))
    .before((@ring, service, min(reached, range.below else reached)))
  for row in builds.reversed() {
    (_, _, version) = row.key()
    if version < reached and range.allows(version) and not state.recalls.has((service, version)) {
      return version
    }
  }

  none
}

// With no target, this removes the service.
fn Paper.move(edit self, state: State, service: Text, target: Version?) {
  claim @ring == old @ring
  claim every name: Text {
    @running.get(name) == (if name == service { target } else { (old @running).get(name) })
      and @users.has(name) == (name == service or (old @users).has(name))
  }

  claim if (old self).overlooks_nothing(state) and (old self).is_back(service, target) {
    @overlooks_nothing(state)
  }

  affected = @users_affected(service, target)
  @place(state, service, target)
  if target is some(version) {
    @review_needs_of(state, service, build_of(state, service, version).needs)
  }

  @review_needs_on(state, service, affected)
}

// Moves the service without judging any need.
fn Paper.place(edit self, state: State, service: Text, target: Version?) {
  claim every user: Text {
    every needed: Text {
      if (old self).is_tracked(state, user, needed)
          and (old self).is_back(service, target)
          and user != service
          and not (needed == service and (old self).is_affected(user, service, target)) {
        @is_tracked(state, user, needed)
      }
    }
  }

  _ = @users.get_or_insert(service, Map())
  _ = @unmet.swap_remove(service)
  if target is some(version) {
    @running[service] = version
  } else {
    _ = @running.swap_remove(service)
  }
}

// Those whose need of a service has to be judged again if it goes back to `target`. The first time
// that it moves, its users aren't known, so that's the whole ring.
fn Paper.users_affected(self, needed: Text, target: Version?) -> List<Text> {
  claim every user: Text {
    if @is_affected(user, needed, target) { result.has(user) }
  }

  users = @users.get(needed) else return @running.keys()
  version = target else return users.keys()
  users.filter_map((user, edge) => if version <= edge { copy user } else { none })
}

fn Paper.review_needs_of(edit self, state: State, user: Text, needs: Needs) {
  claim @adds_to(state, old self)
  claim every needed, _ in needs { @is_tracked(state, user, needed) }

  for needed, _ in needs { @review(state, user, needed) }
}

fn Paper.review_needs_on(edit self, state: State, needed: Text, users: [Text]) {
  claim @adds_to(state, old self)
  claim every user in users { @is_tracked(state, user, needed) }

  for user in users { @review(state, user, needed) }
}

fn Paper.review(edit self, state: State, user: Text, needed: Text) {
  claim @adds_to(state, old self) and @is_tracked(state, user, needed)

  need = @judge(state, user, needed) else return
  if edit @users.get(needed) is some(users) { users[user] = need.edge }
  @note(user, needed, need.is_met)
}

fn Paper.note(edit self, user: Text, needed: Text, is_met: Bool) {
  claim identical(self, Paper { ..old self, unmet: @unmet })
  claim every a: Text {
    every b: Text {
      @has_noted(a, b)
        == if a == user and b == needed { not is_met } else { (old self).has_noted(a, b) }
    }
  }

  if not is_met {
    @unmet.get_or_insert(user, Set()).add(needed)
  } else if edit @unmet.get(user) is some(others) {
    _ = others.swap_remove(needed)
    if others.is_empty() { _ = @unmet.swap_remove(user) }
  }
}

// Whether a need is met can't change until the needed service goes back to `edge`, or past it.
data Need { is_met: Bool, edge: Version }

// Returns none if the user has no such need.
fn Paper.judge(self, state: State, user: Text, needed: Text) -> Need? {
  claim (result is none) == (@range_needed(state, user, needed) is none)
  claim if result is some(need) {
    need.is_met != @lacks(state, user, needed) and @is_steady_above(state, user, needed, need.edge)
  }

  version = try @running.get(user)
  need = state.builds.read((user, version), build => {
    range = try build.needs.get(needed)
    found = @running.get(needed) else return some(Need { is_met: false, edge: oldest })
    some(Need { is_met: range.allows(found), edge: next_edge(range, found) })
  })

  need else panic("a build that has run exists")
}

// The newest version that the range names, up to `found`.
fn next_edge(range: Range, found: Version) -> Version {
  claim is_steady(range, result, found)

  var edge = oldest
  if range.at_least <= found { edge = range.at_least }
  if range.below is some(limit) and edge < limit <= found { edge = limit }
  for excepted in range.except {
    if edge < excepted <= found { edge = excepted }
  }

  edge
}

fn build_of(state: State, service: Text, version: Version) -> Build {
  state.builds.get((service, version)) else panic("a build that has run exists")
}

pub fn add_routes(edit router: http.Router<Text>) {
  router.read("GET /services/:service/builds/:version/way-out", show)
}

// An item is the body of a request for a rollout.
data Item { ring: Text, moves: Moves? }
Item is Json { writes_null = true }
data WayOut is Json { items: List<Item> }

fn show(_: SignedIn<Text>, request: Request, service: Name, version: Version) -> WayOut {
  database.read(request, state => {
    _ = error.found(state.builds.get((service, version)))
    WayOut { items: items_for(state, service, version) }
  })
}

fn items_for(state: State, service: Text, version: Version) -> List<Item> {
  claim every item in result { is_sound(state, service, version, item) }
  claim every name: Text {
    if state.rings.row(name)?.running.get(service) == version {
      any item in result { item.ring == name }
    }
  }

  running_it = rings.widest_first(state).filter(((_, ring)) => ring.running.get(service) == version)
  running_it.map(((name, ring)) => Item {
    ring: name,
    moves: moves_out(state, name, ring.running, service),
  })
}
