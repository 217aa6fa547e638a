// How many users are on builds that haven't been declared stable, and the cap on that.
//
// A ring's share includes the users of the rings before it, so a service counts once, for the
// widest ring where its build is unstable. Services are added up, as if no two had a user in
// common.
part proofs/exposure

import error
import json { Json }
import server/http { Request, Response, SignedIn }
import server/verbs { Verbs }
import ./access
import ./gate { Obstacle }
import ./history { CapSet }
import ./plans { moved, Plan, version_after }
import ./rings { Percent, Ring, Share }
import ./room
import ./state { database, State }

pub data Excess { cap: Share, exposure: Percent, would_be: Percent }

// The rule for a rollout.
pub spec fn is_within_cap(state: State, plan: Plan, ring: Ring) -> Bool {
  all_services(state).sum(service => widest_after(state, plan, ring, service)) <= state.cap.units
}

// The rule for every state. A service that ran without being listed would escape the sum.
pub spec fn is_capped(state: State) -> Bool {
  exposed(state, all_rings(state)) <= state.cap.units and runs_only_listed_services(state)
}

spec fn runs_only_listed_services(state: State) -> Bool {
  every name: Text {
    every service: Text {
      if state.rings.row(name) is some(ring) and ring.running.get(service) is not none {
        state.services.row(service) is not none
      }
    }
  }
}

pub spec fn brings_nothing_unstable(state: State, plan: Plan) -> Bool {
  every service, move in plan.moves {
    if move is :promote(version) | :roll_back(version) {
      state.stable.row((service, version)) is not none
    }
  }
}

// The claims' own definition of exposure, in hundredths of a percent.
spec fn exposed(state: State, rings: [Ring]) -> Int {
  opaque
  all_services(state).sum(service => widest_unstable(state, rings, service))
}

spec fn widest_unstable(state: State, rings: [Ring], service: Text) -> Int {
  claim result >= 0
  claim every ring in rings {
    if is_unstable_in(state, ring, service) { result >= ring.share.units }
  }

  claim result == 0 or any ring in rings {
    is_unstable_in(state, ring, service) and result == ring.share.units
  }

  last = rings.last() else return 0
  others = widest_unstable(state, rings[..rings.size - 1], service)
  if is_unstable_in(state, last, service) { max(others, last.share.units) } else { others }
}

// The same for all of the rings, once the plan's moves have been made in `ring`.
spec fn widest_after(state: State, plan: Plan, ring: Ring, service: Text) -> Int {
  elsewhere = widest_unstable(state, rings_other_than(state, plan.ring), service)
  version = version_after(ring.running, plan.moves, service)
  is_unstable = version is some(it) and state.stable.row((service, it)) is none
  if is_unstable { max(elsewhere, ring.share.units) } else { elsewhere }
}

spec fn is_unstable_in(state: State, ring: Ring, service: Text) -> Bool {
  ring.running.get(service) is some(version) and state.stable.row((service, version)) is none
}

pub fn obstacles(state: State, plan: Plan, ring: Ring) -> List<Obstacle> {
  claim result.is_empty() == is_within_cap(state, plan, ring)

  rings = rings_after(state, plan, ring)
  prove every service: Text {
    widest_unstable(state, rings, service) == widest_after(state, plan, ring, service)
  }

  would_be = total_in(state, rings)
  if would_be <= state.cap { return [] }
  [:over_cap(Excess { cap: state.cap, exposure: total(state), would_be })]
}

// Returns all the rings, as they'd be after the plan's moves in `ring`.
fn rings_after(state: State, plan: Plan, ring: Ring) -> List<Ring> {
  claim result.any(
    it => it.share == ring.share and it.running.value == moved(ring.running, plan.moves)
  )
  claim every name: Text {
    if name != plan.ring and state.rings.row(name) is some(other) { result.has(other) }
  }

  claim every it in result {
    (it.share == ring.share and it.running.value == moved(ring.running, plan.moves))
      or any (name, other) in state.rings.entries() { name != plan.ring and other == it }
  }

  others = state.rings.all().to_list().filter(((name, _)) => name != plan.ring)
  running = Frozen.of(moved(ring.running, plan.moves))
  others.map(((_, other)) => other) + [Ring { ..ring, running }]
}

// For a change that has widened a ring. `state` has the new share.
pub fn require_within_cap(state: State) {
  claim fails == (exposed(state, all_rings(state)) > state.cap.units)

  would_be = total(state)
  if would_be > state.cap {
    fail error.conflict(
      "{would_be}% would be exposed, and the cap is {state.cap}%",
      code: "over_cap",
    )
  }
}

pub fn total(state: State) -> Percent {
  claim result.units == exposed(state, all_rings(state))

  total_in(state, state.rings.all().values())
}

fn total_in(state: State, rings: [Ring]) -> Percent {
  claim result.units == exposed(state, rings)

  state.services.all().keys().sum(service => of_service(state, rings, service))
}

fn of_service(state: State, rings: [Ring], service: Text) -> Share {
  claim result.units == widest_unstable(state, rings, service)

  var widest: Share = 0
  for ring in rings {
    version = ring.running.get(service) else continue
    if ring.share > widest and not state.stable.has((service, version)) { widest = ring.share }
  }

  widest
}

pub fn add_routes(edit router: http.Router<Text>) {
  router.read("GET /exposure", show)
  router.write("PATCH /exposure", set_cap)
}

data ExposureView is Json { cap: Share, total: Percent, services: Map<Text, Share> }

fn view(state: State) -> ExposureView {
  rings = state.rings.all().values()
  var services = Map.of(state.services.all().keys(), name => (name, of_service(state, rings, name)))
  services.retain((_, share) => share > 0)
  ExposureView { cap: state.cap, total: total_in(state, rings), services }
}

fn show(_: SignedIn<Text>, request: Request) -> ExposureView {
  database.read(request, state => view(state))
}

data NewCap is Json { cap: Share }

fn set_cap(caller: SignedIn<Text>, request: Request, new: NewCap) -> Response {
  database.write(request, caller, (state, tx) => {
    access.require_role(state, tx, :release_manager)
    exposure = total(state)
    if new.cap < exposure {
      fail error.conflict("{exposure}% are exposed already", code: "below_exposure")
    }

    room.admit_always(edit tx)
    history.record(edit state, tx, :cap_set(CapSet { cap: new.cap, was: state.cap }))
    state.cap = new.cap
    http.json_of(200, view(state))
  })
}
