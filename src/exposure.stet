// How many users are on builds that haven't been declared stable, and the cap on that.
//
// A ring's share includes the users of the rings before it, so a service counts once, for the
// widest ring where its build is unstable. Services are added up, as if no two had a user in
// common.
import error
import json { Json }
import server/http { Request, Response, SignedIn }
import server/verbs { Verbs }
import ./access
import ./gate { Obstacle }
import ./history { CapSet }
import ./plans { moved, Plan }
import ./rings { Percent, Ring, Share }
import ./state { database, State }

pub data Excess { cap: Share, exposure: Percent, would_be: Percent }

pub spec fn is_within_cap(state: State, plan: Plan, ring: Ring) -> Bool {
  state.services.all()
      .keys()
      .sum(service => of_service(state, rings_after(state, plan, ring), service))
    <= state.cap
}

pub fn obstacles(state: State, plan: Plan, ring: Ring) -> List<Obstacle> {
  claim result.is_empty() == is_within_cap(state, plan, ring)

  would_be = total_in(state, rings_after(state, plan, ring))
  if would_be <= state.cap { return [] }
  [:over_cap(Excess { cap: state.cap, exposure: total(state), would_be })]
}

// Returns all the rings, as they'd be after the plan's moves in `ring`.
fn rings_after(state: State, plan: Plan, ring: Ring) -> List<Ring> {
  claim result.any(it => it.share == ring.share and it.running == moved(ring.running, plan.moves))
  claim every name: Text {
    if name != plan.ring and state.rings.row(name) is some(other) { result.has(other) }
  }

  claim every it in result {
    (it.share == ring.share and it.running == moved(ring.running, plan.moves))
      or any (name, other) in state.rings.entries() { name != plan.ring and other == it }
  }

  others = state.rings.all().to_list().filter(((name, _)) => name != plan.ring)
  others.map(((_, other)) => other) + [Ring { ..ring, running: moved(ring.running, plan.moves) }]
}

pub fn total(state: State) -> Percent { total_in(state, state.rings.all().values()) }

fn total_in(state: State, rings: [Ring]) -> Percent {
  state.services.all().keys().sum(service => of_service(state, rings, service))
}

fn of_service(state: State, rings: [Ring], service: Text) -> Share {
  claim every ring in rings {
    if is_unstable_in(state, ring, service) { result >= ring.share }
  }

  claim result == 0 or any ring in rings {
    is_unstable_in(state, ring, service) and result == ring.share
  }

  var widest: Share = 0
  for ring in rings {
    version = ring.running.get(service) else continue
    if ring.share > widest and not state.stable.has((service, version)) { widest = ring.share }
  }

  widest
}

spec fn is_unstable_in(state: State, ring: Ring, service: Text) -> Bool {
  ring.running.get(service) is some(version) and state.stable.row((service, version)) is none
}

pub fn add_routes(edit router: http.Router<Text>) {
  router.read("GET /exposure", show)
  router.write("PATCH /exposure", set_cap)
}

data ExposureView is Json { cap: Share, total: Percent, services: Map<Text, Share> }

fn view(state: State) -> ExposureView {
  rings = state.rings.all().values()
  var services = Map.of(state.services.all().keys(), name => (name, of_service(state, rings, name)))
  services.retain((_, share) => share > 0)
  ExposureView { cap: state.cap, total: total_in(state, rings), services }
}

fn show(_: SignedIn<Text>, request: Request) -> ExposureView {
  database.read(request, state => view(state))
}

data NewCap is Json { cap: Share }

fn set_cap(caller: SignedIn<Text>, request: Request, new: NewCap) -> Response {
  database.write(request, caller, (state, tx) => {
    access.require_role(state, tx, :release_manager)
    exposure = total(state)
    if new.cap < exposure {
      fail error.conflict("{exposure}% are exposed already", code: "below_exposure")
    }

    history.record(edit state, tx, :cap_set(CapSet { cap: new.cap, was: state.cap }))
    state.cap = new.cap
    http.json_of(200, view(state))
  })
}
