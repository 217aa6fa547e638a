// Rings, and what runs in each. They're in the order of their shares of the users.
import error
import json { Json }
import server/http { Created, Reply, Request, Response, SignedIn }
import server/verbs { Verbs }
import ./access
import ./history { RingSettings }
import ./names { Name }
import ./room
import ./state { database, State }
import ./versions { Version }

const max_rings = 20

pub type Percent = Decimal(2)
pub type Share = Percent where 0 <= it <= 100
pub type ApprovalCount = Int where 0 <= it <= 10

// The version that each service runs at.
pub type Running = Map<Text, Version>

// `approvals` is how many a promotion to this ring needs, from each team whose service it moves.
// `last_rollout` is the id of the one that last changed what's running.
pub data Ring {
  share: Share,
  approvals: ApprovalCount,
  running: Running,
  last_rollout: Text? = none,
}

// Returns all of the rings, with their names.
pub fn widest_first(state: State) -> List<(Text, Ring)> {
  state.rings.all().to_list().sorted_by(((_, ring)) => -ring.share)
}

pub fn add_routes(edit router: http.Router<Text>) {
  router.read("GET /rings", list)
  router.read("GET /rings/:ring", show)
  router.write("POST /rings", add)
  router.write("PATCH /rings/:ring", set_approvals)
  router.write("DELETE /rings/:ring", remove)
}

data RingView is Json { name: Text, share: Share, approvals: Int, running: Running }
data RingList is Json { items: List<RingView> }

fn view(name: Str, ring: Ring) -> RingView {
  RingView { name, share: ring.share, approvals: ring.approvals, running: ring.running }
}

fn list(_: SignedIn<Text>, request: Request) -> RingList {
  database.read(request, state => {
    views = state.rings.all().map(row => view(row.key(), row.value()))
    RingList { items: views.sorted_by(ring => ring.share) }
  })
}

fn show(_: SignedIn<Text>, request: Request, ring: Name) -> RingView {
  database.read(request, state => view(ring, error.found(state.rings.get(ring))))
}

data NewRing is Json { name: Name, share: Share, approvals: ApprovalCount }

fn add(caller: SignedIn<Text>, request: Request, new: NewRing) -> Response {
  space = room.measure()
  database.write(request, caller, (state, tx) => {
    NewRing { name, share, approvals } = new
    access.require_role(state, tx, :release_manager)
    if state.rings.has(name) {
      fail error.conflict("that name is taken", code: "name_taken")
    }

    if state.rings.all().values().any(ring => ring.share == share) {
      fail error.conflict("another ring has that share", code: "share_taken")
    }

    if state.rings.size() >= max_rings {
      fail error.conflict("there can be at most {max_rings} rings", code: "over_quota")
    }

    ring = Ring { share, approvals, running: Map() }
    space.require_some()
    state.rings.insert(name, ring)
    history.record(edit state, tx, :ring_added(RingSettings { ring: name, share, approvals }))
    Created(view(name, ring)).respond()
  })
}

// A ring's share can't change, since that would expose more users without a promotion.
data RingChange is Json { approvals: ApprovalCount }

fn set_approvals(
  caller: SignedIn<Text>,
  request: Request,
  ring: Name,
  change: RingChange,
) -> Response {
  space = room.measure()
  database.write(request, caller, (state, tx) => {
    access.require_role(state, tx, :release_manager)
    changed = Ring { ..error.found(state.rings.get(ring)), approvals: change.approvals }
    space.require_some()
    state.rings.put(ring, changed)
    settings = RingSettings { ring, share: changed.share, approvals: changed.approvals }
    history.record(edit state, tx, :ring_changed(settings))
    http.json_of(200, view(ring, changed))
  })
}

// This is for a ring that was added by mistake. One that has been used stays, so that its name
// can't be given another share under the approvals and the past builds that name it.
fn remove(caller: SignedIn<Text>, request: Request, ring: Name) -> Response {
  database.write(request, caller, (state, tx) => {
    access.require_role(state, tx, :release_manager)
    Ring { share, approvals, running, .. } = error.found(state.rings.get(ring))
    if not running.is_empty() or state.rollouts.count_by(it => it.uses_ring, ring) > 0 {
      fail error.conflict("a pending or applied rollout names this ring", code: "ring_in_use")
    }

    state.rings.remove(ring)
    history.record(edit state, tx, :ring_removed(RingSettings { ring, share, approvals }))
    http.empty(204)
  })
}
