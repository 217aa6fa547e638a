// Rings, and what runs in each. They're in the order of their shares of the users.
import error
import json { Json }
import server/http { Created, Reply, Request, Response, SignedIn }
import server/verbs { Verbs }
import ./access
import ./exposure
import ./history { RingSettings }
import ./names { Name }
import ./room
import ./state { database, State }
import ./versions { Version }

const max_rings = 20

pub type Percent = Decimal(2)
pub type Share = Percent where 0 <= it <= 100
pub type ApprovalCount = Int where 0 <= it <= 10

// The version that each service runs at.
pub type Running = Map<Text, Version>

// `approvals` is how many a promotion to this ring needs, from each team whose service it moves.
// `last_rollout` is the id of the one that last changed what's running. Reading a row copies it,
// and a full server has no room for a copy of what runs in every ring, so `running` is shared.
pub data Ring {
  share: Share,
  approvals: ApprovalCount,
  running: Frozen<Running>,
  last_rollout: Text? = none,
}

// Returns all of the rings, with their names.
pub fn widest_first(state: State) -> List<(Text, Ring)> {
  state.rings.all().to_list().sorted_by(((_, ring)) => -ring.share)
}

pub fn add_routes(edit router: http.Router<Text>) {
  router.read("GET /rings", list)
  router.read("GET /rings/:ring", show)
  router.write("POST /rings", add)
  router.write("PATCH /rings/:ring", change)
  router.write("DELETE /rings/:ring", remove)
}

data RingView is Json { name: Text, share: Share, approvals: Int, running: Frozen<Running> }
data RingList is Json { items: List<RingView> }

fn view(name: Str, ring: Ring) -> RingView {
  RingView { name, share: ring.share, approvals: ring.approvals, running: ring.running }
}

fn list(_: SignedIn<Text>, request: Request) -> RingList {
  database.read(request, state => {
    views = state.rings.all().map(row => view(row.key(), row.value()))
    RingList { items: views.sorted_by(ring => ring.share) }
  })
}

fn show(_: SignedIn<Text>, request: Request, ring: Name) -> RingView {
  database.read(request, state => view(ring, error.found(state.rings.get(ring))))
}

data NewRing is Json { name: Name, share: Share, approvals: ApprovalCount }

fn add(caller: SignedIn<Text>, request: Request, new: NewRing) -> Response {
  space = room.measure()
  database.write(request, caller, (state, tx) => {
    NewRing { name, share, approvals } = new
    access.require_role(state, tx, :release_manager)
    if state.rings.has(name) {
      fail error.conflict("that name is taken", code: "name_taken")
    }

    if state.rings.all().values().any(ring => ring.share == share) {
      fail error.conflict("another ring has that share", code: "share_taken")
    }

    if state.rings.size() >= max_rings {
      fail error.conflict("there can be at most {max_rings} rings", code: "over_quota")
    }

    ring = Ring { share, approvals, running: Frozen.of(Map()) }
    space.refuse_if_full()
    state.rings.insert(name, ring)
    history.record(edit state, tx, :ring_added(RingSettings { ring: name, share, approvals }))
    Created(view(name, ring)).respond()
  })
}

// A field that's left out stays as it is.
data RingChange { share: Share? = none, approvals: ApprovalCount? = none }
  where share is not none or approvals is not none, "must have a share, approvals or both"

RingChange is Json { null_is_none = false }

fn change(caller: SignedIn<Text>, request: Request, ring: Name, new: RingChange) -> Response {
  space = room.measure()
  database.write(request, caller, (state, tx) => {
    access.require_role(state, tx, :release_manager)
    was = error.found(state.rings.get(ring))
    (share, approvals) = (new.share else was.share, new.approvals else was.approvals)
    if share != was.share { require_same_place(state, was.share, share) }

    changed = Ring { ..was, share, approvals }
    state.rings.put(ring, changed)
    history.record(edit state, tx, :ring_changed(RingSettings { ring, share, approvals }))

    // The new share counts for what already runs there. A refusal undoes the edits above.
    if share > was.share { exposure.require_within_cap(state) }
    space.refuse_if_full()
    http.json_of(200, view(ring, changed))
  })
}

// For a ring whose share goes from `was` to `share`, which mustn't reach or pass another's.
fn require_same_place(state: State, was: Share, share: Share) {
  claim fails == any (_, other) in state.rings.entries() {
    share <= other.share < was or was < other.share <= share
  }

  shares = state.rings.all().values().map(ring => ring.share)
  if shares.filter(it => it < was).max() is some(before) and share <= before {
    fail error.conflict("the ring before has a share of {before}%", code: "out_of_order")
  }

  if shares.filter(it => it > was).min() is some(after) and share >= after {
    fail error.conflict("the ring after has a share of {after}%", code: "out_of_order")
  }
}

// This is for a ring that was added by mistake. One that has been used stays, so that its name
// can't be given another place in the order, under the approvals and the past builds that name it.
fn remove(caller: SignedIn<Text>, request: Request, ring: Name) -> Response {
  database.write(request, caller, (state, tx) => {
    access.require_role(state, tx, :release_manager)
    Ring { share, approvals, running, .. } = error.found(state.rings.get(ring))
    if not running.is_empty() or state.rollouts.count_by(it => it.uses_ring, ring) > 0 {
      fail error.conflict("a pending or applied rollout names this ring", code: "ring_in_use")
    }

    room.leave_to_store()
    state.rings.remove(ring)
    history.record(edit state, tx, :ring_removed(RingSettings { ring, share, approvals }))
    http.empty(204)
  })
}
