// A rollout is a request to move some services in one ring, all together. It waits until it's
// applied or canceled.
import error
import format
import json { Json }
import server/http { Created, Reply, Request, Response, SignedIn }
import server/saved_state { Tx }
import server/store
import server/verbs { Verbs }
import ./access
import ./approvals { Approval }
import ./exposure
import ./gate { Obstacle }
import ./history { Applied, OfRollout }
import ./names { Name, Reason }
import ./paging { Page, PageSize }
import ./people { Person }
import ./plans { Moves, Plan }
import ./recalls
import ./ring_past
import ./rings { Ring }
import ./room
import ./state { database, gate_keeps_recalls_out, State }
import ./versions { Version }

pub type Status = pending | applied | canceled

pub data Rollout {
  plan: Plan,
  requested_at: Moment,
  status: Status = :pending,
  approvals: Map<Text, Approval> = Map(),  // by approver
}

pub data RolloutIndexes { status: store.Index<Text>, uses_ring: store.Index<Text> }

pub RolloutIndexes is store.Indexes<Text, Rollout> {
  fn add_keys(edit self, _id: Text, rollout: Rollout) {
    @status.add(rollout.status.name)
    if rollout.status is not :canceled { @uses_ring.add(rollout.plan.ring) }
  }
}

pub fn add_routes(edit router: http.Router<Text>) {
  router.write("POST /rollouts", add)
  router.read("GET /rollouts", list)
  router.read("GET /rollouts/:id", show)
  router.read("GET /rollouts/:id/obstacles", show_obstacles)
  router.write("POST /rollouts/:id/apply", apply)
  router.write("POST /rollouts/:id/cancel", cancel)
}

pub data ApprovalView { by: Text, given_at: Moment, expires_at: Moment }

pub data RolloutView is Json {
  id: Text,
  ring: Text,
  moves: Moves,
  from: Map<Name, Version?>,
  reason: Text,
  requester: Text,
  requested_at: Moment,
  status: Status,
  approvals: List<ApprovalView>,
}

pub fn view(id: Str, rollout: Rollout) -> RolloutView {
  Rollout { plan, requested_at, status, .. } = rollout
  Plan { ring, moves, requester, reason, .. } = plan
  not_promoted = moves.keys().filter(service => moves[service] is not :promote(_))
  from = Map.of(not_promoted, service => (service, plan.from.get(service)))
  given = rollout.approvals.map((by, approval) => {
    ApprovalView {
      by,
      given_at: approval.given_at,
      expires_at: approval.given_at + approvals.lifetime,
    }
  })

  RolloutView { id, ring, moves, from, reason, requester, requested_at, status, approvals: given }
}

data NewRollout is Json { ring: Name, moves: Moves, reason: Reason = "" }

// This only checks that the request makes sense. Whether it may happen is judged when it's applied.
fn add(caller: SignedIn<Text>, request: Request, new: NewRollout) -> Response {
  space = room.measure()
  database.write(request, caller, (state, tx) => {
    access.require_role(state, tx, :developer)
    plan = make_plan(state, tx, new)
    access.require_owner_of_any(state, tx, plan.moves)

    (id, rollout) = (tx.new_id(), Rollout { plan, requested_at: tx.now })
    space.admit_rollout(plan, edit state.allowances, edit tx)
    state.rollouts.insert(id, rollout)
    history.record(edit state, tx, :requested(summary(id, plan)))
    Created(view(id, rollout)).respond()
  })
}

fn make_plan(state: State, tx: Tx, new: NewRollout) -> Plan {
  NewRollout { ring: name, moves, reason } = new
  ring = state.rings.get(name) else fail error.with_field(
    error.bad_request("there's no such ring", code: "unknown_ring"),
    "ring",
  )

  check_moves(state, moves)
  from = plans.from_versions(ring.running, moves)
  Person { token_hash, .. } = state.people.get(tx.user_id) else panic("a developer is a person")
  event = history.next_number(state)
  Plan { ring: name, moves, requester: tx.user_id, reason, from, token_hash, event }
}

fn check_moves(state: State, moves: Moves) {
  for service, move in moves {
    if not state.services.has(service) {
      problem = error.bad_request("there's no such service", code: "unknown_service")
      fail error.with_field(problem, "moves.{service}")
    }

    if move.target() is some(version) and not state.builds.has((service, version)) {
      problem = error.bad_request("there's no such build", code: "unknown_build")
      fail error.with_field(problem, "moves.{service}")
    }
  }
}

pub fn summary(id: Str, plan: Plan) -> OfRollout {
  OfRollout { rollout: id, ring: plan.ring, moves: plan.moves }
}

data Search is http.Query { status: Status? = none, from: Text = "", limit: PageSize = 50 }

fn list(_: SignedIn<Text>, request: Request, search: Search) -> Page<RolloutView> {
  database.read(request, state => {
    page = if search.status is some(status) {
      rollouts = state.rollouts.all_with_key(it => it.status, status.name)
      rollouts.reversed().page(search.from, search.limit, (id, rollout) => view(id, rollout))
    } else {
      rollouts = state.rollouts.all()
      rollouts.reversed().page(search.from, search.limit, (id, rollout) => view(id, rollout))
    }

    Page { items: page.items, next: page.next }
  })
}

fn show(_: SignedIn<Text>, request: Request, id: Str) -> RolloutView {
  database.read(request, state => view(id, error.found(state.rollouts.get(id))))
}

pub fn find_pending(state: State, id: Str) -> Rollout {
  rollout = error.found(state.rollouts.get(id))
  match rollout.status {
    :pending => rollout
    :applied => fail error.conflict("it has already been applied", code: "already_applied")
    :canceled => fail error.conflict("it has been canceled", code: "already_canceled")
  }
}

fn ring_of(state: State, plan: Plan) -> Ring {
  state.rings.get(plan.ring) else panic("a pending rollout's ring exists")
}

// One rollout can upset thousands of services, so only this many of its obstacles are sent.
const max_obstacles_sent = 100

data Obstacles is Json { count: Int, obstacles: List<Obstacle> }
data Refusal is Json { error: Text, message: Text, details: format.Flat<Obstacles> }

fn view_obstacles(all: [Obstacle]) -> Obstacles {
  Obstacles { count: all.size, obstacles: copy all.first_items(max_obstacles_sent) }
}

fn show_obstacles(_: SignedIn<Text>, request: Request, id: Str) -> Obstacles {
  now = Clock.now()
  database.read(request, state => {
    rollout = find_pending(state, id)
    view_obstacles(gate.obstacles(state, rollout, ring_of(state, rollout.plan), now))
  })
}

fn apply(caller: SignedIn<Text>, request: Request, id: Str) -> Response {
  space = room.measure()
  database.write(request, caller, (state, tx) => {
    rollout = find_pending(state, id)
    access.require_control_of(state, tx, rollout.plan)
    obstacles = gate.obstacles(state, rollout, ring_of(state, rollout.plan), tx.now)
    if not obstacles.is_empty() { return refuse(obstacles) }

    space.admit_rollout(rollout.plan, edit state.allowances, edit tx)
    spec before = state

    // So only a rollback or a removal goes back from a build, and has to note it.
    prove every service, version in ring_of(before, rollout.plan).running {
      if rollout.plan.moves.get(service) is some(:promote(newer)) { newer >= version }
    }

    carry_out(edit state, tx, id, rollout)
    proof exposure.gate_foresees_it(before, state, rollout.plan, ring_of(before, rollout.plan))
    proof recalls.gate_leaves_a_way_back(before, state, rollout.plan, ring_of(before, rollout.plan))
    proof gate_keeps_recalls_out(before, state, rollout.plan, ring_of(before, rollout.plan))
    http.json_of(200, view(id, Rollout { ..rollout, status: :applied }))
  })
}

fn refuse(obstacles: [Obstacle]) -> Response {
  details = format.Flat(view_obstacles(obstacles))
  http.json(409, json.encode(Refusal { error: "blocked", message: "nothing was changed", details }))
}

fn carry_out(edit state: State, tx: Tx, id: Str, rollout: Rollout) {
  Plan { ring: name, moves, .. } = rollout.plan
  ring = ring_of(state, rollout.plan)
  state.rings.put(name, Ring {
    ..ring,
    running: Frozen.of(plans.moved(ring.running, moves)),
    last_rollout: id,
  })

  state.rollouts.put(id, Rollout { ..rollout, status: :applied })
  event = history.next_number(state)
  ring_past.note(edit state, id, rollout.plan, ring.running, event)

  replaced = Map.of(moves.keys(), service => (service, ring.running.get(service)))
  applied = Applied { rollout: id, ring: name, moves, replaced }
  history.record(edit state, tx, :applied(applied))
}

fn cancel(caller: SignedIn<Text>, request: Request, id: Str) -> Response {
  space = room.measure()
  database.write(request, caller, (state, tx) => {
    rollout = Rollout { ..find_pending(state, id), status: :canceled }
    access.require_control_of(state, tx, rollout.plan)
    space.refuse_if_full()
    state.rollouts.put(id, rollout)
    history.record(edit state, tx, :canceled(summary(id, rollout.plan)))
    http.json_of(200, view(id, rollout))
  })
}
