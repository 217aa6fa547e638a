// A small state and some edits of it, for the tests that break the store's rules on purpose.
import server/saved_state { Tx }
import ./access { admin_role }
import ./approvals { Approval }
import ./freezes { Freeze }
import ./history { Action }
import ./names { Name }
import ./people { Person, Role }
import ./plans { Plan }
import ./recalls { Recall }
import ./rings { Percent, Ring, Running, Share }
import ./rollouts { Rollout, Status }
import ./services { Build, Service }
import ./state { State }
import ./versions { Version }

pub const v1 = Version { major: 1, minor: 0, patch: 0 }
pub const v2 = Version { major: 2, minor: 0, patch: 0 }
pub const v3 = Version { major: 3, minor: 0, patch: 0 }

// The sample has one event, so this is the number of the next.
pub const next_event = 2

pub fn person(roles: List<Role>) -> Person {
  Person { roles, teams: ["shop"], token_hash: "{roles}" }
}

pub fn promotion(requester: Str, ring: Str = "canary") -> Rollout {
  moves = Map<Name, plans.Move>.of_pairs([("api", :promote(v1))])
  token_hash = person([:developer]).token_hash
  plan = Plan { ring, moves, requester, reason: "", token_hash, event: next_event }
  Rollout { plan, requested_at: Moment.epoch() }
}

pub fn removal(ring: Str, from: Version?) -> Rollout {
  var rollout = promotion("dev", ring)
  rollout.plan.moves = Map.of_pairs([("api", :remove)])
  if from is some(version) { rollout.plan.from["api"] = version }
  rollout
}

pub fn freeze_from(delay: Duration) -> Freeze {
  (starts, ends) = (Moment.epoch() + delay, Moment.epoch() + 2h)
  Freeze { ring: none, starts, ends, reason: "", is_immediate: delay == 0s }
}

pub fn recall_by(name: Str) -> Recall { Recall { by: name, at: Moment.epoch(), reason: "" } }

fn running_api(version: Version) -> Frozen<Running> { Frozen.of(Map.of_pairs([("api", version)])) }

pub fn sample() -> State {
  var state = State {}
  state.people.put("dev", person([:developer]))
  state.people.put("approver", person([:approver]))
  state.people.put("manager", person([:release_manager]))
  state.people.put("outsider", Person { ..person([:developer, :approver]), teams: ["bank"] })
  state.services.put("api", Service { team: "shop" })
  state.builds.put(("api", v1), Build { needs: Map() })
  state.rings.put("canary", Ring { share: 1, approvals: 0, running: Frozen.of(Map()) })
  state.stable.put(("api", v2), Moment.epoch())
  state.recalls.put(("api", v3), recall_by("dev"))
  state.freezes.put("later", freeze_from(1h))
  for (ring, share, status) in [("used", 10, Status.applied), ("unused", 20, :canceled)] {
    state.rings.put(ring, Ring { share: Percent(share), approvals: 0, running: Frozen.of(Map()) })
    state.rollouts.put(ring, Rollout { ..promotion("dev", ring), status })
  }

  _ = state.rings.update("used", ring => ring.running = running_api(v1))
  state.has_run.put(("used", "api", v1), "used")
  state.rollouts.put("open", promotion("dev"))
  state.rollouts.put("unapproved", promotion("outsider"))
  state.rollouts.put("orphaned", promotion("approver"))  // who's no longer a developer
  state.rollouts.put("idle", removal("canary", from: none))
  state.rollouts.put("fresh", removal("used", from: v1))
  state.rollouts.put("stale", removal("used", from: v2))
  state.rollouts.put("signed", promotion("dev"))
  sign(edit state, "approver", "signed")
  state.rollouts.put("ended", Rollout { ..promotion("dev"), status: :canceled })
  history.record(edit state, tx_for("admin"), :token_revoked(history.OfPerson { person: "dev" }))
  state
}

fn tx_for(user: Str) -> Tx {
  saved_state.fake_tx(user, Moment.epoch(), role: if user == "admin" { admin_role } else { 0 })
}

pub fn set_share(edit state: State, name: Str, share: Share) {
  _ = state.rings.update(name, ring => ring.share = share)
}

pub fn cancel(edit state: State, id: Str) {
  _ = state.rollouts.update(id, rollout => rollout.status = :canceled)
}

pub fn sign(edit state: State, name: Str, id: Str = "open", token_hash: Text? = none) {
  Person { teams, token_hash: own_hash, .. } = state.people.get(name) else panic("they exist")
  hash = token_hash else own_hash else panic("they have a token")
  approval = Approval { given_at: Moment.epoch(), token_hash: hash, teams }
  _ = state.rollouts.update(id, rollout => rollout.approvals[name] = approval)
}

pub fn withdraw(edit state: State) {
  _ = state.rollouts.update("signed", rollout => _ = rollout.approvals.swap_remove("approver"))
}

// Runs this version of api in canary, in the name of a rollout, without asking the gate.
pub fn force(edit state: State, id: Text, version: Version) {
  _ = state.rollouts.update(id, rollout => rollout.status = :applied)
  _ = state.rings.update("canary", ring => {
    ring.running = running_api(version)
    ring.last_rollout = id
  })

  state.has_run.put(("canary", "api", version), id)
}

// Takes api out of the ring "used" in the same way.
pub fn force_removal(edit state: State, id: Text) {
  _ = state.rollouts.update(id, rollout => rollout.status = :applied)
  _ = state.rings.update("used", ring => {
    ring.running = Frozen.of(Map())
    ring.last_rollout = id
  })

  state.last_removed.put(("used", "api"), v1)
  state.taken_out.put(("used", "api", v1), next_event)
}

// Edits the sample, or `start`, and records the actions. Returns the name of the first rule that
// this breaks, or "" if it breaks none.
pub fn first_broken_rule(
  user: Str,
  make_edit: fn(edit State),
  actions: List<Action>,
  start: State? = none,
) -> Text {
  before = start else sample()
  var after = copy before, tx = tx_for(user)
  make_edit(edit after)
  for action in actions { history.record(edit after, tx, action) }

  saved_state.run_rules(before, after, edit tx)
  if tx.broken_rule is some(rule) { "{rule.text()}" } else { "" }
}
