// These tests break each rule in `State.rules` on purpose. The routes never do, so nothing else
// would notice if one were weakened.
import ./approvals { Approval }
import ./history
import ./rings { Percent }
import ./rollouts { Status }
import ./services { Build }

const v1 = Version { major: 1, minor: 0, patch: 0 }
const v2 = Version { major: 2, minor: 0, patch: 0 }

fn person(roles: List<Role>) -> Person { Person { roles, teams: ["shop"], token_hash: "{roles}" } }

fn promotion(requester: Str, ring: Str = "canary") -> Rollout {
  moves = Map<Name, plans.Move>.of_pairs([("api", :promote(v1))])
  plan = Plan { ring, moves, requester, reason: "" }
  Rollout { plan, requested_at: Moment.epoch() }
}

fn freeze_from(delay: Duration) -> Freeze {
  Freeze { ring: none, starts: Moment.epoch() + delay, ends: Moment.epoch() + 2h, reason: "" }
}

fn sample() -> State {
  var state = State {}
  state.people.put("dev", person([:developer]))
  state.people.put("approver", person([:approver]))
  state.people.put("manager", person([:release_manager]))
  state.people.put("outsider", Person { ..person([:developer, :approver]), teams: ["bank"] })
  state.services.put("api", Service { team: "shop" })
  state.builds.put(("api", v1), Build { needs: Map() })
  state.rings.put("canary", Ring { share: 1, approvals: 0, running: Map() })
  state.stable.put(("api", v2), Moment.epoch())
  state.freezes.put("later", freeze_from(1h))
  for (ring, share, status) in [("used", 10, Status.applied), ("unused", 20, :canceled)] {
    state.rings.put(ring, Ring { share: Percent(share), approvals: 0, running: Map() })
    state.rollouts.put(ring, Rollout { ..promotion("dev", ring), status })
  }

  state.has_run.put(("used", "api", v1), "used")
  state.rollouts.put("open", promotion("dev"))
  state.rollouts.put("unapproved", promotion("outsider"))
  state.rollouts.put("orphaned", promotion("approver"))  // who's no longer a developer
  state.rollouts.put("signed", promotion("dev"))
  sign(edit state, "approver", "signed")
  state.rollouts.put("ended", Rollout { ..promotion("dev"), status: :canceled })
  history.record(edit state, tx_for("admin"), :token_revoked(history.OfPerson { person: "dev" }))
  state
}

fn tx_for(user: Str) -> Tx {
  saved_state.fake_tx(user, Moment.epoch(), role: if user == "admin" { admin_role } else { 0 })
}

// Returns the name of the rule that an edit of the sample breaks, or "" if it breaks none.
fn broken_rule(user: Str, make_edit: fn(edit State), is_recorded: Bool = true) -> Text {
  before = sample()
  var after = copy before, tx = tx_for(user)
  make_edit(edit after)
  if is_recorded {
    history.record(edit after, tx, :token_revoked(history.OfPerson { person: "dev" }))
  }

  saved_state.run_rules(before, after, edit tx)
  if tx.broken_rule is some(rule) { "{rule.text()}" } else { "" }
}

test "only an admin changes people" {
  expect broken_rule("admin", state => state.people.put("dev", person([:approver]))) == ""
  expect broken_rule("dev", state => state.people.put("dev", person([:approver])))
    == "only an admin changes people"
}

test "nobody is removed" {
  expect broken_rule("admin", state => state.people.remove("dev")) == "nobody is removed"
}

test "services and builds never change" {
  rule = "services and builds never change"
  expect broken_rule("dev", state => state.services.put("api", Service { team: "bank" })) == rule
  expect broken_rule("dev", state => state.builds.remove(("api", v1))) == rule
}

test "only a team's developers add its services and builds" {
  user = each("dev", "outsider", "approver", "manager", "admin")
  expected = if user == "dev" { "" } else { "only a team's developers add its services and builds" }
  expect broken_rule(user, state => state.services.put("web", Service { team: "shop" })) == expected
  expect broken_rule(user, state => state.builds.put(("api", v2), Build { needs: Map() }))
    == expected
}

test "only a release manager sets the terms of releases" {
  user = each("manager", "dev", "admin")
  expected = if user == "manager" {
    ""
  } else {
    "only a release manager sets the terms of releases"
  }

  expect broken_rule(user, state => _ = state.rings.update("canary", ring => ring.approvals = 1))
    == expected

  expect broken_rule(user, state => state.freezes.put("f", freeze_from(0s))) == expected
  expect broken_rule(user, state => state.cap = 100) == expected
  expect broken_rule(user, state => state.stable.put(("api", v1), Moment.epoch())) == expected
}

test "a stable build stays stable" {
  rule = "a stable build stays stable"
  expect broken_rule("manager", state => state.stable.remove(("api", v2))) == rule
  expect broken_rule("manager", state => state.stable.put(("api", v2), Moment.epoch() + 1h)) == rule
}

test "a freeze is never edited or backdated" {
  (id, delay) = each(("later", 30m), ("new", -1ms), ("new", 2h))
  expect broken_rule("manager", state => state.freezes.put(id, freeze_from(delay)))
    == "a freeze is never edited or backdated"
}

test "a ring keeps its share" {
  expect broken_rule("manager", state => _ = state.rings.update("canary", ring => ring.share = 50))
    == "a ring keeps its share"
}

test "no two rings have the same share" {
  twin = Ring { share: 1, approvals: 0, running: Map() }
  expect broken_rule("manager", state => state.rings.put("new", Ring { ..twin, share: 1.01 })) == ""
  expect broken_rule("manager", state => state.rings.put("new", twin))
    == "no two rings have the same share"
}

test "a pending or applied rollout's ring exists" {
  rule = "a pending or applied rollout's ring exists"
  expect broken_rule("manager", state => state.rings.remove("unused")) == ""
  expect broken_rule("manager", state => state.rings.remove("canary")) == rule
  expect broken_rule("manager", state => state.rings.remove("used")) == rule
  expect broken_rule("dev", state => state.rollouts.put("new", promotion("dev", "moon"))) == rule
}

test "a rollout stays as its requester made it, and ends once" {
  rule = "a rollout stays as its requester made it, and ends once"
  expect broken_rule("dev", state => state.rollouts.put("new", promotion("dev"))) == ""
  expect broken_rule("dev", state => state.rollouts.put("new", promotion("manager"))) == rule
  expect broken_rule("dev", state => state.rollouts.put("ended", promotion("dev"))) == rule
  expect broken_rule("dev", state => _ = state.rollouts.update("open", it => it.plan.ring = "all"))
    == rule
}

test "only a developer on one of its teams requests a rollout" {
  user = each("outsider", "approver", "manager", "admin")
  expect broken_rule(user, state => state.rollouts.put("new", promotion(user)))
    == "only a developer on one of its teams requests a rollout"
}

fn cancel(edit state: State, id: Str) {
  _ = state.rollouts.update(id, rollout => rollout.status = :canceled)
}

test "only its requester or a release manager ends a rollout" {
  rule = "only its requester or a release manager ends a rollout"
  for (user, id, expected) in [
    ("dev", "open", ""),
    ("manager", "open", ""),
    ("outsider", "open", rule),
    ("approver", "open", rule),
    ("admin", "open", rule),
    ("dev", "orphaned", rule),
    ("approver", "orphaned", rule),
  ] {
    expect broken_rule(user, state => cancel(edit state, id)) == expected
    expect broken_rule(user, state => force(edit state, id, v1)) == expected
  }
}

fn sign(edit state: State, name: Str, id: Str = "open", token_hash: Text? = none) {
  own_hash = state.people.get(name)?.token_hash else panic("they have a token")
  approval = Approval { given_at: Moment.epoch(), token_hash: token_hash else own_hash }
  _ = state.rollouts.update(id, rollout => rollout.approvals[name] = approval)
}

test "nobody approves in another's name" {
  expect broken_rule("approver", state => sign(edit state, "approver")) == ""
  expect broken_rule("dev", state => sign(edit state, "approver"))
    == "nobody approves in another's name"
}

fn withdraw(edit state: State) {
  _ = state.rollouts.update("signed", rollout => _ = rollout.approvals.swap_remove("approver"))
}

test "nobody withdraws another's approval" {
  expect broken_rule("approver", withdraw) == ""
  expect broken_rule(each("dev", "manager", "admin"), withdraw)
    == "nobody withdraws another's approval"
}

test "only an approver on one of its teams signs a rollout" {
  rule = "only an approver on one of its teams signs a rollout"
  for user in ["outsider", "manager"] {
    expect broken_rule(user, state => sign(edit state, user)) == rule
  }

  // It's their own request, or it isn't their token.
  expect broken_rule("approver", state => sign(edit state, "approver", "orphaned")) == rule
  expect broken_rule("approver", state => sign(edit state, "approver", token_hash: "old")) == rule
}

// Runs this version of api in canary, in the name of a rollout, without asking the gate.
fn force(edit state: State, id: Text, version: Version) {
  _ = state.rollouts.update(id, rollout => rollout.status = :applied)
  _ = state.rings.update("canary", ring => {
    ring.running["api"] = version
    ring.last_rollout = id
  })

  state.has_run.put(("canary", "api", version), id)
}

test "what runs changes only by a whole rollout that nothing stops" {
  rule = "what runs changes only by a whole rollout that nothing stops"
  expect broken_rule("dev", state => force(edit state, "open", v1)) == ""
  expect broken_rule("dev", state => force(edit state, "open", v2)) == rule
  expect broken_rule("dev", state => force(edit state, "unknown", v1)) == rule

  // The moves are the rollout's own, but it's short of an approval.
  expect broken_rule("outsider", state => force(edit state, "unapproved", v1)) == rule
}

test "an applied rollout has made all its moves" {
  expect broken_rule("dev", state => _ = state.rollouts.update("open", it => it.status = :applied))
    == "an applied rollout has made all its moves"
}

test "a build is only noted as having run where it runs" {
  expect broken_rule("dev", state => state.has_run.put(("canary", "api", v1), "open"))
    == "a build is only noted as having run where it runs"
}

test "a promoted build is noted for good as one to roll back to" {
  broken = broken_rule("dev", state => {
    force(edit state, "open", v1)
    state.has_run.remove(("canary", "api", v1))
  })

  rule = "a promoted build is noted for good as one to roll back to"
  expect broken == rule
  expect broken_rule("dev", state => state.has_run.remove(("used", "api", v1))) == rule
}

test "exposure is within the cap" {
  broken = broken_rule("manager", state => {
    force(edit state, "open", v1)
    state.cap = 0.99
  })

  expect broken == "exposure is within the cap"
}

test "every change is in the history" {
  expect broken_rule("admin", state => state.people.put("new", person([])), is_recorded: false)
    == "every change is in the history"
}

test "the history is never rewritten" {
  expect broken_rule("admin", state => _ = state.history.update(1, event => event.by = "dev"))
    == "the history is only added to, in the caller's name"
}
