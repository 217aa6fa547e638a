// These tests break each rule in `State.rules` on purpose. The routes never do, so nothing else
// would notice if one were weakened. They're in the order of that list.
import ./samples {
  cancel, force, force_removal, freeze_from, person, promotion, recall_by, removal, set_share, sign,
  v1, v2, v3, withdraw,
}
import ./services { Build }

// Returns the name of the rule that an edit breaks, or "" if all that it lacks is its event. The
// history's rules come last, and audit.tests tries those.
fn broken_rule(user: Str, make_edit: fn(edit State)) -> Text {
  broken = samples.first_broken_rule(user, make_edit, [])
  if broken == "every change is in the history" { "" } else { broken }
}

// What stays for good.

test "nobody is removed" {
  expect broken_rule("admin", state => state.people.remove("dev")) == "nobody is removed"
}

test "services and builds never change" {
  rule = "services and builds never change"
  expect broken_rule("dev", state => state.services.put("api", Service { team: "bank" })) == rule
  expect broken_rule("dev", state => state.builds.remove(("api", v1))) == rule
}

test "a stable build stays stable" {
  rule = "a stable build stays stable"
  expect broken_rule("manager", state => state.stable.remove(("api", v2))) == rule
  expect broken_rule("manager", state => state.stable.put(("api", v2), Moment.epoch() + 1h)) == rule
}

test "a recalled build isn't declared stable" {
  expect broken_rule("manager", state => state.stable.put(("api", v3), Moment.epoch()))
    == "a recalled build isn't declared stable"
}

// Who may act.

test "only an admin changes people" {
  expect broken_rule("admin", state => state.people.put("dev", person([:approver]))) == ""
  expect broken_rule("dev", state => state.people.put("dev", person([:approver])))
    == "only an admin changes people"
}

test "only a team's developers add its services and builds" {
  user = each("dev", "outsider", "approver", "manager", "admin")
  expected = if user == "dev" { "" } else { "only a team's developers add its services and builds" }
  expect broken_rule(user, state => state.services.put("web", Service { team: "shop" })) == expected
  expect broken_rule(user, state => state.builds.put(("api", v2), Build { needs: Map() }))
    == expected
}

test "only a release manager sets the terms of releases" {
  user = each("manager", "dev", "admin")
  expected = if user == "manager" {
    ""
  } else {
    "only a release manager sets the terms of releases"
  }

  expect broken_rule(user, state => _ = state.rings.update("canary", ring => ring.approvals = 1))
    == expected

  expect broken_rule(user, state => set_share(edit state, "canary", 5)) == expected
  expect broken_rule(user, state => state.freezes.put("f", freeze_from(0s))) == expected
  expect broken_rule(user, state => state.cap = 100) == expected
  expect broken_rule(user, state => state.stable.put(("api", v1), Moment.epoch())) == expected
}

test "only its team's developers or a release manager recall a build" {
  user = each("dev", "manager", "outsider", "approver", "admin")
  rule = "only its team's developers or a release manager recall a build"
  expect broken_rule(user, state => state.recalls.put(("api", v1), recall_by(user)))
    == if user is "dev" | "manager" { "" } else { rule }
}

test "a recall stays as it is until a release manager lifts it" {
  rule = "a recall stays as it is until a release manager lifts it"
  expect broken_rule("manager", state => state.recalls.remove(("api", v3))) == ""
  expect broken_rule("dev", state => state.recalls.remove(("api", v3))) == rule
  expect broken_rule("manager", state => state.recalls.put(("api", v3), recall_by("manager")))
    == rule
}

test "only a developer on one of its teams requests a rollout" {
  user = each("outsider", "approver", "manager", "admin")
  expect broken_rule(user, state => state.rollouts.put("new", promotion(user)))
    == "only a developer on one of its teams requests a rollout"
}

test "only its requester or a release manager ends a rollout" {
  rule = "only its requester or a release manager ends a rollout"
  for (user, id, expected) in [
    ("dev", "open", ""),
    ("manager", "open", ""),
    ("outsider", "open", rule),
    ("approver", "open", rule),
    ("admin", "open", rule),
    ("dev", "orphaned", rule),
    ("approver", "orphaned", rule),
  ] {
    expect broken_rule(user, state => cancel(edit state, id)) == expected
    expect broken_rule(user, state => force(edit state, id, v1)) == expected
  }
}

test "nobody approves in another's name" {
  expect broken_rule("approver", state => sign(edit state, "approver")) == ""
  expect broken_rule("dev", state => sign(edit state, "approver"))
    == "nobody approves in another's name"
}

test "nobody withdraws another's approval" {
  expect broken_rule("approver", withdraw) == ""
  expect broken_rule(each("dev", "manager", "admin"), withdraw)
    == "nobody withdraws another's approval"
}

test "only an approver on one of its teams signs a rollout" {
  rule = "only an approver on one of its teams signs a rollout"
  for user in ["outsider", "manager"] {
    expect broken_rule(user, state => sign(edit state, user)) == rule
  }

  // It's their own request, or it isn't their token.
  expect broken_rule("approver", state => sign(edit state, "approver", "orphaned")) == rule
  expect broken_rule("approver", state => sign(edit state, "approver", token_hash: "old")) == rule

  // It speaks for a team that they aren't on.
  broken = broken_rule("approver", state => {
    sign(edit state, "approver")
    _ = state.rollouts.update("open", it => it.approvals["approver"].teams = ["shop", "bank"])
  })

  expect broken == rule
}

// Freezes.

test "a freeze is never edited or backdated" {
  (id, delay) = each(("later", 30m), ("new", -1ms), ("new", 2h))
  expect broken_rule("manager", state => state.freezes.put(id, freeze_from(delay)))
    == "a freeze is never edited or backdated"
}

test "only a scheduled freeze waits for the clock" {
  freeze = freeze_from(each(0s, 1ms))
  mismarked = Freeze { ..freeze, is_immediate: not freeze.is_immediate }
  expect broken_rule("manager", state => state.freezes.put("new", freeze)) == ""
  expect broken_rule("manager", state => state.freezes.put("new", mismarked))
    == "only a scheduled freeze waits for the clock"
}

test "a freeze's times can be written in RFC 3339" {
  endless = Freeze { ..freeze_from(0s), ends: year_10000 }
  longest = Freeze { ..endless, ends: year_10000 - 1us }
  expect broken_rule("manager", state => state.freezes.put("new", longest)) == ""
  expect broken_rule("manager", state => state.freezes.put("new", endless))
    == "a freeze's times can be written in RFC 3339"
}

// Rings.

test "no two rings have the same share" {
  twin = Ring { share: 1, approvals: 0, running: Frozen.of(Map()) }
  expect broken_rule("manager", state => state.rings.put("new", Ring { ..twin, share: 1.01 })) == ""
  expect broken_rule("manager", state => state.rings.put("new", twin))
    == "no two rings have the same share"
  expect broken_rule("manager", state => set_share(edit state, "canary", 10))
    == "no two rings have the same share"
}

test "the rings stay in their order" {
  rule = "the rings stay in their order"
  (share, expected) = each<(Share, Str)>((0.99, rule), (1.01, ""), (19.99, ""), (20.01, rule))
  expect broken_rule("manager", state => set_share(edit state, "used", share)) == expected

  // Neither passes the share that the other had.
  broken = broken_rule("manager", state => {
    set_share(edit state, "canary", 6)
    set_share(edit state, "used", 5)
  })

  expect broken == rule
}

test "changing a share moves no build" {
  ring = each("canary", "used")
  broken = broken_rule("manager", state => {
    set_share(edit state, ring, 5)
    force(edit state, "open", v1)
  })

  expect broken == "changing a share moves no build"
}

test "a pending or applied rollout's ring exists" {
  rule = "a pending or applied rollout's ring exists"
  expect broken_rule("manager", state => state.rings.remove("unused")) == ""
  expect broken_rule("manager", state => state.rings.remove("canary")) == rule
  expect broken_rule("manager", state => state.rings.remove("used")) == rule
  expect broken_rule("dev", state => state.rollouts.put("new", promotion("dev", "moon"))) == rule
}

// What a request records.

test "a rollout stays as its requester made it, and ends once" {
  rule = "a rollout stays as its requester made it, and ends once"
  expect broken_rule("dev", state => state.rollouts.put("new", promotion("dev"))) == ""
  expect broken_rule("dev", state => state.rollouts.put("new", promotion("manager"))) == rule
  expect broken_rule("dev", state => state.rollouts.put("ended", promotion("dev"))) == rule
  expect broken_rule("dev", state => _ = state.rollouts.update("open", it => it.plan.ring = "all"))
    == rule
}

test "a rollout records the token that requested it" {
  var rollout = promotion("dev")
  rollout.plan.token_hash = each<Text?>("another", none)
  expect broken_rule("dev", state => state.rollouts.put("new", rollout))
    == "a rollout records the token that requested it"
}

test "a rollback records what ran when it was requested" {
  rule = "a rollback records what ran when it was requested"
  expect broken_rule("dev", state => state.rollouts.put("new", removal("used", v1))) == ""
  expect broken_rule("dev", state => state.rollouts.put("new", removal("used", v2))) == rule
  expect broken_rule("dev", state => state.rollouts.put("new", removal("used", none))) == rule
  expect broken_rule("dev", state => state.rollouts.put("new", removal("canary", v1))) == rule
}

test "a rollout records its request's place in the history" {
  var rollout = promotion("dev")
  rollout.plan.event = each(0, samples.next_event - 1, samples.next_event + 1)
  expect broken_rule("dev", state => state.rollouts.put("new", rollout))
    == "a rollout records its request's place in the history"
}

// What runs.

test "no ring starts running a recalled build" {
  expect broken_rule("dev", state => force(edit state, "open", v3))
    == "no ring starts running a recalled build"
}

test "a rollback only takes out what ran when it was requested" {
  expect broken_rule("dev", state => force_removal(edit state, "fresh")) == ""
  expect broken_rule("dev", state => force_removal(edit state, "stale"))
    == "a rollback only takes out what ran when it was requested"
}

test "a rollback only adds the stable build that was last removed" {
  rule = "a rollback only adds the stable build that was last removed"
  (removed, version, expected) = each<(Version?, Version, Str)>(
    (v2, v2, "every change is in the history"),
    (v1, v1, rule),  // It isn't stable.
    (v1, v2, rule),
    (none, v2, rule),
  )

  var before = samples.sample()
  before.builds.put(("api", v2), Build { needs: Map() })
  _ = before.rollouts.update("open", it => it.plan.moves["api"] = :roll_back(version))
  if removed is some(last) { before.last_removed.put(("canary", "api"), last) }
  expect samples.first_broken_rule("dev", state => force(edit state, "open", version), [], before)
    == expected
}

test "what runs changes only by a whole rollout that nothing stops" {
  rule = "what runs changes only by a whole rollout that nothing stops"
  expect broken_rule("dev", state => force(edit state, "open", v1)) == ""
  expect broken_rule("dev", state => force(edit state, "open", v2)) == rule
  expect broken_rule("dev", state => force(edit state, "unknown", v1)) == rule

  // The moves are the rollout's own, but it's short of an approval.
  expect broken_rule("outsider", state => force(edit state, "unapproved", v1)) == rule
}

test "a rollout that would leave its ring as it is has to pass the gate too" {
  broken = broken_rule("dev", state => {
    _ = state.rollouts.update("idle", it => it.status = :applied)
    _ = state.rings.update("canary", ring => ring.last_rollout = "idle")
  })

  expect broken == "what runs changes only by a whole rollout that nothing stops"
}

test "an applied rollout has made all its moves" {
  expect broken_rule("dev", state => _ = state.rollouts.update("open", it => it.status = :applied))
    == "an applied rollout has made all its moves"
}

test "exposure is within the cap" {
  broken = broken_rule("manager", state => {
    force(edit state, "open", v1)
    state.cap = 0.99
  })

  expect broken == "exposure is within the cap"
}

test "a wider ring is within the cap too" {
  var before = samples.sample()
  before.cap = 15
  (share, expected) = each<(Share, Str)>(
    (15, "every change is in the history"),
    (15.01, "exposure is within the cap"),
  )
  expect samples.first_broken_rule(
    "manager",
    state => set_share(edit state, "used", share),
    [],
    before,
  ) == expected
}

// A ring's past.

test "a promoted build is noted for good as one to roll back to" {
  broken = broken_rule("dev", state => {
    force(edit state, "open", v1)
    state.has_run.remove(("canary", "api", v1))
  })

  rule = "a promoted build is noted for good as one to roll back to"
  expect broken == rule
  expect broken_rule("dev", state => state.has_run.remove(("used", "api", v1))) == rule
}

test "a build is only noted as having run where it runs" {
  expect broken_rule("dev", state => state.has_run.put(("canary", "api", v1), "open"))
    == "a build is only noted as having run where it runs"
}

test "a ring notes the build that it last lost" {
  rule = "a ring notes the build that it last lost"
  key = ("used", "api")
  expect broken_rule("dev", state => state.last_removed.put(key, v1)) == rule
  for noted in [some(v2), none] {
    broken = broken_rule("dev", state => {
      force_removal(edit state, "fresh")
      if noted is some(version) {
        state.last_removed.put(key, version)
      } else {
        state.last_removed.remove(key)
      }
    })

    expect broken == rule
  }
}

test "a ring notes when it goes back from a build" {
  key = ("used", "api", v1)
  noted = each<Int?>(samples.next_event - 1, samples.next_event + 1, none)
  broken = broken_rule("dev", state => {
    force_removal(edit state, "fresh")
    if noted is some(event) { state.taken_out.put(key, event) } else { state.taken_out.remove(key) }
  })

  expect broken == "a ring notes when it goes back from a build"
}

test "a build is only noted as taken out when it is" {
  rule = "a build is only noted as taken out when it is"
  key = ("used", "api", each(v1, v2))
  expect broken_rule("dev", state => state.taken_out.put(key, samples.next_event)) == rule

  // A note is never dropped.
  var before = samples.sample()
  before.taken_out.put(key, 1)
  expect samples.first_broken_rule("dev", state => state.taken_out.remove(key), [], before) == rule
}
