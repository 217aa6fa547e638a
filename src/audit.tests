// Makes each kind of change, and records it truly and falsely.
import json
import ./history { Action }
import ./samples {
  cancel, force, freeze_from, person, promotion, recall_by, set_share, sign, v1, v2, v3, withdraw,
}
import ./services { Build, Service }

const untrue = "an event says what really happened"
const unrecorded = "every change is in the history"

table Change         | user: Str {
  person_added       | "admin"
  access_changed     | "admin"
  token_replaced     | "admin"
  token_revoked      | "admin"
  service_added      | "dev"
  build_added        | "dev"
  declared_stable    | "manager"
  recalled           | "dev"
  recall_lifted      | "manager"
  ring_added         | "manager"
  ring_changed       | "manager"
  ring_removed       | "manager"
  requested          | "dev"
  approved           | "approver"
  approval_withdrawn | "approver"
  canceled           | "manager"
  applied            | "manager"
  freeze_declared    | "manager"
  freeze_lifted      | "manager"
  cap_set            | "manager"
}

fn Change.make(self, edit state: State) {
  match self {
    :person_added => state.people.put("new", person([:approver]))
    :access_changed => _ = state.people.update("dev", it => it.roles = [:approver])
    :token_replaced => _ = state.people.update("dev", it => it.token_hash = "fresh")
    :token_revoked => _ = state.people.update("manager", it => it.token_hash = none)
    :service_added => state.services.put("new", Service { team: "shop" })
    :build_added => state.builds.put(("api", v2), Build { needs: Map() })
    :declared_stable => state.stable.put(("api", v1), Moment.epoch())
    :recalled => state.recalls.put(("api", v1), recall_by("dev"))
    :recall_lifted => state.recalls.remove(("api", v3))
    :ring_added =>
      state.rings.put("new", Ring { share: 50, approvals: 2, running: Frozen.of(Map()) })
    :ring_changed => _ = state.rings.update("canary", it => it.approvals = 2)
    :ring_removed => state.rings.remove("unused")
    :requested => state.rollouts.put("new", promotion("dev"))
    :approved => sign(edit state, "approver")
    :approval_withdrawn => withdraw(edit state)
    :canceled => cancel(edit state, "signed")
    :applied => force(edit state, "open", v1)
    :freeze_declared => state.freezes.put("new", freeze_from(1h))
    :freeze_lifted => state.freezes.remove("later")
    :cap_set => state.cap = 50
  }
}

// The JSON of the change's true event.
fn Change.event(self) -> Text {
  plan = `"ring":"canary","moves":{"api":{"promote":"1.0.0"}}`
  freeze = `"ring":null,"starts":"1970-01-01T01:00:00Z","ends":"1970-01-01T02:00:00Z","reason":""`
  fields: Text = match self {
    :person_added => `"person":"new","roles":["approver"],"teams":["shop"]`
    :access_changed => `"person":"dev","roles":["approver"],"teams":["shop"]`
    :token_replaced => `"person":"dev"`
    :token_revoked => `"person":"manager"`
    :service_added => `"service":"new","team":"shop"`
    :build_added => `"service":"api","version":"2.0.0"`
    :declared_stable => `"service":"api","version":"1.0.0"`
    :recalled => `"service":"api","version":"1.0.0","reason":""`
    :recall_lifted => `"service":"api","version":"3.0.0"`
    :ring_added => `"ring":"new","share":50,"approvals":2`
    :ring_changed => `"ring":"canary","share":1,"approvals":2`
    :ring_removed => `"ring":"unused","share":20,"approvals":0`
    :requested => `"rollout":"new",` + plan
    :approved => `"rollout":"open",` + plan
    :approval_withdrawn | :canceled => `"rollout":"signed",` + plan
    :applied => `"rollout":"open","replaced":{"api":null},` + plan
    :freeze_declared => `"id":"new",` + freeze
    :freeze_lifted => `"id":"later",` + freeze
    :cap_set => `"cap":50,"was":25`
  }

  "\{\"type\":\"{@name}\",{fields}}"
}

fn broken_rule(user: Str, make_edit: fn(edit State), events: List<Text>) -> Text {
  actions = events.map(event => json.try_decode<Action>(event) else panic("it's an action"))
  samples.first_broken_rule(user, make_edit, actions)
}

test "a change is accepted with its own event, and with no other kind's" {
  change = each(Change.all)
  for told in Change.all {
    broken = broken_rule(change.user, state => change.make(edit state), [told.event()])
    expect broken == if told == change { "" } else { untrue }
  }
}

// Between them, these spoil each field of each kind of event.
const lies: List<(Text, Text)> = [
  (`"new"`, `"other"`),
  (`"dev"`, `"nobody"`),
  (`"manager"`, `"dev"`),
  (`"approver"`, `"developer"`),
  (`"shop"`, `"bank"`),
  (`"api"`, `"web"`),
  (`.0.0"`, `.0.1"`),
  (`"canary"`, `"used"`),
  (`"unused"`, `"used"`),
  (`,"approvals"`, `.5,"approvals"`),
  (`"approvals":2`, `"approvals":0`),
  (`"approvals":0`, `"approvals":2`),
  (`"open"`, `"orphaned"`),
  (`"signed"`, `"open"`),
  (`"promote"`, `"roll_back"`),
  (`{"api":null}`, `{"api":"1.0.0"}`),
  (`{"api":null}`, `{"api":null,"web":null}`),
  (`{"api":null}`, `{}`),
  (`"later"`, `"other"`),
  (`"ring":null`, `"ring":"canary"`),
  ("T01", "T00"),
  ("T02", "T03"),
  (`"reason":""`, `"reason":"why"`),
  (`"cap":50`, `"cap":25`),
  (`"was":25`, `"was":50`),
]

test "an event with one wrong detail is refused" {
  (truth, lie) = each(lies)
  changes = Change.all.filter(change => change.event().contains(truth))
  expect not changes.is_empty()
  for change in changes {
    event = change.event().replace(truth, lie)
    expect broken_rule(change.user, state => change.make(edit state), [event]) == untrue
  }
}

test "every change is in the history" {
  change = each(Change.all)
  expect broken_rule(change.user, state => change.make(edit state), []) == unrecorded
}

test "a true event doesn't cover a second change" {
  (told, untold) = each(
    (Change.person_added, Change.token_revoked),
    (:service_added, :build_added),
    (:build_added, :service_added),
    (:build_added, :requested),
    (:cap_set, :declared_stable),
    (:declared_stable, :cap_set),
    (:declared_stable, :recall_lifted),
    (:recall_lifted, :recalled),
    (:ring_added, :ring_changed),
    (:ring_changed, :ring_removed),
    (:canceled, :ring_changed),
    (:canceled, :applied),
    (:applied, :canceled),
    (:approved, :approval_withdrawn),
    (:freeze_declared, :freeze_lifted),
  )

  broken = broken_rule(told.user, state => for it in [told, untold] { it.make(edit state) }, [
    told.event(),
  ])
  expect broken == unrecorded
}

test "an event doesn't cover a second change to the row that it names" {
  (told, untold) = each(
    (Change.access_changed, Change.token_replaced),
    (:token_replaced, :access_changed),
    (:applied, :ring_changed),
    (:ring_changed, :applied),
  )

  broken = broken_rule(told.user, state => for it in [told, untold] { it.make(edit state) }, [
    told.event(),
  ])
  expect broken == untrue
}

test "a change of share needs an event that has the new share" {
  event = `{"type":"ring_changed","ring":"canary","share":5,"approvals":0}`
  (events, expected) = each<(List<Text>, Str)>(
    ([event], ""),
    ([event.replace("5", "1")], untrue),
    ([`{"type":"ring_changed","ring":"used","share":10,"approvals":0}`], unrecorded),
    ([], unrecorded),
  )

  expect broken_rule("manager", state => set_share(edit state, "canary", 5), events) == expected
}

test "a recall has the caller and the time of its event" {
  (by, delay) = each(("manager", 0s), ("dev", 1ms))
  var recall = recall_by(by)
  recall.at += delay
  event = Change.recalled.event()
  expect broken_rule("dev", state => state.recalls.put(("api", v1), recall), [event]) == untrue
}

test "a change's event has the next number" {
  event = Change.cap_set.event()
  expect broken_rule("manager", state => state.cap = 50, [event, event])
    == "a change's event has the next number"
}

test "the history is never rewritten" {
  rule = "the history is only added to, in the caller's name"
  expect broken_rule("admin", state => _ = state.history.update(1, it => it.by = "dev"), []) == rule
  expect broken_rule("admin", state => state.history.remove(1), []) == rule
}

test "an event has its caller's name, and the time of its change" {
  (by, delay) = each(("dev", 0s), ("manager", 1ms))
  action = Action.cap_set(history.CapSet { cap: 25, was: 25 })
  event = Event { at: Moment.epoch() + delay, by, action }
  expect broken_rule("manager", state => state.history.put(2, event), [])
    == "the history is only added to, in the caller's name"
}

test "an urgent write takes one from its caller's allowance" {
  rule = "an urgent write takes one from its caller's allowance"
  today = Moment.epoch()
  (rollout, key, used, expected) = each(
    (samples.removal("canary", none), ("dev", today), 1, ""),
    (samples.removal("canary", none), ("dev", today), 2, rule),
    (samples.removal("canary", none), ("dev", today + 24h), 1, rule),
    (samples.removal("canary", none), ("manager", today), 1, rule),
    (promotion("dev"), ("dev", today), 1, rule),
  )

  broken = samples.first_broken_rule(
    "dev",
    state => {
      state.rollouts.put("new", rollout)
      state.allowances.put(key, used)
    },
    [:requested(rollouts.summary("new", rollout.plan))],
  )

  expect broken == expected
}

test "of the changes here, only a recall and its lifting may use an allowance" {
  change = each(Change.all)
  broken = broken_rule(
    change.user,
    state => {
      change.make(edit state)
      state.allowances.put((change.user, Moment.epoch()), 1)
    },
    [change.event()],
  )

  expect (broken == "") == (change is :recalled | :recall_lifted)
}
