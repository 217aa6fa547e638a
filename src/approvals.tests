import json
import time
import server/scenarios { move_clock }
import ./people
import ./samples
import ./scenes {
  add_person, admin, Company, outcome, refusal, sign_off, with_api_released, with_company,
}

with scenarios

// Takes the builds as far as canary, and requests their promotion to wide.
fn request_wide(company: Company, builds: Str = `{"api":"1.0.0"}`) -> Text {
  company.set_cap("100")
  for service in ["api", "web", "db"] { company.add_build(service, "1.0.0") }
  for ring in ["staging", "canary"] { expect outcome(company.promote(ring, builds)) == "applied" }
  company.request_promotion("wide", builds)
}

test "a promotion needs an approver from the service's team, who isn't its requester" {
  with_company(it => {
    id = request_wide(it)
    expect refusal(sign_off(it.developer, id)) == "403 own_request"
    expect refusal(sign_off(it.other_approver, id)) == "403 wrong_team"
    expect refusal(sign_off(it.manager, id)) == "403 wrong_role"
    expect it.apply(id).json_at("obstacles")
      == `[{"type":"needs_approval","team":"shop","needed":1,"valid":0}]`

    expect sign_off(it.shop_approver, id).text_at("approvals.0.by") == "bo"
    expect outcome(it.apply(id)) == "applied"
    expect refusal(it.shop_approver.delete("/rollouts/{id}/approval")) == "409 already_applied"
  })
}

test "each team approves its own part, and approving twice counts once" {
  with_company(it => {
    id = request_wide(it, `{"api":"1.0.0","web":"1.0.0","db":"1.0.0"}`)
    expect outcome(it.apply(id)) == "needs_approval needs_approval"
    for _ in 0..2 { _ = sign_off(it.shop_approver, id) }
    expect it.apply(id).text_at("obstacles.0.team") == "bank"

    _ = sign_off(it.other_approver, id)
    _ = it.manager.patch("/rings/wide", `{"approvals":2}`)
    expect outcome(it.apply(id)) == "needs_approval needs_approval"

    _ = sign_off(add_person("cto", ["approver"], ["shop", "bank"]), id)
    expect outcome(it.apply(id)) == "applied"
  })
}

test "another team's service needs that team's approval, even in a ring that needs none" {
  with_company(it => {
    for service in ["api", "db"] { it.add_build(service, "1.0.0") }
    body = scenes.promotion_body("staging", `{"api":"1.0.0","db":"1.0.0"}`)
    id = it.other_developer.post("/rollouts", body).text_at("id")
    expect it.other_developer.post("/rollouts/{id}/apply", "").text_at("obstacles.0.team") == "shop"

    _ = sign_off(it.shop_approver, id)
    expect outcome(it.other_developer.post("/rollouts/{id}/apply", "")) == "applied"
  })
}

test "an approval lasts a day, and can be renewed" {
  with_company(it => {
    id = request_wide(it)
    _ = sign_off(it.shop_approver, id)
    move_clock(24h)
    expect outcome(it.apply(id)) == "needs_approval"

    _ = sign_off(it.shop_approver, id)
    move_clock(24h - 1m)
    expect outcome(it.apply(id)) == "applied"
  })
}

test "an approval counts from the moment that it's given, up to its last millisecond" {
  given_at = Moment.epoch()
  approval = Approval { given_at, token_hash: "" }
  expect approval.is_fresh(given_at + each(0s, 24h - 1ms))
  expect not approval.is_fresh(given_at + each(-1ms, 24h))
}

test "an approver renews or withdraws their own approval, and nobody else's" {
  with_company(it => {
    id = request_wide(it, `{"api":"1.0.0","db":"1.0.0"}`)
    for approver in [it.shop_approver, it.other_approver, it.shop_approver] {
      _ = sign_off(approver, id)
    }

    path = "/rollouts/{id}/approval"
    for other in [it.developer, it.manager, admin()] { expect other.delete(path).status() == 404 }
    expect it.shop_approver.delete(path).status() == 204
    expect it.shop_approver.delete(path).status() == 404

    shown = it.manager.get("/rollouts/{id}")
    expect shown.int_at("approvals.size") == 1 and shown.text_at("approvals.0.by") == "di"
  })
}

type Loss = withdrawn | role | team | token_revoked | token_replaced

test "an approval stops counting when it's withdrawn, or its approver loses their standing" {
  loss = each(Loss.all)
  with_company(it => {
    id = request_wide(it)
    _ = sign_off(it.shop_approver, id)
    _ = match loss {
      :withdrawn => it.shop_approver.delete("/rollouts/{id}/approval")
      :role => admin().put("/people/bo", `{"roles":["developer"],"teams":["shop"]}`)
      :team => admin().put("/people/bo", `{"roles":["approver"],"teams":["bank"]}`)
      :token_revoked => admin().delete("/people/bo/token")
      :token_replaced => admin().post("/people/bo/token", "")
    }

    expect outcome(it.apply(id)) == "needs_approval"
  })
}

test "an approval doesn't follow its giver to another team" {
  with_company(it => {
    id = request_wide(it, `{"api":"1.0.0","db":"1.0.0"}`)
    mover = add_person("mover", ["approver"], ["shop"])
    for approver in [it.shop_approver, mover] { _ = sign_off(approver, id) }
    _ = admin().put("/people/mover", `{"roles":["approver"],"teams":["bank"]}`)
    expect outcome(it.apply(id)) == "needs_approval"

    _ = sign_off(mover, id)
    expect outcome(it.apply(id)) == "applied"
  })
}

const memberships: List<List<Text>> = [[], ["shop"], ["bank"], ["shop", "bank"]]

test "an approval counts for the teams that its giver was on when they last signed, and is still on" {
  (at_first, at_last) = (memberships[each(0..4)], memberships[each(0..4)])
  renews = each(false, true)
  with_company(it => {
    id = request_wide(it, `{"api":"1.0.0","db":"1.0.0"}`)
    mover = add_person("mover", ["approver"], at_first)
    _ = sign_off(mover, id)
    access = json.object().put("roles", ["approver"]).put("teams", at_last).finish()
    expect admin().put("/people/mover", access).status() == 200
    if renews { _ = sign_off(mover, id) }

    obstacles = it.manager.get("/rollouts/{id}/obstacles").body
    for team in ["shop", "bank"] {
      has_approved = not obstacles.contains("\"team\":\"{team}\"")
      expect has_approved == (at_last.has(team) and (renews or at_first.has(team)))
    }
  })
}

test "a rollback needs no approval, except from another team whose service it moves" {
  with_company(it => {
    id = request_wide(it, `{"api":"1.0.0","db":"1.0.0"}`)
    for approver in [it.shop_approver, it.other_approver] { _ = sign_off(approver, id) }
    expect outcome(it.apply(id)) == "applied"

    body = scenes.rollout_body("wide", `{"api":"remove","db":"remove"}`)
    back = it.other_developer.post("/rollouts", body).text_at("id")
    expect it.manager.get("/rollouts/{back}/obstacles").json_at("obstacles")
      == `[{"type":"needs_approval","team":"shop","needed":1,"valid":0}]`
    expect outcome(it.roll_out("wide", `{"api":"remove","db":"remove"}`)) == "applied"
  })
}

test "a removal needs an approval once its requester's token has been replaced" {
  is_by_manager = each(true, false)
  with_api_released(it => {
    id = it.request("prod", `{"api":"remove"}`)
    ann = scenes.with_token("ann", admin().post("/people/ann/token", "").text_at("token"))
    client = if is_by_manager { it.manager } else { ann }
    refused = client.post("/rollouts/{id}/apply", "")
    expect outcome(refused) == "needs_approval"
    expect refused.json_at("obstacles")
      == `[{"type":"needs_approval","team":"shop","needed":1,"valid":0}]`

    _ = sign_off(it.shop_approver, id)
    expect outcome(client.post("/rollouts/{id}/apply", "")) == "applied"

    renewed = Company { ..it, developer: ann }
    expect outcome(renewed.roll_out("canary", `{"api":{"roll_back":"1.0.0"}}`)) == "applied"
  })
}

type TokenChange = replace | revoke
type TokenChanges = List<TokenChange> where it.size <= 3

// Returns the last token that was issued.
fn change_tokens(name: Str, changes: [TokenChange]) -> Text? {
  var token: Text? = none
  for change in changes {
    match change {
      :replace => token = admin().post("/people/{name}/token", "").text_at("token")
      :revoke => _ = admin().delete("/people/{name}/token")
    }
  }

  token
}

type MoveKind = promotion | rollback | removal

test "a rollout is its teams' own just while its requester has the token that requested it" (
  earlier: TokenChanges,
  later: TokenChanges,
  kind: MoveKind,
) {
  with_company(it => {
    for version in ["1.0.0", "2.0.0", "3.0.0"] {
      for service in ["api", "db"] { it.add_build(service, version) }
    }

    for builds in [`{"api":"1.0.0","db":"1.0.0"}`, `{"api":"2.0.0","db":"2.0.0"}`] {
      _ = it.promote("staging", builds)
    }

    move = match kind {
      :promotion => `{"promote":"3.0.0"}`
      :rollback => `{"roll_back":"1.0.0"}`
      :removal => `"remove"`
    }

    token = change_tokens("ann", earlier + [:replace]) else panic("one was issued")
    company = Company { ..it, developer: scenes.with_token("ann", token) }
    id = company.request("staging", "\{\"api\":{move},\"db\":{move}}")
    _ = change_tokens("ann", later)
    expect outcome(it.manager.post("/rollouts/{id}/apply", ""))
      == if later.is_empty() { "applied" } else { "needs_approval needs_approval" }
  })
}

test "a rollout that was saved without its token is never its team's own" {
  var state = State {}, plan = samples.promotion("dev").plan
  token_hash = each<Text?>("a hash", none)
  state.people.put("dev", people.Person { ..samples.person([:developer]), token_hash })
  plan.token_hash = none
  expect not access.is_teams_own(state, plan, "shop")
}

test "an approval stays listed while it doesn't count, and counts again once its role is back" {
  scenes.with_builds_under_way(it => {
    id = it.request_approved("early", `{"api":"1.1.0"}`)
    shown = it.manager.get("/rollouts/{id}")
    given_at = time.parse(shown.text_at("approvals.0.given_at")) else panic("it's a time")
    expect time.parse(shown.text_at("approvals.0.expires_at")) == given_at + 24h

    expect admin().put("/people/bo", `{"roles":[],"teams":["shop"]}`).status() == 200
    expect outcome(it.apply(id)) == "needs_approval"
    expect it.manager.get("/rollouts/{id}").json_at("approvals") == shown.json_at("approvals")

    expect admin().put("/people/bo", `{"roles":["approver"],"teams":["shop"]}`).status() == 200
    expect outcome(it.apply(id)) == "applied"

    expect admin().delete("/people/bo/token").status() == 204
    listed = it.manager.get("/people")
    for at, name in ["ann", "bo", "cy", "di", "mo"] {
      expect listed.text_at("items.{at}.name") == name
      expect listed.json_at("items.{at}.has_token") == "{name != "bo"}"
    }
  })
}
