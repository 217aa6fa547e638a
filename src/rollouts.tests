import server/scenarios
import ./scenes { admin, outcome, page_by_page, refusal, with_builds_under_way, with_company }

with scenarios

test "a developer requests a promotion of builds that exist, with one of their team's among them" {
  with_company(it => {
    it.add_build("api", "1.0.0")
    it.add_build("db", "1.0.0")
    for (client, ring, builds, expected) in [
      (it.shop_approver, "staging", `{"api":"1.0.0"}`, "403 wrong_role"),
      (it.other_developer, "staging", `{"api":"1.0.0"}`, "403 wrong_team"),
      (it.developer, "moon", `{"api":"1.0.0"}`, "400 unknown_ring"),
      (it.developer, "staging", `{"api":"2.0.0"}`, "400 unknown_build"),
      (it.developer, "staging", `{"ipa":"1.0.0"}`, "400 unknown_service"),
      (it.developer, "staging", `{}`, "400 bad_request"),
    ] {
      expect refusal(client.post("/rollouts", scenes.promotion_body(ring, builds))) == expected
    }

    id = it.request_promotion("staging", `{"api":"1.0.0","db":"1.0.0"}`)
    shown = it.manager.get("/rollouts/{id}")
    expect shown.text_at("status") == "pending" and shown.text_at("requester") == "ann"
    expect shown.text_at("moves.db.promote") == "1.0.0"
  })
}

test "its requester or a release manager cancels a rollout, once" {
  with_company(it => {
    it.add_build("api", "1.0.0")
    for client in [it.developer, it.manager] {
      id = it.request_promotion("staging", `{"api":"1.0.0"}`)
      expect it.manager.get("/rollouts?status=pending").int_at("items.size") == 1
      expect refusal(it.other_developer.post("/rollouts/{id}/cancel", "")) == "403 not_yours"
      expect client.post("/rollouts/{id}/cancel", "").text_at("status") == "canceled"
      expect refusal(client.post("/rollouts/{id}/cancel", "")) == "409 already_canceled"
      expect client.get("/history?about=rollout:{id}").int_at("items.size") == 2
    }

    expect it.manager.get("/rollouts?status=pending").int_at("items.size") == 0
    expect it.manager.get("/rollouts").int_at("items.size") == 2
  })
}

test "its requester or a release manager applies a rollout, once" {
  with_company(it => {
    for (client, version) in [(it.developer, "1.0.0"), (it.manager, "2.0.0")] {
      it.add_build("api", version)
      id = it.request_promotion("staging", "\{\"api\":\"{version}\"}")
      expect refusal(it.other_developer.post("/rollouts/{id}/apply", "")) == "403 not_yours"
      expect client.post("/rollouts/{id}/apply", "").text_at("status") == "applied"
      expect refusal(it.apply(id)) == "409 already_applied"
    }

    event = it.manager.get("/history?about=ring:staging")
    expect event.text_at("items.0.by") == "mo"
    expect event.json_at("items.0.action.replaced") == `{"api":"1.0.0"}`
  })
}

test "a requester who's no longer a developer can't apply or cancel their rollout" {
  with_company(it => {
    it.add_build("api", "1.0.0")
    id = it.request_promotion("staging", `{"api":"1.0.0"}`)
    _ = admin().put("/people/ann", `{"roles":["approver"],"teams":["shop"]}`)
    for verb in ["apply", "cancel"] {
      expect refusal(it.developer.post("/rollouts/{id}/{verb}", "")) == "403 wrong_role"
    }
  })
}

test "a canceled rollout can't be applied" {
  with_company(it => {
    it.add_build("api", "1.0.0")
    id = it.request_promotion("staging", `{"api":"1.0.0"}`)
    _ = it.developer.post("/rollouts/{id}/cancel", "")
    expect refusal(it.apply(id)) == "409 already_canceled"
  })
}

test "one obstacle stops the whole rollout, and can be seen beforehand" {
  with_company(it => {
    for service in ["api", "web"] { it.add_build(service, "1.0.0") }
    _ = it.promote("staging", `{"api":"1.0.0"}`)
    id = it.request_promotion("canary", `{"api":"1.0.0","web":"1.0.0"}`)
    foreseen = it.manager.get("/rollouts/{id}/obstacles")
    expect foreseen.int_at("count") == 1 and foreseen.text_at("obstacles.0.service") == "web"

    refused = it.apply(id)
    expect refusal(refused) == "409 blocked"
    expect refused.json_at("obstacles") == foreseen.json_at("obstacles")
    expect it.running("canary") == `{}`
  })
}

test "every reply shows what a rollout's rollbacks and removals were requested from" {
  with_company(it => {
    for service in ["api", "db"] { it.add_build(service, "1.0.0") }
    _ = it.promote("staging", `{"api":"1.0.0","db":"1.0.0"}`)
    id = it.request("staging", `{"api":"remove","db":{"promote":"1.0.0"},"web":"remove"}`)
    expect it.roll_out("staging", `{"api":"remove"}`).json_at("from") == `{"api":"1.0.0"}`

    from = `{"api":"1.0.0","web":null}`
    expect it.manager.get("/rollouts/{id}").json_at("from") == from
    expect it.manager.get("/rollouts?status=pending").json_at("items.0.from") == from
    expect scenes.sign_off(it.shop_approver, id).json_at("from") == from
    expect it.developer.post("/rollouts/{id}/cancel", "").json_at("from") == from
  })
}

test "rollouts are listed in pages, by status, and the latest request first" {
  with_builds_under_way(it => {
    [first, second, third] = List.filled_by(
      3,
      _ => it.request_promotion("canary", `{"api":"1.2.0"}`),
    ) else panic("it has three")
    for id in [second, first] {
      expect it.developer.post("/rollouts/{id}/cancel", "").status() == 200
    }

    expect outcome(it.apply(third)) == "applied"
    expect page_by_page(it.manager, "/rollouts?status=canceled&limit=1", "id") == [second, first]
    expect it.manager.get("/rollouts?status=applied&limit=1").text_at("items.0.id") == third

    for query in ["status=done", "limit=0", "limit=201"] {
      expect it.manager.get("/rollouts?{query}").status() == 400
    }

    expect it.manager.get("/rollouts?from=zz").body == it.manager.get("/rollouts").body
  })
}

test "a refusal counts every obstacle, and lists the first 100" {
  with_builds_under_way(it => {
    var builds = Map<Text, Text>()
    for number in 0..60 {
      name = "user-{number}"
      it.add_service(name)
      it.add_build(name, "1.0.0", `{"api":{"at_least":"1.2.0"},"web":{"at_least":"1.1.0"}}`)
      builds[name] = "1.0.0"
    }

    id = it.request_promotion("canary", json.encode(builds))
    refused = it.apply(id)
    expect refused.status() == 409 and refused.int_at("count") == 121
    expect outcome(refused) == "over_cap" + " incompatible".repeat(99)
    expect refused.json_at("obstacles.0.would_be") == "71.00"

    foreseen = it.manager.get("/rollouts/{id}/obstacles")
    expect foreseen.int_at("count") == 121
    expect foreseen.json_at("obstacles") == refused.json_at("obstacles")
  })
}
