import tasks
import server/scenarios { kill, start }
import ./scenes {
  admin, Company, lift_recall, outcome, recall, refusal, sign_off, with_builds_under_way,
  with_stack_released,
}

with scenarios

// How many events of this type the history of api has.
fn count_events(company: Company, kind: Str) -> Int {
  company.manager.get("/history?about=service:api").body.count("\"type\":\"{kind}\"")
}

test "a build shows its first recall until that's lifted, and is then as it was" {
  with_stack_released(it => {
    path = "/services/api/builds/2.1.0"
    before = it.developer.get(path).body
    expect before
      == `{"service":"api","version":"2.1.0","needs":{"db":{"at_least":"2.0.0","except":[]}},"is_stable":false,"recall":null}`

    first = recall(it.developer, "api", "2.1.0")
    expect first.status() == 200
    expect first.text_at("recall.by") == "ann" and first.text_at("recall.reason") == "leaks"
    expect first.text_at("recall.at") == it.manager.get("/history").text_at("items.0.at")

    kill()
    start([])
    again = recall(it.manager, "api", "2.1.0", "crashes")
    expect again.status() == 200 and again.body == first.body
    expect it.developer.get(path).body == first.body
    expect it.developer.get("/services/api/builds").json_at("items.0") == first.body
    expect it.developer.get("/services/api/builds").json_at("items.1.recall") == "null"
    expect count_events(it, "recalled") == 1

    for _ in 0..2 {
      lifted = lift_recall(it.manager, "api", "2.1.0")
      expect lifted.status() == 200 and lifted.body == before
    }

    expect count_events(it, "recall_lifted") == 1
    expect recall(it.manager, "api", "2.1.0", "crashes").text_at("recall.by") == "mo"
  })
}

test "who may recall and lift, whether or not it would change anything" {
  is_recalled = each(false, true)
  with_stack_released(it => {
    if is_recalled { _ = recall(it.developer, "api", "2.0.0") }
    expect refusal(recall(it.other_developer, "api", "2.0.0")) == "403 wrong_team"
    for client in [it.shop_approver, admin()] {
      expect refusal(recall(client, "api", "2.0.0")) == "403 wrong_role"
    }

    for client in [it.developer, it.shop_approver, admin()] {
      expect refusal(lift_recall(client, "api", "2.0.0")) == "403 wrong_role"
    }
  })
}

test "a recall names a build that exists, and has a reason of up to 1,000 bytes" {
  with_stack_released(it => {
    for (service, version) in [("api", "9.0.0"), ("mail", "1.0.0"), ("api", "two")] {
      for client in [it.developer, it.manager, it.shop_approver] {
        expect recall(client, service, version).status() == 404
        expect lift_recall(client, service, version).status() == 404
      }
    }

    expect it.developer.put("/services/api/builds/2.1.0/recall", `{}`).status() == 400
    expect recall(it.developer, "api", "2.1.0", "é".repeat(500) + "!").status() == 400
    expect recall(it.developer, "api", "2.1.0", "é".repeat(500)).status() == 200
    expect recall(it.developer, "api", "2.0.0", "").status() == 200
  })
}

test "of two recalls at once, one is kept, and both callers are shown it" {
  with_stack_released(it => {
    clients = [it.developer, it.manager]
    shown = simulate(
      only: [],
      () => tasks.map_index(2, at => recall(clients[at], "api", "2.1.0").text_at("recall.by")),
    )

    expect shown[0] == shown[1] and count_events(it, "recalled") == 1
  })
}

test "a recall moves nothing, and stops a promotion that was approved before it, until it's lifted" {
  with_stack_released(it => {
    id = it.request_approved("prod", `{"api":"2.1.0"}`)
    _ = recall(it.developer, "api", "2.1.0")

    obstacles = `[{"type":"recalled","service":"api","version":"2.1.0"}]`
    for _ in 0..2 {
      refused = it.apply(id)
      expect refusal(refused) == "409 blocked" and refused.json_at("obstacles") == obstacles
      kill()
      start([])
    }

    expect it.manager.get("/rollouts/{id}/obstacles").json_at("obstacles") == obstacles
    expect it.manager.get("/rings/canary").text_at("running.api") == "2.1.0"
    expect it.manager.get("/exposure").json_at("total") == "60.00"
    expect refusal(it.manager.put("/services/api/builds/2.1.0/stable", "")) == "409 recalled"

    _ = lift_recall(it.manager, "api", "2.1.0")
    expect outcome(it.apply(id)) == "applied"
    it.declare_stable("api", "2.1.0")
  })
}

test "a recalled build stays stable, but isn't put back, and recalls work in a freeze" {
  with_stack_released(it => {
    it.declare_stable("web", "2.0.0")
    _ = it.freeze()
    expect outcome(it.roll_out("prod", `{"web":"remove"}`)) == "applied"
    expect recall(it.developer, "web", "2.0.0").json_at("is_stable") == "true"
    it.declare_stable("web", "2.0.0")

    rollback = it.request("prod", `{"web":{"roll_back":"2.0.0"}}`)
    expect outcome(it.apply(rollback)) == "recalled"
    promotion = it.request_approved("prod", `{"web":"2.0.0"}`)
    expect outcome(it.apply(promotion)) == "recalled frozen"

    _ = lift_recall(it.manager, "web", "2.0.0")
    expect outcome(it.apply(rollback)) == "applied"
  })
}

test "nothing is rolled back onto a recalled build, whatever else is in the way" {
  with_stack_released(it => {
    _ = recall(it.developer, "api", "2.0.0")
    id = it.request("canary", `{"api":{"roll_back":"2.0.0"}}`)
    expect outcome(it.apply(id)) == "recalled"
    expect outcome(it.roll_out("prod", `{"api":{"roll_back":"2.0.0"}}`)) == "not_older recalled"

    it.add_build("api", "2.2.0")
    expect outcome(it.promote("canary", `{"api":"2.2.0"}`)) == "applied"
    expect outcome(it.apply(id)) == "moved_on recalled"
  })
}

test "a recalled build that's running still meets others' needs" {
  with_stack_released(it => {
    _ = recall(it.developer, "api", "2.1.0")
    it.add_build("web", "3.0.0", `{"api":{"at_least":"2.1.0"}}`)
    expect outcome(it.promote("canary", `{"web":"3.0.0"}`)) == "needs_recalled"
    it.add_build("web", "3.1.0", `{"api":{"at_least":"2.0.0"}}`)
    expect outcome(it.promote("canary", `{"web":"3.1.0"}`)) == "applied"
  })
}

test "another team can't tie itself to a recalled build, whenever it asked to" {
  with_builds_under_way(it => {
    ads = it.other_team()
    ads.add_build("pixel", "1.0.0", `{"api":{"at_least":"1.2.0"}}`)
    ads.add_build("pixel", "0.9.0", `{"api":{"at_least":"1.1.0"}}`)
    expect outcome(it.promote("canary", `{"api":"1.2.0"}`)) == "applied"
    id = ads.request_promotion("canary", `{"pixel":"1.0.0"}`)
    _ = recall(it.developer, "api", "1.2.0")

    refused = ads.apply(id)
    expect refused.status() == 409
    expect refused.json_at("obstacles")
      == `[{"type":"needs_recalled","service":"pixel","version":"1.0.0","needs":"api","found":"1.2.0"}]`
    expect outcome(ads.promote("canary", `{"pixel":"0.9.0"}`)) == "applied"
    expect outcome(it.roll_out("canary", `{"api":{"roll_back":"1.1.0"}}`)) == "applied"
  })
}

test "nothing that needs a recalled build with no fallback is promoted, until the recall is lifted" {
  with_builds_under_way(it => {
    ads = it.other_team()
    ads.add_build("pixel", "1.0.0", `{"web":{"at_least":"1.0.0"}}`)
    _ = recall(it.developer, "web", "1.0.0")
    id = ads.request_promotion("canary", `{"pixel":"1.0.0"}`)
    expect outcome(ads.apply(id)) == "needs_recalled"

    _ = lift_recall(it.manager, "web", "1.0.0")
    expect outcome(ads.apply(id)) == "applied"
  })
}

test "a need has to take the newest fallback that isn't recalled, in that ring" {
  (range, also_recalled, expected) = each(
    (`"at_least":"1.0.0","except":["1.1.0"]`, "", "needs_recalled"),
    (`"at_least":"1.0.0","except":["1.1.0"]`, "1.1.0", "applied"),
    (`"at_least":"1.1.0"`, "1.1.0", "needs_recalled"),
    (`"at_least":"1.1.0","except":["1.1.5"]`, "", "applied"),  // It never ran.
    (`"at_least":"1.3.0"`, "", "incompatible"),  // The recalled build doesn't meet this one.
  )

  with_builds_under_way(it => {
    it.add_build("api", "1.1.5")
    expect outcome(it.promote("canary", `{"api":"1.2.0"}`)) == "applied"
    _ = recall(it.developer, "api", "1.2.0")
    if also_recalled != "" { _ = recall(it.developer, "api", also_recalled) }

    ads = it.other_team()
    ads.add_build("pixel", "1.0.0", "\{\"api\":\{{range}}}")
    expect outcome(ads.promote("canary", `{"pixel":"1.0.0"}`)) == expected
  })
}

test "each need is judged by what would run after the rollout's own moves" {
  with_builds_under_way(it => {
    it.add_build("web", "2.0.0", `{"api":{"at_least":"1.1.0"}}`)
    _ = recall(it.developer, "api", "1.1.0")
    expect outcome(it.promote("canary", `{"web":"2.0.0"}`)) == "needs_recalled"

    _ = recall(it.developer, "api", "1.2.0")
    id = it.request_promotion("canary", `{"api":"1.2.0","web":"2.0.0"}`)
    expect outcome(it.apply(id)) == "recalled needs_recalled"
    _ = lift_recall(it.manager, "api", "1.2.0")
    expect outcome(it.apply(id)) == "applied"
  })
}

test "a rollback may need a recalled build, and so may a build that doesn't move" {
  with_builds_under_way(it => {
    ads = it.other_team()
    ads.add_build("pixel", "1.0.0", `{"api":{"at_least":"1.2.0"}}`)
    ads.add_build("pixel", "1.1.0")
    expect outcome(it.promote("canary", `{"api":"1.2.0"}`)) == "applied"
    for builds in [`{"pixel":"1.0.0"}`, `{"pixel":"1.1.0"}`] {
      expect outcome(ads.promote("canary", builds)) == "applied"
    }

    _ = recall(it.developer, "api", "1.2.0")
    expect outcome(ads.roll_out("canary", `{"pixel":{"roll_back":"1.0.0"}}`)) == "applied"
    expect outcome(it.promote("canary", `{"web":"1.1.0"}`)) == "applied"
  })
}

test "a recalled build is listed until it runs nowhere, or its recall is lifted" {
  with_stack_released(it => {
    expect it.shop_approver.get("/recalls").body == `{"items":[],"next":null}`
    in_prod = `{"service":"api","version":"2.0.0","rings":["prod"]}`
    in_canary = `{"service":"api","version":"2.1.0","rings":["canary"]}`
    _ = recall(it.developer, "api", "2.1.0")
    expect it.shop_approver.get("/recalls").json_at("items") == "[{in_canary}]"
    _ = recall(it.developer, "api", "2.0.0")
    expect it.shop_approver.get("/recalls").json_at("items") == "[{in_prod},{in_canary}]"

    _ = lift_recall(it.manager, "api", "2.0.0")
    expect outcome(it.roll_out("canary", `{"api":{"roll_back":"2.0.0"}}`)) == "applied"
    expect it.shop_approver.get("/recalls").json_at("items") == "[]"
  })
}

test "pages of recalls go by service and then version, and skip builds that don't run" {
  with_stack_released(it => {
    it.add_build("api", "2.10.0")
    it.add_build("api", "2.9.0")
    it.release(`{"api":"2.9.0"}`)
    expect outcome(it.promote("canary", `{"api":"2.10.0"}`)) == "applied"
    for (service, version) in [
      ("web", "1.0.0"),
      ("db", "2.0.0"),
      ("db", "1.0.0"),
      ("api", "2.10.0"),
      ("api", "2.9.0"),
      ("api", "1.0.0"),
    ] {
      expect recall(it.manager, service, version).status() == 200
    }

    first = it.manager.get("/recalls?limit=2")
    expect first.json_at("items")
      == `[{"service":"api","version":"2.9.0","rings":["prod"]},{"service":"api","version":"2.10.0","rings":["canary"]}]`
    expect it.manager.get("/recalls?limit=1&from={first.text_at("next")}").body
      == `{"items":[{"service":"db","version":"2.0.0","rings":["prod","canary"]}],"next":null}`
  })
}
