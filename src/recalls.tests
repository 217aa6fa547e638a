import tasks
import server/scenarios { kill, start }
import ./scenes { admin, Company, lift_recall, recall, refusal, with_stack_released }

with scenarios

// How many events of this type the history of api has.
fn count_events(company: Company, kind: Str) -> Int {
  company.manager.get("/history?about=service:api").body.count("\"type\":\"{kind}\"")
}

test "a build shows its first recall until that's lifted, and is then as it was" {
  with_stack_released(it => {
    path = "/services/api/builds/2.1.0"
    before = it.developer.get(path).body
    expect before
      == `{"service":"api","version":"2.1.0","needs":{"db":{"at_least":"2.0.0","except":[]}},"is_stable":false,"recall":null}`

    first = recall(it.developer, "api", "2.1.0")
    expect first.status() == 200
    expect first.text_at("recall.by") == "ann" and first.text_at("recall.reason") == "leaks"
    expect first.text_at("recall.at") == it.manager.get("/history").text_at("items.0.at")

    kill()
    start([])
    again = recall(it.manager, "api", "2.1.0", "crashes")
    expect again.status() == 200 and again.body == first.body
    expect it.developer.get(path).body == first.body
    expect it.developer.get("/services/api/builds").json_at("items.0") == first.body
    expect it.developer.get("/services/api/builds").json_at("items.1.recall") == "null"
    expect count_events(it, "recalled") == 1

    for _ in 0..2 {
      lifted = lift_recall(it.manager, "api", "2.1.0")
      expect lifted.status() == 200 and lifted.body == before
    }

    expect count_events(it, "recall_lifted") == 1
    expect recall(it.manager, "api", "2.1.0", "crashes").text_at("recall.by") == "mo"
  })
}

test "who may recall and lift, whether or not it would change anything" {
  is_recalled = each(false, true)
  with_stack_released(it => {
    if is_recalled { _ = recall(it.developer, "api", "2.0.0") }
    expect refusal(recall(it.bank_developer, "api", "2.0.0")) == "403 wrong_team"
    for client in [it.shop_approver, admin()] {
      expect refusal(recall(client, "api", "2.0.0")) == "403 wrong_role"
    }

    for client in [it.developer, it.shop_approver, admin()] {
      expect refusal(lift_recall(client, "api", "2.0.0")) == "403 wrong_role"
    }
  })
}

test "a recall names a build that exists, and has a reason of up to 1,000 bytes" {
  with_stack_released(it => {
    for (service, version) in [("api", "9.0.0"), ("mail", "1.0.0"), ("api", "two")] {
      for client in [it.developer, it.manager, it.shop_approver] {
        expect recall(client, service, version).status() == 404
        expect lift_recall(client, service, version).status() == 404
      }
    }

    expect it.developer.put("/services/api/builds/2.1.0/recall", `{}`).status() == 400
    expect recall(it.developer, "api", "2.1.0", "é".repeat(500) + "!").status() == 400
    expect recall(it.developer, "api", "2.1.0", "é".repeat(500)).status() == 200
    expect recall(it.developer, "api", "2.0.0", "").status() == 200
  })
}

test "of two recalls at once, one is kept, and both callers are shown it" {
  with_stack_released(it => {
    clients = [it.developer, it.manager]
    shown = simulate(
      only: [],
      () => tasks.map_index(2, at => recall(clients[at], "api", "2.1.0").text_at("recall.by")),
    )

    expect shown[0] == shown[1] and count_events(it, "recalled") == 1
  })
}
