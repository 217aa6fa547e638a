import server/scenarios { kill, start }
import ./scenes {
  add_person, Company, outcome, refusal, sign_off, with_builds_under_way, with_company, with_server,
}

with scenarios

const canary = `{"name":"canary","share":0.5,"approvals":1}`

test "rings are in the order of their shares, which all differ" {
  with_server(() => {
    manager = add_person("mo", ["release_manager"])
    expect manager.post("/rings", `{"name":"all","share":100,"approvals":2}`).status() == 201
    expect manager.post("/rings", `{"name":"staging","share":0,"approvals":0}`).status() == 201
    expect manager.post("/rings", canary).status() == 201
    expect refusal(manager.post("/rings", canary)) == "409 name_taken"
    expect refusal(manager.post("/rings", canary.replace("canary", "twin"))) == "409 share_taken"

    listed = manager.get("/rings")
    for at, name in ["staging", "canary", "all"] {
      expect listed.text_at("items.{at}.name") == name
    }
  })
}

test "a share is from 0 to 100 percent, with two places" {
  with_server(() => {
    manager = add_person("mo", ["release_manager"])
    for share in ["-1", "100.01", "0.001"] {
      expect manager.post("/rings", canary.replace("0.5", share)).status() == 400
    }
  })
}

test "only a release manager adds a ring or changes its approvals" {
  with_server(() => {
    manager = add_person("mo", ["release_manager"])
    ann = add_person("ann", ["developer", "approver"])
    expect refusal(ann.post("/rings", canary)) == "403 wrong_role"
    _ = manager.post("/rings", canary)

    expect refusal(ann.patch("/rings/canary", `{"approvals":0}`)) == "403 wrong_role"
    expect manager.patch("/rings/canary", `{"approvals":2}`).status() == 200
    expect ann.get("/rings/canary").body
      == `{"name":"canary","share":0.50,"approvals":2,"running":{}}`
  })
}

test "a ring can be removed only if no pending or applied rollout names it" {
  with_company(it => {
    it.add_build("api", "1.0.0")
    _ = it.promote("staging", `{"api":"1.0.0"}`)
    _ = it.roll_out("staging", `{"api":"remove"}`)
    expect refusal(it.manager.delete("/rings/staging")) == "409 ring_in_use"

    id = it.request_promotion("canary", `{"api":"1.0.0"}`)
    expect refusal(it.manager.delete("/rings/canary")) == "409 ring_in_use"
    _ = it.manager.post("/rollouts/{id}/cancel", "")
    expect refusal(it.developer.delete("/rings/canary")) == "403 wrong_role"
    expect it.manager.delete("/rings/canary").status() == 204
    expect it.manager.get("/rings").int_at("items.size") == 2
  })
}

fn Company.event_count(self) -> Int { @manager.get("/history?limit=1").int_at("items.0.number") }

test "a new share counts at once, and the ring keeps its builds and its past" {
  with_builds_under_way(it => {
    expect it.set_share("canary", "5").body
      == `{"name":"canary","share":5.00,"approvals":0,"running":{"api":"1.1.0","web":"1.0.0"}}`

    exposure = `{"cap":25.00,"total":15.00,"services":{"api":5.00,"web":10.00}}`
    expect it.manager.get("/exposure").body == exposure
    kill()
    start([])
    expect it.manager.get("/exposure").body == exposure

    events = it.manager.get("/history?about=ring:canary")
    expect events.text_at("items.0.by") == "mo"
    expect events.json_at("items.0.action")
      == `{"type":"ring_changed","ring":"canary","share":5.00,"approvals":0}`
    expect events.json_at("items.{events.int_at("items.size") - 1}.action")
      == `{"type":"ring_added","ring":"canary","share":1.00,"approvals":0}`

    expect outcome(it.roll_out("canary", `{"api":{"roll_back":"1.0.0"}}`)) == "applied"
    expect it.exposure() == "10.00"
  })
}

test "a share and approvals change together, and one that's left out stays" {
  with_builds_under_way(it => {
    count = it.event_count()
    expect it.manager.patch("/rings/early", `{"share":7.5,"approvals":2}`).status() == 200
    expect it.event_count() == count + 1
    expect it.manager.get("/history").json_at("items.0.action")
      == `{"type":"ring_changed","ring":"early","share":7.50,"approvals":2}`
    expect it.exposure() == "8.50"

    expect it.manager.patch("/rings/early", `{"approvals":1}`).json_at("share") == "7.50"
    expect it.set_share("early", "8").int_at("approvals") == 1
  })
}

test "a share stays between those of the rings before and after" {
  with_builds_under_way(it => {
    (count, listed) = (it.event_count(), it.manager.get("/rings").body)
    for (ring, body, message) in [
      ("early", `{"share":1}`, "the ring before has a share of 1.00%"),
      ("early", `{"share":0.5}`, "the ring before has a share of 1.00%"),
      ("prod", `{"share":10}`, "the ring before has a share of 10.00%"),
      ("prod", `{"share":0}`, "the ring before has a share of 10.00%"),
      ("canary", `{"share":10}`, "the ring after has a share of 10.00%"),
      ("canary", `{"share":100}`, "the ring after has a share of 10.00%"),
      ("canary", `{"share":12,"approvals":3}`, "the ring after has a share of 10.00%"),
    ] {
      reply = it.manager.patch("/rings/{ring}", body)
      expect refusal(reply) == "409 out_of_order" and reply.text_at("message") == message
    }

    expect it.event_count() == count and it.manager.get("/rings").body == listed
    for (share, exposure) in [("1", "11.00"), ("9.99", "19.99"), ("0", "10.00")] {
      expect it.set_share("canary", share).status() == 200
      expect it.exposure() == exposure
    }

    expect it.event_count() == count + 3
  })
}

test "a change of share needs a release manager, a ring and a valid body" {
  with_builds_under_way(it => {
    for client in [it.developer, it.shop_approver] {
      expect refusal(client.patch("/rings/canary", `{"share":5}`)) == "403 wrong_role"
    }

    expect it.set_share("moon", "5").status() == 404
    for share in ["-1", "100.01", "2.555", "null"] {
      expect it.set_share("canary", share).status() == 400
    }

    for body in [`{}`, `{"share":5,"approvals":null}`, `{"share":null,"approvals":1}`] {
      expect it.manager.patch("/rings/canary", body).status() == 400
    }

    // As with any bad body, that comes before the role and the ring.
    expect it.developer.patch("/rings/moon", `{}`).status() == 400
  })
}

test "a pending rollout keeps its approvals, and is judged by the new share" {
  with_builds_under_way(it => {
    id = it.request_approved("early", `{"api":"1.1.0"}`)
    expect it.set_share("early", "13").status() == 200
    expect outcome(it.apply(id)) == "over_cap"

    expect it.set_share("early", "12").status() == 200
    expect it.exposure() == "13.00"
    expect outcome(it.apply(id)) == "applied"
    expect it.exposure() == "24.00"
  })
}

test "a frozen ring's share can change, and its old share is then free" {
  with_builds_under_way(it => {
    id = it.freeze("prod")
    expect it.set_share("prod", "80").status() == 200
    expect it.manager.get("/freezes").text_at("items.0.id") == id
    expect it.exposure() == "11.00"

    everyone = `{"name":"everyone","share":100,"approvals":1}`
    expect refusal(it.manager.post("/rings", everyone.replace("100", "80"))) == "409 share_taken"
    expect it.manager.post("/rings", everyone).status() == 201
    expect it.manager.get("/rings").text_at("items.3.name") == "everyone"
  })
}
