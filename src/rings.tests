import server/scenarios
import ./scenes { add_person, refusal, with_company, with_server }

with scenarios

const canary = `{"name":"canary","share":0.5,"approvals":1}`

test "rings are in the order of their shares, which all differ" {
  with_server(() => {
    manager = add_person("mo", ["release_manager"])
    expect manager.post("/rings", `{"name":"all","share":100,"approvals":2}`).status() == 201
    expect manager.post("/rings", `{"name":"staging","share":0,"approvals":0}`).status() == 201
    expect manager.post("/rings", canary).status() == 201
    expect refusal(manager.post("/rings", canary)) == "409 name_taken"
    expect refusal(manager.post("/rings", canary.replace("canary", "twin"))) == "409 share_taken"

    listed = manager.get("/rings")
    for at, name in ["staging", "canary", "all"] {
      expect listed.text_at("items.{at}.name") == name
    }
  })
}

test "a share is from 0 to 100 percent, with two places" {
  with_server(() => {
    manager = add_person("mo", ["release_manager"])
    for share in ["-1", "100.01", "0.001"] {
      expect manager.post("/rings", canary.replace("0.5", share)).status() == 400
    }
  })
}

test "only a release manager adds a ring or changes its approvals, and nobody changes its share" {
  with_server(() => {
    manager = add_person("mo", ["release_manager"])
    ann = add_person("ann", ["developer", "approver"])
    expect refusal(ann.post("/rings", canary)) == "403 wrong_role"
    _ = manager.post("/rings", canary)

    expect refusal(ann.patch("/rings/canary", `{"approvals":0}`)) == "403 wrong_role"
    expect manager.patch("/rings/canary", `{"approvals":2,"share":50}`).status() == 400
    expect manager.patch("/rings/canary", `{"approvals":2}`).status() == 200
    expect ann.get("/rings/canary").body
      == `{"name":"canary","share":0.50,"approvals":2,"running":{}}`
  })
}

test "a ring can be removed only if no pending or applied rollout names it" {
  with_company(it => {
    it.add_build("api", "1.0.0")
    _ = it.promote("staging", `{"api":"1.0.0"}`)
    _ = it.roll_out("staging", `{"api":"remove"}`)
    expect refusal(it.manager.delete("/rings/staging")) == "409 ring_in_use"

    id = it.request_promotion("canary", `{"api":"1.0.0"}`)
    expect refusal(it.manager.delete("/rings/canary")) == "409 ring_in_use"
    _ = it.manager.post("/rollouts/{id}/cancel", "")
    expect refusal(it.developer.delete("/rings/canary")) == "403 wrong_role"
    expect it.manager.delete("/rings/canary").status() == 204
    expect it.manager.get("/rings").int_at("items.size") == 2
  })
}
