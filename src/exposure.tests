import tasks
import server/scenarios
import ./scenes { Company, outcome, refusal, sign_off, with_builds_under_way, with_company }

with scenarios

// Puts 1.0.0 of every service in staging, which has no users.
fn stage_all(company: Company) {
  for service in ["api", "web", "db"] { company.add_build(service, "1.0.0") }
  _ = company.promote("staging", `{"api":"1.0.0","web":"1.0.0","db":"1.0.0"}`)
}

test "a service counts for its widest unstable ring, and services add up" {
  with_company(it => {
    stage_all(it)
    _ = it.promote("canary", `{"api":"1.0.0","db":"1.0.0"}`)
    it.release(`{"api":"1.0.0"}`, ["wide"])
    expect it.developer.get("/exposure").body
      == `{"cap":25.00,"total":20.00,"services":{"api":15.00,"db":5.00}}`
  })
}

test "the cap can be reached but not passed, and a stable build makes room" {
  with_company(it => {
    stage_all(it)
    it.set_cap("10")
    expect outcome(it.promote("canary", `{"api":"1.0.0","web":"1.0.0"}`)) == "applied"
    id = it.request_promotion("canary", `{"db":"1.0.0"}`)
    expect it.apply(id).json_at("obstacles")
      == `[{"type":"over_cap","cap":10.00,"exposure":10.00,"would_be":15.00}]`

    path = "/services/api/builds/1.0.0/stable"
    expect refusal(it.developer.put(path, "")) == "403 wrong_role"
    expect it.manager.put("/services/api/builds/9.0.0/stable", "").status() == 404
    for _ in 0..2 {
      expect it.manager.put(path, "").json_at("is_stable") == "true"
    }

    expect outcome(it.apply(id)) == "applied"
  })
}

test "a release manager sets the cap, but not below what's exposed" {
  with_company(it => {
    stage_all(it)
    _ = it.promote("canary", `{"api":"1.0.0"}`)
    expect refusal(it.developer.patch("/exposure", `{"cap":100}`)) == "403 wrong_role"
    expect refusal(it.manager.patch("/exposure", `{"cap":4.99}`)) == "409 below_exposure"
    it.set_cap("5")
  })
}

test "a rollback to an unstable build isn't a way around the cap" {
  with_company(it => {
    stage_all(it)
    it.add_build("api", "2.0.0")
    _ = it.promote("canary", `{"api":"1.0.0"}`)
    for ring in ["staging", "canary"] { _ = it.promote(ring, `{"api":"2.0.0"}`) }
    it.declare_stable("api", "2.0.0")
    it.set_cap("0")
    expect outcome(it.roll_out("canary", `{"api":{"roll_back":"1.0.0"}}`)) == "over_cap"

    it.declare_stable("api", "1.0.0")
    expect outcome(it.roll_out("canary", `{"api":{"roll_back":"1.0.0"}}`)) == "applied"
  })
}

test "a wider ring isn't a way around the cap" {
  with_builds_under_way(it => {
    (listed, events) = (it.manager.get("/rings").body, it.manager.get("/history").body)
    refused = it.manager.patch("/rings/early", `{"share":24.01,"approvals":3}`)
    expect refusal(refused) == "409 over_cap"
    expect refused.text_at("message") == "25.01% would be exposed, and the cap is 25.00%"
    expect it.manager.get("/rings").body == listed and it.manager.get("/history").body == events

    expect it.set_share("early", "24").status() == 200
    expect refusal(it.set_share("canary", "1.01")) == "409 over_cap"
    it.set_cap("25.01")
    expect it.set_share("canary", "1.01").status() == 200

    // A ring whose builds are all stable exposes nobody, however wide it is.
    it.declare_stable("web", "1.0.0")
    expect it.set_share("early", "99.99").status() == 200
    expect it.exposure() == "1.01"
  })
}

test "when three promotions race for room for two, two get it" {
  with_company(it => {
    stage_all(it)
    it.set_cap("10")
    ids = ["api", "web", "db"].map(
      name => it.request_promotion("canary", "\{\"{name}\":\"1.0.0\"}")
    )
    outcomes = simulate(only: [], () => tasks.map_index(3, at => outcome(it.apply(ids[at]))))
    expect outcomes.sorted() == ["applied", "applied", "over_cap"]
  })
}
