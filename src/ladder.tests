import server/scenarios
import ./scenes { outcome, with_company }

with scenarios

test "a build goes through the rings one at a time" {
  with_company(it => {
    it.add_build("api", "1.0.0")
    id = it.request_promotion("canary", `{"api":"1.0.0"}`)
    expect it.apply(id).json_at("obstacles")
      == `[{"type":"skips_ring","service":"api","version":"1.0.0","ring":"staging"}]`

    expect outcome(it.promote("staging", `{"api":"1.0.0"}`)) == "applied"
    expect outcome(it.promote("wide", `{"api":"1.0.0"}`)).contains("skips_ring")
    expect outcome(it.apply(id)) == "applied"
    expect it.running("canary") == `{"api":"1.0.0"}`
  })
}

test "the ring before is judged when a promotion is applied" {
  with_company(it => {
    for version in ["1.0.0", "2.0.0"] { it.add_build("api", version) }
    _ = it.promote("staging", `{"api":"1.0.0"}`)
    id = it.request_promotion("canary", `{"api":"1.0.0"}`)
    _ = it.promote("staging", `{"api":"2.0.0"}`)
    expect outcome(it.apply(id)) == "skips_ring"

    later = it.request_promotion("canary", `{"api":"2.0.0"}`)
    _ = it.manager.post("/rings", `{"name":"staff","share":1,"approvals":0}`)
    expect it.apply(later).text_at("obstacles.0.ring") == "staff"
  })
}

test "a promotion only moves to a newer build" {
  with_company(it => {
    for version in ["1.9.0", "1.10.0"] { it.add_build("api", version) }
    _ = it.promote("staging", `{"api":"1.10.0"}`)
    expect outcome(it.promote("staging", `{"api":"1.10.0"}`)) == "not_newer"
    expect outcome(it.promote("staging", `{"api":"1.9.0"}`)) == "not_newer"
  })
}
