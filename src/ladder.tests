import server/scenarios { kill, start }
import ./scenes { outcome, with_api_released, with_company }

with scenarios

test "a build goes through the rings one at a time" {
  with_company(it => {
    it.add_build("api", "1.0.0")
    id = it.request_promotion("canary", `{"api":"1.0.0"}`)
    expect it.apply(id).json_at("obstacles")
      == `[{"type":"skips_ring","service":"api","version":"1.0.0","ring":"staging"}]`

    expect outcome(it.promote("staging", `{"api":"1.0.0"}`)) == "applied"
    expect outcome(it.promote("wide", `{"api":"1.0.0"}`)).contains("skips_ring")
    expect outcome(it.apply(id)) == "applied"
    expect it.running("canary") == `{"api":"1.0.0"}`
  })
}

test "the ring before is judged when a promotion is applied" {
  with_company(it => {
    for version in ["1.0.0", "2.0.0"] { it.add_build("api", version) }
    _ = it.promote("staging", `{"api":"1.0.0"}`)
    id = it.request_promotion("canary", `{"api":"1.0.0"}`)
    _ = it.promote("staging", `{"api":"2.0.0"}`)
    expect outcome(it.apply(id)) == "skips_ring"

    later = it.request_promotion("canary", `{"api":"2.0.0"}`)
    it.add_ring("staff", "1")
    expect it.apply(later).text_at("obstacles.0.ring") == "staff"
  })
}

test "a promotion only moves to a newer build" {
  with_company(it => {
    for version in ["1.9.0", "1.10.0"] { it.add_build("api", version) }
    _ = it.promote("staging", `{"api":"1.10.0"}`)
    expect outcome(it.promote("staging", `{"api":"1.10.0"}`)) == "not_newer"
    expect outcome(it.promote("staging", `{"api":"1.9.0"}`)) == "not_newer"
  })
}

test "a rollback only goes to an older build that has run in that ring" {
  with_company(it => {
    for version in ["1.0.0", "2.0.0", "3.0.0"] {
      it.add_build("api", version)
      _ = it.promote("staging", "\{\"api\":\"{version}\"}")
      if version != "2.0.0" { _ = it.promote("canary", "\{\"api\":\"{version}\"}") }
    }

    expect outcome(it.roll_out("canary", `{"api":{"roll_back":"2.0.0"}}`)) == "never_ran"
    expect outcome(it.roll_out("canary", `{"api":{"roll_back":"1.0.0"}}`)) == "applied"
    expect outcome(it.roll_out("canary", `{"api":{"roll_back":"3.0.0"}}`)) == "not_older"
    expect it.running("canary") == `{"api":"1.0.0"}`

    expect outcome(it.roll_out("canary", `{"api":"remove"}`)) == "applied"
    expect outcome(it.roll_out("canary", `{"api":"remove"}`)) == "not_running"
    expect outcome(it.roll_out("canary", `{"api":{"roll_back":"1.0.0"}}`)) == "not_running"
  })
}

test "a build that was rolled back goes no further" {
  with_company(it => {
    it.add_build("api", "1.0.0")
    _ = it.promote("staging", `{"api":"1.0.0"}`)
    id = it.request_promotion("canary", `{"api":"1.0.0"}`)
    _ = it.roll_out("staging", `{"api":"remove"}`)
    expect outcome(it.apply(id)) == "skips_ring"
  })
}

test "a build that was removed from one ring can go on from a wider one" {
  scenes.with_builds_under_way(it => {
    expect outcome(it.roll_out("canary", `{"web":"remove"}`)) == "applied"
    it.declare_stable("web", "1.0.0")
    expect outcome(it.apply(it.request_approved("prod", `{"web":"1.0.0"}`))) == "applied"
  })
}

test "a rollback or a removal leaves alone a build that shipped after it was requested" {
  moves = each(`{"api":{"roll_back":"1.0.0"}}`, `{"api":"remove"}`)
  with_api_released(it => {
    id = it.request("canary", moves)
    expect outcome(it.promote("canary", `{"api":"3.0.0"}`)) == "applied"
    expect outcome(it.apply(id)) == "moved_on"
    expect it.running("canary") == `{"api":"3.0.0"}`
  })
}

test "a refusal says what a service has moved on from, and to, even after a restart" {
  with_api_released(it => {
    ids = [`{"api":{"roll_back":"1.0.0"}}`, `{"api":"remove"}`].map(moves => {
      reply = it.developer.post("/rollouts", scenes.rollout_body("canary", moves))
      expect reply.json_at("from") == `{"api":"2.0.0"}`
      reply.text_at("id")
    })

    expect it.promote("canary", `{"api":"3.0.0"}`).json_at("from") == `{}`
    moved_on = `[{"type":"moved_on","service":"api","from":"2.0.0","running":"3.0.0"}]`
    for _ in 0..2 {
      for id in ids {
        refused = it.apply(id)
        expect refused.status() == 409 and refused.json_at("obstacles") == moved_on
        expect it.manager.get("/rollouts/{id}/obstacles").json_at("obstacles") == moved_on
      }

      kill()
      start([])
    }
  })
}

test "a stale rollout can be applied once its build runs again" {
  with_api_released(it => {
    rollback = it.request("canary", `{"api":{"roll_back":"1.0.0"}}`)
    removal = it.request("canary", `{"api":"remove"}`)
    expect outcome(it.promote("canary", `{"api":"3.0.0"}`)) == "applied"
    expect outcome(it.roll_out("canary", `{"api":{"roll_back":"2.0.0"}}`)) == "applied"

    expect outcome(it.apply(removal)) == "applied"
    expect it.apply(rollback).json_at("obstacles")
      == `[{"type":"moved_on","service":"api","from":"2.0.0","running":null}]`
  })
}

test "a removal that was requested when nothing ran takes out nothing" {
  with_company(it => {
    it.add_build("api", "1.0.0")
    id = it.request("staging", `{"api":"remove"}`)
    expect outcome(it.promote("staging", `{"api":"1.0.0"}`)) == "applied"
    expect it.apply(id).json_at("obstacles")
      == `[{"type":"moved_on","service":"api","from":null,"running":"1.0.0"}]`
  })
}

test "a removal is undone by a rollback, even in a freeze, and after the ring before has moved on" {
  with_api_released(it => {
    for version in ["1.0.0", "2.0.0"] { it.declare_stable("api", version) }
    expect outcome(it.promote("canary", `{"api":"3.0.0"}`)) == "applied"
    _ = it.freeze()
    expect outcome(it.roll_out("prod", `{"api":"remove"}`)) == "applied"
    expect outcome(it.roll_out("prod", `{"api":{"roll_back":"1.0.0"}}`)) == "not_running"

    kill()
    start([])
    undone = it.roll_out("prod", `{"api":{"roll_back":"2.0.0"}}`)
    expect outcome(undone) == "applied" and undone.json_at("from") == `{"api":null}`
    expect it.running("prod") == `{"api":"2.0.0"}`
  })
}

test "a removed build is put back only if it's stable when the rollback is applied" {
  with_api_released(it => {
    expect outcome(it.roll_out("prod", `{"api":"remove"}`)) == "applied"
    id = it.request("prod", `{"api":{"roll_back":"2.0.0"}}`)
    expect outcome(it.apply(id)) == "not_running"

    it.declare_stable("api", "2.0.0")
    expect outcome(it.apply(id)) == "applied"
  })
}

test "only the latest removal from that very ring can be undone" {
  with_api_released(it => {
    for version in ["1.0.0", "2.0.0"] { it.declare_stable("api", version) }
    for moves in [`"remove"`, `{"roll_back":"2.0.0"}`, `{"roll_back":"1.0.0"}`, `"remove"`] {
      expect outcome(it.roll_out("prod", "\{\"api\":{moves}}")) == "applied"
    }

    expect outcome(it.roll_out("canary", `{"api":"remove"}`)) == "applied"
    expect outcome(it.roll_out("canary", `{"api":{"roll_back":"1.0.0"}}`)) == "not_running"
    expect outcome(it.roll_out("prod", `{"api":{"roll_back":"2.0.0"}}`)) == "not_running"
    expect outcome(it.roll_out("prod", `{"api":{"roll_back":"1.0.0"}}`)) == "applied"
  })
}

test "what's put back has to be compatible" {
  with_api_released(it => {
    it.add_service("web")
    it.add_build("web", "1.0.0", `{"api":{"at_least":"2.0.0"}}`)
    it.declare_stable("api", "2.0.0")
    it.declare_stable("web", "1.0.0")
    it.release(`{"web":"1.0.0"}`)
    expect outcome(it.roll_out("prod", `{"api":"remove","web":"remove"}`)) == "applied"

    expect outcome(it.roll_out("prod", `{"web":{"roll_back":"1.0.0"}}`)) == "incompatible"
    both = `{"web":{"roll_back":"1.0.0"},"api":{"roll_back":"2.0.0"}}`
    expect outcome(it.roll_out("prod", both)) == "applied"
  })
}
