import server/scenarios { kill, move_clock, start }
import ./samples { promotion, v1 }
import ./scenes { outcome, with_builds_under_way }

with scenarios

test "a promotion that was requested before its build was rolled back never brings it back" {
  with_builds_under_way(it => {
    first = it.request_approved("early", `{"api":"1.1.0"}`)
    second = it.request_approved("early", `{"api":"1.1.0"}`)
    expect outcome(it.apply(first)) == "applied"
    expect outcome(it.roll_out("early", `{"api":{"roll_back":"1.0.0"}}`)) == "applied"

    for _ in 0..2 {
      refused = it.apply(second)
      expect refused.status() == 409
      expect refused.json_at("obstacles")
        == `[{"type":"taken_back","service":"api","version":"1.1.0"}]`
      kill()
      start([])
    }

    third = it.request_approved("early", `{"api":"1.1.0"}`)
    expect outcome(it.apply(third)) == "applied"
    expect outcome(it.apply(second)) == "not_newer taken_back"
  })
}

test "a removal takes a build back too, but only from its own ring" {
  with_builds_under_way(it => {
    to_early = it.request_approved("early", `{"api":"1.1.0"}`)
    expect outcome(it.roll_out("canary", `{"api":{"roll_back":"1.0.0"}}`)) == "applied"
    expect outcome(it.promote("canary", `{"api":"1.1.0"}`)) == "applied"
    expect outcome(it.apply(to_early)) == "applied"

    repeat = it.request_promotion("canary", `{"web":"1.0.0"}`)
    expect outcome(it.roll_out("canary", `{"web":"remove"}`)) == "applied"
    expect outcome(it.apply(repeat)) == "taken_back"
  })
}

test "which came first goes by the history, even if the clock is set back" {
  with_builds_under_way(it => {
    earlier = it.request_promotion("canary", `{"api":"1.1.0"}`)
    move_clock(-1h)
    expect outcome(it.roll_out("canary", `{"api":{"roll_back":"1.0.0"}}`)) == "applied"
    move_clock(-1h)
    later = it.request_promotion("canary", `{"api":"1.1.0"}`)
    expect outcome(it.apply(earlier)) == "taken_back"
    expect outcome(it.apply(later)) == "applied"
  })
}

test "only the build that ran is taken back, and by any rollout that rolls it back" {
  with_builds_under_way(it => {
    both = it.request_promotion("canary", `{"api":"1.2.0","web":"1.1.0"}`)
    passed_over = it.request_promotion("canary", `{"api":"1.1.0"}`)
    expect outcome(it.promote("canary", `{"api":"1.2.0"}`)) == "applied"
    mixed = `{"api":{"roll_back":"1.0.0"},"web":{"promote":"1.1.0"}}`
    expect outcome(it.roll_out("canary", mixed)) == "applied"
    expect outcome(it.apply(both)) == "not_newer taken_back"

    expect outcome(it.roll_out("canary", `{"web":"remove"}`)) == "applied"
    expect outcome(it.apply(both)) == "taken_back taken_back"
    expect outcome(it.apply(passed_over)) == "applied"
  })
}

test "a promotion that was saved with no place in the history is older than any noted rollback" {
  var state = samples.sample()
  plan = Plan { ..promotion("dev").plan, event: 0 }
  expect obstacles(state, plan).is_empty()
  state.taken_out.put(("canary", "api", v1), 1)
  expect obstacles(state, plan) is [:taken_back(_)]
}
