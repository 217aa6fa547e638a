import time
import server/scenarios { move_clock }
import ./plans { Move }
import ./scenes { outcome, refusal, with_company }
import ./versions { Version }

// A scene begins on 2027-03-01, just after 09:00.
const until_noon = `{"ends":"2027-03-01T12:00:00Z","reason":"sale"}`

test "a freeze stops a promotion that was requested before it, until it's lifted" with scenarios {
  with_company(it => {
    it.add_build("api", "1.0.0")
    id = it.request_promotion("staging", `{"api":"1.0.0"}`)
    expect refusal(it.developer.post("/freezes", until_noon)) == "403 wrong_role"
    freeze = it.manager.post("/freezes", until_noon).text_at("id")
    refused = it.apply(id)
    expect outcome(refused) == "frozen" and refused.text_at("obstacles.0.id") == freeze
    expect refused.text_at("obstacles.0.reason") == "sale"

    expect refusal(it.developer.delete("/freezes/{freeze}")) == "403 wrong_role"
    expect it.manager.delete("/freezes/{freeze}").status() == 204
    expect outcome(it.apply(id)) == "applied"
  })
}

test "a freeze covers only its own ring and period" with scenarios {
  with_company(it => {
    for service in ["api", "web", "db"] { it.add_build(service, "1.0.0") }
    _ = it.promote("staging", `{"api":"1.0.0","web":"1.0.0"}`)
    later =
      `{"ring":"canary","starts":"2027-03-01T11:00:00Z","ends":"2027-03-01T12:00:00Z","reason":""}`
    expect it.manager.post("/freezes", later).status() == 201
    expect outcome(it.promote("canary", `{"api":"1.0.0"}`)) == "applied"

    move_clock(2h)
    expect outcome(it.promote("canary", `{"web":"1.0.0"}`)) == "frozen"
    expect outcome(it.promote("staging", `{"db":"1.0.0"}`)) == "applied"
    expect it.developer.get("/freezes").int_at("items.size") == 1

    move_clock(1h)
    expect outcome(it.promote("canary", `{"web":"1.0.0"}`)) == "applied"
    expect it.developer.get("/freezes").int_at("items.size") == 0
  })
}

test "a freeze that starts at once still holds when the clock is set back" with scenarios {
  with_company(it => {
    it.add_build("api", "1.0.0")
    _ = it.freeze()
    move_clock(-5m)
    expect outcome(it.promote("staging", `{"api":"1.0.0"}`)) == "frozen"
  })
}

type Minutes = Int where -600 <= it <= 600

// A freeze that's declared with no start, or with one in the past, has begun whatever the clock
// says later. One that's scheduled goes by the clock. `start` and `readings` are minutes after
// 09:00.
test "a freeze holds from its beginning to its end, however the clock moves" (
  start: Minutes?,
  readings: [Minutes; 4],
) with scenarios {
  nine = time.parse("2027-03-01T09:00:00Z") else panic("it's a time")
  length = 200
  end = max(start else 0, 0) + length
  with_company(it => {
    it.add_build("api", "1.0.0")
    id = it.request_promotion("staging", `{"api":"1.0.0"}`)
    var body = json.object().put("ends", nine + 1m * end).put("reason", "")
    if start is some(minutes) { body = body.put("starts", nine + 1m * minutes) }
    expect it.manager.post("/freezes", body.finish()).status() == 201

    var clock = 0
    for reading in readings {
      move_clock(1m * (reading - clock))
      clock = reading
      is_waiting = start is some(minutes) and minutes > 0 and clock < minutes
      expected = if is_waiting or clock >= end { 0 } else { 1 }
      expect it.manager.get("/rollouts/{id}/obstacles").int_at("count") == expected
    }
  })
}

test "a rollback goes through a freeze, but can't take a promotion with it" with scenarios {
  with_company(it => {
    for service in ["api", "web"] { it.add_build(service, "1.0.0") }
    _ = it.promote("staging", `{"api":"1.0.0"}`)
    _ = it.freeze()
    expect outcome(it.roll_out("staging", `{"api":"remove","web":{"promote":"1.0.0"}}`)) == "frozen"
    expect outcome(it.roll_out("staging", `{"api":"remove"}`)) == "applied"
  })
}

test "a freeze that could never stop anything is refused" with scenarios {
  with_company(it => {
    for (body, expected) in [
      (`{"ring":"moon","ends":"2028-01-01T00:00:00Z","reason":""}`, "400 unknown_ring"),
      (
        `{"starts":"2026-01-01T00:00:00Z","ends":"2027-01-01T00:00:00Z","reason":""}`,
        "400 empty_period",
      ),
      (
        `{"starts":"2028-01-01T00:00:00Z","ends":"2028-01-01T00:00:00Z","reason":""}`,
        "400 empty_period",
      ),
    ] {
      expect refusal(it.manager.post("/freezes", body)) == expected
    }

    expect it.manager.post("/freezes", `{"ends":"9999-12-31T23:59:59Z","reason":""}`).status()
      == 201
  })
}

test "a freeze can't end at a time that RFC 3339 can't write in UTC" with scenarios {
  with_company(it => {
    for ends in ["9999-12-31T23:59:59-05:00", "9999-12-31T23:59:60Z"] {
      reply =
        it.manager.post("/freezes", json.object().put("ends", ends).put("reason", "").finish())
      expect reply.status() == 400 and reply.text_at("field") == "ends"
    }

    last = "9999-12-31T23:59:59.999999Z"
    reply = it.manager.post("/freezes", json.object().put("ends", last).put("reason", "").finish())
    expect reply.text_at("ends") == last
  })
}

test "a freeze includes its start, but not its end" {
  starts = Moment.epoch()
  var state = State {}
  state.freezes.put("f", Freeze { ring: none, starts, ends: starts + 1h, reason: "" })
  moves = Map<Name, Move>.of_pairs([("api", :promote(Version { major: 1, minor: 0, patch: 0 }))])
  plan = Plan { ring: "canary", moves, requester: "dev", reason: "" }
  expect obstacles(state, plan, starts + each(0s, 1h - 1ms)).size == 1
  expect obstacles(state, plan, starts + each(-1ms, 1h)).is_empty()
}

test "a freeze outlasts its ring, and freezes are listed by their ends" with scenarios {
  scenes.with_builds_under_way(it => {
    it.add_ring("staff", "0.5")
    on_staff = it.freeze("staff", ends: "2027-03-01T11:00:00Z")
    expect it.manager.delete("/rings/staff").status() == 204
    expect it.manager.get("/freezes").text_at("items.0.id") == on_staff

    it.add_ring("staff", "0.5")
    expect outcome(it.promote("staff", `{"api":"1.2.0"}`)) == "frozen"

    on_all = it.freeze(ends: "2027-03-01T10:00:00Z")
    expect scenes.page_by_page(it.manager, "/freezes?limit=1", "id") == [on_all, on_staff]
  })
}
