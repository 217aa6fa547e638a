// A scene has no memory limit, so these only say that it's full. test/full.stet really fills it.
import json
import tasks
import server/scenarios { kill, move_clock, Reply, start, TestClient }
import ./scenes {
  admin, Company, lift_recall, outcome, recall, refusal, rollout_body, sign_off, with_api_released,
}

locked type FakeMemory { reached: Level = :roomy }

FakeMemory is Memory {
  fn level(self) -> Level { @reached }
}

with scenarios, Memory = FakeMemory {}

fn request_removal(client: TestClient) -> Reply {
  client.post("/rollouts", rollout_body("canary", `{"api":"remove"}`))
}

// Returns how many more removals the developer can request.
fn allowance_left(company: Company) -> Int {
  for count in 0..=100 {
    reply = request_removal(company.developer)
    if reply.status() == 201 { continue }
    expect refusal(reply) == "507 memory"
    return count
  }

  panic("the allowance never ran out")
}

// Memory has to be full.
fn spend_allowance(manager: TestClient) {
  for _ in 0..50 {
    expect recall(manager, "api", "1.0.0").status() == 200
    expect lift_recall(manager, "api", "1.0.0").status() == 200
  }

  expect refusal(recall(manager, "api", "1.0.0")) == "507 memory"
}

test "when memory is full, a rollout goes on only if it promotes nothing" {
  with_api_released(it => {
    it.add_service("web")
    it.add_build("web", "1.0.0")
    mixed = `{"api":{"roll_back":"1.0.0"},"web":{"promote":"1.0.0"}}`
    waiting = it.request("canary", mixed)

    Memory.reached = :fits_100_moves
    for moves in [`{"api":{"promote":"3.0.0"}}`, mixed] {
      expect refusal(it.developer.post("/rollouts", rollout_body("canary", moves))) == "507 memory"
    }

    expect refusal(sign_off(it.shop_approver, waiting)) == "507 memory"
    expect refusal(it.apply(waiting)) == "507 memory"

    id = it.request("prod", `{"api":{"roll_back":"1.0.0"}}`)
    expect sign_off(it.shop_approver, id).status() == 200
    expect outcome(it.apply(id)) == "applied"
  })
}

test "as memory fills further, larger rollouts stop first, and one move never does" {
  (level, size, has_room) = each<(Level, Int, Bool)>(
    (:fits_100_moves, 11, true),
    (:fits_10_moves, 11, false),
    (:fits_10_moves, 10, true),
    (:fits_one_move, 2, false),
    (:fits_one_move, 1, true),
  )

  with_api_released(it => {
    names = List.filled_by(size, number => "s{number}")
    for name in names {
      it.add_service(name)
      it.add_build(name, "1.0.0")
      it.declare_stable(name, "1.0.0")
      expect outcome(it.promote("canary", json.object().put(name, "1.0.0").finish())) == "applied"
    }

    moves = "\{{names.map(name => "\"{name}\":\"remove\"").join(",")}}"
    id = it.request("canary", moves)

    Memory.reached = level
    statuses = [
      it.developer.post("/rollouts", rollout_body("canary", moves)).status(),
      sign_off(it.shop_approver, id).status(),
      it.apply(id).status(),
    ]

    expect statuses == if has_room { [201, 200, 200] } else { [507, 507, 507] }
    expect recall(it.developer, "api", "2.0.0").status() == 200
  })
}

test "when memory is full, a ring's share can't change" {
  with_api_released(it => {
    Memory.reached = :fits_100_moves
    expect refusal(it.set_share("canary", each("0.5", "5"))) == "507 memory"
    expect it.manager.get("/rings/canary").json_at("share") == "1.00"
  })
}

test "when memory is full, a release manager can clear the cap from a way out" {
  (path, body) = each(("/exposure", `{"cap":50}`), ("/services/web/builds/1.0.0/stable", ""))
  is_spent = each(false, true)
  scenes.with_builds_under_way(it => {
    it.declare_stable("web", "1.1.0")
    it.release(`{"web":"1.1.0"}`, ["canary", "early"])
    expect it.set_share("early", "30").status() == 200
    _ = recall(it.developer, "web", "1.1.0")
    Memory.reached = :fits_100_moves
    if is_spent { spend_allowance(it.manager) }

    id = it.request("early", `{"web":{"roll_back":"1.0.0"}}`)
    expect it.apply(id).json_at("obstacles")
      == `[{"type":"over_cap","cap":25.00,"exposure":1.00,"would_be":31.00}]`
    expect refusal(it.set_share("early", "10")) == "507 memory"
    expect it.developer.patch("/exposure", `{"cap":50}`).status() == 403

    expect it.manager.call(if body == "" { "PUT" } else { "PATCH" }, path, body).status() == 200
    expect outcome(it.apply(id)) == "applied"
  })
}

type Remedy = raise_cap | declare_stable

// Does whatever the rollout's first obstacle calls for. Returns false if it has none.
fn Company.clear_obstacle(self, id: Str, remedy: Remedy) -> Bool {
  reply = @developer.get("/rollouts/{id}/obstacles")
  if reply.int_at("count") == 0 { return false }

  match (reply.text_at("obstacles.0.type"), remedy) {
    ("needs_approval", _) => expect sign_off(@other_approver, id).status() == 200
    ("over_cap", :raise_cap) => @set_cap(reply.json_at("obstacles.0.would_be"))
    ("over_cap", :declare_stable) => for service in ["api", "db", "web"] {
      @declare_stable(service, "1.0.0")
    }
    (other, _) => panic("a way out met {other}")
  }

  true
}

test "on a full server, whatever stands in a way out can be cleared" {
  remedy = each(Remedy.all)
  (service, level) = each<(Str, Level)>(
    ("web", :fits_one_move),  // Its way out is one move, and the others' are three.
    ("api", :fits_10_moves),
    ("db", :fits_10_moves),
    ("db", :fits_100_moves),
  )

  scenes.with_stack_released(it => {
    for name in ["api", "db", "web"] { it.declare_stable(name, "2.0.0") }
    it.set_cap(it.exposure())
    _ = it.freeze()

    Memory.reached = level
    expect recall(it.manager, service, "2.0.0").status() == 200
    way_out = it.developer.get("/services/{service}/builds/2.0.0/way-out")
    for at in 0..way_out.int_at("items.size") {
      id = it.developer.post("/rollouts", way_out.json_at("items.{at}")).text_at("id")
      while it.clear_obstacle(id, remedy) {}
      expect outcome(it.apply(id)) == "applied"
    }

    expect it.developer.get("/recalls").json_at("items") == "[]"
  })
}

test "an allowance counts its owner's writes for rollbacks that succeed, full or not" {
  with_api_released(it => {
    expect outcome(it.roll_out("prod", `{"api":{"roll_back":"1.0.0"}}`)) == "applied"    // two
    expect outcome(it.roll_out("prod", `{"api":{"roll_back":"3.0.0"}}`)) == "not_older"  // one
    id = it.request("prod", `{"api":"remove"}`)                                          // one
    expect sign_off(it.shop_approver, id).status() == 200
    expect outcome(it.manager.post("/rollouts/{id}/apply", "")) == "applied"

    keyed = it.developer.with_header("idempotency-key", "k")
    for _ in 0..3 { expect request_removal(keyed).status() == 201 }  // one

    Memory.reached = :fits_100_moves
    expect allowance_left(it) == 95
    expect request_removal(keyed).status() == 201
  })
}

test "a write that the disk refused isn't counted" {
  with_api_released(it => {
    scenarios.set_disk_fault(:full)
    expect request_removal(it.developer).status() == 507
    scenarios.set_disk_fault(:ok)

    Memory.reached = :fits_100_moves
    expect allowance_left(it) == 100
  })
}

test "past their allowance, someone's rollbacks are done only if there's room" {
  with_api_released(it => {
    id = it.request("canary", `{"api":"remove"}`)
    for _ in 0..150 {
      expect request_removal(it.developer).status() == 201
      expect sign_off(it.shop_approver, id).status() == 200
    }

    Memory.reached = :fits_100_moves
    expect refusal(request_removal(it.developer)) == "507 memory"
    expect refusal(sign_off(it.shop_approver, id)) == "507 memory"
    expect refusal(it.apply(id)) == "507 memory"
    expect outcome(it.manager.post("/rollouts/{id}/apply", "")) == "applied"
  })
}

test "each UTC day has its own allowance, even if the clock is set back" {
  with_api_released(it => {
    Memory.reached = :fits_100_moves
    expect allowance_left(it) == 100
    move_clock(15h - 1m)  // A scene starts just after 09:00.
    expect allowance_left(it) == 0
    move_clock(2m)
    expect request_removal(it.developer).status() == 201
    move_clock(-1h)
    expect allowance_left(it) == 0
    move_clock(1h)
    expect allowance_left(it) == 99
  })
}

test "of three writes that race for the last of an allowance, one gets it" {
  with_api_released(it => {
    for _ in 0..99 { _ = request_removal(it.developer) }
    Memory.reached = :fits_100_moves
    statuses =
      simulate(only: [], () => tasks.map_index(3, _ => request_removal(it.developer).status()))
    expect statuses.sorted() == [201, 507, 507]
  })
}

test "when memory is full, recalls and their lifting go on within the caller's allowance" {
  with_api_released(it => {
    expect recall(it.developer, "api", "3.0.0").status() == 200  // one
    Memory.reached = :fits_100_moves
    for _ in 0..3 { expect recall(it.developer, "api", "2.0.0").status() == 200 }  // one
    expect allowance_left(it) == 98
    expect refusal(recall(it.developer, "api", "1.0.0")) == "507 memory"
    expect recall(it.developer, "api", "2.0.0").status() == 200

    for _ in 0..50 {
      expect recall(it.manager, "api", "1.0.0").status() == 200
      for _ in 0..2 {
        expect lift_recall(it.manager, "api", "1.0.0").status() == 200
      }
    }

    expect refusal(lift_recall(it.manager, "api", "2.0.0")) == "507 memory"
    Memory.reached = :roomy
    expect lift_recall(it.manager, "api", "2.0.0").json_at("recall") == "null"
  })
}

test "a write that changes nothing saves its idempotency key only while there's room" {
  is_full = each(false, true)
  with_api_released(it => {
    if is_full { Memory.reached = :fits_100_moves }
    lifter = it.manager.with_header("idempotency-key", "lift")
    expect lift_recall(lifter, "api", "2.0.0").status() == 200
    _ = recall(it.developer, "api", "2.0.0")
    recaller = it.developer.with_header("idempotency-key", "recall")
    expect recall(recaller, "api", "2.0.0").status() == 200

    // A key that was saved can't be used for another request.
    expected = if is_full { 200 } else { 409 }
    expect recall(recaller, "api", "1.0.0").status() == expected
    expect lift_recall(lifter, "api", "1.0.0").status() == expected
  })
}

test "when memory is full, rings are removed and people managed, and a restart renews allowances" {
  scenes.with_builds_under_way(it => {
    it.add_ring("staff", "0.5")
    Memory.reached = :fits_100_moves
    expect refusal(it.developer.post("/services", `{"name":"mail","team":"shop"}`)) == "507 memory"
    expect it.manager.delete("/rings/staff").status() == 204

    expect admin().post("/people", `{"name":"eve","roles":[]}`).status() == 201
    expect admin().put("/people/eve", `{"roles":["developer"],"teams":["shop"]}`).status() == 200
    replaced = admin().post("/people/eve/token", "")
    expect replaced.status() == 201

    eve = scenes.with_token("eve", replaced.text_at("token"))
    removal = rollout_body("canary", `{"web":"remove"}`)
    for _ in 0..100 { expect eve.post("/rollouts", removal).status() == 201 }
    expect refusal(eve.post("/rollouts", removal)) == "507 memory"

    kill()
    start([])
    expect refusal(eve.post("/services", `{"name":"mail","team":"shop"}`)) == "507 memory"
    expect eve.post("/rollouts", removal).status() == 201
  })
}
