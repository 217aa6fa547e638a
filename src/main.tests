// Tests of the whole server: races, faults, and who may call each route.
import json
import tasks
import server/access_test { Customer }
import server/request_search
import server/scenarios { Reply, TestClient }
import ./scenes {
  add_person, admin, lift_recall, outcome, recall, sign_off, with_company, with_server,
}

with scenarios

test "a rollout that's applied twice at once takes effect once" {
  with_company(it => {
    it.add_build("api", "1.0.0")
    id = it.request_promotion("staging", `{"api":"1.0.0"}`)
    statuses = simulate(only: [], () => tasks.map_index(2, _ => it.apply(id).status()))
    expect statuses.sorted() == [200, 409]
  })
}

test "of a rollback and a promotion that clash, exactly one takes effect" {
  with_company(it => {
    it.add_build("api", "1.0.0", `{"db":{"at_least":"2.0.0"}}`)
    for version in ["1.0.0", "2.0.0"] {
      it.add_build("db", version)
      _ = it.promote("staging", "\{\"db\":\"{version}\"}")
    }

    moves = [`{"api":{"promote":"1.0.0"}}`, `{"db":{"roll_back":"1.0.0"}}`]
    outcomes =
      simulate(only: [], () => tasks.map_index(2, at => outcome(it.roll_out("staging", moves[at]))))
    expect outcomes.sorted() == ["applied", "incompatible"]
  })
}

test "a promotion that races the recall of what it needs takes effect before it, or not at all" {
  scenes.with_builds_under_way(it => {
    ads = it.other_team()
    ads.add_build("pixel", "1.0.0", `{"api":{"at_least":"1.1.0"}}`)
    id = ads.request_promotion("canary", `{"pixel":"1.0.0"}`)
    (applied, _) = simulate(
      only: [],
      () => tasks.all(() => ads.apply(id), () => recall(it.developer, "api", "1.1.0")),
    )
    newest = it.manager.get("/history").text_at("items.0.action.type")
    expect outcome(applied) is "applied" | "needs_recalled" and newest == "recalled"
  })
}

test "a repeated promotion that races a rollback never undoes it" {
  scenes.with_api_released(it => {
    repeat = it.request_promotion("canary", `{"api":"2.0.0"}`)
    ids = [repeat, it.request("canary", `{"api":{"roll_back":"1.0.0"}}`)]
    outcomes = simulate(only: [], () => tasks.map_index(2, at => outcome(it.apply(ids[at]))))
    expect outcomes[0] is "not_newer" | "taken_back" and outcomes[1] == "applied"
    expect it.running("canary") == `{"api":"1.0.0"}`
  })
}

test "a rollback that races a fix never takes the fix out" {
  scenes.with_api_released(it => {
    rollback = it.request("canary", `{"api":{"roll_back":"1.0.0"}}`)
    ids = [rollback, it.request_promotion("canary", `{"api":"3.0.0"}`)]
    outcomes = simulate(only: [], () => tasks.map_index(2, at => outcome(it.apply(ids[at]))))
    expect outcomes[0] is "applied" | "moved_on" and outcomes[1] == "applied"
    expect it.running("canary") == `{"api":"3.0.0"}`
  })
}

type Interruption = freeze | withdrawal | lower_cap | recall

test "a promotion that races an obstacle takes effect before it, or not at all" {
  interruption = each(Interruption.all)
  with_company(it => {
    it.add_build("api", "1.0.0")
    _ = it.promote("staging", `{"api":"1.0.0"}`)
    _ = it.manager.patch("/rings/canary", `{"approvals":1}`)
    id = it.request_approved("canary", `{"api":"1.0.0"}`)

    (applied, _) = simulate(
      only: [],
      () => tasks.all(
        () => it.apply(id),
        () => match interruption {
          :freeze => it.manager.post("/freezes", `{"ends":"2028-01-01T00:00:00Z","reason":""}`)
          :withdrawal => it.shop_approver.delete("/rollouts/{id}/approval")
          :lower_cap => it.manager.patch("/exposure", `{"cap":1}`)
          :recall => recall(it.manager, "api", "1.0.0")
        },
      ),
    )

    // A promotion that came first is followed only by the freeze or the recall, since the others
    // are then refused.
    newest = it.manager.get("/history").text_at("items.0.action.type")
    expect (outcome(applied), newest) == match (interruption, applied.status() == 200) {
      (:freeze, true) => ("applied", "freeze_declared")
      (:recall, true) => ("applied", "recalled")
      (_, true) => ("applied", "applied")
      (:freeze, false) => ("frozen", "freeze_declared")
      (:withdrawal, false) => ("needs_approval", "approval_withdrawn")
      (:lower_cap, false) => ("over_cap", "cap_set")
      (:recall, false) => ("recalled", "recalled")
    }
  })
}

// The disk is slow, so the second request signs in before the first has been saved.
test "a request that was waiting can't use a token or a role that has just been taken away" {
  (method, path, body, expected) = each(
    ("DELETE", "/people/ann/token", "", "401 token_revoked"),
    ("POST", "/people/ann/token", "", "401 token_revoked"),
    ("PUT", "/people/ann", `{"roles":[],"teams":["shop"]}`, "403 wrong_role"),
  )

  with_company(it => {
    it.add_build("api", "1.0.0")
    id = it.request_promotion("staging", `{"api":"1.0.0"}`)
    scenarios.set_disk_fault(:slow(2s))
    (_, reply) = tasks.all(
      () => admin().call(method, path, body),
      () => {
        scenarios.wait(1s)
        it.apply(id)
      },
    )

    expect scenes.refusal(reply) == expected
    expect it.running("staging") == `{}`
  })
}

test "of two rings that are added at once with the same share, one is" {
  with_company(it => {
    statuses = simulate(only: [], () => tasks.map_index(2, at => {
      it.manager.post("/rings", "\{\"name\":\"r{at}\",\"share\":50,\"approvals\":0}").status()
    }))

    expect statuses.sorted() == [201, 409]
  })
}

test "of two shares that would cross or meet, exactly one is changed" {
  changes = [("canary", each("5", "6")), ("early", "5")]
  scenes.with_builds_under_way(it => {
    statuses = simulate(only: [], () => tasks.map_index(2, at => {
      it.set_share(changes[at].0, changes[at].1).status()
    }))

    expect statuses.sorted() == [200, 409]
  })
}

test "of a wider ring and a promotion that only fit the cap apart, exactly one goes through" {
  scenes.with_builds_under_way(it => {
    id = it.request_approved("early", `{"api":"1.1.0"}`)
    (widened, applied) =
      simulate(only: [], () => tasks.all(() => it.set_share("early", "13"), () => it.apply(id)))
    expect (widened.status(), outcome(applied), it.exposure()) is (200, "over_cap", "14.00")
      | (409, "applied", "20.00")
  })
}

test "of a ring's removal and a request that names it, exactly one goes through" {
  with_company(it => {
    body = scenes.rollout_body("wide", `{"api":"remove"}`)
    statuses = simulate(
      only: [],
      () => tasks.all(
        () => it.manager.delete("/rings/wide").status(),
        () => it.developer.post("/rollouts", body).status(),
      ),
    )

    expect statuses is (204, 400) | (409, 201)
  })
}

fn apply_with_key(client: TestClient, id: Str) -> Reply {
  client.with_header("idempotency-key", "k").post("/rollouts/{id}/apply", "")
}

// This runs many times, with a crash, a power loss or a disk fault at each write and sync in turn.
test "whatever fails, a rollout is saved whole or not at all, and a retry finishes it" {
  with_company(it => {
    it.add_build("api", "1.0.0", `{"db":{"at_least":"1.0.0"}}`)
    it.add_build("db", "1.0.0")
    both = `{"api":"1.0.0","db":"1.0.0"}`
    id = it.request_promotion("staging", both)
    reply = simulate(() => apply_with_key(it.developer, id))

    is_applied = it.manager.get("/rollouts/{id}").text_at("status") == "applied"
    if reply.end is :status(200) { expect is_applied }
    expect it.running("staging") == if is_applied { both } else { `{}` }

    expect outcome(apply_with_key(it.developer, id)) == "applied"
    expect it.running("staging") == both
    expect it.manager.get("/history?about=rollout:{id}").int_at("items.size") == 2
  })
}

// Starts a server with what the teams below share. With rings of their own, one team's would hold
// up the other's promotions. They move the same services too: a service's name is a key in a
// rollout's JSON, and when the teams' keys differ, the access test leaves some requests untried.
fn with_shop(scene: fn()) {
  with_server(() => {
    founder = add_person("founder", ["release_manager", "developer"], ["shop"])
    for (path, body) in [
      ("/rings", `{"name":"staging","share":1,"approvals":0}`),
      ("/rings", `{"name":"canary","share":10,"approvals":1}`),
      ("/services", `{"name":"api","team":"shop"}`),
      ("/services", `{"name":"db","team":"shop"}`),
      ("/services/db/builds", `{"version":"1.0.0"}`),
      ("/services/db/builds", `{"version":"2.0.0"}`),
      ("/services/api/builds", `{"version":"1.0.0","needs":{"db":{"at_least":"1.0.0"}}}`),
      ("/services/api/builds", `{"version":"2.0.0","needs":{"db":{"at_least":"2.0.0"}}}`),
    ] {
      expect founder.post(path, body).status() == 201
    }

    scene()
  })
}

// Requests the same move of api and db, and returns the rollout's id.
fn request_both(developer: TestClient, ring: Str, move: Str) -> Text {
  moves = "\{\"api\":{move},\"db\":{move}}"
  developer.post("/rollouts", scenes.rollout_body(ring, moves)).text_at("id")
}

// These leave a ring as they found it, so they work again for the next team, or in a search.
const round_trip: List<Text> = [
  `{"promote":"1.0.0"}`,
  `{"promote":"2.0.0"}`,
  `{"roll_back":"1.0.0"}`,
  `"remove"`,
]

// Makes a team, and passes through each route once, for the next tests to vary. All teams share
// what's stored, so what the first of them checks is the roles.
fn set_up_team(name: Str) -> Customer {
  manager = add_person("{name}-manager", ["release_manager"])
  developer = add_person("{name}-developer", ["developer"], [name, "shop"])
  approver = add_person("{name}-approver", ["approver"], [name, "shop"])
  _ = add_person("{name}-spare", [])
  _ = admin().put("/people/{name}-spare", `{"roles":["approver"],"teams":[]}`)
  _ = manager.post("/rings", `{"name":"mistake","share":99,"approvals":0}`)
  _ = manager.delete("/rings/mistake")

  share = 20 + manager.get("/rings").int_at("items.size")
  _ = manager.post("/rings", "\{\"name\":\"{name}-unused\",\"share\":{share},\"approvals\":1}")
  _ = manager.patch("/rings/staging", `{"share":2,"approvals":0}`)
  _ = manager.patch("/exposure", `{"cap":80}`)
  _ = manager.post(
    "/freezes",
    `{"starts":"2027-03-02T00:00:00Z","ends":"2027-03-03T00:00:00Z","reason":""}`,
  )

  web = "{name}-web"
  _ = developer.post("/services", json.object().put("name", web).put("team", name).finish())
  for build in [`{"version":"3.0.0"}`, `{"version":"4.0.0","needs":{"db":{"at_least":"2.0.0"}}}`] {
    _ = developer.post("/services/{web}/builds", build)
  }

  _ = manager.put("/services/{web}/builds/3.0.0/stable", "")
  _ = recall(developer, "api", "2.0.0")
  _ = lift_recall(manager, "api", "2.0.0")
  _ = recall(developer, web, "4.0.0")

  for move in round_trip {
    id = request_both(developer, "staging", move)
    expect outcome(developer.post("/rollouts/{id}/apply", "")) == "applied"
  }

  pending = request_both(developer, "staging", round_trip[0])
  _ = sign_off(approver, pending)
  _ = approver.delete("/rollouts/{pending}/approval")
  _ = sign_off(approver, pending)

  writes = "POST PUT PATCH DELETE"
  recall_path = "/services/:service/builds/:version/recall"
  Customer {
    people: [manager, developer, approver, admin()],
    refused: [
      (manager, "{writes} /people/*"),
      (
        developer,
        "{writes} /* except /services /services/:service/builds /rollouts /rollouts/:id/apply /rollouts/:id/cancel {recall_path}",
      ),
      (developer, "DELETE {recall_path}"),
      (approver, "{writes} /* except /rollouts/:id/approval"),
      (admin(), "{writes} /* except /people/*"),
    ],
  }
}

test "each route refuses the roles that it isn't for" {
  set_time_limit(5m)
  access_test.run(with_shop, set_up_team, [:shared("/*")])
}

// This sends generated requests, and fails if one breaks a rule in state.stet, causes
// a panic or gets a 500.
test "no sequence of requests breaks a rule" (seed: request_search.Seed) {
  set_time_limit(5m)
  request_search.run(with_shop, seed, set_up_team)
}

// The saved rows of the applied rollouts that the set-up didn't request. Ids are in order of time.
fn applied_since_set_up() -> List<Text> {
  rows = scenarios.stored_rows("rollouts").map(row => row.value)
  from_set_up = access_test.names.size * (round_trip.size + 1)
  rows[min(from_set_up, rows.size)..].filter(row => row.contains(`"status":"applied"`))
}

// A search whose rollouts were all refused would pass, without trying the rules that matter most.
test "the search gets rollouts of its own applied, with each kind of move" {
  set_time_limit(10m)
  var unseen = Set<Text>.of([`"promote"`, `"roll_back"`, `"remove"`])
  for seed in 0..8 {
    request_search.run(
      scene => with_shop(() => {
        scene()
        for row in applied_since_set_up() { unseen.retain(move => not row.contains(move)) }
      }),
      u8(seed),
      set_up_team,
    )
    if unseen.is_empty() { break }
  }

  expect unseen.is_empty()
}
