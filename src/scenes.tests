// Helpers for scenes, which run the real server on a simulated network, disk and clock.
import json
import server/scenarios { Reply, TestClient, as_user }
import ./main

const admin_token = "an-admin-token-for-tests"

pub fn with_server(scene: fn()) {
  scenarios.run(main.main, settings: ["ADMIN_TOKENS=root:{admin_token}"], scene)
}

pub fn admin() -> TestClient { with_token("root", admin_token) }

pub fn with_token(name: Str, token: Str) -> TestClient {
  as_user(name).with_header("authorization", "Bearer {token}")
}

pub fn add_person(name: Str, roles: List<Text>, teams: List<Text> = []) -> TestClient {
  body = json.object().put("name", name).put("roles", roles).put("teams", teams).finish()
  with_token(name, admin().post("/people", body).text_at("token"))
}

// The status and the code of a refusal, as in "409 name_taken".
pub fn refusal(reply: Reply) -> Text { "{reply.status()} {reply.text_at("error")}" }

// The team "shop" owns the services api and web, and "bank" owns db. The rings are staging, canary
// and wide, and only wide needs an approval.
pub data Company {
  manager: TestClient,
  developer: TestClient,
  shop_approver: TestClient,
  bank_developer: TestClient,
  bank_approver: TestClient,
}

pub fn with_company(scene: fn(Company)) {
  with_server(() => {
    company = Company {
      manager: add_person("manager", ["release_manager"]),
      developer: add_person("dev", ["developer", "approver"], ["shop", "bank"]),
      shop_approver: add_person("shop-approver", ["approver"], ["shop"]),
      bank_developer: add_person("bank-dev", ["developer"], ["bank"]),
      bank_approver: add_person("bank-approver", ["approver"], ["bank"]),
    }

    for ring in [
      `{"name":"staging","share":0,"approvals":0}`,
      `{"name":"canary","share":5,"approvals":0}`,
      `{"name":"wide","share":15,"approvals":1}`,
    ] {
      expect company.manager.post("/rings", ring).status() == 201
    }

    for (name, team) in [("api", "shop"), ("web", "shop"), ("db", "bank")] {
      body = json.object().put("name", name).put("team", team).finish()
      expect company.developer.post("/services", body).status() == 201
    }

    scene(company)
  })
}

// Where an incident starts. The rings are canary and prod, and only prod needs an approval. The
// shop's api has the builds 1.0.0, 2.0.0 and 3.0.0, and the first two have gone through both rings.
pub fn with_api_released(scene: fn(Company)) {
  with_server(() => {
    company = Company {
      manager: add_person("mo", ["release_manager"]),
      developer: add_person("ann", ["developer"], ["shop"]),
      shop_approver: add_person("bo", ["approver"], ["shop"]),
      bank_developer: add_person("bank-dev", ["developer"], ["bank"]),
      bank_approver: add_person("bank-approver", ["approver"], ["bank"]),
    }

    for (client, path, body) in [
      (company.manager, "/rings", `{"name":"canary","share":1,"approvals":0}`),
      (company.manager, "/rings", `{"name":"prod","share":20,"approvals":1}`),
      (company.developer, "/services", `{"name":"api","team":"shop"}`),
    ] {
      expect client.post(path, body).status() == 201
    }

    for version in ["1.0.0", "2.0.0", "3.0.0"] { company.add_build("api", version) }
    for builds in [`{"api":"1.0.0"}`, `{"api":"2.0.0"}`] { company.release(builds) }

    scene(company)
  })
}

// Where a recall starts. The shop also has web, which needs api, and the team "data" has db, which
// api needs. Their 1.0.0 builds and then their 2.0.0 builds have gone through both rings together,
// and api 2.1.0 has reached canary. The cap is 100, and data's people stand in for the bank's.
pub fn with_stack_released(scene: fn(Company)) {
  with_server(() => {
    company = Company {
      manager: add_person("mo", ["release_manager"]),
      developer: add_person("ann", ["developer"], ["shop"]),
      shop_approver: add_person("bo", ["approver"], ["shop"]),
      bank_developer: add_person("cy", ["developer"], ["data"]),
      bank_approver: add_person("di", ["approver"], ["data"]),
    }

    expect company.manager.patch("/exposure", `{"cap":100}`).status() == 200
    for (client, path, body) in [
      (company.manager, "/rings", `{"name":"canary","share":1,"approvals":0}`),
      (company.manager, "/rings", `{"name":"prod","share":20,"approvals":1}`),
      (company.developer, "/services", `{"name":"api","team":"shop"}`),
      (company.developer, "/services", `{"name":"web","team":"shop"}`),
      (company.bank_developer, "/services", `{"name":"db","team":"data"}`),
      (company.bank_developer, "/services/db/builds", `{"version":"1.0.0"}`),
      (company.bank_developer, "/services/db/builds", `{"version":"2.0.0"}`),
    ] {
      expect client.post(path, body).status() == 201
    }

    company.add_build("api", "1.0.0", `{"db":{"at_least":"1.0.0","below":"2.0.0"}}`)
    company.add_build("api", "2.0.0", `{"db":{"at_least":"2.0.0"}}`)
    company.add_build("api", "2.1.0", `{"db":{"at_least":"2.0.0"}}`)
    company.add_build("web", "1.0.0", `{"api":{"at_least":"1.0.0"}}`)
    company.add_build("web", "2.0.0", `{"api":{"at_least":"2.0.0"}}`)
    for builds in [
      `{"api":"1.0.0","db":"1.0.0","web":"1.0.0"}`,
      `{"api":"2.0.0","db":"2.0.0","web":"2.0.0"}`,
    ] {
      for ring in ["canary", "prod"] {
        id = company.request_promotion(ring, builds)
        for approver in [company.shop_approver, company.bank_approver] {
          _ = sign_off(approver, id)
        }

        expect outcome(company.apply(id)) == "applied"
      }
    }

    expect outcome(company.promote("canary", `{"api":"2.1.0"}`)) == "applied"
    scene(company)
  })
}

// Where a change of share starts. The rings are canary, early and prod, with the shares 1, 10 and
// 100. api 1.0.0 is stable, and has gone through all three. Then api 1.1.0 has reached canary, and
// web 1.0.0 early, so exposure is 11.
pub fn with_builds_under_way(scene: fn(Company)) {
  with_server(() => {
    company = Company {
      manager: add_person("mo", ["release_manager"]),
      developer: add_person("ann", ["developer"], ["shop"]),
      shop_approver: add_person("bo", ["approver"], ["shop"]),
      bank_developer: add_person("bank-dev", ["developer"], ["bank"]),
      bank_approver: add_person("bank-approver", ["approver"], ["bank"]),
    }

    for (client, path, body) in [
      (company.manager, "/rings", `{"name":"canary","share":1,"approvals":0}`),
      (company.manager, "/rings", `{"name":"early","share":10,"approvals":1}`),
      (company.manager, "/rings", `{"name":"prod","share":100,"approvals":1}`),
      (company.developer, "/services", `{"name":"api","team":"shop"}`),
      (company.developer, "/services", `{"name":"web","team":"shop"}`),
      (company.developer, "/services/api/builds", `{"version":"1.0.0"}`),
      (company.developer, "/services/api/builds", `{"version":"1.1.0"}`),
      (company.developer, "/services/web/builds", `{"version":"1.0.0"}`),
    ] {
      expect client.post(path, body).status() == 201
    }

    company.declare_stable("api", "1.0.0")
    for (ring, builds) in [
      ("canary", `{"api":"1.0.0"}`),
      ("early", `{"api":"1.0.0"}`),
      ("prod", `{"api":"1.0.0"}`),
      ("canary", `{"api":"1.1.0","web":"1.0.0"}`),
      ("early", `{"web":"1.0.0"}`),
    ] {
      id = company.request_promotion(ring, builds)
      _ = sign_off(company.shop_approver, id)
      expect outcome(company.apply(id)) == "applied"
    }

    expect company.exposure() == "11.00"
    scene(company)
  })
}

// The same, with the builds api 1.2.0 and web 1.1.0 too. The team "ads" has the service pixel, with
// no builds yet, and its people stand in for the bank's.
pub fn with_ads_joined(scene: fn(Company)) {
  with_builds_under_way(shop => {
    company = Company {
      ..shop,
      bank_developer: add_person("cy", ["developer"], ["ads"]),
      bank_approver: add_person("di", ["approver"], ["ads"]),
    }

    expect company.bank_developer.post("/services", `{"name":"pixel","team":"ads"}`).status() == 201
    company.add_build("api", "1.2.0")
    company.add_build("web", "1.1.0")
    scene(company)
  })
}

// Returns the company with the other team's developer making its builds and requests.
pub fn Company.other_team(self) -> Company { Company { ..self, developer: @bank_developer } }

pub fn Company.set_share(self, ring: Str, share: Str) -> Reply {
  @manager.patch("/rings/{ring}", "\{\"share\":{share}}")
}

pub fn Company.exposure(self) -> Text { @manager.get("/exposure").json_at("total") }

// Promotes the shop's builds through canary and prod.
pub fn Company.release(self, builds: Str) {
  expect outcome(@promote("canary", builds)) == "applied"
  id = @request_promotion("prod", builds)
  _ = sign_off(@shop_approver, id)
  expect outcome(@apply(id)) == "applied"
}

pub fn Company.declare_stable(self, service: Str, version: Str) {
  expect @manager.put("/services/{service}/builds/{version}/stable", "").status() == 200
}

pub fn Company.add_build(self, service: Str, version: Str, needs: Str = `{}`) {
  body = "\{\"version\":\"{version}\",\"needs\":{needs}}"
  expect @developer.post("/services/{service}/builds", body).status() == 201
}

pub fn rollout_body(ring: Str, moves: Str) -> Text { "\{\"ring\":\"{ring}\",\"moves\":{moves}}" }

// `builds` has a version for each service, as in {"api":"1.0.0"}.
pub fn promotion_body(ring: Str, builds: Str) -> Text {
  var moves = json.object()
  for service, version in json.try_decode<Map<Text, Text>>(builds)
      else panic("builds is an object") {
    moves = moves.object(service, json.object().put("promote", version))
  }

  rollout_body(ring, moves.finish())
}

// Returns the rollout's id.
pub fn Company.request_promotion(self, ring: Str, builds: Str) -> Text {
  @developer.post("/rollouts", promotion_body(ring, builds)).text_at("id")
}

pub fn Company.apply(self, id: Str) -> Reply { @developer.post("/rollouts/{id}/apply", "") }

pub fn Company.promote(self, ring: Str, builds: Str) -> Reply {
  @apply(@request_promotion(ring, builds))
}

pub fn Company.running(self, ring: Str) -> Text { @manager.get("/rings/{ring}").json_at("running") }

// How applying a rollout ended: "applied", or the types of its obstacles.
pub fn outcome(reply: Reply) -> Text {
  if reply.status() == 200 { return reply.text_at("status") }
  count = reply.int_at("obstacles.size")
  List.filled_by(count, at => reply.text_at("obstacles.{at}.type")).join(" ")
}

pub fn sign_off(client: TestClient, id: Str) -> Reply { client.put("/rollouts/{id}/approval", "") }

// Requests any moves, as in {"api":{"roll_back":"1.0.0"},"web":"remove"}, and returns the id.
pub fn Company.request(self, ring: Str, moves: Str) -> Text {
  @developer.post("/rollouts", rollout_body(ring, moves)).text_at("id")
}

pub fn Company.roll_out(self, ring: Str, moves: Str) -> Reply { @apply(@request(ring, moves)) }

pub fn recall(client: TestClient, service: Str, version: Str, reason: Str = "leaks") -> Reply {
  body = json.object().put("reason", reason).finish()
  client.put("/services/{service}/builds/{version}/recall", body)
}

pub fn lift_recall(client: TestClient, service: Str, version: Str) -> Reply {
  client.delete("/services/{service}/builds/{version}/recall")
}
