// Helpers for scenes, which run the real server on a simulated network, disk and clock.
import json
import server/scenarios { Reply, TestClient, as_user }
import ./main

const admin_token = "an-admin-token-for-tests"

pub fn with_server(scene: fn()) {
  scenarios.run(main.main, settings: ["ADMIN_TOKENS=root:{admin_token}"], scene)
}

pub fn admin() -> TestClient { with_token("root", admin_token) }

pub fn with_token(name: Str, token: Str) -> TestClient {
  as_user(name).with_header("authorization", "Bearer {token}")
}

pub fn add_person(name: Str, roles: List<Text>, teams: List<Text> = []) -> TestClient {
  body = json.object().put("name", name).put("roles", roles).put("teams", teams).finish()
  with_token(name, admin().post("/people", body).text_at("token"))
}

// The status and the code of a refusal, as in "409 name_taken".
pub fn refusal(reply: Reply) -> Text { "{reply.status()} {reply.text_at("error")}" }

// Every starting state below has these people. Beside the team "shop" there's one other, which each
// state names.
pub data Company {
  manager: TestClient,          // mo
  developer: TestClient,        // ann, of the shop
  shop_approver: TestClient,    // bo
  other_developer: TestClient,  // cy
  other_approver: TestClient,   // di
}

// Starts a server with the people and the rings. A ring is its name, share and approvals.
fn with_rings(rings: List<(Str, Str, Int)>, other_team: Text, scene: fn(Company)) {
  with_server(() => {
    company = Company {
      manager: add_person("mo", ["release_manager"]),
      developer: add_person("ann", ["developer"], ["shop"]),
      shop_approver: add_person("bo", ["approver"], ["shop"]),
      other_developer: add_person("cy", ["developer"], [other_team]),
      other_approver: add_person("di", ["approver"], [other_team]),
    }

    for (name, share, approvals) in rings { company.add_ring(name, share, approvals) }
    scene(company)
  })
}

// Where nothing has been built yet. The shop owns the services api and web, and "bank" owns db. ann
// is a developer and an approver on both teams.
pub fn with_company(scene: fn(Company)) {
  with_rings(
    [("staging", "0", 0), ("canary", "5", 0), ("wide", "15", 1)],
    other_team: "bank",
    it => {
      access = `{"roles":["developer","approver"],"teams":["shop","bank"]}`
      expect admin().put("/people/ann", access).status() == 200
      for service in ["api", "web"] { it.add_service(service) }
      it.add_service("db", "bank")
      scene(it)
    },
  )
}

// Where an incident starts. The shop's api has the builds 1.0.0, 2.0.0 and 3.0.0, and the first two
// have gone through both rings.
pub fn with_api_released(scene: fn(Company)) {
  with_rings([("canary", "1", 0), ("prod", "20", 1)], other_team: "bank", it => {
    it.add_service("api")
    for version in ["1.0.0", "2.0.0", "3.0.0"] { it.add_build("api", version) }
    for builds in [`{"api":"1.0.0"}`, `{"api":"2.0.0"}`] { it.release(builds) }
    scene(it)
  })
}

// Where a recall starts. The shop has api, and web, which needs api. The team "data" has db, which
// api needs. Their 1.0.0 builds and then their 2.0.0 builds have gone through both rings together,
// and api 2.1.0 has reached canary. The cap is 100.
pub fn with_stack_released(scene: fn(Company)) {
  with_rings([("canary", "1", 0), ("prod", "20", 1)], other_team: "data", it => {
    it.set_cap("100")
    for service in ["api", "web"] { it.add_service(service) }
    it.other_team().add_service("db", "data")
    for version in ["1.0.0", "2.0.0"] { it.other_team().add_build("db", version) }
    it.add_build("api", "1.0.0", `{"db":{"at_least":"1.0.0","below":"2.0.0"}}`)
    it.add_build("api", "2.0.0", `{"db":{"at_least":"2.0.0"}}`)
    it.add_build("api", "2.1.0", `{"db":{"at_least":"2.0.0"}}`)
    it.add_build("web", "1.0.0", `{"api":{"at_least":"1.0.0"}}`)
    it.add_build("web", "2.0.0", `{"api":{"at_least":"2.0.0"}}`)
    for builds in [
      `{"api":"1.0.0","db":"1.0.0","web":"1.0.0"}`,
      `{"api":"2.0.0","db":"2.0.0","web":"2.0.0"}`,
    ] {
      for ring in ["canary", "prod"] {
        id = it.request_approved(ring, builds)
        expect sign_off(it.other_approver, id).status() == 200
        expect outcome(it.apply(id)) == "applied"
      }
    }

    expect outcome(it.promote("canary", `{"api":"2.1.0"}`)) == "applied"
    scene(it)
  })
}

// Where releases are under way. api 1.0.0 is stable, and has gone through all three rings. Then api
// 1.1.0 has reached canary, and web 1.0.0 early, so exposure is 11. api 1.2.0 and web 1.1.0 haven't
// run, and no build needs anything. The team "ads" has the service pixel, with no builds yet.
pub fn with_builds_under_way(scene: fn(Company)) {
  with_rings(
    [("canary", "1", 0), ("early", "10", 1), ("prod", "100", 1)],
    other_team: "ads",
    it => {
      for service in ["api", "web"] { it.add_service(service) }
      it.other_team().add_service("pixel", "ads")
      for version in ["1.0.0", "1.1.0", "1.2.0"] { it.add_build("api", version) }
      for version in ["1.0.0", "1.1.0"] { it.add_build("web", version) }

      it.declare_stable("api", "1.0.0")
      it.release(`{"api":"1.0.0"}`, ["canary", "early", "prod"])
      it.release(`{"api":"1.1.0","web":"1.0.0"}`, ["canary"])
      it.release(`{"web":"1.0.0"}`, ["early"])
      expect it.exposure() == "11.00"
      scene(it)
    },
  )
}

// Returns the company with the other team's developer making its services, builds and requests.
pub fn Company.other_team(self) -> Company { Company { ..self, developer: @other_developer } }

pub fn Company.add_ring(self, name: Str, share: Str, approvals: Int = 0) {
  body = "\{\"name\":\"{name}\",\"share\":{share},\"approvals\":{approvals}}"
  expect @manager.post("/rings", body).status() == 201
}

pub fn Company.set_share(self, ring: Str, share: Str) -> Reply {
  @manager.patch("/rings/{ring}", "\{\"share\":{share}}")
}

pub fn Company.exposure(self) -> Text { @manager.get("/exposure").json_at("total") }

pub fn Company.set_cap(self, cap: Str) {
  expect @manager.patch("/exposure", "\{\"cap\":{cap}}").status() == 200
}

// Freezes one ring, or all of them, from now until `ends`. Returns the freeze's id.
pub fn Company.freeze(self, ring: Str? = none, ends: Str = "2030-01-01T00:00:00Z") -> Text {
  var body = json.object().put("ends", ends).put("reason", "")
  if ring is some(name) { body = body.put("ring", name) }
  reply = @manager.post("/freezes", body.finish())
  expect reply.status() == 201
  reply.text_at("id")
}

pub fn Company.add_service(self, name: Str, team: Str = "shop") {
  body = json.object().put("name", name).put("team", team).finish()
  expect @developer.post("/services", body).status() == 201
}

pub fn Company.declare_stable(self, service: Str, version: Str) {
  expect @manager.put("/services/{service}/builds/{version}/stable", "").status() == 200
}

pub fn Company.add_build(self, service: Str, version: Str, needs: Str = `{}`) {
  body = "\{\"version\":\"{version}\",\"needs\":{needs}}"
  expect @developer.post("/services/{service}/builds", body).status() == 201
}

pub fn rollout_body(ring: Str, moves: Str) -> Text { "\{\"ring\":\"{ring}\",\"moves\":{moves}}" }

// `builds` has a version for each service, as in {"api":"1.0.0"}.
pub fn promotion_body(ring: Str, builds: Str) -> Text {
  var moves = json.object()
  for service, version in json.try_decode<Map<Text, Text>>(builds)
      else panic("builds is an object") {
    moves = moves.object(service, json.object().put("promote", version))
  }

  rollout_body(ring, moves.finish())
}

// Returns the rollout's id.
pub fn Company.request_promotion(self, ring: Str, builds: Str) -> Text {
  @developer.post("/rollouts", promotion_body(ring, builds)).text_at("id")
}

// The same, and the shop's approver signs it off.
pub fn Company.request_approved(self, ring: Str, builds: Str) -> Text {
  id = @request_promotion(ring, builds)
  expect sign_off(@shop_approver, id).status() == 200
  id
}

pub fn Company.apply(self, id: Str) -> Reply { @developer.post("/rollouts/{id}/apply", "") }

pub fn Company.promote(self, ring: Str, builds: Str) -> Reply {
  @apply(@request_promotion(ring, builds))
}

// Promotes the shop's builds through each of the rings, with an approval.
pub fn Company.release(self, builds: Str, rings: List<Text> = ["canary", "prod"]) {
  for ring in rings {
    expect outcome(@apply(@request_approved(ring, builds))) == "applied"
  }
}

pub fn Company.running(self, ring: Str) -> Text { @manager.get("/rings/{ring}").json_at("running") }

// How applying a rollout ended: "applied", or the types of its obstacles.
pub fn outcome(reply: Reply) -> Text {
  if reply.status() == 200 { return reply.text_at("status") }
  count = reply.int_at("obstacles.size")
  List.filled_by(count, at => reply.text_at("obstacles.{at}.type")).join(" ")
}

pub fn sign_off(client: TestClient, id: Str) -> Reply { client.put("/rollouts/{id}/approval", "") }

// Requests any moves, as in {"api":{"roll_back":"1.0.0"},"web":"remove"}, and returns the id.
pub fn Company.request(self, ring: Str, moves: Str) -> Text {
  @developer.post("/rollouts", rollout_body(ring, moves)).text_at("id")
}

pub fn Company.roll_out(self, ring: Str, moves: Str) -> Reply { @apply(@request(ring, moves)) }

pub fn recall(client: TestClient, service: Str, version: Str, reason: Str = "leaks") -> Reply {
  body = json.object().put("reason", reason).finish()
  client.put("/services/{service}/builds/{version}/recall", body)
}

pub fn lift_recall(client: TestClient, service: Str, version: Str) -> Reply {
  client.delete("/services/{service}/builds/{version}/recall")
}

// Follows a list's pages of one item until `next` is null, and returns this field of each item.
pub fn page_by_page(client: TestClient, path: Str, field: Str) -> List<Text> {
  var found = List<Text>(), from = ""
  loop {
    page = client.get("{path}&from={from}")
    expect page.int_at("items.size") == 1
    found.push(page.text_at("items.0.{field}"))
    if page.json_at("next") == "null" { return found }
    from = page.text_at("next")
  }
}
