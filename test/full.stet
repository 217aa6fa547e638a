// Fills the built server's memory, which a simulation can't, and checks that rollbacks still work.
import exec
import json
import web
import ./driver {
  add_person, call, expect_status, recall, Requested, send, service, start, way_out,
}

const memory: Literal = "200M"
const service_count = 2_000
const batch_size = 100  // the most moves in a rollout

data Team { developer: web.Client, approver: web.Client }

fn add_team(name: Str) -> Team {
  Team {
    developer: add_person("{name}-developer", ["developer"], [name]),
    approver: add_person("{name}-approver", ["approver"], [name]),
  }
}

fn Team.add_service(self, name: Str, team: Str) {
  _ = send(@developer, "/services", json.object().put("name", name).put("team", team).finish(), 201)
  for major in 1..=3 {
    _ = send(@developer, "/services/{name}/builds", "\{\"version\":\"{major}.0.0\"}", 201)
  }
}

// The same move for each of the services, with the longest reason.
fn rollout(ring: Str, services: [Text], move: Str) -> Text {
  moves = services.map(name => "\"{name}\":{move}").join(",")
  "\{\"ring\":\"{ring}\",\"moves\":\{{moves}},\"reason\":\"{"?".repeat(1_000)}\"}"
}

// Returns the rollout's id.
fn Team.request(self, body: Text) -> Text {
  json.decode<Requested>(send(@developer, "/rollouts", body, 201)).id
}

fn Team.approve(self, id: Str) -> web.Response { call(@approver, "PUT", "/rollouts/{id}/approval") }

fn Team.apply(self, id: Str) { _ = send(@developer, "/rollouts/{id}/apply", "", 200) }

// Promotes 1.0.0 and then 2.0.0 through the rings.
fn Team.release(self, services: [Text], rings: [Str]) {
  for move in [`{"promote":"1.0.0"}`, `{"promote":"2.0.0"}`] {
    for ring in rings {
      id = @request(rollout(ring, services, move))
      _ = expect_status(@approve(id), 200)
      @apply(id)
    }
  }
}

// Renews an approval until there's no room for it.
fn Team.fill_memory(self, id: Str) {
  for _ in 0..20_000 {
    response = @approve(id)
    if response.status == 200 { continue }
    _ = expect_status(response, 507)
    return
  }

  panic("memory never filled")
}

// Any write that went on when memory was full could be repeated until rollbacks had no room either.
fn check_others_are_refused(manager: web.Client, team: Team, promotion: Str, rollback: Str) {
  Team { developer, approver } = team
  _ = send(developer, "/services", `{"name":"extra","team":"shop"}`, 507)
  _ = send(developer, "/services/api/builds", `{"version":"4.0.0"}`, 507)
  _ = send(developer, "/rollouts", rollout("canary", ["api"], `{"promote":"3.0.0"}`), 507)
  _ = send(developer, "/rollouts/{promotion}/apply", "", 507)
  _ = send(manager, "/rings", `{"name":"extra","share":100,"approvals":0}`, 507)
  _ = expect_status(team.approve(promotion), 507)
  _ = expect_status(call(manager, "PATCH", "/rings/prod", `{"approvals":2}`), 507)
  _ = expect_status(call(manager, "PATCH", "/rings/prod", `{"share":21}`), 507)
  for id in [promotion, rollback] {
    _ = send(developer, "/rollouts/{id}/cancel", "", 507)
    _ = expect_status(call(approver, "DELETE", "/rollouts/{id}/approval"), 507)
  }
}

fn check_freezes_and_revocations_work(manager: web.Client) {
  freeze = send(manager, "/freezes", `{"ends":"2999-01-01T00:00:00Z","reason":""}`, 201)
  _ = expect_status(call(manager, "DELETE", "/freezes/{json.decode<Requested>(freeze).id}"), 204)
  _ = expect_status(call(driver.admin(), "DELETE", "/people/leaver/token"), 204)
}

fn check_cap_can_be_cleared(manager: web.Client) {
  _ = expect_status(call(manager, "PATCH", "/exposure", `{"cap":50}`), 200)
  _ = expect_status(call(manager, "PUT", "/services/api/builds/1.0.0/stable"), 200)
}

fn check_recalls_work(manager: web.Client, team: Team) {
  recall(team.developer, "web", "2.0.0", 200)
  [item] = way_out(team.developer, "web", "2.0.0") else panic("it runs in one ring")
  team.apply(team.request(json.encode(item)))
  if not way_out(team.developer, "web", "2.0.0").is_empty() { panic("it's still running") }
  _ = expect_status(call(manager, "DELETE", "/services/web/builds/2.0.0/recall"), 200)
}

// The store is stricter with a caller who has used a thousand idempotency keys, as a pipeline has.
fn Team.use_keys(self, body: Text) {
  for count in 0..1_100 {
    _ = expect_status(call(@developer, "POST", "/rollouts", body, "early-{count}"), 201)
  }
}

// Uses up a developer's and an approver's whole allowances, on rollouts of every size.
fn Team.roll_back_all_day(self, services: [Text]) {
  for count in 0..50 {
    size = [batch_size, 1, 5, 20][count % 4]
    move = if count < 25 { `{"roll_back":"1.0.0"}` } else { `"remove"` }
    first = count % 25 / 4 * 200 + [0, 100, 101, 106][count % 4]
    body = rollout("lab", services[first..first + size], move)
    requested = expect_status(call(@developer, "POST", "/rollouts", body, "request-{count}"), 201)
    id = json.decode<Requested>(requested).id
    for _ in 0..2 { _ = expect_status(@approve(id), 200) }
    _ = expect_status(call(@developer, "POST", "/rollouts/{id}/apply", "", "apply-{count}"), 200)
  }
}

fn main() {
  var server = start(memory)
  manager = add_person("mo", ["release_manager"], [])
  _ = add_person("leaver", [], [])
  _ = send(manager, "/rings", `{"name":"lab","share":0,"approvals":0}`, 201)
  _ = send(manager, "/rings", `{"name":"canary","share":1,"approvals":0}`, 201)
  _ = send(manager, "/rings", `{"name":"prod","share":20,"approvals":1}`, 201)

  // The fleet makes lab a large ring, and applying a rollout saves the whole of its ring.
  (shop, bank, fleet) = (add_team("shop"), add_team("bank"), add_team("fleet"))
  shop.add_service("api", "shop")
  shop.release(["api"], ["lab", "canary", "prod"])
  shop.add_service("web", "shop")
  shop.release(["web"], ["lab"])
  banks = List.filled_by(batch_size, number => service(number))
  for name in banks { bank.add_service(name, "bank") }
  fleets = List.filled_by(service_count - batch_size - 3, number => service(batch_size + number))
  for name in fleets { fleet.add_service(name, "fleet") }
  for batch in fleets.chunks(batch_size) { fleet.release(batch, ["lab"]) }
  fleet.use_keys(rollout("lab", fleets[..1], `{"promote":"3.0.0"}`))

  promotion = shop.request(rollout("lab", ["api"], `{"promote":"3.0.0"}`))
  rollback = shop.request(rollout("lab", ["api"], `{"roll_back":"1.0.0"}`))
  for id in [promotion, rollback] { _ = expect_status(shop.approve(id), 200) }

  bank.fill_memory(bank.request(rollout("lab", banks, `{"promote":"3.0.0"}`)))
  check_others_are_refused(manager, shop, promotion, rollback)
  check_freezes_and_revocations_work(manager)
  check_cap_can_be_cleared(manager)
  check_recalls_work(manager, shop)
  shop.apply(shop.request(rollout("prod", ["api"], `{"roll_back":"1.0.0"}`)))

  // One person's allowance runs out, and another's is untouched.
  for count in 1..=150 {
    removal = rollout("lab", banks, `"remove"`)
    _ = send(bank.developer, "/rollouts", removal, if count <= 100 { 201 } else { 507 })
  }

  recall(bank.developer, banks[0], "2.0.0", 507)
  recall(manager, banks[0], "2.0.0", 200)
  recall(bank.developer, banks[0], "2.0.0", 200)  // This changes nothing.

  shop.apply(shop.request(rollout("canary", ["api"], `{"roll_back":"1.0.0"}`)))
  fleet.roll_back_all_day(fleets)

  _ = exec.stop(server, :kill, 0s)
  server = start(memory)
  shop.apply(rollback)
  fleet.apply(fleet.request(rollout("lab", fleets.last_items(batch_size), `"remove"`)))
  if exec.stop(server, :term, 10s) is not :exited(0) { panic("the server didn't stop cleanly") }
}
