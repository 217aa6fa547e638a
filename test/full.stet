// Fills the built server's memory, which a simulation can't, and checks that rollbacks still work.
import json
import web
import ./driver {
  add_build, add_person, add_ring, add_service, apply, approve, batch_size, call, expect_status,
  fill_memory, recall, request, Requested, roll_out, rollout, send, Server, service, use_keys,
  way_out,
}

const memory: Literal = "200M"
const service_count = 2_000

data Team { name: Text, developer: web.Client, approver: web.Client }

fn add_team(name: Str) -> Team {
  Team {
    name,
    developer: add_person("{name}-developer", ["developer"], [name]),
    approver: add_person("{name}-approver", ["approver"], [name]),
  }
}

// Adds each service, with the builds 1.0.0, 2.0.0 and 3.0.0.
fn Team.add_services(self, names: [Text]) {
  for name in names {
    add_service(@developer, name, @name)
    for major in 1..=3 { add_build(@developer, name, "{major}.0.0") }
  }
}

// Promotes 1.0.0 and then 2.0.0 through the rings.
fn Team.release(self, services: [Text], rings: [Str]) {
  for move in [`{"promote":"1.0.0"}`, `{"promote":"2.0.0"}`] {
    for ring in rings {
      id = request(@developer, rollout(ring, services, move))
      _ = expect_status(approve(@approver, id), 200)
      _ = expect_status(apply(@developer, id), 200)
    }
  }
}

// Any write that went on when memory was full could be repeated until rollbacks had no room either.
fn check_others_are_refused(manager: web.Client, team: Team, promotion: Str, rollback: Str) {
  Team { developer, approver, .. } = team
  _ = send(developer, "/services", `{"name":"extra","team":"shop"}`, 507)
  _ = send(developer, "/services/api/builds", `{"version":"4.0.0"}`, 507)
  _ = send(developer, "/rollouts", rollout("canary", ["api"], `{"promote":"3.0.0"}`), 507)
  _ = expect_status(apply(developer, promotion), 507)
  _ = send(manager, "/rings", `{"name":"extra","share":100,"approvals":0}`, 507)
  _ = expect_status(approve(approver, promotion), 507)
  _ = expect_status(call(manager, "PATCH", "/rings/prod", `{"approvals":2}`), 507)
  _ = expect_status(call(manager, "PATCH", "/rings/prod", `{"share":21}`), 507)
  for id in [promotion, rollback] {
    _ = send(developer, "/rollouts/{id}/cancel", "", 507)
    _ = expect_status(call(approver, "DELETE", "/rollouts/{id}/approval"), 507)
  }
}

fn check_freezes_and_revocations_work(manager: web.Client) {
  freeze = send(manager, "/freezes", `{"ends":"2999-01-01T00:00:00Z","reason":""}`, 201)
  _ = expect_status(call(manager, "DELETE", "/freezes/{json.decode<Requested>(freeze).id}"), 204)
  _ = expect_status(call(driver.admin(), "DELETE", "/people/leaver/token"), 204)
}

// Returns the developer whom this adds.
fn check_rings_and_people_are_managed(manager: web.Client) -> web.Client {
  _ = expect_status(call(manager, "DELETE", "/rings/staff"), 204)
  _ = add_person("eve", [], [])
  access = `{"roles":["developer"],"teams":["shop"]}`
  _ = expect_status(call(driver.admin(), "PUT", "/people/eve", access), 200)
  driver.replace_token("eve")
}

fn check_cap_can_be_cleared(manager: web.Client) {
  _ = expect_status(call(manager, "PATCH", "/exposure", `{"cap":50}`), 200)
  _ = expect_status(call(manager, "PUT", "/services/api/builds/1.0.0/stable"), 200)
}

fn check_recalls_work(manager: web.Client, team: Team) {
  recall(team.developer, "web", "2.0.0", 200)
  [item] = way_out(team.developer, "web", "2.0.0") else panic("it runs in one ring")
  _ = roll_out(team.developer, json.encode(item))
  if not way_out(team.developer, "web", "2.0.0").is_empty() { panic("it's still running") }
  _ = expect_status(call(manager, "DELETE", "/services/web/builds/2.0.0/recall"), 200)
}

// Uses up a developer's and an approver's whole allowances, on rollouts of every size.
fn Team.roll_back_all_day(self, services: [Text]) {
  for count in 0..50 {
    size = [batch_size, 1, 5, 20][count % 4]
    move = if count < 25 { `{"roll_back":"1.0.0"}` } else { `"remove"` }
    first = count % 25 / 4 * 200 + [0, 100, 101, 106][count % 4]
    body = rollout("lab", services[first..first + size], move)
    id = request(@developer, body, "request-{count}")
    for _ in 0..2 { _ = expect_status(approve(@approver, id), 200) }
    _ = expect_status(apply(@developer, id, "apply-{count}"), 200)
  }
}

fn main() {
  var server = Server(memory)
  manager = add_person("mo", ["release_manager"], [])
  _ = add_person("leaver", [], [])
  add_ring(manager, "lab", "0")
  add_ring(manager, "canary", "1")
  add_ring(manager, "prod", "20", approvals: 1)

  // The fleet makes lab a large ring, and applying a rollout saves the whole of its ring.
  (shop, bank, fleet) = (add_team("shop"), add_team("bank"), add_team("fleet"))
  shop.add_services(["api", "web"])
  shop.release(["api"], ["lab", "canary", "prod"])
  shop.release(["web"], ["lab"])
  banks = List.filled_by(batch_size, number => service(number))
  bank.add_services(banks)
  fleets = List.filled_by(service_count - batch_size - 3, number => service(batch_size + number))
  fleet.add_services(fleets)
  for batch in fleets.chunks(batch_size) { fleet.release(batch, ["lab"]) }
  use_keys(fleet.developer, rollout("lab", fleets[..1], `{"promote":"3.0.0"}`))

  promotion = request(shop.developer, rollout("lab", ["api"], `{"promote":"3.0.0"}`))
  rollback = request(shop.developer, rollout("lab", ["api"], `{"roll_back":"1.0.0"}`))
  for id in [promotion, rollback] { _ = expect_status(approve(shop.approver, id), 200) }

  add_ring(manager, "staff", "0.5")
  largest_promotion = request(bank.developer, rollout("lab", banks, `{"promote":"3.0.0"}`))
  fill_memory(bank.approver, largest_promotion)
  check_others_are_refused(manager, shop, promotion, rollback)
  check_freezes_and_revocations_work(manager)
  eve = check_rings_and_people_are_managed(manager)
  check_cap_can_be_cleared(manager)
  check_recalls_work(manager, shop)
  _ = roll_out(shop.developer, rollout("prod", ["api"], `{"roll_back":"1.0.0"}`))

  // One person's allowance runs out, and another's is untouched.
  for count in 1..=150 {
    removal = rollout("lab", banks, `"remove"`)
    _ = send(bank.developer, "/rollouts", removal, if count <= 100 { 201 } else { 507 })
  }

  recall(bank.developer, banks[0], "2.0.0", 507)
  recall(manager, banks[0], "2.0.0", 200)
  recall(bank.developer, banks[0], "2.0.0", 200)  // This changes nothing.

  _ = roll_out(shop.developer, rollout("canary", ["api"], `{"roll_back":"1.0.0"}`))
  fleet.roll_back_all_day(fleets)

  // A restart renews an allowance, even if memory is full.
  eves_removal = rollout("canary", ["web"], `"remove"`)
  for count in 1..=101 {
    _ = send(eve, "/rollouts", eves_removal, if count <= 100 { 201 } else { 507 })
  }

  server.restart()
  fill_memory(bank.approver, largest_promotion)  // The same data may take less after a restart.
  _ = send(eve, "/services", `{"name":"extra","team":"shop"}`, 507)
  _ = request(eve, eves_removal)

  _ = expect_status(apply(shop.developer, rollback), 200)
  _ = roll_out(fleet.developer, rollout("lab", fleets.last_items(batch_size), `"remove"`))
  server.stop()
}
