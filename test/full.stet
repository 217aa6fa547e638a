// Fills the built server's memory, which a simulation can't, and checks that rollbacks still work.
import exec
import json
import web
import ./driver { add_person, call, expect_status, Requested, send, service, start }

const memory: Literal = "128M"
const batch_size = 100  // the most moves in a rollout

data Team { developer: web.Client, approver: web.Client }

fn add_team(name: Str) -> Team {
  Team {
    developer: add_person("{name}-developer", ["developer"], [name]),
    approver: add_person("{name}-approver", ["approver"], [name]),
  }
}

fn Team.add_service(self, name: Str, team: Str) {
  _ = send(@developer, "/services", json.object().put("name", name).put("team", team).finish(), 201)
  for major in 1..=3 {
    _ = send(@developer, "/services/{name}/builds", "\{\"version\":\"{major}.0.0\"}", 201)
  }
}

// The same move for each of the services.
fn rollout(ring: Str, services: [Text], move: Str) -> Text {
  moves = services.map(name => "\"{name}\":{move}").join(",")
  "\{\"ring\":\"{ring}\",\"moves\":\{{moves}}}"
}

// Returns the rollout's id.
fn Team.request(self, body: Text) -> Text {
  json.decode<Requested>(send(@developer, "/rollouts", body, 201)).id
}

fn Team.approve(self, id: Str) -> web.Response { call(@approver, "PUT", "/rollouts/{id}/approval") }

fn Team.apply(self, id: Str) { _ = send(@developer, "/rollouts/{id}/apply", "", 200) }

// Promotes 1.0.0 and then 2.0.0 through the rings.
fn Team.release(self, services: [Text], rings: [Str]) {
  for move in [`{"promote":"1.0.0"}`, `{"promote":"2.0.0"}`] {
    for ring in rings {
      id = @request(rollout(ring, services, move))
      _ = expect_status(@approve(id), 200)
      @apply(id)
    }
  }
}

// Renews an approval until there's no room for it.
fn Team.fill_memory(self, id: Str) {
  for _ in 0..20_000 {
    response = @approve(id)
    if response.status == 200 { continue }
    _ = expect_status(response, 507)
    return
  }

  panic("memory never filled")
}

fn main() {
  var server = start(memory)
  manager = add_person("mo", ["release_manager"], [])
  _ = send(manager, "/rings", `{"name":"canary","share":1,"approvals":0}`, 201)
  _ = send(manager, "/rings", `{"name":"prod","share":20,"approvals":1}`, 201)

  (shop, bank) = (add_team("shop"), add_team("bank"))
  shop.add_service("api", "shop")
  shop.release(["api"], ["canary", "prod"])
  banks = List.filled_by(batch_size, number => service(number))
  for name in banks { bank.add_service(name, "bank") }

  bank.fill_memory(bank.request(rollout("canary", banks, `{"promote":"3.0.0"}`)))
  _ = send(shop.developer, "/rollouts", rollout("canary", ["api"], `{"promote":"3.0.0"}`), 507)
  shop.apply(shop.request(rollout("prod", ["api"], `{"roll_back":"1.0.0"}`)))

  // One person's allowance runs out, and another's is untouched.
  for count in 1..=150 {
    removal = rollout("canary", banks[..1], `"remove"`)
    _ = send(bank.developer, "/rollouts", removal, if count <= 100 { 201 } else { 507 })
  }

  shop.apply(shop.request(rollout("canary", ["api"], `{"roll_back":"1.0.0"}`)))
  if exec.stop(server, :term, 10s) is not :exited(0) { panic("the server didn't stop cleanly") }
}
