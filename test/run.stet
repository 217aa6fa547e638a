// Checks the built server for what a simulation can't show: real sockets and files, and the
// largest ring that the limits allow.
import json { Json }
import web
import ./driver {
  add_build, add_person, add_ring, add_service, batch_size, call, expect_status, Problem, recall,
  roll_out, rollout, send, Server, service, way_out,
}

const service_count = 2_000
const ring_count = 20
const freeze_count = 1_000

data Refusal is Json { count: Int }
data Recalls is Json { items: List<json.RawJson>, next: Text? }
data Ring is Json { running: Map<Text, Text> }

// The first hundred services need nothing, and each of the others needs all of those.
fn add_services(api: web.Client) {
  exceptions = List.filled_by(20, patch => "1.1.{patch}")
  range =
    json.object().put("at_least", "1.0.0").put("below", "2.0.0").put("except", exceptions).finish()
  needs = List.filled_by(batch_size, number => "\"{service(number)}\":{range}").join(",")
  for number in 0..service_count {
    name = service(number)
    add_service(api, name, "all")
    add_build(api, name, "1.0.0", if number < batch_size { `{}` } else { "\{{needs}}" })
  }
}

// The body of a request for the same move of a batch of services in r0.
fn batch_from(first: Int, move: Str) -> Text {
  rollout("r0", List.filled_by(batch_size, at => service(first + at)), move)
}

// The services and the rings are at their limits already.
fn check_quotas(api: web.Client) {
  freeze = `{"starts":"2999-01-01T00:00:00Z","ends":"2999-01-02T00:00:00Z","reason":""}`
  for _ in 0..freeze_count { _ = send(api, "/freezes", freeze, 201) }

  check_over_quota(api, "/freezes", freeze)
  check_over_quota(api, "/services", `{"name":"extra","team":"all"}`)
  check_over_quota(api, "/rings", `{"name":"extra","share":100,"approvals":0}`)
}

fn check_over_quota(api: web.Client, path: Url, body: Text) {
  problem = json.decode<Problem>(send(api, path, body, 409))
  if problem.error != "over_quota" { panic("it wasn't refused for its quota") }
}

// Each of the first hundred services is needed by 1,900 others, and nothing needs the last.
fn check_recalls(api: web.Client) {
  for number in 0..service_count { recall(api, service(number), "1.0.0", 200) }
  page = api.get_json<Recalls>("/recalls?limit=200")
  if page.items.size != 200 or page.next is none { panic("the page is short") }

  [needed] = way_out(api, service(0), "1.0.0") else panic("it runs in one ring")
  if needed.moves is not none { panic("more than 100 services have to move") }

  [unneeded] = way_out(api, service(service_count - 1), "1.0.0") else panic("it runs in one ring")
  if unneeded.moves?.size != 1 { panic("no other service has to move") }
}

// Every build is recalled, and none has a fallback. These hundred are running already.
fn check_needs_recalled(api: web.Client) {
  refusal = json.decode<Refusal>(roll_out(api, batch_from(batch_size, `{"promote":"1.0.0"}`), 409))
  if refusal.count != 2 * batch_size + batch_size * batch_size {
    panic("needs of recalled builds were missed")
  }
}

// All 2,000 services are unstable in r0, so a hundredth of a percent there exposes 20%.
fn check_shares(api: web.Client) {
  _ = expect_status(call(api, "PATCH", "/rings/r0", `{"share":0.01}`), 200)
  refused = expect_status(call(api, "PATCH", "/rings/r0", `{"share":0.02}`), 409)
  if json.decode<Problem>(refused).error != "over_cap" { panic("it wasn't refused for the cap") }
}

fn main() {
  var server = Server()
  api = add_person("ann", ["developer", "release_manager"], ["all"])
  add_services(api)
  for ring in 0..ring_count { add_ring(api, "r{ring}", "{ring}") }

  check_quotas(api)
  for first in 0..service_count by batch_size {
    _ = roll_out(api, batch_from(first, `{"promote":"1.0.0"}`))
  }

  // This upsets every need of every other service.
  refusal = json.decode<Refusal>(roll_out(api, batch_from(0, `"remove"`), 409))
  if refusal.count != (service_count - batch_size) * batch_size { panic("conflicts were missed") }

  check_recalls(api)
  check_needs_recalled(api)
  check_shares(api)

  // It's all really on the disk.
  server.restart()
  if api.get_json<Ring>("/rings/r0").running.size != service_count { panic("the ring was lost") }
  server.stop()
}
