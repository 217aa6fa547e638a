// Checks the built server for what a simulation can't show: real sockets and files, and the
// largest ring that the limits allow.
import exec
import json { Json }
import web
import ./driver {
  add_person, call, expect_status, Problem, recall, Requested, send, service, start, way_out,
}

const service_count = 2_000
const ring_count = 20
const freeze_count = 1_000
const batch_size = 100  // the most moves in a rollout, and the most needs of a build

data Refusal is Json { count: Int }
data Recalls is Json { items: List<json.RawJson>, next: Text? }
data Ring is Json { running: Map<Text, Text> }

// The first hundred services need nothing, and each of the others needs all of those.
fn add_services(api: web.Client) {
  exceptions = List.filled_by(20, patch => "1.1.{patch}")
  range =
    json.object().put("at_least", "1.0.0").put("below", "2.0.0").put("except", exceptions).finish()
  needs = List.filled_by(batch_size, number => "\"{service(number)}\":{range}").join(",")
  for number in 0..service_count {
    name = service(number)
    _ = send(api, "/services", json.object().put("name", name).put("team", "all").finish(), 201)
    build = "\{\"version\":\"1.0.0\",\"needs\":\{{if number < batch_size { "" } else { needs }}}}"
    _ = send(api, "/services/{name}/builds", build, 201)
  }
}

// Requests the same move for a batch of services, and applies it.
fn roll_out(api: web.Client, ring: Int, first: Int, move: Str, status: Int) -> List<u8> {
  moves = List.filled_by(batch_size, at => "\"{service(first + at)}\":{move}").join(",")
  requested = send(api, "/rollouts", "\{\"ring\":\"r{ring}\",\"moves\":\{{moves}}}", 201)
  send(api, "/rollouts/{json.decode<Requested>(requested).id}/apply", "", status)
}

// The services and the rings are at their limits already.
fn check_quotas(api: web.Client) {
  freeze = `{"starts":"2999-01-01T00:00:00Z","ends":"2999-01-02T00:00:00Z","reason":""}`
  for _ in 0..freeze_count { _ = send(api, "/freezes", freeze, 201) }

  check_over_quota(api, "/freezes", freeze)
  check_over_quota(api, "/services", `{"name":"extra","team":"all"}`)
  check_over_quota(api, "/rings", `{"name":"extra","share":100,"approvals":0}`)
}

fn check_over_quota(api: web.Client, path: Url, body: Text) {
  problem = json.decode<Problem>(send(api, path, body, 409))
  if problem.error != "over_quota" { panic("it wasn't refused for its quota") }
}

// Each of the first hundred services is needed by 1,900 others, and nothing needs the last.
fn check_recalls(api: web.Client) {
  for number in 0..service_count { recall(api, service(number), "1.0.0", 200) }
  page = api.get_json<Recalls>("/recalls?limit=200")
  if page.items.size != 200 or page.next is none { panic("the page is short") }

  [needed] = way_out(api, service(0), "1.0.0") else panic("it runs in one ring")
  if needed.moves is not none { panic("more than 100 services have to move") }

  [unneeded] = way_out(api, service(service_count - 1), "1.0.0") else panic("it runs in one ring")
  if unneeded.moves?.size != 1 { panic("no other service has to move") }
}

// Every build is recalled, and none has a fallback. These hundred are running already.
fn check_ties(api: web.Client) {
  refusal = json.decode<Refusal>(roll_out(api, 0, batch_size, `{"promote":"1.0.0"}`, 409))
  if refusal.count != 2 * batch_size + batch_size * batch_size { panic("ties were missed") }
}

// All 2,000 services are unstable in r0, so a hundredth of a percent there exposes 20%.
fn check_shares(api: web.Client) {
  _ = expect_status(call(api, "PATCH", "/rings/r0", `{"share":0.01}`), 200)
  refused = expect_status(call(api, "PATCH", "/rings/r0", `{"share":0.02}`), 409)
  if json.decode<Problem>(refused).error != "over_cap" { panic("it wasn't refused for the cap") }
}

fn main() {
  var server = start()
  api = add_person("ann", ["developer", "release_manager"], ["all"])
  add_services(api)
  for ring in 0..ring_count {
    _ = send(api, "/rings", "\{\"name\":\"r{ring}\",\"share\":{ring},\"approvals\":0}", 201)
  }

  check_quotas(api)
  for first in 0..service_count by batch_size {
    _ = roll_out(api, 0, first, `{"promote":"1.0.0"}`, 200)
  }

  // This upsets every need of every other service.
  refusal = json.decode<Refusal>(roll_out(api, 0, 0, `"remove"`, 409))
  if refusal.count != (service_count - batch_size) * batch_size { panic("conflicts were missed") }

  check_recalls(api)
  check_ties(api)
  check_shares(api)

  // It's all really on the disk.
  _ = exec.stop(server, :kill, 0s)
  server = start()
  if api.get_json<Ring>("/rings/r0").running.size != service_count { panic("the ring was lost") }
  if exec.stop(server, :term, 10s) is not :exited(0) { panic("the server didn't stop cleanly") }
}
