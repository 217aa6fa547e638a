// A fleet that runs in large rings, for the scripts that fill the built server's memory around it.
import exec
import io
import json
import web
import ./driver { add_person, call, expect_status, Requested, send, start }

pub const batch_size = 100  // the most moves in a rollout

// A stable 1.0.0 of each service runs in every ring, but the first hundred have gone on to 2.0.0.
pub type Fleet {
  memory: Literal,
  server: exec.Child,
  ring_count: Int,
  pub readonly services: List<Text>,
  owner: web.Client,
  rolled_back: Int = 0,
}

// Starts a server with no data, and releases the fleet on it.
pub fn Fleet.new(memory: Literal, service_count: Int, ring_count: Int, name_size: Int) -> Fleet {
  io.remove_tree("data")
  server = start(memory)
  services = List.filled_by(service_count, at => "service-{at.zero_pad(4)}".pad_end(name_size, '-'))
  owner = add_person("ann", ["developer"], ["shop"])
  manager = add_person("mo", ["release_manager"], [])
  for ring in 0..ring_count {
    _ = send(manager, "/rings", "\{\"name\":\"r{ring}\",\"share\":{ring},\"approvals\":0}", 201)
  }

  for at, name in services {
    _ = send(owner, "/services", json.object().put("name", name).put("team", "shop").finish(), 201)
    for major in 1..=(if at < batch_size { 2 } else { 1 }) {
      _ = send(owner, "/services/{name}/builds", "\{\"version\":\"{major}.0.0\"}", 201)
      _ = expect_status(call(manager, "PUT", "/services/{name}/builds/{major}.0.0/stable"), 200)
    }
  }

  for ring in 0..ring_count {
    for batch in services.chunks(batch_size) { promote(owner, ring, batch, "1.0.0") }
  }

  for ring in 0..ring_count { promote(owner, ring, services[..batch_size], "2.0.0") }

  Fleet { memory, server, ring_count, services, owner }
}

pub fn rollout(ring: Int, services: [Text], move: Str, reason: Str = "") -> Text {
  moves = services.map(name => "\"{name}\":{move}").join(",")
  "\{\"ring\":\"r{ring}\",\"moves\":\{{moves}},\"reason\":\"{reason}\"}"
}

// Returns the rollout's id.
fn request(developer: web.Client, body: Text) -> Text {
  json.decode<Requested>(send(developer, "/rollouts", body, 201)).id
}

fn promote(owner: web.Client, ring: Int, services: [Text], version: Str) {
  id = request(owner, rollout(ring, services, "\{\"promote\":\"{version}\"}"))
  _ = send(owner, "/rollouts/{id}/apply", "", 200)
}

// Returns false if there was no room for the write.
pub fn is_saved(response: web.Response, status: Int) -> Bool {
  if response.status == 507 { return false }
  _ = expect_status(response, status)
  true
}

// Renews an approval of a promotion until there's no room for it.
pub fn Fleet.fill_memory(self) {
  approver = add_person("bo", ["approver"], ["shop"])
  id = request(@owner, rollout(0, @services[..batch_size], `{"promote":"2.0.0"}`))
  for _ in 0..50_000 {
    if not is_saved(call(approver, "PUT", "/rollouts/{id}/approval"), 200) { return }
  }

  panic("memory never filled")
}

// The store is stricter with a caller who has used a thousand idempotency keys, as a pipeline has.
pub fn Fleet.use_keys(self) {
  body = rollout(0, @services[..1], `{"promote":"2.0.0"}`)
  for count in 0..1_100 {
    _ = expect_status(call(@owner, "POST", "/rollouts", body, "early-{count}"), 201)
  }
}

// Rolls one more service back in the last ring, and reads what its team and the deployer would.
pub fn Fleet.check_rollback(edit self) {
  name = @services[@rolled_back]
  @rolled_back += 1
  body = rollout(@ring_count - 1, [name], `{"roll_back":"1.0.0"}`)
  requested = expect_status(call(@owner, "POST", "/rollouts", body, "request-{name}"), 201)
  id = json.decode<Requested>(requested).id
  @check_read("/rollouts/{id}/obstacles")
  @check_read("/services/{name}/builds/2.0.0/way-out")
  _ = expect_status(call(@owner, "POST", "/rollouts/{id}/apply", "", "apply-{name}"), 200)
  @check_read("/rings")
  @check_read("/recalls")
  @check_read("/exposure")
}

fn Fleet.check_read(self, path: Url) { _ = expect_status(call(@owner, "GET", path), 200) }

pub fn Fleet.restart(edit self) {
  _ = exec.stop(@server, :kill, 0s)
  @server = start(@memory)
}

pub fn Fleet.stop(self) {
  if exec.stop(@server, :term, 10s) is not :exited(0) { panic("the server didn't stop cleanly") }
}

// Fills memory, and then the room that's left with the largest requests, one after another.
pub fn Fleet.roll_back_among_large_requests(take self, interval: Int) {
  developers = List.filled_by(20, number => add_person("dev-{number}", ["developer"], ["shop"]))
  @fill_memory()

  removal = rollout(0, @services[..batch_size], `"remove"`, "?".repeat(1_000))
  var saved = 0
  while is_saved(call(developers[saved / 100], "POST", "/rollouts", removal), 201) {
    saved += 1
    if saved % interval == 0 { @check_rollback() }
  }

  if saved < 100 { panic("there was only room for {saved} large requests") }
  @check_rollback()
  @restart()
  @check_rollback()
  @stop()
}
