// A fleet that runs in large rings, for the scripts that fill the built server's memory around it.
import io
import web
import ./driver {
  add_build, add_person, add_ring, add_service, apply, batch_size, call, expect_status, fill_memory,
  is_saved, request, roll_out, rollout, Server,
}

// A stable 1.0.0 of each service runs in every ring, but the first hundred have gone on to 2.0.0.
pub type Fleet {
  pub server: Server,
  ring_count: Int,
  pub readonly services: List<Text>,
  pub readonly owner: web.Client,
  rolled_back: Int = 0,
}

// Starts a server with no data, and releases the fleet on it.
pub fn Fleet.new(memory: Literal, service_count: Int, ring_count: Int, name_size: Int) -> Fleet {
  io.remove_tree("data")
  server = Server(memory)
  services = List.filled_by(service_count, at => "service-{at.zero_pad(4)}".pad_end(name_size, '-'))
  owner = add_person("ann", ["developer"], ["shop"])
  manager = add_person("mo", ["release_manager"], [])
  for ring in 0..ring_count { add_ring(manager, "r{ring}", "{ring}") }

  for at, name in services {
    add_service(owner, name, "shop")
    for major in 1..=(if at < batch_size { 2 } else { 1 }) {
      add_build(owner, name, "{major}.0.0")
      _ = expect_status(call(manager, "PUT", "/services/{name}/builds/{major}.0.0/stable"), 200)
    }
  }

  for ring in 0..ring_count {
    for batch in services.chunks(batch_size) {
      _ = roll_out(owner, promotion(ring, batch, "1.0.0"))
    }
  }

  for ring in 0..ring_count {
    _ = roll_out(owner, promotion(ring, services[..batch_size], "2.0.0"))
  }

  Fleet { server, ring_count, services, owner }
}

// The body of a request to promote the services in a ring.
pub fn promotion(ring: Int, services: [Text], version: Str) -> Text {
  rollout("r{ring}", services, "\{\"promote\":\"{version}\"}", reason: "")
}

// Fills memory by way of the largest promotion.
pub fn Fleet.fill_up(self) {
  approver = add_person("bo", ["approver"], ["shop"])
  fill_memory(approver, request(@owner, promotion(0, @services[..batch_size], "2.0.0")))
}

// Rolls one more service back in the last ring, and reads what its team and the deployer would.
pub fn Fleet.check_rollback(edit self) {
  name = @services[@rolled_back]
  @rolled_back += 1
  body = rollout("r{@ring_count - 1}", [name], `{"roll_back":"1.0.0"}`, reason: "")
  id = request(@owner, body, "request-{name}")
  @check_read("/rollouts/{id}/obstacles")
  @check_read("/services/{name}/builds/2.0.0/way-out")
  _ = expect_status(apply(@owner, id, "apply-{name}"), 200)
  @check_read("/rings")
  @check_read("/recalls")
  @check_read("/exposure")
}

fn Fleet.check_read(self, path: Url) { _ = expect_status(call(@owner, "GET", path), 200) }

// Fills memory, and then the room that's left with the largest requests, one after another.
pub fn Fleet.roll_back_among_large_requests(take self, interval: Int) {
  developers = List.filled_by(20, number => add_person("dev-{number}", ["developer"], ["shop"]))
  @fill_up()

  removal = rollout("r0", @services[..batch_size], `"remove"`)
  var saved = 0
  while is_saved(call(developers[saved / 100], "POST", "/rollouts", removal), 201) {
    saved += 1
    if saved % interval == 0 { @check_rollback() }
  }

  if saved < 100 { panic("there was only room for {saved} large requests") }
  @check_rollback()
  @server.restart()
  @check_rollback()
  @server.stop()
}
