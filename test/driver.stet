// What the scripts share: running the built server, calling it, and filling its memory.
import exec
import json { Json }
import settings
import web

const admin_token: Literal = "an-admin-token-for-tests"
pub const batch_size = 100  // the most moves in a rollout, and the most needs of a build
pub const longest_reason: Text = "?".repeat(1_000)

data Issued is Json { token: Text }
pub data Requested is Json { id: Text }
pub data Problem is Json { error: Text }
pub data Item is Json { ring: Text, moves: Map<Text, json.RawJson>? }
pub data WayOut is Json { items: List<Item> }

pub type Server { memory: Literal?, child: exec.Child }

pub fn Server.new(memory: Literal? = none) -> Server { Server { memory, child: start(memory) } }

// Kills the server, and starts it again on the same data.
pub fn Server.restart(edit self) {
  _ = exec.stop(@child, :kill, 0s)
  @child = start(@memory)
}

pub fn Server.stop(self) {
  if exec.stop(@child, :term, 10s) is not :exited(0) { panic("the server didn't stop cleanly") }
}

// Starts the server, and waits until it says that it's ready.
fn start(memory: Literal?) -> exec.Child {
  program = settings.program("PROGRAM") else panic("PROGRAM isn't set")
  var variables: List<exec.EnvVar> = [
    exec.EnvVar { name: "ADMIN_TOKENS", value: "root:{admin_token}" },
  ]
  if memory is some(limit) {
    variables.push(exec.EnvVar { name: "STET_MEMORY", value: "{limit}" })
  }

  options = exec.Start {
    output: :pipe,
    error: :inherit,
    settings: variables,
    overrides: exec.any_environment(),
  }

  :started(server) = exec.start(program, options) else panic("the server didn't start")
  if Exec.stream(server, :output)?.next() is none { panic("the server didn't start") }
  server
}

fn client(token: Str) -> web.Client {
  url = settings.url("URL") else panic("URL isn't set")
  web.Client { site: web.site(url), auth: web.bearer_from_secret(token, url) }
}

pub fn admin() -> web.Client { client("{admin_token}") }

pub fn add_person(name: Str, roles: List<Text>, teams: List<Text>) -> web.Client {
  body = json.object().put("name", name).put("roles", roles).put("teams", teams).finish()
  client(json.decode<Issued>(send(admin(), "/people", body, 201)).token)
}

pub fn replace_token(name: Str) -> web.Client {
  client(json.decode<Issued>(send(admin(), "/people/{name}/token", "", 201)).token)
}

// A name of the longest size.
pub fn service(number: Int) -> Text { "s{number}".pad_end(64, '-') }

// `key` is an idempotency key.
pub fn call(
  api: web.Client,
  method: Str,
  path: Url,
  body: Text = "",
  key: Str? = none,
) -> web.Response {
  var headers = List<(Str, Str)>()
  if key is some(text) { headers.push(("idempotency-key", text)) }
  message = web.Request { method, headers, body: :bytes("application/json", body.into_bytes()) }
  :response(response) = api.send(path, message) else panic("there was no reply")
  response
}

// Returns the reply's body.
pub fn expect_status(response: web.Response, status: Int) -> List<u8> {
  if response.status != status { panic("expected {status}, but got {response.status}") }
  response.body
}

// Posts JSON, and returns the reply's body.
pub fn send(api: web.Client, path: Url, body: Text, status: Int) -> List<u8> {
  expect_status(call(api, "POST", path, body), status)
}

// Returns false if there was no room for the write.
pub fn is_saved(response: web.Response, status: Int) -> Bool {
  if response.status == 507 { return false }
  _ = expect_status(response, status)
  true
}

pub fn add_ring(manager: web.Client, name: Str, share: Str, approvals: Int = 0) {
  body = "\{\"name\":\"{name}\",\"share\":{share},\"approvals\":{approvals}}"
  _ = send(manager, "/rings", body, 201)
}

pub fn add_service(developer: web.Client, name: Str, team: Str) {
  _ = send(developer, "/services", json.object().put("name", name).put("team", team).finish(), 201)
}

pub fn add_build(developer: web.Client, name: Str, version: Str, needs: Str = `{}`) {
  body = "\{\"version\":\"{version}\",\"needs\":{needs}}"
  _ = send(developer, "/services/{name}/builds", body, 201)
}

// The body of a request for the same move of each of the services.
pub fn rollout(ring: Str, services: [Text], move: Str, reason: Str = longest_reason) -> Text {
  moves = services.map(name => "\"{name}\":{move}").join(",")
  "\{\"ring\":\"{ring}\",\"moves\":\{{moves}},\"reason\":\"{reason}\"}"
}

// Returns the rollout's id.
pub fn request(developer: web.Client, body: Text, key: Str? = none) -> Text {
  json.decode<Requested>(expect_status(call(developer, "POST", "/rollouts", body, key), 201)).id
}

pub fn approve(approver: web.Client, id: Str) -> web.Response {
  call(approver, "PUT", "/rollouts/{id}/approval")
}

pub fn apply(developer: web.Client, id: Str, key: Str? = none) -> web.Response {
  call(developer, "POST", "/rollouts/{id}/apply", "", key)
}

// Requests a rollout and applies it. Returns the last reply's body.
pub fn roll_out(developer: web.Client, body: Text, status: Int = 200) -> List<u8> {
  expect_status(apply(developer, request(developer, body)), status)
}

// Renews an approval of a promotion until there's no room for it.
pub fn fill_memory(approver: web.Client, id: Str) {
  for _ in 0..20_000 {
    if not is_saved(approve(approver, id), 200) { return }
  }

  panic("memory never filled")
}

// The store is stricter with a caller who has used a thousand idempotency keys, as a pipeline has.
pub fn use_keys(developer: web.Client, body: Text) {
  for count in 0..1_100 { _ = request(developer, body, "early-{count}") }
}

// Recalls a build, with the longest reason.
pub fn recall(api: web.Client, name: Str, version: Str, status: Int) {
  body = json.object().put("reason", longest_reason).finish()
  _ = expect_status(call(api, "PUT", "/services/{name}/builds/{version}/recall", body), status)
}

pub fn way_out(api: web.Client, name: Str, version: Str) -> List<Item> {
  api.get_json<WayOut>("/services/{name}/builds/{version}/way-out").items
}
