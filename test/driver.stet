// What the scripts share: starting the built server, and calling it.
import exec
import json { Json }
import settings
import web

const admin_token: Literal = "an-admin-token-for-tests"

data Issued is Json { token: Text }
pub data Requested is Json { id: Text }
pub data Problem is Json { error: Text }
pub data Item is Json { ring: Text, moves: Map<Text, json.RawJson>? }
pub data WayOut is Json { items: List<Item> }

// Starts the server, and waits until it says that it's ready.
pub fn start(memory: Literal? = none) -> exec.Child {
  program = settings.program("PROGRAM") else panic("PROGRAM isn't set")
  var variables: List<exec.EnvVar> = [
    exec.EnvVar { name: "ADMIN_TOKENS", value: "root:{admin_token}" },
  ]
  if memory is some(limit) {
    variables.push(exec.EnvVar { name: "STET_MEMORY", value: "{limit}" })
  }

  options = exec.Start {
    output: :pipe,
    error: :inherit,
    settings: variables,
    overrides: exec.any_environment(),
  }

  :started(server) = exec.start(program, options) else panic("the server didn't start")
  if Exec.stream(server, :output)?.next() is none { panic("the server didn't start") }
  server
}

fn client(token: Str) -> web.Client {
  url = settings.url("URL") else panic("URL isn't set")
  web.Client { site: web.site(url), auth: web.bearer_from_secret(token, url) }
}

pub fn admin() -> web.Client { client("{admin_token}") }

pub fn add_person(name: Str, roles: List<Text>, teams: List<Text>) -> web.Client {
  body = json.object().put("name", name).put("roles", roles).put("teams", teams).finish()
  client(json.decode<Issued>(send(admin(), "/people", body, 201)).token)
}

// A name of the longest size.
pub fn service(number: Int) -> Text { "s{number}".pad_end(64, '-') }

// `key` is an idempotency key.
pub fn call(
  api: web.Client,
  method: Str,
  path: Url,
  body: Text = "",
  key: Str? = none,
) -> web.Response {
  var headers = List<(Str, Str)>()
  if key is some(text) { headers.push(("idempotency-key", text)) }
  request = web.Request { method, headers, body: :bytes("application/json", body.into_bytes()) }
  :response(response) = api.send(path, request) else panic("there was no reply")
  response
}

// Returns the reply's body.
pub fn expect_status(response: web.Response, status: Int) -> List<u8> {
  if response.status != status { panic("expected {status}, but got {response.status}") }
  response.body
}

// Posts JSON, and returns the reply's body.
pub fn send(api: web.Client, path: Url, body: Text, status: Int) -> List<u8> {
  expect_status(call(api, "POST", path, body), status)
}

// Recalls a build, with the longest reason.
pub fn recall(api: web.Client, name: Str, version: Str, status: Int) {
  body = json.object().put("reason", "?".repeat(1_000)).finish()
  _ = expect_status(call(api, "PUT", "/services/{name}/builds/{version}/recall", body), status)
}

pub fn way_out(api: web.Client, name: Str, version: Str) -> List<Item> {
  api.get_json<WayOut>("/services/{name}/builds/{version}/way-out").items
}
