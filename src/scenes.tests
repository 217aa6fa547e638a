// Helpers for scenes, which run the real server on a simulated network, disk and clock.
import json
import server/scenarios { Reply, TestClient, as_user }
import ./main

const admin_token = "an-admin-token-for-tests"

pub fn with_server(scene: fn()) {
  scenarios.run(main.main, settings: ["ADMIN_TOKENS=root:{admin_token}"], scene)
}

pub fn admin() -> TestClient { with_token("root", admin_token) }

pub fn with_token(name: Str, token: Str) -> TestClient {
  as_user(name).with_header("authorization", "Bearer {token}")
}

pub fn add_person(name: Str, roles: List<Text>, teams: List<Text> = []) -> TestClient {
  body = json.object().put("name", name).put("roles", roles).put("teams", teams).finish()
  with_token(name, admin().post("/people", body).text_at("token"))
}

// The status and the code of a refusal, as in "409 name_taken".
pub fn refusal(reply: Reply) -> Text { "{reply.status()} {reply.text_at("error")}" }
