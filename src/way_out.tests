import server/scenarios { Reply }
import ./scenes { Company, outcome, recall, rollout_body, sign_off, with_stack_released }

with scenarios

fn Company.way_out(self, service: Str, version: Str) -> Reply {
  @shop_approver.get("/services/{service}/builds/{version}/way-out")
}

// Requests the first item of a way out as it stands, and returns the rollout's id.
fn Company.follow(self, way_out: Reply) -> Text {
  @developer.post("/rollouts", way_out.json_at("items.0")).text_at("id")
}

const all_back =
  `{"api":{"roll_back":"1.0.0"},"db":{"roll_back":"1.0.0"},"web":{"roll_back":"1.0.0"}}`

test "a way out can be requested as it stands, and then there's nothing left of the build" {
  with_stack_released(it => {
    _ = recall(it.developer, "api", "2.1.0")
    way_out = it.way_out("api", "2.1.0")
    expect way_out.body == `{"items":[{"ring":"canary","moves":{"api":{"roll_back":"2.0.0"}}}]}`
    expect outcome(it.apply(it.follow(way_out))) == "applied"
    expect it.way_out("api", "2.1.0").body == `{"items":[]}`
    expect it.developer.get("/recalls").json_at("items") == "[]"
  })
}

test "an unknown service or build has no way out" {
  with_stack_released(it => {
    expect it.way_out("api", "9.0.0").status() == 404
    expect it.way_out("mail", "1.0.0").status() == 404
  })
}

test "a way out takes along what has to go too, and waits for other teams' approvals" {
  with_stack_released(it => {
    (prod, canary) = (rollout_body("prod", all_back), rollout_body("canary", all_back))
    expect it.way_out("db", "2.0.0").json_at("items") == "[{prod},{canary}]"
    way_out = it.way_out("api", "2.0.0")
    expect way_out.json_at("items") == "[{prod}]"

    id = it.follow(way_out)
    expect it.apply(id).json_at("obstacles")
      == `[{"type":"needs_approval","team":"data","needed":1,"valid":0}]`
    _ = sign_off(it.bank_approver, id)
    expect outcome(it.apply(id)) == "applied"
  })
}

test "a way out passes over recalled builds, and removes what has nowhere to go" {
  with_stack_released(it => {
    for version in ["2.1.0", "2.0.0"] { _ = recall(it.developer, "api", version) }
    expect it.way_out("api", "2.1.0").json_at("items.0.moves") == all_back

    _ = recall(it.bank_developer, "db", "1.0.0")
    way_out = it.way_out("api", "2.1.0")
    expect way_out.json_at("items.0.moves") == `{"api":"remove","web":"remove"}`
    expect outcome(it.apply(it.follow(way_out))) == "applied"
  })
}

// Adds a service to canary, with one stable build that needs api 2.1.0.
fn Company.add_user_of_api(self, name: Str) {
  _ = @developer.post("/services", json.object().put("name", name).put("team", "shop").finish())
  @add_build(name, "1.0.0", `{"api":{"at_least":"2.1.0"}}`)
  @declare_stable(name, "1.0.0")
  expect outcome(@promote("canary", json.object().put(name, "1.0.0").finish())) == "applied"
}

test "a way out has up to 100 moves" {
  with_stack_released(it => {
    names = List.filled_by(99, number => "user-{number.zero_pad(2)}")
    for name in names { it.add_user_of_api(name) }
    removals = names.map(name => "\"{name}\":\"remove\"").join(",")
    way_out = it.way_out("api", "2.1.0")
    expect way_out.json_at("items.0.moves") == "\{\"api\":\{\"roll_back\":\"2.0.0\"},{removals}}"
    expect it.developer.get("/rollouts/{it.follow(way_out)}/obstacles").int_at("count") == 0

    it.add_user_of_api("one-more")
    expect it.way_out("api", "2.1.0").json_at("items") == `[{"ring":"canary","moves":null}]`
  })
}
