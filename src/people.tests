import server/scenarios { anonymous, count_writes_containing }
import ./scenes { add_person, admin, refusal, with_server, with_token }

with scenarios

test "only an admin adds people" {
  with_server(() => {
    ann = add_person("ann", ["developer", "approver", "release_manager"])
    bo = `{"name":"bo","roles":[]}`
    expect ann.post("/people", bo).status() == 403
    expect anonymous().post("/people", bo).status() == 401
    expect with_token("eve", "a-token-that-nobody-issued").post("/people", bo).status() == 401
    expect admin().post("/people", bo).status() == 201
    expect refusal(admin().post("/people", bo)) == "409 name_taken"
  })
}

test "a name has one spelling, and can't pass for an admin's" {
  with_server(() => {
    for name in ["", "Ann", "ann ", "admin:root", "a/b", "a".repeat(65)] {
      expect admin().post("/people", "\{\"name\":\"{name}\",\"roles\":[]}").status() == 400
    }
  })
}

test "a token is never saved" {
  with_server(() => {
    reply = admin().with_header("idempotency-key", "k").post("/people", `{"name":"zed","roles":[]}`)
    expect count_writes_containing("zed") > 0
    expect count_writes_containing(reply.text_at("token")) == 0
  })
}

test "an admin changes someone's roles and teams, and they can't do that themselves" {
  with_server(() => {
    ann = add_person("ann", ["developer"], ["shop"])
    access = `{"roles":["approver"],"teams":["bank"]}`
    expect ann.put("/people/ann", access).status() == 403
    expect admin().put("/people/bo", access).status() == 404
    expect admin().put("/people/ann", access).status() == 200
    expect ann.get("/people").json_at("items")
      == `[{"name":"ann","roles":["approver"],"teams":["bank"],"has_token":true}]`
  })
}

test "a token stops working once it's replaced or revoked" {
  with_server(() => {
    first = add_person("ann", [])
    second = with_token("ann", admin().post("/people/ann/token", "").text_at("token"))
    expect first.get("/people").status() == 401
    expect second.get("/people").status() == 200

    expect admin().delete("/people/ann/token").status() == 204
    expect second.get("/people").status() == 401
  })
}

test "people are listed in pages" {
  with_server(() => {
    for name in ["cy", "ann", "bo"] { _ = add_person(name, []) }
    first = admin().get("/people?limit=2")
    expect first.int_at("items.size") == 2 and first.text_at("items.0.name") == "ann"

    second = admin().get("/people?limit=2&from={first.text_at("next")}")
    expect second.text_at("items.0.name") == "cy" and second.json_at("next") == "null"
  })
}
