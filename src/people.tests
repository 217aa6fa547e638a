import server/scenarios { anonymous, count_writes_containing }
import ./scenes { add_person, admin, refusal, with_server, with_token }

with scenarios

test "only an admin adds people" {
  with_server(() => {
    ann = add_person("ann", ["developer", "approver", "release_manager"])
    bo = `{"name":"bo","roles":[]}`
    expect ann.post("/people", bo).status() == 403
    expect anonymous().post("/people", bo).status() == 401
    expect with_token("eve", "a-token-that-nobody-issued").post("/people", bo).status() == 401
    expect admin().post("/people", bo).status() == 201
    expect refusal(admin().post("/people", bo)) == "409 name_taken"
  })
}

test "a name has one spelling, and can't pass for an admin's" {
  with_server(() => {
    for name in ["", "Ann", "ann ", "admin:root", "a/b", "a".repeat(65)] {
      expect admin().post("/people", "\{\"name\":\"{name}\",\"roles\":[]}").status() == 400
    }
  })
}

test "a token is never saved" {
  with_server(() => {
    reply = admin().with_header("idempotency-key", "k").post("/people", `{"name":"zed","roles":[]}`)
    expect count_writes_containing("zed") > 0
    expect count_writes_containing(reply.text_at("token")) == 0
  })
}
