import server/scenarios
import ./scenes { add_person, admin, refusal, with_server }

with scenarios

const api = `{"name":"api","team":"shop"}`

test "only a team's developers add its services and builds" {
  with_server(() => {
    ann = add_person("ann", ["developer"], ["shop"])
    outsider = add_person("bo", ["developer"], ["bank"])
    approver = add_person("cy", ["approver", "release_manager"], ["shop"])
    for (path, body) in [("/services", api), ("/services/api/builds", `{"version":"1.0.0"}`)] {
      expect refusal(outsider.post(path, body)) == "403 wrong_team"
      expect refusal(approver.post(path, body)) == "403 wrong_role"
      expect refusal(admin().post(path, body)) == "403 wrong_role"
      expect ann.post(path, body).status() == 201
    }

    expect refusal(outsider.post("/services", `{"name":"api","team":"bank"}`)) == "409 name_taken"
    expect outsider.get("/services").json_at("items") == "[{api}]"
    expect ann.get("/history?about=service:api").int_at("items.size") == 2
  })
}

test "a build keeps the needs that it was added with" {
  with_server(() => {
    ann = add_person("ann", ["developer"], ["shop"])
    for service in [api, `{"name":"db","team":"shop"}`] { _ = ann.post("/services", service) }
    first = `{"version":"1.9.0","needs":{"db":{"at_least":"1.0.0","below":"2.0.0"}}}`
    expect ann.post("/services/api/builds", first).status() == 201
    expect ann.post("/services/api/builds", `{"version":"1.10.0"}`).status() == 201
    expect refusal(ann.post("/services/api/builds", `{"version":"1.9.0"}`)) == "409 version_taken"

    expect ann.get("/services/api/builds/1.9.0").text_at("needs.db.below") == "2.0.0"
    expect ann.get("/services/api/builds").text_at("items.0.version") == "1.10.0"
    expect ann.get("/services/api/builds/2.0.0").status() == 404
    expect ann.get("/services/web/builds").status() == 404
  })
}

test "needs that can only be a slip are refused" {
  with_server(() => {
    ann = add_person("ann", ["developer"], ["shop"])
    for service in [api, `{"name":"db","team":"shop"}`] { _ = ann.post("/services", service) }
    for (needs, expected) in [
      (`{"api":{"at_least":"1.0.0"}}`, "400 needs_itself"),
      (`{"bd":{"at_least":"1.0.0"}}`, "400 unknown_service"),
      (`{"db":{"at_least":"1.0.0","below":"1.0.0"}}`, "400 empty_range"),
      (`{"db":{"at_least":"1.0.0"},"db":{"at_least":"2.0.0"}}`, "400 bad_request"),
    ] {
      body = "\{\"version\":\"1.0.0\",\"needs\":{needs}}"
      expect refusal(ann.post("/services/api/builds", body)) == expected
    }
  })
}

test "services are listed in pages, by name" {
  scenes.with_builds_under_way(it => {
    expect scenes.page_by_page(it.manager, "/services?limit=1", "name") == ["api", "pixel", "web"]
  })
}
