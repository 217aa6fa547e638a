import server/scenarios
import ./scenes { add_person, admin, with_server }

with scenarios

test "the history says who did what, newest first, and leaves out what was refused" {
  with_server(() => {
    ann = add_person("ann", ["developer"], ["shop"])
    _ = add_person("bo", [])
    expect ann.delete("/people/bo/token").status() == 403
    expect admin().delete("/people/bo/token").status() == 204

    all = ann.get("/history")
    expect all.int_at("items.size") == 3 and all.int_at("items.0.number") == 3
    expect all.text_at("items.0.by") == "admin:root"
    expect all.text_at("items.0.at").starts_with("2027-03-01T09:00")
    expect all.json_at("items.0.action") == `{"type":"token_revoked","person":"bo"}`

    about_ann = ann.get("/history?about=person:ann")
    expect about_ann.int_at("items.size") == 1
    expect about_ann.json_at("items.0.action")
      == `{"type":"person_added","person":"ann","roles":["developer"],"teams":["shop"]}`
  })
}
