import server/scenarios { kill, start }
import ./scenes { add_person, admin, lift_recall, recall, sign_off, with_company, with_server }

with scenarios

test "the history says who did what, newest first, and leaves out what was refused" {
  with_server(() => {
    ann = add_person("ann", ["developer"], ["shop"])
    _ = add_person("bo", [])
    expect ann.delete("/people/bo/token").status() == 403
    expect admin().delete("/people/bo/token").status() == 204

    all = ann.get("/history")
    expect all.int_at("items.size") == 3 and all.int_at("items.0.number") == 3
    expect all.text_at("items.0.by") == "admin:root"
    expect all.text_at("items.0.at").starts_with("2027-03-01T09:00")
    expect all.json_at("items.0.action") == `{"type":"token_revoked","person":"bo"}`

    about_ann = ann.get("/history?about=person:ann")
    expect about_ann.int_at("items.size") == 1
    expect about_ann.json_at("items.0.action")
      == `{"type":"person_added","person":"ann","roles":["developer"],"teams":["shop"]}`
  })
}

const known_subjects: List<Text> = [
  "person:ann", "person:bo", "person:cy", "person:mo",
  "service:api", "service:db", "service:web", "service:mail",
  "ring:staging", "ring:canary", "ring:staff",
  "freezes", "cap",
]

// Expects this to be the newest event, and that a search finds it by these subjects and no others.
// In `action`, ID stands for `id`.
fn expect_event(by: Str, action: Str, subjects: List<Text>, id: Str = "") {
  newest = admin().get("/history?limit=1")
  expect newest.text_at("items.0.by") == by
  expect newest.json_at("items.0.action") == action.replace("ID", id)
  for subject in known_subjects + subjects {
    found = admin().get("/history?limit=1&about={subject}")
    expect (found.json_at("items") == newest.json_at("items")) == subjects.has(subject)
  }
}

test "what the events about people say" {
  with_server(() => {
    _ = add_person("bo", ["developer"], ["shop"])
    added = `{"type":"person_added","person":"bo","roles":["developer"],"teams":["shop"]}`
    expect_event("admin:root", added, ["person:bo"])

    _ = admin().put("/people/bo", `{"roles":["approver"],"teams":["bank"]}`)
    changed = `{"type":"access_changed","person":"bo","roles":["approver"],"teams":["bank"]}`
    expect_event("admin:root", changed, ["person:bo"])

    _ = admin().post("/people/bo/token", "")
    expect_event("admin:root", `{"type":"token_replaced","person":"bo"}`, ["person:bo"])

    _ = admin().delete("/people/bo/token")
    expect_event("admin:root", `{"type":"token_revoked","person":"bo"}`, ["person:bo"])
  })
}

test "what the events about services say" {
  with_company(it => {
    about: List<Text> = ["service:mail"]
    it.add_service("mail")
    expect_event("ann", `{"type":"service_added","service":"mail","team":"shop"}`, about)

    it.add_build("mail", "1.2.3", `{"db":{"at_least":"1.0.0"}}`)
    expect_event("ann", `{"type":"build_added","service":"mail","version":"1.2.3"}`, about)

    // The second time changes nothing.
    for _ in 0..2 { _ = it.manager.put("/services/mail/builds/1.2.3/stable", "") }
    expect_event("mo", `{"type":"declared_stable","service":"mail","version":"1.2.3"}`, about)
    expect it.manager.get("/history?about=service:mail").int_at("items.size") == 3

    _ = recall(it.developer, "mail", "1.2.3")
    recalled = `{"type":"recalled","service":"mail","version":"1.2.3","reason":"leaks"}`
    expect_event("ann", recalled, about)

    _ = lift_recall(it.manager, "mail", "1.2.3")
    expect_event("mo", `{"type":"recall_lifted","service":"mail","version":"1.2.3"}`, about)
  })
}

test "what the events about rings and the cap say" {
  with_company(it => {
    about: List<Text> = ["ring:staff"]
    it.add_ring("staff", "0.5", approvals: 1)
    expect_event("mo", `{"type":"ring_added","ring":"staff","share":0.50,"approvals":1}`, about)

    _ = it.manager.patch("/rings/staff", `{"approvals":2}`)
    changed = `{"type":"ring_changed","ring":"staff","share":0.50,"approvals":2}`
    expect_event("mo", changed, about)

    _ = it.manager.delete("/rings/staff")
    expect_event("mo", changed.replace("ring_changed", "ring_removed"), about)

    it.set_cap("40")
    expect_event("mo", `{"type":"cap_set","cap":40.00,"was":25.00}`, ["cap"])
  })
}

test "what the events about freezes say" {
  ring = each("null", `"canary"`)
  about: List<Text> = if ring == "null" { ["freezes"] } else { ["freezes", "ring:canary"] }
  period = `"starts":"2027-04-01T00:00:00.000Z","ends":"2027-04-02T00:00:00.000Z"`
  terms = "\"ring\":{ring},{period},\"reason\":\"sale\""
  with_company(it => {
    id = it.manager.post("/freezes", "\{{terms}}").text_at("id")
    expect_event("mo", `{"type":"freeze_declared","id":"ID",` + "{terms}}", about, id)

    _ = it.manager.delete("/freezes/{id}")
    expect_event("mo", `{"type":"freeze_lifted","id":"ID",` + "{terms}}", about, id)
  })
}

const two_moves = `{"api":{"promote":"2.0.0"},"db":{"promote":"1.0.0"}}`

fn expect_rollout_event(by: Str, kind: Str, id: Str, more: Str = "") {
  action =
    "\{\"type\":\"{kind}\",\"rollout\":\"ID\",\"ring\":\"staging\",\"moves\":{two_moves}{more}}"
  expect_event(by, action, ["rollout:{id}", "ring:staging", "service:api", "service:db"], id)
}

test "what the events about rollouts say, even after a restart" {
  with_company(it => {
    for (service, version) in [("api", "1.0.0"), ("api", "2.0.0"), ("db", "1.0.0")] {
      it.add_build(service, version)
    }

    _ = it.promote("staging", `{"api":"1.0.0"}`)
    body = scenes.rollout_body("staging", two_moves)
    spare = it.developer.post("/rollouts", body).text_at("id")
    id = it.developer.post("/rollouts", body).text_at("id")
    expect_rollout_event("ann", "requested", id)

    _ = sign_off(it.shop_approver, id)
    expect_rollout_event("bo", "approved", id)

    _ = it.shop_approver.delete("/rollouts/{id}/approval")
    expect_rollout_event("bo", "approval_withdrawn", id)

    _ = it.manager.post("/rollouts/{spare}/cancel", "")
    expect_rollout_event("mo", "canceled", spare)

    _ = it.apply(id)
    kill()
    start([])
    expect_rollout_event("ann", "applied", id, `,"replaced":{"api":"1.0.0","db":null}`)
    expect it.manager.get("/history?about=rollout:{spare}").int_at("items.size") == 2
  })
}

test "the history's pages have each event once, in order" {
  (filter, count) = each(("", 5), ("&about=person:ann", 4))
  with_server(() => {
    _ = add_person("ann", [])
    for _ in 0..3 { _ = admin().post("/people/ann/token", "") }
    _ = add_person("bo", [])

    var from = ""
    for number in reverse 1..=count {
      page = admin().get("/history?limit=1&from={from}{filter}")
      expect page.int_at("items.0.number") == number
      if number > 1 { from = page.text_at("next") } else { expect page.json_at("next") == "null" }
    }
  })
}

test "a mistyped search is refused, with the forms that it can have" {
  with_company(it => {
    for about in ["api", "servce:api", "service:"] {
      reply = it.manager.get("/history?about={about}")
      expect reply.status() == 400
      for form in ["service:NAME", "ring:NAME", "rollout:ID", "person:NAME", "freezes", "cap"] {
        expect reply.text_at("message").contains(form)
      }
    }

    expect it.manager.get("/history?about=service:nope").body == `{"items":[],"next":null}`
    expect it.manager.get("/history?about=").body == it.manager.get("/history").body
  })
}

test "a search is accepted only in a form that some event could have" (name: Text) {
  with_server(() => {
    for kind in [
      "service", "ring", "rollout", "person", "freezes", "cap", "freeze", "Ring", " ring", "team",
      "",
    ] {
      takes_name = kind is "service" | "ring" | "rollout" | "person"
      for (about, is_valid) in [
        ("{kind}", kind is "freezes" | "cap" | ""),
        ("{kind}:", false),
        ("{kind}:{name}", takes_name and name != ""),
        ("{kind}s:{name}", false),
        ("{kind}/{name}", false),
      ] {
        status = admin().get("/history?about={about.percent_encode()}").status()
        expect status == if is_valid { 200 } else { 400 }
      }
    }
  })
}
