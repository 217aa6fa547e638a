import tasks
import server/scenarios
import ./scenes { outcome, with_company }

with scenarios

const needs_db_1 = `{"db":{"at_least":"1.0.0","below":"2.0.0"}}`

test "a build isn't promoted without what it needs" {
  with_company(it => {
    it.add_build("api", "1.0.0", needs_db_1)
    for version in ["0.9.0", "1.0.0"] { it.add_build("db", version) }
    id = it.request_promotion("staging", `{"api":"1.0.0"}`)
    expect it.apply(id).json_at("obstacles.0.found") == "null"

    _ = it.promote("staging", `{"db":"0.9.0"}`)
    refused = it.apply(id)
    expect outcome(refused) == "incompatible"
    for (field, expected) in [
      ("service", "api"),
      ("needs", "db"),
      ("range.at_least", "1.0.0"),
      ("found", "0.9.0"),
    ] {
      expect refused.text_at("obstacles.0.{field}") == expected
    }

    _ = it.promote("staging", `{"db":"1.0.0"}`)
    expect outcome(it.apply(id)) == "applied"
  })
}

test "a promotion can't take away what another service needs" {
  with_company(it => {
    it.add_build("api", "1.0.0", needs_db_1)
    for version in ["1.0.0", "2.0.0"] { it.add_build("db", version) }
    _ = it.promote("staging", `{"api":"1.0.0","db":"1.0.0"}`)
    expect it.promote("staging", `{"db":"2.0.0"}`).text_at("obstacles.0.service") == "api"
  })
}

test "builds that need each other move together, and not apart" {
  with_company(it => {
    it.add_build("api", "1.0.0", needs_db_1)
    it.add_build("db", "1.0.0", `{"api":{"at_least":"1.0.0"}}`)
    expect outcome(it.promote("staging", `{"api":"1.0.0"}`)) == "incompatible"
    expect outcome(it.promote("staging", `{"db":"1.0.0"}`)) == "incompatible"
    expect outcome(it.promote("staging", `{"api":"1.0.0","db":"1.0.0"}`)) == "applied"
  })
}

test "of two racing promotions that clash, exactly one takes effect" {
  with_company(it => {
    it.add_build("api", "1.0.0", needs_db_1)
    for version in ["1.0.0", "2.0.0"] { it.add_build("db", version) }
    _ = it.promote("staging", `{"db":"1.0.0"}`)
    ids = [`{"api":"1.0.0"}`, `{"db":"2.0.0"}`].map(
      builds => it.request_promotion("staging", builds)
    )

    outcomes = simulate(only: [], () => tasks.map_index(2, at => outcome(it.apply(ids[at]))))
    expect outcomes.sorted() == ["applied", "incompatible"]
    expect it.running("staging")
      == if outcomes[0] == "applied" { `{"db":"1.0.0","api":"1.0.0"}` } else { `{"db":"2.0.0"}` }
  })
}

test "a rollback can't take away what another service needs, unless that moves too" {
  with_company(it => {
    it.add_build("api", "1.0.0", `{"db":{"at_least":"2.0.0"}}`)
    it.add_build("api", "2.0.0", needs_db_1)
    for version in ["1.0.0", "2.0.0"] { it.add_build("db", version) }
    _ = it.promote("staging", `{"db":"1.0.0"}`)
    _ = it.promote("staging", `{"db":"2.0.0","api":"1.0.0"}`)
    for alone in [
      `{"db":{"roll_back":"1.0.0"}}`,
      `{"db":"remove"}`,
      `{"api":{"promote":"2.0.0"}}`,
    ] {
      expect outcome(it.roll_out("staging", alone)) == "incompatible"
    }

    together = `{"db":{"roll_back":"1.0.0"},"api":{"promote":"2.0.0"}}`
    expect outcome(it.roll_out("staging", together)) == "applied"
    expect outcome(it.roll_out("staging", `{"api":{"roll_back":"1.0.0"}}`)) == "incompatible"
    expect outcome(it.roll_out("staging", `{"api":"remove","db":"remove"}`)) == "applied"
  })
}
