import random
import server/scenarios { Reply }
import ./scenes { Company, outcome, recall, rollout_body, sign_off, with_stack_released }
import ./samples

with scenarios

fn Company.way_out(self, service: Str, version: Str) -> Reply {
  @shop_approver.get("/services/{service}/builds/{version}/way-out")
}

// Requests the first item of a way out as it stands, and returns the rollout's id.
fn Company.follow(self, way_out: Reply) -> Text {
  @developer.post("/rollouts", way_out.json_at("items.0")).text_at("id")
}

const all_back =
  `{"api":{"roll_back":"1.0.0"},"db":{"roll_back":"1.0.0"},"web":{"roll_back":"1.0.0"}}`

test "a way out can be requested as it stands, and then there's nothing left of the build" {
  with_stack_released(it => {
    _ = recall(it.developer, "api", "2.1.0")
    way_out = it.way_out("api", "2.1.0")
    expect way_out.body == `{"items":[{"ring":"canary","moves":{"api":{"roll_back":"2.0.0"}}}]}`
    expect outcome(it.apply(it.follow(way_out))) == "applied"
    expect it.way_out("api", "2.1.0").body == `{"items":[]}`
    expect it.developer.get("/recalls").json_at("items") == "[]"
  })
}

test "an unknown service or build has no way out" {
  with_stack_released(it => {
    expect it.way_out("api", "9.0.0").status() == 404
    expect it.way_out("mail", "1.0.0").status() == 404
  })
}

test "a way out takes along what has to go too, and waits for other teams' approvals" {
  with_stack_released(it => {
    (prod, canary) = (rollout_body("prod", all_back), rollout_body("canary", all_back))
    expect it.way_out("db", "2.0.0").json_at("items") == "[{prod},{canary}]"
    way_out = it.way_out("api", "2.0.0")
    expect way_out.json_at("items") == "[{prod}]"

    id = it.follow(way_out)
    expect it.apply(id).json_at("obstacles")
      == `[{"type":"needs_approval","team":"data","needed":1,"valid":0}]`
    _ = sign_off(it.other_approver, id)
    expect outcome(it.apply(id)) == "applied"
  })
}

test "a way out passes over recalled builds, and removes what has nowhere to go" {
  with_stack_released(it => {
    for version in ["2.1.0", "2.0.0"] { _ = recall(it.developer, "api", version) }
    expect it.way_out("api", "2.1.0").json_at("items.0.moves") == all_back

    _ = recall(it.other_developer, "db", "1.0.0")
    way_out = it.way_out("api", "2.1.0")
    expect way_out.json_at("items.0.moves") == `{"api":"remove","web":"remove"}`
    expect outcome(it.apply(it.follow(way_out))) == "applied"
  })
}

test "a way out may lead to a build that was rolled back, unless that's recalled" {
  (is_recalled, target) = each((false, "1.1.0"), (true, "1.0.0"))
  scenes.with_builds_under_way(it => {
    expect outcome(it.roll_out("canary", `{"api":{"roll_back":"1.0.0"}}`)) == "applied"
    expect outcome(it.promote("canary", `{"api":"1.2.0"}`)) == "applied"
    if is_recalled { expect recall(it.developer, "api", "1.1.0").status() == 200 }

    way_out = it.way_out("api", "1.2.0")
    item = rollout_body("canary", "\{\"api\":\{\"roll_back\":\"{target}\"}}")
    expect way_out.json_at("items") == "[{item}]"
    expect outcome(it.apply(it.follow(way_out))) == "applied"
  })
}

// Adds a service to canary, with one stable build that needs api 2.1.0.
fn Company.add_user_of_api(self, name: Str) {
  @add_service(name)
  @add_build(name, "1.0.0", `{"api":{"at_least":"2.1.0"}}`)
  @declare_stable(name, "1.0.0")
  expect outcome(@promote("canary", json.object().put(name, "1.0.0").finish())) == "applied"
}

test "a way out has up to 100 moves" {
  with_stack_released(it => {
    names = List.filled_by(99, number => "user-{number.zero_pad(2)}")
    for name in names { it.add_user_of_api(name) }
    removals = names.map(name => "\"{name}\":\"remove\"").join(",")
    way_out = it.way_out("api", "2.1.0")
    expect way_out.json_at("items.0.moves") == "\{\"api\":\{\"roll_back\":\"2.0.0\"},{removals}}"
    expect it.developer.get("/rollouts/{it.follow(way_out)}/obstacles").int_at("count") == 0

    it.add_user_of_api("one-more")
    expect it.way_out("api", "2.1.0").json_at("items") == `[{"ring":"canary","moves":null}]`
  })
}

// A plain model of the steps in README.md, which looks at every need each time. Versions are single
// numbers here, and 2 stands for 2.0.0.

const apps: List<Text> = ["a", "a-b", "a0", "a_b", "aa", "b"]  // in byte order
const newest = 5

// A build can use the versions from `lowest` to `highest`, other than `except`.
data Span { lowest: Int, highest: Int, except: Int }

fn Span.has(self, major: Int) -> Bool { @lowest <= major <= @highest and major != @except }

type Model {
  needs: Map<(Text, Int, Text), Span> = Map(),
  running: Map<Text, Int> = Map(),
  has_run: Set<(Text, Int)> = Set(),
  recalled: Set<(Text, Int)> = Set(),
}

// Oldest first.
fn Model.fallbacks(self, app: Text) -> List<Int> {
  reached = @running.get(app) else return []
  List
    .filled_by(reached, major => major)
    .filter(major => @has_run.has((app, major)) and not @recalled.has((app, major)))
}

fn Model.step_back(edit self, app: Text) {
  if @fallbacks(app).last() is some(major) {
    @running[app] = major
  } else {
    _ = @running.swap_remove(app)
  }
}

fn Model.first_unmet(self) -> (Text, Text, Span)? {
  for app in apps {
    for other in apps {
      span = @needs.get((app, @running.get(app) else continue, other)) else continue
      if not (@running.get(other) is some(major) and span.has(major)) { return (app, other, span) }
    }
  }

  none
}

// Returns what runs once the app's build is out.
fn Model.without(take self, first: Text) -> Map<Text, Int> {
  @step_back(first)
  while @first_unmet() is some((app, other, span)) {
    if @fallbacks(other).last_where(major => span.has(major)) is some(major) {
      @running[other] = major
    } else {
      @step_back(app)
    }
  }

  @running
}

// Returns a compatible ring, in which older builds may need anything.
fn random_model(edit rng: random.Rng) -> Model {
  var model = Model {}, order = copy apps
  rng.shuffle(edit order)
  for app in order {
    if rng.chance(0.9) { model.running[app] = rng.between(newest - 1, newest) }
  }

  for app in order {
    for major in 1..=newest {
      is_running = model.running.get(app) == major
      if is_running or rng.chance(0.8) { model.has_run.add((app, major)) }
      if rng.chance(0.15) { model.recalled.add((app, major)) }
      for other in order {
        lowest = rng.between(1, newest)
        span = Span {
          lowest,
          highest: lowest + rng.below(newest),
          except: rng.between(1, newest * 2),
        }

        is_met = model.running.get(other) is some(found) and span.has(found)
        if other != app and if is_running { is_met } else { rng.chance(0.25) } {
          model.needs[(app, major, other)] = span
        }
      }
    }
  }

  model
}

fn version_of(major: Int) -> Version { Version { major, minor: 0, patch: 0 } }

// Every build has run in the rings on either side of "ring", which mustn't count.
fn Model.state(self) -> State {
  var state = State {}
  for app in apps {
    for major in 1..=newest {
      var needs = Map<Name, Range>()
      for (user, user_major, other), span in @needs {
        if user != app or user_major != major { continue }
        below = if span.highest > newest { none } else { some(version_of(span.highest + 1)) }
        needs[other] = Range {
          at_least: version_of(span.lowest),
          below,
          except: [version_of(span.except)],
        }
      }

      version = version_of(major)
      state.builds.put((app, version), Build { needs })
      for ring in ["rin", "ring-2"] { state.has_run.put((ring, app, version), "") }
      if @has_run.has((app, major)) { state.has_run.put(("ring", app, version), "") }
      if @recalled.has((app, major)) { state.recalls.put((app, version), samples.recall_by("")) }
    }
  }

  state
}

test "ways out agree with a plain model" (seed: u64) {
  var rng = random.new(seed)
  for _ in 0..10 {
    model = random_model(edit rng)
    state = model.state()
    running = Running.of(model.running.keys(), app => (app, version_of(model.running[app])))
    for first, _ in model.running {
      after = model.without(first)
      var expected = Map<Name, Move>()
      for app, major in model.running {
        match after.get(app) {
          none => expected[app] = :remove
          some(reached) => if reached != major { expected[app] = :roll_back(version_of(reached)) }
        }
      }

      expect moves_out(state, "ring", running, first) == expected
    }
  }
}

// Judging every user at every step would take this past its time limit.
test "a service with many users can go back through many builds" {
  last = 50_000
  var state = State {}, running = Running()
  for major in 1..=last {
    needs = if major == 1 { Map<Name, Range>() } else { Map.of_pairs([(Name("db"), any_version)]) }
    state.builds.put(("api", version_of(major)), Build { needs })
    state.has_run.put(("ring", "api", version_of(major)), "")
  }

  state.builds.put(("db", version_of(1)), Build { needs: Map() })
  running["db"] = version_of(1)
  running["api"] = version_of(last)
  for number in 0..1_998 {
    needs = Map.of_pairs([(Name("api"), any_version)])
    state.builds.put(("user-{number}", version_of(1)), Build { needs })
    running["user-{number}"] = version_of(1)
  }

  expect json.encode(moves_out(state, "ring", running, "db"))
    == `{"api":{"roll_back":"1.0.0"},"db":"remove"}`
}
