// Compares the server with a plain model of README.md's rules, which calls none of its code.
// Versions are single numbers here, and 2 stands for 2.0.0.
import server/scenarios { kill, move_clock, start }
import ./scenes { Company, lift_recall, outcome, recall, refusal, sign_off, with_company }

type App = api | web | db
type Major = Int where 1 <= it <= 3
type WholeShare = Int where 0 <= it <= 30

table Stage | first_share: Int | needs_approval: Bool {
  staging   | 0                | false
  canary    | 5                | false
  wide      | 15               | true
}

// A build of `app` can use `other` at `more` versions, starting from `lowest`.
data Need { app: App, major: Major, other: App, lowest: Major, more: Major }

// `follow` promotes whatever the ring before has, so that many steps get through.
type Wish = follow | promote(Major) | roll_back(Major) | remove
type Signing = none_given | shop_only | both | both_long_ago

type Step =
  | roll_out(Stage, (App, Wish), (App, Wish)?, Signing)
  | request_for_later(Stage, (App, Wish), (App, Wish)?)
  | apply_earlier
  | climb(App, Major)
  | remove_and_undo(Stage, App)
  | promote_twice(Stage, App, Major, Wish)
  | lean_on_recalled(u8, Major, Major)
  | toggle_freeze(Stage)
  | declare_stable(App, Major)
  | toggle_recall(App, Major)
  | set_share(Stage, WholeShare)
  | crash

type Steps = List<Step> where it.size <= 16

// `from` is all that ran when it was requested, and `taken_out` is what has been rolled back or
// removed since.
data Requested {
  id: Text,
  stage: Stage,
  wishes: Map<App, Wish>,
  from: Map<(Stage, App), Int>,
  taken_out: Set<(Stage, App, Int)> = Set(),
}

type Model {
  needs: Map<(App, Int, App), Need> = Map(),
  shares: Map<Stage, Int> = Map.of(Stage.all, stage => (stage, stage.first_share)),
  running: Map<(Stage, App), Int> = Map(),
  has_run: Set<(Stage, App, Int)> = Set(),
  last_removed: Map<(Stage, App), Int> = Map(),
  stable: Set<(App, Int)> = Set(),
  recalled: Set<(App, Int)> = Set(),
  freezes: Map<Stage, Text> = Map(),
  waiting: List<Requested> = [],
}

fn Model.exposure(self) -> Int {
  App.all.sum(app => {
    var widest = 0
    for stage in Stage.all {
      if @running.get((stage, app)) is some(major) and not @stable.has((app, major)) {
        widest = @shares[stage]
      }
    }

    widest
  })
}

fn Model.before(self, stage: Stage, app: App) -> Int? {
  if stage is :staging { none } else { @running.get((Stage.all[Int(stage) - 1], app)) }
}

// Returns 0 if there's none.
fn Model.newest_fallback(self, stage: Stage, app: App, from: Int) -> Int {
  for major in reverse 1..from {
    if @has_run.has((stage, app, major)) and not @recalled.has((app, major)) { return major }
  }

  0
}

// Returns the types of the obstacles, and makes the moves if there are none.
fn Model.apply(edit self, requested: Requested, signing: Signing) -> Set<Text> {
  Requested { stage, wishes, from, taken_out, .. } = requested
  var found = Set<Text>(), next = copy self
  promotes = wishes.any((_, wish) => wish is :promote(_))
  if promotes and @freezes.has(stage) { found.add("frozen") }
  for app, wish in wishes {
    current = @running.get((stage, app)) else 0
    match wish {
      :promote(major) if major <= current => found.add("not_newer")
      :promote(major) if stage is not :staging and @before(stage, app) != major =>
        found.add("skips_ring")
      :roll_back(_) | :remove if current != (from.get((stage, app)) else 0) => found.add("moved_on")
      :roll_back(major)
        if current == 0
          and @last_removed.get((stage, app)) == major
          and @stable.has((app, major)) => {}
      :roll_back(_) | :remove if current == 0 => found.add("not_running")
      :roll_back(major) if major >= current => found.add("not_older")
      :roll_back(major) if not @has_run.has((stage, app, major)) => found.add("never_ran")
      else => {}
    }

    if wish is :promote(major) {
      if taken_out.has((stage, app, major)) { found.add("taken_back") }
    } else {
      for edit other in next.waiting { other.taken_out.add((stage, app, current)) }
    }

    is_signed = signing is :both or (signing is :shop_only and app is not :db)
    if promotes and stage.needs_approval and not is_signed { found.add("needs_approval") }
    if wish is :promote(major) | :roll_back(major) {
      if @recalled.has((app, major)) { found.add("recalled") }
      next.running[(stage, app)] = major
      next.has_run.add((stage, app, major))
    } else {
      _ = next.running.swap_remove((stage, app))
      next.last_removed[(stage, app)] = current
    }
  }

  for _, need in @needs {
    other = next.running.get((stage, need.other)) else 0
    is_usable = need.lowest <= other < need.lowest + need.more
    if next.running.get((stage, need.app)) == need.major and not is_usable {
      found.add("incompatible")
    }

    is_promoted = wishes.get(need.app) == some(:promote(need.major))
    if is_promoted and is_usable and @recalled.has((need.other, other)) {
      if @newest_fallback(stage, need.other, other) < need.lowest { found.add("needs_recalled") }
    }
  }

  if next.exposure() > 25 { found.add("over_cap") }
  if found.is_empty() { self = next }
  found
}

// Returns the refusal, or changes the share if there's none.
fn Model.set_share(edit self, stage: Stage, share: Int) -> Text? {
  var next = copy self
  next.shares[stage] = share
  if not (next.shares[:staging] < next.shares[:canary] < next.shares[:wide]) {
    return "409 out_of_order"
  }

  if next.exposure() > 25 { return "409 over_cap" }
  self = next
  none
}

fn add_builds(company: Company, model: Model) {
  for app in App.all {
    for major in 1..=3 {
      var needs = json.object()
      for other in App.all {
        need = model.needs.get((app, major, other)) else continue
        range = json.object()
          .put("at_least", "{need.lowest}.0.0")
          .put("below", "{need.lowest + need.more}.0.0")
        needs = needs.object(other.name, range)
      }

      company.add_build(app.name, "{major}.0.0", needs.finish())
    }
  }
}

fn request(company: Company, model: Model, stage: Stage, wanted: [(App, Wish)]) -> Requested {
  var wishes = Map<App, Wish>(), moves = json.object()
  for (app, wish) in wanted {
    wishes[app] = if wish is :follow { :promote(model.before(stage, app) else 1) } else { wish }
  }

  for app, wish in wishes {
    moves = match wish {
      :promote(major) => moves.object(app.name, json.object().put("promote", "{major}.0.0"))
      :roll_back(major) => moves.object(app.name, json.object().put("roll_back", "{major}.0.0"))
      else => moves.put(app.name, "remove")
    }
  }

  Requested { id: company.request(stage.name, moves.finish()), stage, wishes, from: model.running }
}

// Applies the same rollout in both, and expects the same obstacles.
fn compare(company: Company, edit model: Model, requested: Requested, signing: Signing) {
  id = requested.id
  if signing is not :none_given { _ = sign_off(company.shop_approver, id) }
  if signing is :both | :both_long_ago { _ = sign_off(company.other_approver, id) }
  if signing is :both_long_ago { move_clock(25h) }

  expected = model.apply(requested, signing)
  actual = Set<Text>.of(outcome(company.apply(id)).words().map(word => "{word}"))
  expect actual == if expected.is_empty() { Set<Text>.of(["applied"]) } else { expected }
}

fn take_step(company: Company, edit model: Model, step: Step) {
  match step {
    :roll_out(stage, first, second, signing) => {
      requested = request(company, model, stage, [first, second else first])
      compare(company, edit model, requested, signing)
    }
    :request_for_later(stage, first, second) => {
      requested = request(company, model, stage, [first, second else first])
      model.waiting.push(requested)
    }
    :apply_earlier => if model.waiting.pop() is some(requested) {
      compare(company, edit model, requested, :both)
    }
    :climb(app, major) => for stage in Stage.all {
      requested = request(company, model, stage, [(app, :promote(major))])
      compare(company, edit model, requested, :both)
    }
    :remove_and_undo(stage, app) => {
      major = model.running.get((stage, app)) else 1
      for wish in [Wish.remove, :roll_back(major)] {
        requested = request(company, model, stage, [(app, wish)])
        compare(company, edit model, requested, :none_given)
      }
    }
    // The second request waits while anything else is done to the service.
    :promote_twice(stage, app, major, between) => {
      take_step(company, edit model, :request_for_later(stage, (app, :promote(major)), none))
      take_step(company, edit model, :climb(app, major))
      take_step(company, edit model, :roll_out(stage, (app, between), none, :both))
    }
    // This takes one of the needs, recalls what would meet it, and promotes the build that has it.
    :lean_on_recalled(choice, first, second) => if not model.needs.is_empty() {
      need = model.needs.values()[Int(choice) % model.needs.size]
      for major in [first, second] { take_step(company, edit model, :climb(need.other, major)) }
      take_step(company, edit model, :toggle_recall(need.other, max(first, second)))
      take_step(company, edit model, :climb(need.app, need.major))
    }
    :toggle_freeze(stage) => if model.freezes.swap_remove(stage) is some(id) {
      _ = company.manager.delete("/freezes/{id}")
    } else {
      model.freezes[stage] = company.freeze(stage.name)
    }
    :declare_stable(app, major) => {
      _ = company.manager.put("/services/{app.name}/builds/{major}.0.0/stable", "")
      if not model.recalled.has((app, major)) { model.stable.add((app, major)) }
    }
    :toggle_recall(app, major) => if model.recalled.swap_remove((app, major)) {
      _ = lift_recall(company.manager, app.name, "{major}.0.0")
    } else {
      _ = recall(company.developer, app.name, "{major}.0.0")
      model.recalled.add((app, major))
    }
    :set_share(stage, share) => {
      reply = company.set_share(stage.name, "{share}")
      actual: Text? = if reply.status() == 200 { none } else { refusal(reply) }
      expect actual == model.set_share(stage, share)
    }
    :crash => {
      kill()
      start([])
    }
  }
}

test "the server agrees with a plain model" (needs: [Need; 4], steps: Steps) with scenarios {
  set_time_limit(5m)
  with_company(it => {
    var model = Model {}
    for need in needs {
      if need.app != need.other { model.needs[(need.app, need.major, need.other)] = need }
    }

    add_builds(it, model)
    for step in steps { take_step(it, edit model, step) }
    while not model.waiting.is_empty() { take_step(it, edit model, :apply_earlier) }

    expect it.manager.get("/exposure").json_at("total") == "{model.exposure()}.00"
    for stage in Stage.all {
      expect it.manager.get("/rings/{stage.name}").json_at("share") == "{model.shares[stage]}.00"
      running =
        json.try_decode<Map<Text, Text>>(it.running(stage.name)) else panic("it's an object")
      for app in App.all {
        expect running.get(app.name) == model.running.get((stage, app)).map(major => "{major}.0.0")
      }
    }
  })
}
