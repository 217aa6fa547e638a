// Periods when promotions stop. Rollbacks go on.
import error
import json { Json }
import server/http { Created, Reply, Request, Response, SignedIn }
import server/store
import server/verbs { Verbs }
import ./access
import ./gate { Obstacle }
import ./history
import ./names { Name, Reason }
import ./paging { Page, Wanted }
import ./plans { Plan }
import ./room
import ./state { database, State }

const max_unended = 1_000

// Replies give times in UTC, and RFC 3339 has four digits for the year.
pub const year_10000 = Moment.from_seconds(253_402_300_800)

// It includes `starts`, but not `ends`. With no ring, it covers them all, even those added later.
// One that began as it was declared `is_immediate`, and holds even if the clock is then set back.
pub data Freeze {
  ring: Text?,
  starts: Moment,
  ends: Moment,
  reason: Text,
  is_immediate: Bool = false,
}

pub data FreezeIndexes { ends: store.Index<Moment> }

pub FreezeIndexes is store.Indexes<Text, Freeze> {
  fn add_keys(edit self, _id: Text, freeze: Freeze) { @ends.add(freeze.ends) }
}

pub data FreezeView { id: Text, ring: Text?, starts: Moment, ends: Moment, reason: Text }
pub FreezeView is Json { writes_null = true }

fn view(id: Str, freeze: Freeze) -> FreezeView {
  Freeze { ring, starts, ends, reason, .. } = freeze
  FreezeView { id, ring, starts, ends, reason }
}

pub spec fn breaks_no_freeze(state: State, plan: Plan, now: Moment) -> Bool {
  not plan.is_promotion() or every id: Text {
    if state.freezes.row(id) is some(freeze)
        and (freeze.is_immediate or freeze.starts <= now)
        and now < freeze.ends {
      freeze.ring is some(ring) and ring != plan.ring
    }
  }
}

pub fn obstacles(state: State, plan: Plan, now: Moment) -> List<Obstacle> {
  claim result.is_empty() == breaks_no_freeze(state, plan, now)

  if not plan.is_promotion() { return [] }
  in_force = unended(state, now).filter(((_, freeze)) => {
    (freeze.is_immediate or freeze.starts <= now)
      and (freeze.ring is none or freeze.ring == plan.ring)
  })

  in_force.map(((id, freeze)) => Obstacle.frozen(view(id, freeze)))
}

fn unended(state: State, now: Moment) -> List<(Text, Freeze)> {
  claim every (id, freeze) in result { state.freezes.row(id) == freeze and now < freeze.ends }
  claim every id: Text {
    if state.freezes.row(id) is some(freeze) and now < freeze.ends { result.has((id, freeze)) }
  }

  state.freezes.all_by(it => it.ends).after(now).to_list()
}

pub fn add_routes(edit router: http.Router<Text>) {
  router.read("GET /freezes", list)
  router.write("POST /freezes", declare)
  router.write("DELETE /freezes/:id", lift)
}

// Lists the freezes that haven't ended. The others are in the history.
fn list(_: SignedIn<Text>, request: Request, wanted: Wanted) -> Page<FreezeView> {
  now = Clock.now()
  database.read(request, state => {
    rows = state.freezes.all_by(it => it.ends).after(now)
    page = rows.page(wanted.from, wanted.limit, (id, freeze) => view(id, freeze))
    Page { items: page.items, next: page.next }
  })
}

type End = Moment where it < year_10000, "must be before the year 10000 in UTC"
data NewFreeze is Json { ring: Name? = none, starts: Moment? = none, ends: End, reason: Reason }

fn declare(caller: SignedIn<Text>, request: Request, new: NewFreeze) -> Response {
  database.write(request, caller, (state, tx) => {
    access.require_role(state, tx, :release_manager)
    if new.ring is some(ring) and not state.rings.has(ring) {
      fail error.with_field(error.bad_request("there's no such ring", code: "unknown_ring"), "ring")
    }

    // A freeze can't reach into the past, or the history would show promotions that broke it.
    starts = if new.starts is some(asked) and asked > tx.now { asked } else { tx.now }
    if new.ends <= starts {
      problem =
        error.bad_request("it has to end in the future, after it starts", code: "empty_period")
      fail error.with_field(problem, "ends")
    }

    if unended(state, tx.now).size >= max_unended {
      fail error.conflict("at most {max_unended} freezes can be ahead", code: "over_quota")
    }

    NewFreeze { ring, ends, reason, .. } = new
    (id, freeze) =
      (tx.new_id(), Freeze { ring, starts, ends, reason, is_immediate: starts == tx.now })
    room.admit_always(edit tx)
    state.freezes.insert(id, freeze)
    history.record(edit state, tx, :freeze_declared(view(id, freeze)))
    Created(view(id, freeze)).respond()
  })
}

fn lift(caller: SignedIn<Text>, request: Request, id: Str) -> Response {
  database.write(request, caller, (state, tx) => {
    access.require_role(state, tx, :release_manager)
    freeze = error.found(state.freezes.get(id))
    room.leave_to_store()
    state.freezes.remove(id)
    history.record(edit state, tx, :freeze_lifted(view(id, freeze)))
    http.empty(204)
  })
}
