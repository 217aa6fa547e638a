// Builds that have been marked as bad. A recall moves nothing, but no ring starts running its
// build, and no promotion makes another build rely on it.
part proofs/recalls

import error
import json { Json }
import server/http { Request, Response, SignedIn }
import server/verbs { Verbs }
import ./access
import ./compatibility { is_compatible }
import ./fallbacks
import ./gate { Obstacle }
import ./history { OfBuild, Recalled }
import ./ladder { goes_forward, runs }
import ./names { Name, Reason }
import ./paging { Page, Wanted }
import ./plans { Plan, version_after }
import ./rings { Ring }
import ./room
import ./services { view_build }
import ./state { database, State }
import ./versions { is_in_range, Version }

pub data Recall is Json { by: Text, at: Moment, reason: Text }

// This version of `service` would find the service that it `needs` at `found`, which is recalled.
pub data NeedsRecalled { service: Text, version: Version, needs: Text, found: Version }

pub spec fn brings_nothing_recalled(state: State, plan: Plan) -> Bool {
  every service, move in plan.moves {
    if move is :promote(version) | :roll_back(version) {
      state.recalls.row((service, version)) is none
    }
  }
}

pub spec fn needs_take_fallbacks(state: State, plan: Plan, ring: Ring) -> Bool {
  every service, move in plan.moves {
    if move is :promote(version) and state.builds.row((service, version)) is some(build) {
      every needed, range in build.needs {
        if version_after(ring.running, plan.moves, needed) is some(found)
            and is_in_range(found, range)
            and state.recalls.row((needed, found)) is not none {
          fallbacks.takes_newest(range, state, plan.ring, needed, found)
        }
      }
    }
  }
}

// The harm itself, stated without rollouts: when a change takes a ring forward to a build, that
// build's needs never stop a recalled one from going back to its newest fallback.
pub spec fn blocks_no_way_back(before: State, after: State) -> Bool {
  every ring: Text {
    every service: Text {
      if runs(after, ring, service) is some(version)
          and goes_forward(before, ring, service, version)
          and before.builds.row((service, version)) is some(build) {
        every needed, range in build.needs {
          if runs(after, ring, needed) is some(found)
              and before.recalls.row((needed, found)) is not none {
            fallbacks.takes_newest(range, before, ring, needed, found)
          }
        }
      }
    }
  }
}

pub fn obstacles(state: State, plan: Plan) -> List<Obstacle> {
  claim result.is_empty() == brings_nothing_recalled(state, plan)

  var found = List<Obstacle>()
  for service, move in plan.moves {
    if move.target() is some(version) and state.recalls.has((service, version)) {
      found.push(:recalled(OfBuild { service, version }))
    }
  }

  found
}

// Returns the needs of promoted builds that would keep a recalled build in the ring.
pub fn need_obstacles(state: State, plan: Plan, ring: Ring) -> List<Obstacle> {
  claim result.is_empty() == needs_take_fallbacks(state, plan, ring)

  running = plans.moved(ring.running, plan.moves)
  var in_the_way = List<Obstacle>()
  for service, move in plan.moves {
    :promote(version) = move else continue
    build =
      state.builds.get((service, version)) else panic("a rollout only names builds that exist")
    for needs, range in build.needs {
      found = running.get(needs) else continue
      if not range.allows(found) or not state.recalls.has((needs, found)) { continue }
      if not fallbacks.has_newest_in(range, state, plan.ring, needs, found) {
        in_the_way.push(:needs_recalled(NeedsRecalled { service, version, needs, found }))
      }
    }
  }

  in_the_way
}

pub fn add_routes(edit router: http.Router<Text>) {
  router.read("GET /recalls", list)
  router.write("PUT /services/:service/builds/:version/recall", add)
  router.write("DELETE /services/:service/builds/:version/recall", lift)
}

data StillRunning is Json { service: Text, version: Version, rings: List<Text> }

// Lists the recalled builds that still run somewhere.
fn list(_: SignedIn<Text>, request: Request, wanted: Wanted) -> Page<StillRunning> {
  database.read(request, state => {
    all_rings = rings.widest_first(state)
    recalled = state.recalls.all()
    page = recalled.page<StillRunning>(wanted.from, wanted.limit, ((service, version), _) => {
      names = all_rings.filter_map(((name, ring)) => {
        if ring.running.get(service) == version { copy name } else { none }
      })

      if names.is_empty() { none } else { StillRunning { service, version, rings: names } }
    })

    Page { items: page.items, next: page.next }
  })
}

data NewRecall is Json { reason: Reason }

// If the build is recalled already, the first recall stands.
fn add(
  caller: SignedIn<Text>,
  request: Request,
  service: Name,
  version: Version,
  new: NewRecall,
) -> Response {
  space = room.measure()
  database.write(request, caller, (state, tx) => {
    build = error.found(state.builds.get((service, version)))
    if not access.has_role(state, tx.user_id, :release_manager) {
      access.require_developer_on(state, tx, error.found(state.services.get(service)).team)
    }

    if state.recalls.has((service, version)) {
      space.save_nothing_if_full(edit tx)
    } else {
      NewRecall { reason } = new
      space.admit_urgent(edit state.allowances, edit tx)
      state.recalls.insert((service, version), Recall { by: tx.user_id, at: tx.now, reason })
      history.record(edit state, tx, :recalled(Recalled { service, version, reason }))
    }

    http.json_of(200, view_build(state, service, version, build))
  })
}

fn lift(caller: SignedIn<Text>, request: Request, service: Name, version: Version) -> Response {
  space = room.measure()
  database.write(request, caller, (state, tx) => {
    build = error.found(state.builds.get((service, version)))
    access.require_role(state, tx, :release_manager)
    if state.recalls.has((service, version)) {
      space.admit_urgent(edit state.allowances, edit tx)
      state.recalls.remove((service, version))
      history.record(edit state, tx, :recall_lifted(OfBuild { service, version }))
    } else {
      space.save_nothing_if_full(edit tx)
    }

    http.json_of(200, view_build(state, service, version, build))
  })
}
