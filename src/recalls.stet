// Builds that have been marked as bad. A recall moves nothing.
import error
import json { Json }
import server/http { Request, Response, SignedIn }
import server/verbs { Verbs }
import ./access
import ./history { OfBuild, Recalled }
import ./names { Name, Reason }
import ./room
import ./services { view_build }
import ./state { database }
import ./versions { Version }

pub data Recall is Json { by: Text, at: Moment, reason: Text }

pub fn add_routes(edit router: http.Router<Text>) {
  router.write("PUT /services/:service/builds/:version/recall", add)
  router.write("DELETE /services/:service/builds/:version/recall", lift)
}

data NewRecall is Json { reason: Reason }

// If the build is recalled already, the first recall stands.
fn add(
  caller: SignedIn<Text>,
  request: Request,
  service: Name,
  version: Version,
  new: NewRecall,
) -> Response {
  space = room.measure()
  database.write(request, caller, (state, tx) => {
    build = error.found(state.builds.get((service, version)))
    if not access.has_role(state, tx.user_id, :release_manager) {
      access.require_developer_on(state, tx, error.found(state.services.get(service)).team)
    }

    if not state.recalls.has((service, version)) {
      NewRecall { reason } = new
      space.require_some()
      state.recalls.insert((service, version), Recall { by: tx.user_id, at: tx.now, reason })
      history.record(edit state, tx, :recalled(Recalled { service, version, reason }))
    }

    http.json_of(200, view_build(state, service, version, build))
  })
}

fn lift(caller: SignedIn<Text>, request: Request, service: Name, version: Version) -> Response {
  space = room.measure()
  database.write(request, caller, (state, tx) => {
    build = error.found(state.builds.get((service, version)))
    access.require_role(state, tx, :release_manager)
    if state.recalls.has((service, version)) {
      space.require_some()
      state.recalls.remove((service, version))
      history.record(edit state, tx, :recall_lifted(OfBuild { service, version }))
    }

    http.json_of(200, view_build(state, service, version, build))
  })
}
