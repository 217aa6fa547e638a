// Services, each owned by a team, and their builds.
import error
import json { Json }
import server/http { Created, Reply, Request, Response, SignedIn }
import server/store
import server/verbs { Verbs }
import ./access
import ./history { OfBuild, ServiceAdded }
import ./names { Name }
import ./paging { Page, Wanted }
import ./recalls { Recall }
import ./room
import ./state { database, State }
import ./versions { Range, Version }

// With the limit on a build's needs, this bounds the work of judging a request.
const max_services = 2_000

pub data Service { team: Name }

// The services that have to run in the same ring as a build, and the versions that it can use.
pub type Needs = Map<Name, Range> where it.size <= 100

// A build never changes, since it was judged and approved as it is.
pub data Build { needs: Needs }

pub type Builds = store.Table<(Text, Version), Build>  // by service and version

pub fn add_routes(edit router: http.Router<Text>) {
  router.read("GET /services", list)
  router.write("POST /services", add)
  router.read("GET /services/:service/builds", list_builds)
  router.read("GET /services/:service/builds/:version", show_build)
  router.write("POST /services/:service/builds", add_build)
  router.write("PUT /services/:service/builds/:version/stable", declare_stable)
}

data NamedService is Json { name: Name, team: Name }

fn list(_: SignedIn<Text>, request: Request, wanted: Wanted) -> Page<NamedService> {
  database.read(request, state => {
    page = state.services.all()
      .page(wanted.from, wanted.limit, (name, service) => NamedService { name, team: service.team })
    Page { items: page.items, next: page.next }
  })
}

fn add(caller: SignedIn<Text>, request: Request, new: NamedService) -> Response {
  space = room.measure()
  database.write(request, caller, (state, tx) => {
    access.require_developer_on(state, tx, new.team)
    if state.services.has(new.name) {
      fail error.conflict("that name is taken", code: "name_taken")
    }

    if state.services.size() >= max_services {
      fail error.conflict("there can be at most {max_services} services", code: "over_quota")
    }

    space.refuse_if_full()
    state.services.insert(new.name, Service { team: new.team })
    history.record(edit state, tx, :service_added(ServiceAdded {
      service: new.name,
      team: new.team,
    }))

    Created(new).respond()
  })
}

pub data BuildView {
  service: Text,
  version: Version,
  needs: Needs,
  is_stable: Bool,
  recall: Recall?,
}

pub BuildView is Json { writes_null = true }

pub fn view_build(state: State, service: Str, version: Version, build: Build) -> BuildView {
  BuildView {
    service,
    version,
    needs: build.needs,
    is_stable: state.stable.has((service, version)),
    recall: state.recalls.get((service, version)),
  }
}

fn list_builds(
  _: SignedIn<Text>,
  request: Request,
  service: Name,
  wanted: Wanted,
) -> Page<BuildView> {
  database.read(request, state => {
    _ = error.found(state.services.get(service))
    builds = state.builds.all().under(service).reversed()
    page = builds.page(
      wanted.from,
      wanted.limit,
      ((_, version), build) => view_build(state, service, version, build),
    )
    Page { items: page.items, next: page.next }
  })
}

fn show_build(_: SignedIn<Text>, request: Request, service: Name, version: Version) -> BuildView {
  database.read(
    request,
    state => view_build(state, service, version, error.found(state.builds.get((service, version)))),
  )
}

data NewBuild is Json { version: Version, needs: Needs = Map() }

fn add_build(caller: SignedIn<Text>, request: Request, service: Name, new: NewBuild) -> Response {
  space = room.measure()
  database.write(request, caller, (state, tx) => {
    NewBuild { version, needs } = new
    access.require_developer_on(state, tx, error.found(state.services.get(service)).team)
    check_needs(state, service, needs)
    if state.builds.has((service, version)) {
      fail error.conflict("that version is taken, and a build can't change", code: "version_taken")
    }

    build = Build { needs }
    space.refuse_if_full()
    state.builds.insert((service, version), build)
    history.record(edit state, tx, :build_added(OfBuild { service, version }))
    Created(view_build(state, service, version, build)).respond()
  })
}

// A build can't be mended later, so this refuses what can only be a slip.
fn check_needs(state: State, service: Str, needs: Needs) {
  for needed, range in needs {
    problem = if needed == service {
      error.bad_request("a build can't need its own service", code: "needs_itself")
    } else if not state.services.has(needed) {
      error.bad_request("there's no such service", code: "unknown_service")
    } else if range.below is some(limit) and limit <= range.at_least {
      error.bad_request("below has to be newer than at_least", code: "empty_range")
    } else {
      continue
    }

    fail error.with_field(problem, "needs.{needed}")
  }
}

// This is final. A build that turns out to be bad is recalled and rolled back.
fn declare_stable(
  caller: SignedIn<Text>,
  request: Request,
  service: Name,
  version: Version,
) -> Response {
  database.write(request, caller, (state, tx) => {
    access.require_role(state, tx, :release_manager)
    build = error.found(state.builds.get((service, version)))
    if state.stable.has((service, version)) {
      room.leave_to_store()
    } else if state.recalls.has((service, version)) {
      fail error.conflict("it has been recalled", code: "recalled")
    } else {
      room.admit_always(edit tx)
      state.stable.insert((service, version), tx.now)
      history.record(edit state, tx, :declared_stable(OfBuild { service, version }))
    }

    http.json_of(200, view_build(state, service, version, build))
  })
}
