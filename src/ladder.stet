// The way that a build may move: up through the rings, one at a time, or back to where it
// has been.
import ./gate { Obstacle }
import ./plans { Move, Plan }
import ./rings { Ring }
import ./state { State }
import ./versions { is_older, Version }

pub data WrongWay { service: Text, version: Version, running: Version }
pub data Absent { service: Text }
pub data Untried { service: Text, version: Version }

// `ring` is the one that the build has to be running in first.
pub data Skip { service: Text, version: Version, ring: Text }

pub spec fn is_in_order(state: State, plan: Plan, ring: Ring) -> Bool {
  every service, move in plan.moves { may_move(state, plan, ring, service, move) }
}

spec fn may_move(state: State, plan: Plan, ring: Ring, service: Text, move: Move) -> Bool {
  running = ring.running.get(service)
  match move {
    :promote(version) => (if running is some(current) { is_older(current, version) })
      and (if previous_ring(state, ring) is some((_, previous)) {
        previous.running.get(service) == version
      })
    :roll_back(version) => running is some(current)
      and is_older(version, current)
      and state.has_run.row((plan.ring, service, version)) is not none
    :remove => running is not none
  }
}

pub fn obstacles(state: State, plan: Plan, ring: Ring) -> List<Obstacle> {
  claim result.is_empty() == is_in_order(state, plan, ring)

  previous = previous_ring(state, ring)
  var found = List<Obstacle>()
  for service, move in plan.moves {
    running = ring.running.get(service)
    obstacle = match move {
      :promote(version) => promotion_obstacle(service, version, running, previous)
      :roll_back(version) => rollback_obstacle(state, plan.ring, service, version, running)
      :remove => if running is none { :not_running(Absent { service }) } else { none }
    }

    if obstacle is some(it) { found.push(it) }
  }

  found
}

fn promotion_obstacle(
  service: Text,
  version: Version,
  running: Version?,
  previous: (Text, Ring)?,
) -> Obstacle? {
  if running is some(current) and version <= current {
    :not_newer(WrongWay { service, version, running: current })
  } else if previous is some((name, ring)) and ring.running.get(service) != version {
    :skips_ring(Skip { service, version, ring: name })
  } else {
    none
  }
}

// A rollback is let off freezes and approvals, so it mustn't be a way to bring in something new.
fn rollback_obstacle(
  state: State,
  ring: Text,
  service: Text,
  version: Version,
  running: Version?,
) -> Obstacle? {
  current = running else return :not_running(Absent { service })
  if version >= current {
    :not_older(WrongWay { service, version, running: current })
  } else if not state.has_run.has((ring, service, version)) {
    :never_ran(Untried { service, version })
  } else {
    none
  }
}

// Returns the widest of the rings that are narrower than this one, with its name.
fn previous_ring(state: State, ring: Ring) -> (Text, Ring)? {
  claim if result is some((name, previous)) {
    state.rings.row(name) == previous and previous.share < ring.share
  }

  claim every name: Text {
    if state.rings.row(name) is some(other) and other.share < ring.share {
      result is some((_, previous)) and other.share <= previous.share
    }
  }

  narrower = state.rings.all().to_list().filter(((_, other)) => other.share < ring.share)
  narrower.max_by(((_, other)) => other.share)
}
