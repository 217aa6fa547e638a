// The way that a build may move: up through the rings, one at a time.
import ./gate { Obstacle }
import ./rings { Ring }
import ./rollouts { Plan }
import ./state { State }
import ./versions { is_older, Version }

pub data WrongWay { service: Text, version: Version?, running: Version? }
pub data Skip { service: Text, version: Version, ring: Text }

pub spec fn is_in_order(state: State, plan: Plan, ring: Ring) -> Bool {
  every service, target in plan.moves { may_promote(state, ring, service, target) }
}

spec fn may_promote(state: State, ring: Ring, service: Text, target: Version?) -> Bool {
  version = target else return false
  (if ring.running.get(service) is some(current) { is_older(current, version) })
    and (if previous_ring(state, ring) is some((_, previous)) {
      previous.running.get(service) == version
    })
}

pub fn obstacles(state: State, plan: Plan, ring: Ring) -> List<Obstacle> {
  claim result.is_empty() == is_in_order(state, plan, ring)

  previous = previous_ring(state, ring)
  var found = List<Obstacle>()
  for service, target in plan.moves {
    running = ring.running.get(service)
    if target is not some(version) or (running is some(current) and version <= current) {
      found.push(:not_newer(WrongWay { service, version: target, running }))
    } else if previous is some((name, earlier)) and earlier.running.get(service) != version {
      found.push(:skips_ring(Skip { service, version, ring: name }))
    }
  }

  found
}

// Returns the widest of the rings that are narrower than this one, with its name.
fn previous_ring(state: State, ring: Ring) -> (Text, Ring)? {
  claim if result is some((name, previous)) {
    state.rings.row(name) == previous and previous.share < ring.share
  }

  claim every name: Text {
    if state.rings.row(name) is some(other) and other.share < ring.share {
      result is some((_, previous)) and other.share <= previous.share
    }
  }

  narrower = state.rings.all().to_list().filter(((_, other)) => other.share < ring.share)
  narrower.max_by(((_, other)) => other.share)
}
