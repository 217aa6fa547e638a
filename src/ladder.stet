// The way that a build may move: up through the rings, one at a time, or back to where it
// has been.
import json { Json }
import ./gate { Obstacle }
import ./plans { Move, Plan }
import ./rings { Ring }
import ./state { State }
import ./versions { is_older, Version }

pub data WrongWay { service: Text, version: Version, running: Version }
pub data Absent { service: Text }
pub data Untried { service: Text, version: Version }

// `from` ran when the rollout was requested, and `running` runs now.
pub data MovedOn { service: Text, from: Version?, running: Version? }
pub MovedOn is Json { writes_null = true }

// `ring` is the one that the build has to be running in first.
pub data Skip { service: Text, version: Version, ring: Text }

pub spec fn is_in_order(state: State, plan: Plan, ring: Ring) -> Bool {
  every service, move in plan.moves { may_move(state, plan, ring, service, move) }
}

spec fn may_move(state: State, plan: Plan, ring: Ring, service: Text, move: Move) -> Bool {
  running = ring.running.get(service)
  match move {
    :promote(version) => (if running is some(current) { is_older(current, version) })
      and (if previous_ring(state, ring) is some((_, previous)) {
        previous.running.get(service) == version
      })
    :roll_back(version) => running == plan.from.get(service)
      and if running is some(current) {
        is_older(version, current) and state.has_run.row((plan.ring, service, version)) is not none
      } else {
        may_put_back(state, plan.ring, service, version)
      }
    :remove => running == plan.from.get(service) and running is not none
  }
}

spec fn may_put_back(state: State, ring: Text, service: Text, version: Version) -> Bool {
  state.last_removed.row((ring, service)) == version
    and state.stable.row((service, version)) is not none
}

// If two rings had the same share, a build could go through either one and skip the other.
pub spec fn has_distinct_shares(state: State) -> Bool {
  every a: Text {
    every b: Text {
      if a != b and state.rings.row(a) is some(one) and state.rings.row(b) is some(other) {
        one.share != other.share
      }
    }
  }
}

// A ring that came before another still does. This is stated without the rows that changed.
pub spec fn keeps_order(before: State, after: State) -> Bool {
  every a: Text {
    every b: Text {
      if before.rings.row(a) is some(low)
          and before.rings.row(b) is some(high)
          and low.share < high.share
          and after.rings.row(a) is some(first)
          and after.rings.row(b) is some(second) {
        first.share < second.share
      }
    }
  }
}

// The harm itself, stated without rollouts: whenever a change gives a ring a new service or a newer
// build, that build was running in every ring that comes just before. The one exception is that a
// ring which lacks a service may get back the stable build that was last removed from it.
pub spec fn skips_no_ring(before: State, after: State) -> Bool {
  every name: Text {
    every service: Text {
      if runs(after, name, service) is some(version)
          and goes_forward(before, name, service, version) {
        has_reached(before, name, service, version)
      }
    }
  }
}

// Whether running this build would take the ring forward, which only a promotion can.
pub spec fn goes_forward(state: State, ring: Text, service: Text, version: Version) -> Bool {
  if runs(state, ring, service) is some(was) {
    is_older(was, version)
  } else {
    not may_put_back(state, ring, service, version)
  }
}

pub spec fn promotes_in_turn(state: State, plan: Plan) -> Bool {
  every service, move in plan.moves {
    if move is :promote(version) { has_reached(state, plan.ring, service, version) }
  }
}

spec fn has_reached(state: State, ring: Text, service: Text, version: Version) -> Bool {
  every previous: Text {
    if is_just_before(state, previous, ring) { runs(state, previous, service) == version }
  }
}

pub spec fn runs(state: State, ring: Text, service: Text) -> Version? {
  state.rings.row(ring)?.running.get(service)
}

spec fn is_just_before(state: State, previous: Text, next: Text) -> Bool {
  previous != next
    and state.rings.row(previous) is some(low)
    and state.rings.row(next) is some(high)
    and low.share <= high.share
    and every name: Text {
      if state.rings.row(name) is some(ring) { ring.share <= low.share or ring.share >= high.share }
    }
}

pub fn obstacles(state: State, plan: Plan, ring: Ring) -> List<Obstacle> {
  claim result.is_empty() == is_in_order(state, plan, ring)
  claim if result.is_empty() and has_distinct_shares(state) and state.rings.row(plan.ring) == ring {
    promotes_in_turn(state, plan)
  }

  previous = previous_ring(state, ring)
  var found = List<Obstacle>()
  for service, move in plan.moves {
    (from, running) = (plan.from.get(service), ring.running.get(service))
    obstacle = match move {
      :promote(version) => promotion_obstacle(service, version, running, previous)
      :roll_back(_) | :remove if running != from => :moved_on(MovedOn { service, from, running })
      :roll_back(version) => rollback_obstacle(state, plan.ring, service, version, running)
      :remove => if running is none { :not_running(Absent { service }) } else { none }
    }

    if obstacle is some(it) { found.push(it) }
  }

  found
}

fn promotion_obstacle(
  service: Text,
  version: Version,
  running: Version?,
  previous: (Text, Ring)?,
) -> Obstacle? {
  if running is some(current) and version <= current {
    :not_newer(WrongWay { service, version, running: current })
  } else if previous is some((name, ring)) and ring.running.get(service) != version {
    :skips_ring(Skip { service, version, ring: name })
  } else {
    none
  }
}

// A rollback is let off freezes and approvals, so it mustn't be a way to bring in something new.
fn rollback_obstacle(
  state: State,
  ring: Text,
  service: Text,
  version: Version,
  running: Version?,
) -> Obstacle? {
  current = running else {
    was_last_removed = state.last_removed.get((ring, service)) == version
    if was_last_removed and state.stable.has((service, version)) { return none }
    return :not_running(Absent { service })
  }

  if version >= current {
    :not_older(WrongWay { service, version, running: current })
  } else if not state.has_run.has((ring, service, version)) {
    :never_ran(Untried { service, version })
  } else {
    none
  }
}

// Returns the widest of the rings that are narrower than this one, with its name.
fn previous_ring(state: State, ring: Ring) -> (Text, Ring)? {
  claim if result is some((name, previous)) {
    state.rings.row(name) == previous and previous.share < ring.share
  }

  claim every name: Text {
    if state.rings.row(name) is some(other) and other.share < ring.share {
      result is some((_, previous)) and other.share <= previous.share
    }
  }

  narrower = state.rings.all().to_list().filter(((_, other)) => other.share < ring.share)
  narrower.max_by(((_, other)) => other.share)
}
