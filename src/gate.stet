// Decides whether a rollout may take effect. It's asked in the change that applies the rollout, so
// nothing can come between the two.
import json { Json }
import ./compatibility
import ./ladder
import ./rings { Ring, Running }
import ./rollouts { Moves, Plan }
import ./state { State }

pub type Obstacle =
  | not_newer(ladder.WrongWay)
  | skips_ring(ladder.Skip)
  | incompatible(compatibility.Conflict)

pub Obstacle is Json { tag = :member("type") }

pub spec fn may_take_effect(state: State, plan: Plan, ring: Ring) -> Bool {
  ladder.is_in_order(state, plan, ring)
    and compatibility.is_compatible(state.builds, moved(ring.running, plan.moves))
}

// Returns everything that stops the plan. `ring` is the ring that it names.
pub fn obstacles(state: State, plan: Plan, ring: Ring) -> List<Obstacle> {
  claim result.is_empty() == may_take_effect(state, plan, ring)

  ladder.obstacles(state, plan, ring)
    + compatibility.obstacles(state.builds, moved(ring.running, plan.moves))
}

// Returns what would run after the moves.
pub fn moved(running: Running, moves: Moves) -> Running {
  claim every service: Text {
    result.get(service)
      == if moves.get(service) is some(target) { target } else { running.get(service) }
  }

  var after = copy running
  for service, target in moves {
    if target is some(version) { after[service] = version } else { _ = after.swap_remove(service) }
  }

  after
}
