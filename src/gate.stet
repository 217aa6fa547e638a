// Decides whether a rollout may take effect. It's asked in the change that applies the rollout, so
// nothing can come between the two.
import json { Json }
import ./access
import ./approvals
import ./compatibility
import ./exposure
import ./freezes
import ./history { OfBuild }
import ./ladder
import ./plans { moved }
import ./recalls
import ./rings { Ring }
import ./rollouts { Rollout }
import ./state { State }
import ./taken_back

pub type Obstacle =
  | not_newer(ladder.WrongWay)
  | skips_ring(ladder.Skip)
  | moved_on(ladder.MovedOn)
  | not_older(ladder.WrongWay)
  | not_running(ladder.Absent)
  | never_ran(ladder.Untried)
  | taken_back(OfBuild)
  | recalled(OfBuild)
  | needs_recalled(recalls.NeedsRecalled)
  | frozen(freezes.FreezeView)
  | needs_approval(approvals.Shortfall)
  | over_cap(exposure.Excess)
  | incompatible(compatibility.Conflict)

pub Obstacle is Json { tag = :member("type") }

// The rules of a release. Each part is defined in its own module, apart from the code that tests
// it.
pub spec fn may_take_effect(state: State, rollout: Rollout, ring: Ring, now: Moment) -> Bool {
  plan = rollout.plan
  ladder.is_in_order(state, plan, ring)
    and taken_back.brings_nothing_back(state, plan)
    and recalls.brings_nothing_recalled(state, plan)
    and recalls.needs_take_fallbacks(state, plan, ring)
    and freezes.breaks_no_freeze(state, plan, now)
    and approvals.is_approved(state, rollout, ring, now)
    and exposure.is_within_cap(state, plan, ring)
    and compatibility.is_compatible(state.builds, moved(ring.running, plan.moves))
}

// Returns everything that stops the rollout. `ring` is the ring that it names.
pub fn obstacles(state: State, rollout: Rollout, ring: Ring, now: Moment) -> List<Obstacle> {
  claim result.is_empty() == may_take_effect(state, rollout, ring, now)
  claim if result.is_empty()
      and ladder.has_distinct_shares(state)
      and state.rings.row(rollout.plan.ring) == ring {
    ladder.promotes_in_turn(state, rollout.plan)
  }

  plan = rollout.plan
  ladder.obstacles(state, plan, ring)
    + taken_back.obstacles(state, plan)
    + recalls.obstacles(state, plan)
    + recalls.need_obstacles(state, plan, ring)
    + freezes.obstacles(state, plan, now)
    + approvals.obstacles(state, rollout, ring, now)
    + exposure.obstacles(state, plan, ring)
    + compatibility.obstacles(state.builds, moved(ring.running, plan.moves))
}

// The harm of a gate that's too strict: a team can't take its own bad build away. No freeze or want
// of approval stops that, and nor does the cap, unless they go back to a build that isn't stable.
pub proof fn own_rollback_is_not_held_up(state: State, rollout: Rollout, ring: Ring, now: Moment) {
  require exposure.is_capped(state) and state.rings.row(rollout.plan.ring) == ring
  require every name, move in rollout.plan.moves {
    move is not :promote(_)
      and state.services.row(name) is some(service)
      and access.is_teams_own(state, rollout.plan, service.team)
  }

  claim freezes.breaks_no_freeze(state, rollout.plan, now)
  claim approvals.is_approved(state, rollout, ring, now)
  claim if exposure.brings_nothing_unstable(state, rollout.plan) {
    exposure.is_within_cap(state, rollout.plan, ring)
  }

  if exposure.brings_nothing_unstable(state, rollout.plan) {
    exposure.stable_builds_always_fit(state, rollout.plan, ring)
  }
}
