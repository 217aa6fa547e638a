// Why a rollout that the gate lets through starts no recalled build.
part of state

// `after` is any state in which the plan's moves, and no others, have been made.
pub proof fn gate_keeps_recalls_out(before: State, after: State, plan: Plan, ring: Ring) {
  require before.rings.row(plan.ring) == ring and recalls.brings_nothing_recalled(before, plan)
  require every name: Text {
    every service: Text {
      ladder.runs(after, name, service)
        == if name == plan.ring {
          plans.version_after(ring.running, plan.moves, service)
        } else {
          ladder.runs(before, name, service)
        }
    }
  }

  claim no_recalled_build_starts(before, after)
}
