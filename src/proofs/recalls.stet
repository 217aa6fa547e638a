// Why a promotion that the gate lets through never blocks a recalled build's way back.
part of recalls

// `after` is any state in which the plan's moves, and no others, have been made.
pub proof fn gate_leaves_a_way_back(before: State, after: State, plan: Plan, ring: Ring) {
  require before.rings.row(plan.ring) == ring
  require ladder.is_in_order(before, plan, ring) and needs_take_fallbacks(before, plan, ring)
  require every name: Text {
    every service: Text {
      runs(after, name, service)
        == if name == plan.ring {
          version_after(ring.running, plan.moves, service)
        } else {
          runs(before, name, service)
        }
    }
  }

  claim if after.rings.row(plan.ring) is some(now) and is_compatible(before.builds, now.running) {
    blocks_no_way_back(before, after)
  }

  prove every name: Text {
    every service: Text {
      if runs(after, name, service) is some(version)
          and goes_forward(before, name, service, version) {
        name == plan.ring and plan.moves.get(service) == some(:promote(version))
      }
    }
  }
}
