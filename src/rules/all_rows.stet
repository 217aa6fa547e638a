// What's true of all of the rows. `State.rules` proves that no change makes it false.
part of state

// The harm itself, stated without the gate.
spec fn State.is_compatible(self) -> Bool {
  every name: Text {
    if @rings.row(name) is some(ring) { compatibility.is_compatible(@builds, ring.running) }
  }
}

// This is stated without the index that the route and its rule both count by.
spec fn State.has_rings_in_use(self) -> Bool {
  every id: Text {
    if @rollouts.row(id) is some(rollout) and rollout.status is not :canceled {
      @rings.row(rollout.plan.ring) is not none
    }
  }
}

pub proof fn new_state_is_valid() {
  claim State {}.is_compatible()
  claim State {}.has_rings_in_use()
  claim exposure.is_capped(State {})
  claim ring_past.notes_what_runs(State {})
  claim ladder.has_distinct_shares(State {})
}
