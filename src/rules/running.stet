// What runs in a ring, which only changes by a rollout that nothing stops.
part of state

// The harm itself, stated without rollouts or the gate.
fn no_recalled_build_starts(before: State, after: State) -> Bool {
  after.rings.all_changes(before.rings, (_, was, now) => {
    ring = now else return true
    ring.running.all((service, version) => {
      was?.running.get(service) == version or not before.recalls.has((service, version))
    })
  })
}

// A rollback or a removal only takes out what ran when it was requested.
fn rollbacks_are_fresh(before: State, after: State) -> Bool {
  after.rollouts.all_changes(before.rollouts, (_, _, now) => {
    Rollout { plan, status, .. } = now else return true
    status is not :applied or before.runs_what_it_is_from(plan)
  })
}

// Where a service isn't running, a rollback only adds the stable build that was last removed.
fn only_last_removed_is_put_back(before: State, after: State) -> Bool {
  after.rollouts.all_changes(before.rollouts, (_, _, now) => {
    Rollout { plan, status, .. } = now else return true
    status is not :applied or plan.moves.all((service, move) => {
      :roll_back(version) = move else return true
      before.rings.get(plan.ring)?.running.get(service) is not none
        or (before.last_removed.get((plan.ring, service)) == version
          and before.stable.has((service, version)))
    })
  })
}

// What runs changes only by a whole rollout that the gate lets through.
fn moves_are_gated(before: State, after: State, tx: Tx) -> Bool {
  after.rings.all_changes(before.rings, (name, was, now) => match (was, now) {
    (some(old_ring), some(ring)) => (ring.running == old_ring.running
        and ring.last_rollout == old_ring.last_rollout)
      or is_cleared(before, after, name, old_ring, ring, tx.now)
    (some(ring), none) | (none, some(ring)) => ring.running.is_empty()
    (none, none) => true
  })
}

// A rollout that counts as applied has made all its moves.
fn moves_are_carried_out(before: State, after: State) -> Bool {
  after.rollouts.all_changes(before.rollouts, (_, _, now) => {
    Rollout { plan, status, .. } = now else return true
    if status is not :applied { return true }
    was = before.rings.get(plan.ring) else return false
    after.rings.get(plan.ring)?.running.value == plans.moved(was.running, plan.moves)
  })
}

// Adding up the exposure takes a while, so it's left out when nothing could have raised it.
fn stays_within_cap(before: State, after: State) -> Bool {
  cannot_be_over = after.cap >= before.cap
    and after.rings.all_changes(before.rings, (_, _, _) => false)
    and after.stable.all_old_rows(before.stable, _ => false)
  cannot_be_over or exposure.total(after) <= after.cap
}

// Whether a ring's edit is exactly that of a rollout which this change applies, and which the gate
// lets through.
fn is_cleared(before: State, after: State, name: Str, was: Ring, ring: Ring, now: Moment) -> Bool {
  id = ring.last_rollout else return false
  rollout = before.rollouts.get(id) else return false
  rollout.status is :pending
    and after.rollouts.get(id)?.status == :applied
    and rollout.plan.ring == name
    and ring.running.value == plans.moved(was.running, rollout.plan.moves)
    and gate.obstacles(before, rollout, was, now).is_empty()
}
