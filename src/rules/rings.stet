// The rings themselves: their shares, their order, and which may be removed.
part of state

fn shares_stay_distinct(before: State, after: State) -> Bool {
  after.rings.all_changes(before.rings, (name, was, now) => {
    changed = now else return true
    was?.share == changed.share
      or after.rings.all()
        .to_list()
        .all(((other, ring)) => other == name or ring.share != changed.share)
  })
}

fn rings_stay_in_order(before: State, after: State) -> Bool {
  after.rings.all_changes(before.rings, (_, was, now) => match (was, now) {
    (some(old_ring), some(ring)) if ring.share != old_ring.share => before.rings.all()
      .to_list()
      .all(((name, old_other)) => {
        other = after.rings.get(name) else return true
        is_itself = old_other.share == old_ring.share
        is_itself or (other.share < ring.share) == (old_other.share < old_ring.share)
      })
    else => true
  })
}

fn new_shares_move_nothing(before: State, after: State) -> Bool {
  same_shares = after.rings.all_changes(before.rings, (_, was, now) => {
    was is none or now is none or was?.share == now?.share
  })

  same_shares
    or after.rings.all_changes(before.rings, (_, was, now) => was?.running == now?.running)
}

// Only a canceled rollout can outlast its ring.
fn rollouts_have_rings(before: State, after: State) -> Bool {
  after.rings.all_changes(before.rings, (name, _, now) => {
    now is not none or after.rollouts.count_by(it => it.uses_ring, name) == 0
  })
    and after.rollouts.all_changes(before.rollouts, (_, was, now) => {
      was is not none or (now is some(rollout) and after.rings.has(rollout.plan.ring))
    })
}
