// Why a way out works: services only go back to their fallbacks, and no unmet need is overlooked.
part of way_out

// State.rules proves that every ring is compatible.
spec fn is_sound(state: State, service: Text, version: Version, item: Item) -> Bool {
  state.rings.row(item.ring) is some(ring)
    and ring.running.get(service) == version
    and if item.moves is some(moves) and is_compatible(state.builds, ring.running) {
      leads_out(state, item.ring, ring.running, service, moves)
    }
}

// The harm of a way out that's wrong: someone follows it in an incident, and it's refused, or
// leaves the build running.
pub proof fn works_if_nothing_changes(
  state: State,
  service: Text,
  version: Version,
  rollout: Rollout,
  ring: Ring,
  now: Moment,
) {
  require state.rings.row(rollout.plan.ring) == ring and is_compatible(state.builds, ring.running)
  require is_sound(state, service, version, Item {
    ring: rollout.plan.ring,
    moves: rollout.plan.moves,
  })

  require rollout.plan.from == plans.from_versions(ring.running, rollout.plan.moves)

  claim version_after(ring.running, rollout.plan.moves, service) != version
  claim gate.may_take_effect(state, rollout, ring, now)
    == (approvals.is_approved(state, rollout, ring, now)
      and exposure.is_within_cap(state, rollout.plan, ring))

  prove ladder.is_in_order(state, rollout.plan, ring)
  prove taken_back.brings_nothing_back(state, rollout.plan)
  prove recalls.brings_nothing_recalled(state, rollout.plan)
  prove recalls.needs_take_fallbacks(state, rollout.plan, ring)
  prove freezes.breaks_no_freeze(state, rollout.plan, now)
  prove is_compatible(state.builds, moved(ring.running, rollout.plan.moves))
}

spec fn leads_out(state: State, ring: Text, running: Running, service: Text, moves: Moves) -> Bool {
  moves.has(service)
    and (every after: Running {
      if every name: Text { after.get(name) == version_after(running, moves, name) } {
        is_compatible(state.builds, after)
      }
    })
    and every name, move in moves {
      running.get(name) is some(from)
        and (move is :remove
          or (move is :roll_back(version) and is_fallback(state, ring, name, version, from)))
    }
}

spec fn Paper.range_needed(self, state: State, user: Text, needed: Text) -> Range? {
  version = try @running.get(user)
  state.builds.row((user, version))?.needs.get(needed)
}

spec fn Paper.lacks(self, state: State, user: Text, needed: Text) -> Bool {
  @range_needed(state, user, needed) is some(range)
    and not (@running.get(needed) is some(found) and is_in_range(found, range))
}

spec fn Paper.has_noted(self, user: Text, needed: Text) -> Bool {
  @unmet.get(user) is some(others) and others.has(needed)
}

// The range gives every version that's newer than `edge`, up to `found`, the same answer.
spec fn is_steady(range: Range, edge: Version, found: Version) -> Bool {
  every version: Version {
    if is_older(edge, version) and is_older(version, found) {
      is_in_range(version, range) == is_in_range(found, range)
    }
  }
}

spec fn Paper.is_steady_above(self, state: State, user: Text, needed: Text, edge: Version) -> Bool {
  if @range_needed(state, user, needed) is some(range) and @running.get(needed) is some(found) {
    is_steady(range, edge, found)
  }
}

// The need is noted if it's unmet, and will be judged again before that can change.
spec fn Paper.is_tracked(self, state: State, user: Text, needed: Text) -> Bool {
  (if @lacks(state, user, needed) { @has_noted(user, needed) })
    and if @range_needed(state, user, needed) is not none and @users.get(needed) is some(users) {
      users.get(user) is some(edge) and @is_steady_above(state, user, needed, edge)
    }
}

spec fn Paper.overlooks_nothing(self, state: State) -> Bool {
  (every service, version in @running { state.builds.row((service, version)) is not none })
    and every user: Text {
      every needed: Text { @is_tracked(state, user, needed) }
    }
}

// Nothing has moved since `earlier`, and nothing that it knew has been lost.
spec fn Paper.adds_to(self, state: State, earlier: Paper) -> Bool {
  @ring == earlier.ring
    and identical(@running, earlier.running)
    and (every name: Text { @users.has(name) == earlier.users.has(name) })
    and every user: Text {
      every needed: Text {
        if earlier.is_tracked(state, user, needed) { @is_tracked(state, user, needed) }
      }
    }
}

spec fn Paper.is_back(self, service: Text, target: Version?) -> Bool {
  if target is some(version) {
    @running.get(service) is some(from) and is_older(version, from)
  }
}

spec fn Paper.is_affected(self, user: Text, needed: Text, target: Version?) -> Bool {
  users = @users.get(needed) else return @running.has(user)
  users.get(user) is some(edge) and if target is some(version) { not is_older(edge, version) }
}

spec fn Paper.only_went_back(self, state: State, start: Running) -> Bool {
  every service: Text {
    if @users.has(service) {
      start.get(service) is some(from)
        and if @running.get(service) is some(version) {
          is_fallback(state, @ring, service, version, from)
        }
    } else {
      @running.get(service) == start.get(service)
    }
  }
}
