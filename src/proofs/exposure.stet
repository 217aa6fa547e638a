// Why exposure stays within the cap: a rollout raises it only to what the gate saw, a change that
// widens a ring adds it up afterward, and nothing else can raise it.
part of exposure

spec fn all_services(state: State) -> [Text] {
  claim every service: Text {
    result.has(service) == (state.services.row(service) is not none)
  }

  claim has_no_repeats(result)

  state.services.entries().map(((service, _)) => service)
}

spec fn all_rings(state: State) -> [Ring] { state.rings.entries().map(((_, ring)) => ring) }

spec fn rings_other_than(state: State, left_out: Text) -> [Ring] {
  claim every name: Text {
    if name != left_out and state.rings.row(name) is some(ring) { result.has(ring) }
  }

  claim every ring in result {
    any (name, other) in state.rings.entries() { name != left_out and other == ring }
  }

  state.rings.entries().filter(((name, _)) => name != left_out).map(((_, ring)) => ring)
}

spec fn has_no_repeats(names: [Text]) -> Bool {
  every j in 0..names.size {
    every i in 0..j { names[i] != names[j] }
  }
}

// If no service of `after` is exposed by more than its limit, the total is within their sum.
proof fn within_limits(after: State, before: State, limit: fn(Text) -> Int) {
  require every service: Text { limit(service) >= 0 }
  require every name: Text {
    every service: Text {
      if after.rings.row(name) is some(ring) and is_unstable_in(after, ring, service) {
        before.services.row(service) is not none and ring.share.units <= limit(service)
      }
    }
  }

  claim exposed(after, all_rings(after)) <= all_services(before).sum(limit)

  prove every service: Text {
    widest = widest_unstable(after, all_rings(after), service)
    widest == 0 or (before.services.row(service) is not none and widest <= limit(service))
  }

  sum_within(
    all_services(after),
    all_services(before),
    service => widest_unstable(after, all_rings(after), service),
    limit,
  )
}

// The two lists differ when a service is added. Each step takes one name out of both.
proof fn sum_within(
  some_names: [Text],
  names: [Text],
  part: fn(Text) -> Int,
  limit: fn(Text) -> Int,
) {
  require has_no_repeats(some_names)
  require every name in names { limit(name) >= 0 }
  require every name in some_names {
    part(name) == 0 or (names.has(name) and part(name) <= limit(name))
  }

  claim some_names.sum(part) <= names.sum(limit)

  last = some_names.last() else return
  earlier = some_names[..some_names.size - 1]
  if names.find(last) is some(at) {
    sum_within(earlier, names.without(at), part, limit)
  } else {
    sum_within(earlier, names, part, limit)
  }
}

spec fn exposes_nothing_new(before: State, after: State) -> Bool {
  every name: Text {
    every service: Text {
      if after.rings.row(name) is some(ring) and is_unstable_in(after, ring, service) {
        before.rings.row(name) is some(was)
          and was.share >= ring.share
          and is_unstable_in(before, was, service)
      }
    }
  }
}

pub proof fn only_new_exposure_raises_it(before: State, after: State) {
  claim if runs_only_listed_services(before) and exposes_nothing_new(before, after) {
    exposed(after, all_rings(after)) <= exposed(before, all_rings(before))
  }

  if runs_only_listed_services(before) and exposes_nothing_new(before, after) {
    within_limits(after, before, service => widest_unstable(before, all_rings(before), service))
  }
}

spec fn makes_moves(before: State, after: State, plan: Plan, ring: Ring) -> Bool {
  identical(after.stable, before.stable)
    and identical(after.services, before.services)
    and (every name: Text {
      name == plan.ring or identical(after.rings.row(name), before.rings.row(name))
    })
    and after.rings.row(plan.ring) is some(now)
    and now.share == ring.share
    and every service: Text {
      now.running.get(service) == version_after(ring.running, plan.moves, service)
    }
}

pub proof fn gate_foresees_it(before: State, after: State, plan: Plan, ring: Ring) {
  require makes_moves(before, after, plan, ring) and is_within_cap(before, plan, ring)
  claim if runs_only_listed_services(after) { exposed(after, all_rings(after)) <= before.cap.units }

  if runs_only_listed_services(after) {
    within_limits(after, before, service => widest_after(before, plan, ring, service))
  }
}

pub proof fn stable_builds_always_fit(state: State, plan: Plan, ring: Ring) {
  require is_capped(state) and state.rings.row(plan.ring) == ring
  require brings_nothing_unstable(state, plan)
  claim is_within_cap(state, plan, ring)

  prove every service: Text {
    widest_after(state, plan, ring, service) <= widest_unstable(state, all_rings(state), service)
  }

  sum_le(
    all_services(state),
    service => widest_after(state, plan, ring, service),
    service => widest_unstable(state, all_rings(state), service),
  )
}
