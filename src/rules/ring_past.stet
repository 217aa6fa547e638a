// A ring's past (src/ring_past.stet) notes all that happened there, and nothing else.
part of state

// `has_run` gains each promoted build, and never loses one.
fn promotions_are_noted(before: State, after: State) -> Bool {
  after.has_run.all_changes(before.has_run, (_, _, now) => now is not none)
    and after.rollouts.all_changes(before.rollouts, (_, _, now) => {
      Rollout { plan, status, .. } = now else return true
      status is not :applied or plan.moves.all((service, move) => {
        :promote(version) = move else return true
        after.has_run.has((plan.ring, service, version))
      })
    })
}

fn noted_builds_really_run(before: State, after: State) -> Bool {
  after.has_run.all_changes(before.has_run, ((name, service, version), _, _) => {
    after.rings.get(name)?.running.get(service) == version
  })
}

// `last_removed` gains each build that's removed, and changes in no other way.
fn removals_are_noted(before: State, after: State) -> Bool {
  after.rings.all_changes(before.rings, (name, was, now) => {
    earlier = was else return true
    earlier.running.all((service, version) => {
      now?.running.get(service) is not none or after.last_removed.get((name, service)) == version
    })
  })
    and after.last_removed.all_changes(before.last_removed, ((name, service), _, now) => {
      now is some(version)
        and before.rings.get(name)?.running.get(service) == version
        and after.rings.get(name)?.running.get(service) is none
    })
}

// `taken_out` gains each build that a ring goes back from, with this change's event.
fn taking_out_is_noted(before: State, after: State) -> Bool {
  after.rings.all_changes(before.rings, (name, was, now) => {
    earlier = was else return true
    earlier.running.all((service, version) => {
      (now?.running.get(service) is some(current) and current >= version)
        or after.taken_out.get((name, service, version)) == next_event(before)
    })
  })
}

fn noted_builds_really_left(before: State, after: State) -> Bool {
  after.taken_out.all_changes(before.taken_out, ((name, service, version), _, now) => {
    now == next_event(before)
      and before.rings.get(name)?.running.get(service) == version
      and not (after.rings.get(name)?.running.get(service) is some(current) and current >= version)
  })
}
