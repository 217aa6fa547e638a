// What a rollout records when it's requested, which never changes.
part of state

// A rollout starts out pending, in its caller's name, and isn't changed once it has ended.
fn plans_stay_as_made(before: State, after: State, tx: Tx) -> Bool {
  after.rollouts.all_changes(before.rollouts, (_, was, now) => match was {
    none => now?.plan.requester == tx.user_id and now?.status == :pending
    some(rollout) => rollout.status is :pending and now?.plan == rollout.plan
  })
}

fn requests_record_token(before: State, after: State, tx: Tx) -> Bool {
  after.rollouts.all_changes(before.rollouts, (_, was, now) => match (was, now) {
    (none, some(rollout)) => before.people.get(tx.user_id)?.token_hash == rollout.plan.token_hash
    else => true
  })
}

fn requests_record_from(before: State, after: State) -> Bool {
  after.rollouts.all_changes(before.rollouts, (_, was, now) => match (was, now) {
    (none, some(rollout)) => before.runs_what_it_is_from(rollout.plan)
    else => true
  })
}

fn requests_record_event(before: State, after: State) -> Bool {
  after.rollouts.all_changes(before.rollouts, (_, was, now) => {
    was is not none or now?.plan.event == next_event(before)
  })
}

// Whether each service that the plan rolls back or removes is at the version in its `from`.
fn State.runs_what_it_is_from(self, plan: Plan) -> Bool {
  ring = @rings.get(plan.ring) else return false
  plan.moves.all((service, move) => {
    move is :promote(_) or ring.running.get(service) == plan.from.get(service)
  })
}
