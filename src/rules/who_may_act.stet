// Who may make each kind of change.
part of state

fn admin_changes_people(before: State, after: State, tx: Tx) -> Bool {
  after.people.all_changes(before.people, (_, _, _) => tx.role >= admin_role)
}

fn team_adds_its_builds(before: State, after: State, tx: Tx) -> Bool {
  after.services.all_changes(before.services, (_, _, now) => {
    now is some(service) and before.has_role_on(tx.user_id, :developer, service.team)
  })
    and after.builds.all_changes(before.builds, ((service, _), _, _) => {
      before.has_role_for(tx.user_id, :developer, service)
    })
}

// The terms of releases are the rings' settings, the freezes, which builds are stable, and the cap.
fn manager_sets_terms(before: State, after: State, tx: Tx) -> Bool {
  same_terms = after.rings.all_changes(before.rings, (_, was, now) => {
    was?.share == now?.share and was?.approvals == now?.approvals
  })
    and after.freezes.all_changes(before.freezes, (_, _, _) => false)
    and after.stable.all_changes(before.stable, (_, _, _) => false)
    and after.cap == before.cap
  same_terms or access.has_role(before, tx.user_id, :release_manager)
}

fn team_or_manager_recalls(before: State, after: State, tx: Tx) -> Bool {
  after.recalls.all_changes(before.recalls, ((service, _), _, _) => {
    before.has_role_for(tx.user_id, :developer, service)
      or access.has_role(before, tx.user_id, :release_manager)
  })
}

// Nobody can edit a recall either.
fn manager_lifts_recalls(before: State, after: State, tx: Tx) -> Bool {
  after.recalls.all_changes(before.recalls, (_, was, now) => {
    was is none or (now is none and access.has_role(before, tx.user_id, :release_manager))
  })
}

fn developer_requests(before: State, after: State, tx: Tx) -> Bool {
  after.rollouts.all_changes(before.rollouts, (_, was, now) => match (was, now) {
    (none, some(rollout)) => before.has_role_in(tx.user_id, :developer, rollout.plan)
    else => true
  })
}

fn requester_or_manager_ends(before: State, after: State, tx: Tx) -> Bool {
  after.rollouts.all_changes(before.rollouts, (_, was, now) => {
    rollout = was else return true
    now?.status == rollout.status
      or access.has_role(before, tx.user_id, :release_manager)
      or (tx.user_id == rollout.plan.requester and access.has_role(before, tx.user_id, :developer))
  })
}

fn approvals_are_callers_own(before: State, after: State, tx: Tx) -> Bool {
  after.rollouts.all_changes(before.rollouts, (_, was, now) => {
    rollout = now else return true
    rollout.approvals.all((name, approval) => {
      (was is some(earlier) and earlier.approvals.get(name) == approval)
        or (name == tx.user_id and approval.given_at == tx.now)
    })
  })
}

fn others_approvals_stay(before: State, after: State, tx: Tx) -> Bool {
  after.rollouts.all_changes(before.rollouts, (_, was, now) => {
    earlier = was else return true
    earlier.approvals.all((name, approval) => {
      name == tx.user_id or (now is some(rollout) and rollout.approvals.get(name) == approval)
    })
  })
}

// An approval is never its requester's, and records its giver's token and teams.
fn approver_signs(before: State, after: State, tx: Tx) -> Bool {
  after.rollouts.all_changes(before.rollouts, (_, was, now) => {
    rollout = now else return true
    approval = rollout.approvals.get(tx.user_id) else return true
    if was is some(earlier) and earlier.approvals.get(tx.user_id) == approval { return true }
    tx.user_id != rollout.plan.requester
      and before.has_role_in(tx.user_id, :approver, rollout.plan)
      and before.people.get(tx.user_id)?.token_hash == approval.token_hash
      and before.people.get(tx.user_id)?.teams == approval.teams
  })
}

// These three don't use the routes' tests in access.stet, so that a slip there breaks a rule.
fn State.has_role_on(self, name: Str, role: Role, team: Name) -> Bool {
  @people.get(name) is some(person) and person.roles.has(role) and person.teams.has(team)
}

fn State.has_role_for(self, name: Str, role: Role, service: Str) -> Bool {
  @services.get(service) is some(found) and @has_role_on(name, role, found.team)
}

// Whether they have the role on at least one of the teams whose services the plan moves.
fn State.has_role_in(self, name: Str, role: Role, plan: Plan) -> Bool {
  plan.moves.any((service, _) => @has_role_for(name, role, service))
}
