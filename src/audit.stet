// Holds a change against the event that it added, for `State.rules`. This reads the rows itself,
// and shares nothing with the routes that write the events.
import ./freezes { Freeze, FreezeView }
import ./history { AccessGiven, Action, Applied, Event, OfRollout, RingSettings }
import ./people { Person }
import ./rings { Ring }
import ./rollouts { Rollout, Status }
import ./state { State }
import ./versions { Version }

// Whether what the event says is what happened to the rows that it names.
pub fn is_true(event: Event, before: State, after: State) -> Bool {
  match event.action {
    :person_added(it) => not before.people.has(it.person) and has_access(after, it)
    :access_changed(it) => before.people.get(it.person) is some(was)
      and after.people.get(it.person)?.token_hash == was.token_hash
      and has_access(after, it)
    :token_replaced(it) => keeps_access(before, after, it.person)
      and after.people.get(it.person)?.token_hash is some(hash)
      and before.people.get(it.person)?.token_hash != hash
    :token_revoked(it) =>
      keeps_access(before, after, it.person) and after.people.get(it.person)?.token_hash is none

    :service_added(it) => not before.services.has(it.service)
      and after.services.get(it.service) is some(service)
      and service.team == it.team
    :build_added(it) =>
      not before.builds.has((it.service, it.version)) and after.builds.has((it.service, it.version))
    :declared_stable(it) =>
      not before.stable.has((it.service, it.version)) and after.stable.has((it.service, it.version))
    :recalled(it) => not before.recalls.has((it.service, it.version))
      and after.recalls.get((it.service, it.version)) is some(recall)
      and recall.by == event.by
      and recall.at == event.at
      and recall.reason == it.reason
    :recall_lifted(it) => before.recalls.has((it.service, it.version))
      and not after.recalls.has((it.service, it.version))

    :ring_added(it) => not before.rings.has(it.ring) and has_settings(after, it)
    :ring_removed(it) => has_settings(before, it) and not after.rings.has(it.ring)
    :ring_changed(it) => before.rings.get(it.ring) is some(was)
      and after.rings.get(it.ring)?.running == was.running
      and has_settings(after, it)

    :requested(it) => not before.rollouts.has(it.rollout)
      and rollout_in(after, it, :pending) is some(rollout)
      and rollout.approvals.is_empty()
    :approved(it) => before.rollouts.has(it.rollout)
      and rollout_in(after, it, :pending) is some(rollout)
      and rollout.approvals.get(event.by)?.given_at == event.at
    :approval_withdrawn(it) => rollout_in(before, it, :pending) is some(was)
      and rollout_in(after, it, :pending) is some(rollout)
      and was.approvals.has(event.by)
      and not rollout.approvals.has(event.by)
    :canceled(it) => ends(before, after, it, :canceled)
    :applied(it) => is_applied(before, after, it)

    :freeze_declared(it) => not before.freezes.has(it.id) and has_freeze(after, it)
    :freeze_lifted(it) => has_freeze(before, it) and not after.freezes.has(it.id)
    :cap_set(it) => before.cap == it.was and after.cap == it.cap
  }
}

fn has_access(state: State, given: AccessGiven) -> Bool {
  person = state.people.get(given.person) else return false
  person.roles == given.roles and person.teams == given.teams
}

fn keeps_access(before: State, after: State, name: Str) -> Bool {
  was = before.people.get(name) else return false
  person = after.people.get(name) else return false
  person.roles == was.roles and person.teams == was.teams
}

fn has_settings(state: State, settings: RingSettings) -> Bool {
  ring = state.rings.get(settings.ring) else return false
  ring.share == settings.share and ring.approvals == settings.approvals
}

fn has_freeze(state: State, told: FreezeView) -> Bool {
  FreezeView { id, ring, starts, ends, reason } = told
  freeze = state.freezes.get(id) else return false
  freeze.ring == ring
    and freeze.starts == starts
    and freeze.ends == ends
    and freeze.reason == reason
}

// Returns the rollout, if it has this status, and the ring and the moves that the event gives it.
fn rollout_in(state: State, told: OfRollout, status: Status) -> Rollout? {
  rollout = try state.rollouts.get(told.rollout)
  is_as_told = rollout.plan.ring == told.ring and rollout.plan.moves == told.moves
  if is_as_told and rollout.status == status { rollout } else { none }
}

fn ends(before: State, after: State, told: OfRollout, status: Status) -> Bool {
  was = rollout_in(before, told, :pending) else return false
  rollout_in(after, told, status)?.approvals == was.approvals
}

fn is_applied(before: State, after: State, told: Applied) -> Bool {
  Applied { rollout, ring: name, moves, replaced } = told
  was = before.rings.get(name) else return false
  ring = after.rings.get(name) else return false
  ends(before, after, OfRollout { rollout, ring: name, moves }, :applied)
    and ring.last_rollout == rollout
    and ring.share == was.share
    and ring.approvals == was.approvals
    and moves.all((service, _) => replaced.has(service))
    and replaced.all(
      (service, version) => moves.has(service) and was.running.get(service) == version
    )
}

// Whether every row that changed is one that the action is about. With no action, nothing may
// change.
pub fn covers(action: Action?, before: State, after: State) -> Bool {
  // A new table won't compile until it's listed here. Allowances aren't saved, and have a rule of
  // their own.
  State {
    people,
    services,
    builds,
    stable,
    recalls,
    rings,
    has_run,
    last_removed,
    taken_out,
    rollouts,
    freezes,
    cap,
    history: _,
    allowances: _,
  } = after

  people.all_changes(before.people, (name, _, _) => changed_person(action) == name)
    and services.all_changes(before.services, (name, _, _) => {
      action is some(:service_added(it)) and it.service == name
    })
    and builds.all_changes(before.builds, (key, _, _) => {
      action is some(:build_added(it)) and (it.service, it.version) == key
    })
    and stable.all_changes(before.stable, (key, _, _) => {
      action is some(:declared_stable(it)) and (it.service, it.version) == key
    })
    and recalls.all_changes(before.recalls, (key, _, _) => changed_recall(action) == key)
    and rings.all_changes(before.rings, (name, _, _) => changed_ring(action) == name)
    and has_run.all_changes(before.has_run, ((ring, service, version), _, id) => {
      action is some(:applied(it))
        and id == it.rollout
        and ring == it.ring
        and it.moves.get(service) == some(:promote(version))
    })
    and last_removed.all_changes(before.last_removed, ((ring, service), _, _) => {
      action is some(:applied(it)) and ring == it.ring and it.moves.get(service) == some(:remove)
    })
    and taken_out.all_changes(before.taken_out, ((ring, service, _), _, _) => {
      action is some(:applied(it)) and ring == it.ring and it.moves.has(service)
    })
    and rollouts.all_changes(before.rollouts, (id, _, _) => changed_rollout(action) == id)
    and freezes.all_changes(before.freezes, (id, _, _) => {
      action is some(:freeze_declared(it)) | some(:freeze_lifted(it)) and it.id == id
    })
    and (cap == before.cap or action is some(:cap_set(_)))
}

// Whether the action makes or lifts a recall, or requests, approves or applies a rollout that
// promotes nothing.
pub fn is_urgent(action: Action?) -> Bool {
  moves = match action {
    some(:recalled(_)) | some(:recall_lifted(_)) => return true
    some(:requested(it)) | some(:approved(it)) => it.moves
    some(:applied(it)) => it.moves
    else => return false
  }

  moves.all((_, move) => move is not :promote(_))
}

fn changed_person(action: Action?) -> Text? {
  match try action {
    :person_added(it) | :access_changed(it) => it.person
    :token_replaced(it) | :token_revoked(it) => it.person
    else => none
  }
}

fn changed_recall(action: Action?) -> (Text, Version)? {
  match try action {
    :recalled(it) => (it.service, it.version)
    :recall_lifted(it) => (it.service, it.version)
    else => none
  }
}

fn changed_ring(action: Action?) -> Text? {
  match try action {
    :ring_added(it) | :ring_changed(it) | :ring_removed(it) => it.ring
    :applied(it) => it.ring
    else => none
  }
}

fn changed_rollout(action: Action?) -> Text? {
  match try action {
    :requested(it) | :approved(it) | :approval_withdrawn(it) | :canceled(it) => it.rollout
    :applied(it) => it.rollout
    else => none
  }
}
