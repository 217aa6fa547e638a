// The stored data, and the rules that every change to it has to follow.
import error
import server/saved_state { Tx }
import server/store
import ./access { admin_role }
import ./audit
import ./compatibility
import ./exposure
import ./freezes { Freeze, FreezeIndexes, year_10000 }
import ./gate
import ./history { Event, EventIndexes }
import ./ladder
import ./names { Name }
import ./people { Person, PersonIndexes, Role }
import ./plans { Plan }
import ./recalls { blocks_no_way_back, Recall }
import ./ring_past { HasRun, LastRemoved, TakenOut }
import ./rings { Ring, Share }
import ./rollouts { Rollout, RolloutIndexes }
import ./room { Allowances }
import ./services { Builds, Service }
import ./versions { Version }

pub type State {
  pub people: store.Table<Text, Person, store.InMemory, PersonIndexes> = store.Table(),
  pub services: store.Table<Text, Service> = store.Table(),
  pub builds: Builds = store.Table(),
  // When a build was declared stable, by service and version.
  pub stable: store.Table<(Text, Version), Moment> = store.Table(),
  // The recalls that haven't been lifted, by service and version.
  pub recalls: store.Table<(Text, Version), Recall> = store.Table(),
  pub rings: store.Table<Text, Ring> = store.Table(),
  // What rollouts have done to each ring (src/ring_past.stet).
  pub has_run: HasRun = store.Table(),
  pub last_removed: LastRemoved = store.Table(),
  pub taken_out: TakenOut = store.Table(),
  pub rollouts: store.Table<Text, Rollout, store.InMemory, RolloutIndexes> = store.Table(),
  pub freezes: store.Table<Text, Freeze, store.InMemory, FreezeIndexes> = store.Table(),
  pub cap: Share = 25,
  pub history: store.Table<Int, Event, store.InMemory, EventIndexes> = store.Table(),
  pub allowances: Allowances = store.Table(),
}

pub State is store.Tables

pub const database = saved_state.Database<State>.new()

pub State is saved_state.Stored {
  // A token may be replaced or revoked while a request that used it is waiting for its turn.
  fn check_caller(self, user: saved_state.AppUser, _now: Moment) {
    hash = user.key_hash else return
    if @people.get(user.id)?.token_hash != hash { fail error.new(401, code: "token_revoked") }
  }

  // Each of these is tested at every change. Those with a `proved require` are also proved of every
  // route.
  fn rules(before: State, after: State, edit tx: Tx) {
    // A new table won't compile until it's listed here.
    State {
      people,
      services,
      builds,
      stable,
      recalls,
      rings,
      has_run,
      last_removed,
      taken_out,
      rollouts,
      freezes,
      cap,
      history: events,
      allowances,
    } = after

    by_admin = people.all_changes(before.people, (_, _, _) => tx.role >= admin_role)
    kept_by_admin = tx.keeps_rule("only an admin changes people", by_admin)
    proved require kept_by_admin

    people_stay = people.all_changes(before.people, (_, _, now) => now is not none)
    kept_people = tx.keeps_rule("nobody is removed", people_stay)
    proved require kept_people

    are_fixed = services.all_old_rows(before.services, _ => false)
      and builds.all_old_rows(before.builds, _ => false)
    kept_fixed = tx.keeps_rule("services and builds never change", are_fixed)
    proved require kept_fixed

    by_team = services.all_changes(before.services, (_, _, now) => {
      now is some(service) and before.has_role_on(tx.user_id, :developer, service.team)
    })
      and builds.all_changes(before.builds, ((service, _), _, _) => {
        before.has_role_for(tx.user_id, :developer, service)
      })

    kept_by_team = tx.keeps_rule("only a team's developers add its services and builds", by_team)
    proved require kept_by_team

    same_terms = rings.all_changes(before.rings, (_, was, now) => {
      was?.share == now?.share and was?.approvals == now?.approvals
    })
      and freezes.all_changes(before.freezes, (_, _, _) => false)
      and stable.all_changes(before.stable, (_, _, _) => false)
      and cap == before.cap
    by_manager = same_terms or access.has_role(before, tx.user_id, :release_manager)
    kept_by_manager = tx.keeps_rule("only a release manager sets the terms of releases", by_manager)
    proved require kept_by_manager

    stays_stable = stable.all_old_rows(before.stable, _ => false)
    kept_stable = tx.keeps_rule("a stable build stays stable", stays_stable)
    proved require kept_stable

    may_recall = recalls.all_changes(before.recalls, ((service, _), _, _) => {
      before.has_role_for(tx.user_id, :developer, service)
        or access.has_role(before, tx.user_id, :release_manager)
    })

    kept_may_recall =
      tx.keeps_rule("only its team's developers or a release manager recall a build", may_recall)
    proved require kept_may_recall

    may_lift = recalls.all_changes(before.recalls, (_, was, now) => {
      was is none or (now is none and access.has_role(before, tx.user_id, :release_manager))
    })

    kept_may_lift =
      tx.keeps_rule("a recall stays as it is until a release manager lifts it", may_lift)
    proved require kept_may_lift

    is_trusted = stable.all_changes(before.stable, (key, _, _) => not before.recalls.has(key))
    kept_trusted = tx.keeps_rule("a recalled build isn't declared stable", is_trusted)
    proved require kept_trusted

    // The harm itself, stated without rollouts or the gate.
    is_contained = rings.all_changes(before.rings, (_, was, now) => {
      ring = now else return true
      ring.running.all((service, version) => {
        was?.running.get(service) == version or not before.recalls.has((service, version))
      })
    })

    kept_contained = tx.keeps_rule("no ring starts running a recalled build", is_contained)
    proved require kept_contained

    is_new_and_timely = freezes.all_changes(before.freezes, (_, was, now) => {
      freeze = now else return true
      was is none and tx.now <= freeze.starts < freeze.ends
    })

    kept_timely = tx.keeps_rule("a freeze is never edited or backdated", is_new_and_timely)
    proved require kept_timely

    is_marked = freezes.all_changes(before.freezes, (_, _, now) => {
      freeze = now else return true
      freeze.is_immediate == (freeze.starts == tx.now)
    })

    kept_marked = tx.keeps_rule("only a scheduled freeze waits for the clock", is_marked)
    proved require kept_marked

    // These are the only times that a caller chooses, and a freeze starts before it ends.
    is_writable = freezes.all_changes(before.freezes, (_, _, now) => {
      freeze = now else return true
      freeze.ends < year_10000
    })

    kept_writable = tx.keeps_rule("a freeze's times can be written in RFC 3339", is_writable)
    proved require kept_writable

    is_unique = rings.all_changes(before.rings, (name, was, now) => {
      changed = now else return true
      was?.share == changed.share
        or rings.all()
          .to_list()
          .all(((other, ring)) => other == name or ring.share != changed.share)
    })

    kept_unique = tx.keeps_rule("no two rings have the same share", is_unique)
    proved require kept_unique

    is_in_place = rings.all_changes(before.rings, (_, was, now) => match (was, now) {
      (some(old_ring), some(ring)) if ring.share != old_ring.share => before.rings.all()
        .to_list()
        .all(((name, old_other)) => {
          other = rings.get(name) else return true
          is_itself = old_other.share == old_ring.share
          is_itself or (other.share < ring.share) == (old_other.share < old_ring.share)
        })
      else => true
    })

    kept_in_place = tx.keeps_rule("the rings stay in their order", is_in_place)
    proved require kept_in_place

    same_shares = rings.all_changes(before.rings, (_, was, now) => {
      was is none or now is none or was?.share == now?.share
    })

    moves_nothing =
      same_shares or rings.all_changes(before.rings, (_, was, now) => was?.running == now?.running)
    kept_still = tx.keeps_rule("changing a share moves no build", moves_nothing)
    proved require kept_still

    has_ring = rings.all_changes(before.rings, (name, _, now) => {
      now is not none or rollouts.count_by(it => it.uses_ring, name) == 0
    })
      and rollouts.all_changes(before.rollouts, (_, was, now) => {
        was is not none or (now is some(rollout) and rings.has(rollout.plan.ring))
      })

    kept_ring = tx.keeps_rule("a pending or applied rollout's ring exists", has_ring)
    proved require kept_ring

    plan_is_fixed = rollouts.all_changes(before.rollouts, (_, was, now) => match was {
      none => now?.plan.requester == tx.user_id and now?.status == :pending
      some(rollout) => rollout.status is :pending and now?.plan == rollout.plan
    })

    kept_plan =
      tx.keeps_rule("a rollout stays as its requester made it, and ends once", plan_is_fixed)
    proved require kept_plan

    by_developer = rollouts.all_changes(before.rollouts, (_, was, now) => match (was, now) {
      (none, some(rollout)) => before.has_role_in(tx.user_id, :developer, rollout.plan)
      else => true
    })

    kept_by_developer =
      tx.keeps_rule("only a developer on one of its teams requests a rollout", by_developer)
    proved require kept_by_developer

    has_token = rollouts.all_changes(before.rollouts, (_, was, now) => match (was, now) {
      (none, some(rollout)) => before.people.get(tx.user_id)?.token_hash == rollout.plan.token_hash
      else => true
    })

    kept_token = tx.keeps_rule("a rollout records the token that requested it", has_token)
    proved require kept_token

    knows_from = rollouts.all_changes(before.rollouts, (_, was, now) => match (was, now) {
      (none, some(rollout)) => before.runs_what_it_is_from(rollout.plan)
      else => true
    })

    kept_from = tx.keeps_rule("a rollback records what ran when it was requested", knows_from)
    proved require kept_from

    next_number = before.history.size() + 1
    knows_event = rollouts.all_changes(before.rollouts, (_, was, now) => {
      was is not none or now?.plan.event == next_number
    })

    kept_event = tx.keeps_rule("a rollout records its request's place in the history", knows_event)
    proved require kept_event

    is_controlled = rollouts.all_changes(before.rollouts, (_, was, now) => {
      rollout = was else return true
      now?.status == rollout.status
        or access.has_role(before, tx.user_id, :release_manager)
        or (tx.user_id == rollout.plan.requester
          and access.has_role(before, tx.user_id, :developer))
    })

    kept_controlled =
      tx.keeps_rule("only its requester or a release manager ends a rollout", is_controlled)
    proved require kept_controlled

    own_approvals = rollouts.all_changes(before.rollouts, (_, was, now) => {
      rollout = now else return true
      rollout.approvals.all((name, approval) => {
        (was is some(earlier) and earlier.approvals.get(name) == approval)
          or (name == tx.user_id and approval.given_at == tx.now)
      })
    })

    kept_own_approvals = tx.keeps_rule("nobody approves in another's name", own_approvals)
    proved require kept_own_approvals

    others_stay = rollouts.all_changes(before.rollouts, (_, was, now) => {
      earlier = was else return true
      earlier.approvals.all((name, approval) => {
        name == tx.user_id or (now is some(rollout) and rollout.approvals.get(name) == approval)
      })
    })

    kept_others = tx.keeps_rule("nobody withdraws another's approval", others_stay)
    proved require kept_others

    by_approver = rollouts.all_changes(before.rollouts, (_, was, now) => {
      rollout = now else return true
      approval = rollout.approvals.get(tx.user_id) else return true
      if was is some(earlier) and earlier.approvals.get(tx.user_id) == approval { return true }
      tx.user_id != rollout.plan.requester
        and before.has_role_in(tx.user_id, :approver, rollout.plan)
        and before.people.get(tx.user_id)?.token_hash == approval.token_hash
        and before.people.get(tx.user_id)?.teams == approval.teams
    })

    kept_by_approver =
      tx.keeps_rule("only an approver on one of its teams signs a rollout", by_approver)
    proved require kept_by_approver

    is_fresh = rollouts.all_changes(before.rollouts, (_, _, now) => {
      Rollout { plan, status, .. } = now else return true
      status is not :applied or before.runs_what_it_is_from(plan)
    })

    kept_fresh = tx.keeps_rule("a rollback only takes out what ran when it was requested", is_fresh)
    proved require kept_fresh

    only_puts_back = rollouts.all_changes(before.rollouts, (_, _, now) => {
      Rollout { plan, status, .. } = now else return true
      status is not :applied or plan.moves.all((service, move) => {
        :roll_back(version) = move else return true
        before.rings.get(plan.ring)?.running.get(service) is not none
          or (before.last_removed.get((plan.ring, service)) == version
            and before.stable.has((service, version)))
      })
    })

    kept_puts_back =
      tx.keeps_rule("a rollback only adds the stable build that was last removed", only_puts_back)
    proved require kept_puts_back

    is_gated = rings.all_changes(before.rings, (name, was, now) => match (was, now) {
      (some(old_ring), some(ring)) => (ring.running == old_ring.running
          and ring.last_rollout == old_ring.last_rollout)
        or is_cleared(before, after, name, old_ring, ring, tx.now)
      (some(ring), none) | (none, some(ring)) => ring.running.is_empty()
      (none, none) => true
    })

    kept_gated =
      tx.keeps_rule("what runs changes only by a whole rollout that nothing stops", is_gated)
    proved require kept_gated

    is_carried_out = rollouts.all_changes(before.rollouts, (_, _, now) => {
      Rollout { plan, status, .. } = now else return true
      if status is not :applied { return true }
      was = before.rings.get(plan.ring) else return false
      rings.get(plan.ring)?.running.value == plans.moved(was.running, plan.moves)
    })

    kept_carried_out = tx.keeps_rule("an applied rollout has made all its moves", is_carried_out)
    proved require kept_carried_out

    is_noted = has_run.all_changes(before.has_run, (_, _, now) => now is not none)
      and rollouts.all_changes(before.rollouts, (_, _, now) => {
        Rollout { plan, status, .. } = now else return true
        status is not :applied or plan.moves.all((service, move) => {
          :promote(version) = move else return true
          has_run.has((plan.ring, service, version))
        })
      })

    kept_noted =
      tx.keeps_rule("a promoted build is noted for good as one to roll back to", is_noted)
    proved require kept_noted

    really_ran = has_run.all_changes(before.has_run, ((name, service, version), _, _) => {
      rings.get(name)?.running.get(service) == version
    })

    kept_really_ran = tx.keeps_rule("a build is only noted as having run where it runs", really_ran)
    proved require kept_really_ran

    notes_removals = rings.all_changes(before.rings, (name, was, now) => {
      earlier = was else return true
      earlier.running.all((service, version) => {
        now?.running.get(service) is not none or last_removed.get((name, service)) == version
      })
    })
      and last_removed.all_changes(before.last_removed, ((name, service), _, now) => {
        now is some(version)
          and before.rings.get(name)?.running.get(service) == version
          and rings.get(name)?.running.get(service) is none
      })

    kept_removals = tx.keeps_rule("a ring notes the build that it last lost", notes_removals)
    proved require kept_removals

    notes_taken_out = rings.all_changes(before.rings, (name, was, now) => {
      earlier = was else return true
      earlier.running.all((service, version) => {
        (now?.running.get(service) is some(current) and current >= version)
          or taken_out.get((name, service, version)) == next_number
      })
    })

    kept_taken_out = tx.keeps_rule("a ring notes when it goes back from a build", notes_taken_out)
    proved require kept_taken_out

    really_left = taken_out.all_changes(before.taken_out, ((name, service, version), _, now) => {
      now == next_number
        and before.rings.get(name)?.running.get(service) == version
        and not (rings.get(name)?.running.get(service) is some(current) and current >= version)
    })

    kept_really_left = tx.keeps_rule("a build is only noted as taken out when it is", really_left)
    proved require kept_really_left

    // Adding up the exposure takes a while, so it's left out when nothing could have raised it.
    // This one's proof is at the end, since it needs to know that the cap held before.
    cannot_be_over = cap >= before.cap
      and rings.all_changes(before.rings, (_, _, _) => false)
      and stable.all_old_rows(before.stable, _ => false)
    tx.guard_rule("exposure is within the cap", cannot_be_over or exposure.total(after) <= cap)

    only_added_to = events.all_changes(before.history, (_, was, now) => {
      was is none and now is some(event) and event.by == tx.user_id and event.at == tx.now
    })

    kept_only_added_to =
      tx.keeps_rule("the history is only added to, in the caller's name", only_added_to)
    proved require kept_only_added_to

    is_next = events.all_changes(before.history, (number, _, _) => number == next_number)
    kept_next = tx.keeps_rule("a change's event has the next number", is_next)
    proved require kept_next

    is_true = events.all_changes(before.history, (_, _, now) => {
      now is some(event) and audit.is_true(event, before, after)
    })

    kept_true = tx.keeps_rule("an event says what really happened", is_true)
    proved require kept_true

    action = if before.history.has(next_number) { none } else { events.get(next_number)?.action }
    is_recorded = audit.covers(action, before, after)
    kept_recorded = tx.keeps_rule("every change is in the history", is_recorded)
    proved require kept_recorded

    // So nobody's allowance is spent by someone else, or on anything but a rollback or a recall.
    is_spent_fairly = allowances.all_changes(before.allowances, (key, was, now) => {
      key == (tx.user_id, tx.now.round_down(24h))
        and (was else 0) < 100
        and now == (was else 0) + 1
        and audit.is_urgent(action)
    })

    kept_fairly =
      tx.keeps_rule("an urgent write takes one from its caller's allowance", is_spent_fairly)
    proved require kept_fairly

    // These are about all of the rows, so they never run. What they suppose of `before` is true of
    // a new state, and no change makes it false.
    if not tx.skips_proof {
      proved require if before.is_compatible() { after.is_compatible() }
      proved require if before.has_rings_in_use() { after.has_rings_in_use() }
      proved require if ring_past.notes_what_runs(before) { ring_past.notes_what_runs(after) }
      proved require if ladder.has_distinct_shares(before) { ladder.has_distinct_shares(after) }
      proved require if ladder.has_distinct_shares(before) { ladder.skips_no_ring(before, after) }
      proved require ladder.keeps_order(before, after)
      proved require blocks_no_way_back(before, after)

      proof exposure.only_new_exposure_raises_it(before, after)
      proved require if exposure.is_capped(before) { exposure.is_capped(after) }
    }
  }
}

// The harm itself, stated without the gate.
spec fn State.is_compatible(self) -> Bool {
  every name: Text {
    if @rings.row(name) is some(ring) { compatibility.is_compatible(@builds, ring.running) }
  }
}

// This is stated without the index that the route and its rule both count by.
spec fn State.has_rings_in_use(self) -> Bool {
  every id: Text {
    if @rollouts.row(id) is some(rollout) and rollout.status is not :canceled {
      @rings.row(rollout.plan.ring) is not none
    }
  }
}

pub proof fn new_state_is_valid() {
  claim State {}.is_compatible()
  claim State {}.has_rings_in_use()
  claim exposure.is_capped(State {})
  claim ring_past.notes_what_runs(State {})
  claim ladder.has_distinct_shares(State {})
}

// Whether a ring's edit is exactly that of a rollout which this change applies, and which the gate
// lets through.
fn is_cleared(before: State, after: State, name: Str, was: Ring, ring: Ring, now: Moment) -> Bool {
  id = ring.last_rollout else return false
  rollout = before.rollouts.get(id) else return false
  rollout.status is :pending
    and after.rollouts.get(id)?.status == :applied
    and rollout.plan.ring == name
    and ring.running.value == plans.moved(was.running, rollout.plan.moves)
    and gate.obstacles(before, rollout, was, now).is_empty()
}

// Whether each service that the plan rolls back or removes is at the version in its `from`.
fn State.runs_what_it_is_from(self, plan: Plan) -> Bool {
  ring = @rings.get(plan.ring) else return false
  plan.moves.all((service, move) => {
    move is :promote(_) or ring.running.get(service) == plan.from.get(service)
  })
}

// These three don't use the routes' tests in access.stet, so that a slip there breaks a rule.
fn State.has_role_on(self, name: Str, role: Role, team: Name) -> Bool {
  @people.get(name) is some(person) and person.roles.has(role) and person.teams.has(team)
}

fn State.has_role_for(self, name: Str, role: Role, service: Str) -> Bool {
  @services.get(service) is some(found) and @has_role_on(name, role, found.team)
}

// Whether they have the role on at least one of the teams whose services the plan moves.
fn State.has_role_in(self, name: Str, role: Role, plan: Plan) -> Bool {
  plan.moves.any((service, _) => @has_role_for(name, role, service))
}
