// The stored data, and the rules that every change to it has to follow.
part rules/lasting
part rules/who_may_act
part rules/freezes
part rules/rings
part rules/requests
part rules/running
part rules/ring_past
part rules/history
part rules/all_rows
part proofs/state

import error
import server/saved_state { Tx }
import server/store
import ./access { admin_role }
import ./audit
import ./compatibility
import ./exposure
import ./freezes { Freeze, FreezeIndexes, year_10000 }
import ./gate
import ./history { Action, Event, EventIndexes }
import ./ladder
import ./names { Name }
import ./people { Person, PersonIndexes, Role }
import ./plans { Plan }
import ./recalls { blocks_no_way_back, Recall }
import ./ring_past { HasRun, LastRemoved, TakenOut }
import ./rings { Ring, Share }
import ./rollouts { Rollout, RolloutIndexes }
import ./room { Allowances }
import ./services { Builds, Service }
import ./versions { Version }

pub type State {
  pub people: store.Table<Text, Person, store.InMemory, PersonIndexes> = store.Table(),
  pub services: store.Table<Text, Service> = store.Table(),
  pub builds: Builds = store.Table(),
  // When a build was declared stable, by service and version.
  pub stable: store.Table<(Text, Version), Moment> = store.Table(),
  // The recalls that haven't been lifted, by service and version.
  pub recalls: store.Table<(Text, Version), Recall> = store.Table(),
  pub rings: store.Table<Text, Ring> = store.Table(),
  // What rollouts have done to each ring (src/ring_past.stet).
  pub has_run: HasRun = store.Table(),
  pub last_removed: LastRemoved = store.Table(),
  pub taken_out: TakenOut = store.Table(),
  pub rollouts: store.Table<Text, Rollout, store.InMemory, RolloutIndexes> = store.Table(),
  pub freezes: store.Table<Text, Freeze, store.InMemory, FreezeIndexes> = store.Table(),
  pub cap: Share = 25,
  pub history: store.Table<Int, Event, store.InMemory, EventIndexes> = store.Table(),
  pub allowances: Allowances = store.Table(),
}

pub State is store.Tables

pub const database = saved_state.Database<State>.new()

pub State is saved_state.Stored {
  // A token may be replaced or revoked while a request that used it is waiting for its turn.
  fn check_caller(self, user: saved_state.AppUser, _now: Moment) {
    hash = user.key_hash else return
    if @people.get(user.id)?.token_hash != hash { fail error.new(401, code: "token_revoked") }
  }

  // This lists the rules by subject, and src/rules/ has a file for each subject that says what they
  // mean. Each is tested at every change, and the log names the first that's broken. Those with a
  // `proved require` are also proved of every route.
  //
  // The proofs need the list to be one function. A `proved require` here is left to the routes, but
  // one in a helper, even an `inline` one, would have to hold for any two states.
  fn rules(before: State, after: State, edit tx: Tx) {
    // A new table won't compile until it's listed here, so think what rules it needs.
    State {
      people: _,
      services: _,
      builds: _,
      stable: _,
      recalls: _,
      rings: _,
      has_run: _,
      last_removed: _,
      taken_out: _,
      rollouts: _,
      freezes: _,
      cap: _,
      history: _,
      allowances: _,
    } = after

    // What stays for good (rules/lasting.stet).
    kept_people = tx.keeps_rule("nobody is removed", people_stay(before, after))
    proved require kept_people

    kept_fixed =
      tx.keeps_rule("services and builds never change", services_and_builds_stay(before, after))
    proved require kept_fixed

    kept_stable = tx.keeps_rule("a stable build stays stable", stable_builds_stay(before, after))
    proved require kept_stable

    kept_trusted = tx.keeps_rule(
      "a recalled build isn't declared stable",
      no_recalled_build_turns_stable(before, after),
    )
    proved require kept_trusted

    // Who may act (rules/who_may_act.stet).
    kept_by_admin =
      tx.keeps_rule("only an admin changes people", admin_changes_people(before, after, tx))
    proved require kept_by_admin

    kept_by_team = tx.keeps_rule(
      "only a team's developers add its services and builds",
      team_adds_its_builds(before, after, tx),
    )
    proved require kept_by_team

    kept_by_manager = tx.keeps_rule(
      "only a release manager sets the terms of releases",
      manager_sets_terms(before, after, tx),
    )
    proved require kept_by_manager

    kept_may_recall = tx.keeps_rule(
      "only its team's developers or a release manager recall a build",
      team_or_manager_recalls(before, after, tx),
    )
    proved require kept_may_recall

    kept_may_lift = tx.keeps_rule(
      "a recall stays as it is until a release manager lifts it",
      manager_lifts_recalls(before, after, tx),
    )
    proved require kept_may_lift

    kept_by_developer = tx.keeps_rule(
      "only a developer on one of its teams requests a rollout",
      developer_requests(before, after, tx),
    )
    proved require kept_by_developer

    kept_controlled = tx.keeps_rule(
      "only its requester or a release manager ends a rollout",
      requester_or_manager_ends(before, after, tx),
    )
    proved require kept_controlled

    kept_own_approvals = tx.keeps_rule(
      "nobody approves in another's name",
      approvals_are_callers_own(before, after, tx),
    )
    proved require kept_own_approvals

    kept_others =
      tx.keeps_rule("nobody withdraws another's approval", others_approvals_stay(before, after, tx))
    proved require kept_others

    kept_by_approver = tx.keeps_rule(
      "only an approver on one of its teams signs a rollout",
      approver_signs(before, after, tx),
    )
    proved require kept_by_approver

    // Freezes (rules/freezes.stet).
    kept_timely = tx.keeps_rule(
      "a freeze is never edited or backdated",
      freezes_are_new_and_timely(before, after, tx),
    )
    proved require kept_timely

    kept_marked = tx.keeps_rule(
      "only a scheduled freeze waits for the clock",
      immediate_freezes_are_marked(before, after, tx),
    )
    proved require kept_marked

    kept_writable = tx.keeps_rule(
      "a freeze's times can be written in RFC 3339",
      freeze_times_are_writable(before, after),
    )
    proved require kept_writable

    // Rings (rules/rings.stet).
    kept_unique =
      tx.keeps_rule("no two rings have the same share", shares_stay_distinct(before, after))
    proved require kept_unique

    kept_in_place =
      tx.keeps_rule("the rings stay in their order", rings_stay_in_order(before, after))
    proved require kept_in_place

    kept_still =
      tx.keeps_rule("changing a share moves no build", new_shares_move_nothing(before, after))
    proved require kept_still

    kept_ring = tx.keeps_rule(
      "a pending or applied rollout's ring exists",
      rollouts_have_rings(before, after),
    )
    proved require kept_ring

    // What a request records (rules/requests.stet).
    kept_plan = tx.keeps_rule(
      "a rollout stays as its requester made it, and ends once",
      plans_stay_as_made(before, after, tx),
    )
    proved require kept_plan

    kept_token = tx.keeps_rule(
      "a rollout records the token that requested it",
      requests_record_token(before, after, tx),
    )
    proved require kept_token

    kept_from = tx.keeps_rule(
      "a rollback records what ran when it was requested",
      requests_record_from(before, after),
    )
    proved require kept_from

    kept_event = tx.keeps_rule(
      "a rollout records its request's place in the history",
      requests_record_event(before, after),
    )
    proved require kept_event

    // What runs (rules/running.stet).
    kept_contained = tx.keeps_rule(
      "no ring starts running a recalled build",
      no_recalled_build_starts(before, after),
    )
    proved require kept_contained

    kept_fresh = tx.keeps_rule(
      "a rollback only takes out what ran when it was requested",
      rollbacks_are_fresh(before, after),
    )
    proved require kept_fresh

    kept_puts_back = tx.keeps_rule(
      "a rollback only adds the stable build that was last removed",
      only_last_removed_is_put_back(before, after),
    )
    proved require kept_puts_back

    kept_gated = tx.keeps_rule(
      "what runs changes only by a whole rollout that nothing stops",
      moves_are_gated(before, after, tx),
    )
    proved require kept_gated

    kept_carried_out = tx.keeps_rule(
      "an applied rollout has made all its moves",
      moves_are_carried_out(before, after),
    )
    proved require kept_carried_out

    // This one's proof is at the end, since it needs to know that the cap held before.
    tx.guard_rule("exposure is within the cap", stays_within_cap(before, after))

    // A ring's past (rules/ring_past.stet).
    kept_noted = tx.keeps_rule(
      "a promoted build is noted for good as one to roll back to",
      promotions_are_noted(before, after),
    )
    proved require kept_noted

    kept_really_ran = tx.keeps_rule(
      "a build is only noted as having run where it runs",
      noted_builds_really_run(before, after),
    )
    proved require kept_really_ran

    kept_removals =
      tx.keeps_rule("a ring notes the build that it last lost", removals_are_noted(before, after))
    proved require kept_removals

    kept_taken_out = tx.keeps_rule(
      "a ring notes when it goes back from a build",
      taking_out_is_noted(before, after),
    )
    proved require kept_taken_out

    kept_really_left = tx.keeps_rule(
      "a build is only noted as taken out when it is",
      noted_builds_really_left(before, after),
    )
    proved require kept_really_left

    // The history (rules/history.stet).
    kept_only_added_to = tx.keeps_rule(
      "the history is only added to, in the caller's name",
      history_only_grows(before, after, tx),
    )
    proved require kept_only_added_to

    kept_next = tx.keeps_rule("a change's event has the next number", event_is_next(before, after))
    proved require kept_next

    kept_true = tx.keeps_rule("an event says what really happened", event_is_true(before, after))
    proved require kept_true

    action = action_added(before, after)
    kept_recorded =
      tx.keeps_rule("every change is in the history", change_is_recorded(before, after, action))
    proved require kept_recorded

    kept_fairly = tx.keeps_rule(
      "an urgent write takes one from its caller's allowance",
      allowance_is_spent_fairly(before, after, tx, action),
    )
    proved require kept_fairly

    // All of the rows (rules/all_rows.stet). These never run. What they suppose of `before` is true
    // of a new state, and no change makes it false.
    if not tx.skips_proof {
      proved require if before.is_compatible() { after.is_compatible() }
      proved require if before.has_rings_in_use() { after.has_rings_in_use() }
      proved require if ring_past.notes_what_runs(before) { ring_past.notes_what_runs(after) }
      proved require if ladder.has_distinct_shares(before) { ladder.has_distinct_shares(after) }
      proved require if ladder.has_distinct_shares(before) { ladder.skips_no_ring(before, after) }
      proved require ladder.keeps_order(before, after)
      proved require blocks_no_way_back(before, after)

      proof exposure.only_new_exposure_raises_it(before, after)
      proved require if exposure.is_capped(before) { exposure.is_capped(after) }
    }
  }
}
