// Sign-offs. An approval is only a record of who signed and when. Whether it counts is decided when
// its rollout is applied.
import error
import server/http { Request, Response, SignedIn }
import server/verbs { Verbs }
import ./access
import ./gate { Obstacle }
import ./history
import ./names { Name }
import ./people { Teams }
import ./plans { Plan }
import ./rings { Ring }
import ./rollouts { Rollout }
import ./room
import ./state { database, State }

pub const lifetime = 24h

// An approval is tied to the token that gave it, so replacing a stolen token voids what it signed.
// It speaks only for the `teams` that its giver was on then, and not for one that they join later.
pub data Approval { given_at: Moment, token_hash: Text, teams: Teams = [] }

pub data Shortfall { team: Text, needed: Int, valid: Int }

// Each team whose service moves has given the approvals that are needed of it.
pub spec fn is_approved(state: State, rollout: Rollout, ring: Ring, now: Moment) -> Bool {
  every name, _ in rollout.plan.moves {
    state.services.row(name) is some(service)
      and valid_approvals(state, rollout, service.team, now)
        >= needed(state, rollout.plan, ring, service.team)
  }
}

spec fn valid_approvals(state: State, rollout: Rollout, team: Name, now: Moment) -> Int {
  rollout.approvals.keys().count(name => counts(state, rollout, name, team, now))
}

pub fn obstacles(state: State, rollout: Rollout, ring: Ring, now: Moment) -> List<Obstacle> {
  claim result.is_empty() == is_approved(state, rollout, ring, now)

  var found = List<Obstacle>()
  for name, _ in rollout.plan.moves {
    service = state.services.get(name) else panic("a rollout only names services that exist")
    shortfall = Shortfall {
      team: service.team,
      needed: needed(state, rollout.plan, ring, service.team),
      valid: count_valid(state, rollout, service.team, now),
    }

    if shortfall.valid < shortfall.needed { found.push_unique(:needs_approval(shortfall)) }
  }

  found
}

// A team rolls its own services back without waiting for anyone. But even where no approvals are
// needed, a service isn't moved without its team's word.
fn needed(state: State, plan: Plan, ring: Ring, team: Name) -> Int {
  claim if plan.is_promotion() { result >= ring.approvals }
  claim result >= 1 or access.is_teams_own(state, plan, team)

  // It asks for no more than those two take.
  claim result == 0
    or (plan.is_promotion() and result == ring.approvals)
    or (result == 1 and not access.is_teams_own(state, plan, team))

  for_ring = if plan.is_promotion() { ring.approvals } else { 0 }
  for_team = if access.is_teams_own(state, plan, team) { 0 } else { 1 }
  max(for_ring, for_team)
}

fn count_valid(state: State, rollout: Rollout, team: Name, now: Moment) -> Int {
  claim result == valid_approvals(state, rollout, team, now)

  rollout.approvals.keys().count(name => counts(state, rollout, name, team, now))
}

// Whether this person has an approval on the rollout that counts for this team now.
fn counts(state: State, rollout: Rollout, name: Str, team: Name, now: Moment) -> Bool {
  claim result
    == (name != rollout.plan.requester
      and rollout.approvals.get(name) is some(approval)
      and 0s <= now - approval.given_at < 24h
      and approval.teams.has(team)
      and state.people.row(name) is some(person)
      and person.token_hash == approval.token_hash
      and person.roles.has(:approver)
      and person.teams.has(team))

  approval = rollout.approvals.get(name) else return false
  person = state.people.get(name) else return false
  name != rollout.plan.requester
    and approval.is_fresh(now)
    and approval.teams.has(team)
    and person.token_hash == approval.token_hash
    and person.roles.has(:approver)
    and person.teams.has(team)
}

// One that's dated in the future was given while the clock was wrong, and its age is unknown.
fn Approval.is_fresh(self, now: Moment) -> Bool { @given_at <= now and now - @given_at < lifetime }

pub fn add_routes(edit router: http.Router<Text>) {
  router.write("PUT /rollouts/:id/approval", approve)
  router.write("DELETE /rollouts/:id/approval", withdraw)
}

// Approving again renews the caller's approval.
fn approve(caller: SignedIn<Text>, request: Request, id: Str) -> Response {
  space = room.measure()
  database.write(request, caller, (state, tx) => {
    var rollout = rollouts.find_pending(state, id)
    access.require_role(state, tx, :approver)
    if tx.user_id == rollout.plan.requester {
      fail error.forbidden("you can't approve your own request", code: "own_request")
    }

    access.require_owner_of_any(state, tx, rollout.plan.moves)
    person = state.people.get(tx.user_id) else panic("an approver is a person")
    token_hash = person.token_hash else panic("the caller has a token")
    rollout.approvals[tx.user_id] = Approval { given_at: tx.now, token_hash, teams: person.teams }
    space.admit_rollout(rollout.plan, edit state.allowances, edit tx)
    state.rollouts.put(id, rollout)
    history.record(edit state, tx, :approved(rollouts.summary(id, rollout.plan)))
    http.json_of(200, rollouts.view(id, rollout))
  })
}

fn withdraw(caller: SignedIn<Text>, request: Request, id: Str) -> Response {
  space = room.measure()
  database.write(request, caller, (state, tx) => {
    var rollout = rollouts.find_pending(state, id)
    _ = error.found(rollout.approvals.swap_remove(tx.user_id))
    space.refuse_if_full()
    state.rollouts.put(id, rollout)
    history.record(edit state, tx, :approval_withdrawn(rollouts.summary(id, rollout.plan)))
    http.empty(204)
  })
}
