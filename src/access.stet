// Who may do what. Everyone who's signed in may read everything. Roles and teams are read inside
// each change, so a request that was waiting can't use one that has just been taken away.
import error
import server/saved_state { Tx }
import ./names { Name }
import ./people { Role }
import ./plans { Moves, Plan }
import ./state { State }

// The server library's role for an admin. Admins manage people, and have no part in releases.
pub const admin_role = 1

pub fn has_role(state: State, name: Str, role: Role) -> Bool {
  claim result == (state.people.row(name) is some(person) and person.roles.has(role))

  state.people.get(name) is some(person) and person.roles.has(role)
}

fn is_on_team(state: State, name: Str, team: Name) -> Bool {
  claim result == (state.people.row(name) is some(person) and person.teams.has(team))

  state.people.get(name) is some(person) and person.teams.has(team)
}

// Whether its requester is one of this team's developers, and still has the token that they
// requested it with. A token that was taken away may have been a thief's.
pub fn is_teams_own(state: State, plan: Plan, team: Name) -> Bool {
  claim result
    == (state.people.row(plan.requester) is some(person)
      and plan.token_hash is some(hash)
      and person.token_hash == hash
      and person.roles.has(:developer)
      and person.teams.has(team))

  person = state.people.get(plan.requester) else return false
  person.token_hash is not none
    and person.token_hash == plan.token_hash
    and person.roles.has(:developer)
    and person.teams.has(team)
}

pub fn require_role(state: State, tx: Tx, role: Role) {
  if not has_role(state, tx.user_id, role) {
    fail error.forbidden("this takes the role {role}", code: "wrong_role")
  }
}

pub fn require_developer_on(state: State, tx: Tx, team: Name) {
  require_role(state, tx, :developer)
  if not is_on_team(state, tx.user_id, team) {
    fail error.forbidden("you aren't on the team that owns this", code: "wrong_team")
  }
}

// A rollout may move other teams' services too, but it has to concern one of the caller's own.
pub fn require_owner_of_any(state: State, tx: Tx, moves: Moves) {
  is_owner = moves.any((name, _) => {
    state.services.get(name) is some(service) and is_on_team(state, tx.user_id, service.team)
  })

  if not is_owner {
    fail error.forbidden("none of these services is your team's", code: "wrong_team")
  }
}

// Who may apply or cancel a rollout.
pub fn require_control_of(state: State, tx: Tx, plan: Plan) {
  if has_role(state, tx.user_id, :release_manager) { return }
  if tx.user_id != plan.requester {
    fail error.forbidden("only its requester or a release manager may do this", code: "not_yours")
  }

  require_role(state, tx, :developer)
}
