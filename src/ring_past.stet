// What rollouts have done to each ring. Applying one notes its moves in three tables, each of which
// answers one later question:
//
// - `has_run` notes a promotion. Which builds can the service be rolled back to?
// - `last_removed` notes a removal. Which build can be put back, where the service isn't running?
// - `taken_out` notes a rollback or a removal. Has the build left since a promotion of it was
//   requested?
//
// So a removal goes in two. `last_removed` has one build for a service, which its next removal
// replaces, and `taken_out` keeps every build that has left. Nor can the first be worked out from
// the second, which doesn't tell removals from rollbacks, and lacks those of older releases.
import server/store
import ./ladder { runs }
import ./plans { Plan }
import ./rings { Running }
import ./state { State }
import ./versions { Version }

pub type RingName = Text
pub type ServiceName = Text
pub type RolloutId = Text
pub type EventNumber = Int

pub type ServiceInRing = (RingName, ServiceName)
pub type BuildInRing = (RingName, ServiceName, Version)

// The rollout that last promoted a build to a ring.
pub type HasRun = store.Table<BuildInRing, RolloutId>

// The build that a service's latest removal took out of a ring.
pub type LastRemoved = store.Table<ServiceInRing, Version>

// The event in which a rollback or a removal last took a build out of a ring.
pub type TakenOut = store.Table<BuildInRing, EventNumber>

// Notes the moves of the rollout `id`, which the history's `event` applies. `ran` is what ran in
// the ring before them.
pub fn note(edit state: State, id: RolloutId, plan: Plan, ran: Running, event: EventNumber) {
  claim every key: BuildInRing {
    state.has_run.row(key)
      == if promotes(plan, key) { some(id) } else { (old state).has_run.row(key) }
  }

  claim every key: ServiceInRing {
    state.last_removed.row(key)
      == if removes(plan, ran, key) { ran.get(key.1) } else { (old state).last_removed.row(key) }
  }

  claim every key: BuildInRing {
    state.taken_out.row(key)
      == if takes_out(plan, ran, key) { some(event) } else { (old state).taken_out.row(key) }
  }

  claim every service, version in ran {
    if plan.moves.get(service) is some(:roll_back(_)) | some(:remove) {
      state.taken_out.row((plan.ring, service, version)) == event
    }
  }

  for service, move in plan.moves {
    invariant every key: BuildInRing {
      is_noted = promotes(plan, key) and not _rest.has(key.1)
      state.has_run.row(key) == if is_noted { some(id) } else { (old state).has_run.row(key) }
    }

    invariant every key: ServiceInRing {
      is_noted = removes(plan, ran, key) and not _rest.has(key.1)
      state.last_removed.row(key)
        == if is_noted { ran.get(key.1) } else { (old state).last_removed.row(key) }
    }

    invariant every key: BuildInRing {
      is_noted = takes_out(plan, ran, key) and not _rest.has(key.1)
      state.taken_out.row(key)
        == if is_noted { some(event) } else { (old state).taken_out.row(key) }
    }

    if move is :promote(version) {
      state.has_run.put((plan.ring, service, version), id)
    } else if ran.get(service) is some(version) {
      state.taken_out.put((plan.ring, service, version), event)
      if move is :remove { state.last_removed.put((plan.ring, service), version) }
    }
  }
}

spec fn promotes(plan: Plan, key: BuildInRing) -> Bool {
  (ring, service, version) = key
  ring == plan.ring and plan.moves.get(service) == some(:promote(version))
}

spec fn removes(plan: Plan, ran: Running, key: ServiceInRing) -> Bool {
  (ring, service) = key
  ring == plan.ring and plan.moves.get(service) == some(:remove) and ran.get(service) is not none
}

spec fn takes_out(plan: Plan, ran: Running, key: BuildInRing) -> Bool {
  (ring, service, version) = key
  ring == plan.ring
    and plan.moves.get(service) is some(:roll_back(_)) | some(:remove)
    and ran.get(service) == version
}

// Notes are never removed, so `never_ran` can't be said of a build that has run in the ring. That
// goes for one that could be put back, too.
pub spec fn notes_what_runs(state: State) -> Bool {
  every ring: Text {
    every service: Text {
      (if runs(state, ring, service) is some(version) {
        state.has_run.row((ring, service, version)) is not none
      })
        and if state.last_removed.row((ring, service)) is some(version) {
          state.has_run.row((ring, service, version)) is not none
        }
    }
  }
}
