// A build that was rolled back or removed only comes back by a promotion that's requested later.
// That goes by the numbers of the history's events, since the clock can stand still or be set back.
import server/store
import ./gate { Obstacle }
import ./history { OfBuild }
import ./plans { Plan }
import ./rings { Running }
import ./state { State }
import ./versions { Version }

// The event in which a rollback or a removal last took a build out, by ring, service and version.
pub type TakenOut = store.Table<(Text, Text, Version), Int>

pub spec fn brings_nothing_back(state: State, plan: Plan) -> Bool {
  every service, move in plan.moves {
    if move is :promote(version)
        and state.taken_out.row((plan.ring, service, version)) is some(event) {
      event < plan.event
    }
  }
}

pub fn obstacles(state: State, plan: Plan) -> List<Obstacle> {
  claim result.is_empty() == brings_nothing_back(state, plan)

  var found = List<Obstacle>()
  for service, move in plan.moves {
    :promote(version) = move else continue
    if state.taken_out.get((plan.ring, service, version)) is some(event) and event >= plan.event {
      found.push(:taken_back(OfBuild { service, version }))
    }
  }

  found
}

// `ran` is what ran in the ring before the plan's moves.
pub fn note(edit taken_out: TakenOut, plan: Plan, ran: Running, event: Int) {
  claim every key: (Text, Text, Version) {
    taken_out.row(key)
      == if takes_out(plan, ran, key) { some(event) } else { (old taken_out).row(key) }
  }

  claim every service, version in ran {
    if plan.moves.get(service) is some(:roll_back(_)) | some(:remove) {
      taken_out.row((plan.ring, service, version)) == event
    }
  }

  for service, move in plan.moves {
    invariant every key: (Text, Text, Version) {
      taken_out.row(key)
        == if takes_out(plan, ran, key) and not _rest.has(key.1) {
          some(event)
        } else {
          (old taken_out).row(key)
        }
    }

    if move is not :promote(_) and ran.get(service) is some(version) {
      taken_out.put((plan.ring, service, version), event)
    }
  }
}

spec fn takes_out(plan: Plan, ran: Running, key: (Text, Text, Version)) -> Bool {
  (ring, service, version) = key
  ring == plan.ring
    and plan.moves.get(service) is some(:roll_back(_)) | some(:remove)
    and ran.get(service) == version
}
