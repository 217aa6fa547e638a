// A build that was rolled back or removed only comes back by a promotion that's requested later.
// That goes by the numbers of the history's events, since the clock can stand still or be set back.
import ./gate { Obstacle }
import ./history { OfBuild }
import ./plans { Plan }
import ./state { State }

pub spec fn brings_nothing_back(state: State, plan: Plan) -> Bool {
  every service, move in plan.moves {
    if move is :promote(version)
        and state.taken_out.row((plan.ring, service, version)) is some(event) {
      event < plan.event
    }
  }
}

pub fn obstacles(state: State, plan: Plan) -> List<Obstacle> {
  claim result.is_empty() == brings_nothing_back(state, plan)

  var found = List<Obstacle>()
  for service, move in plan.moves {
    :promote(version) = move else continue
    if state.taken_out.get((plan.ring, service, version)) is some(event) and event >= plan.event {
      found.push(:taken_back(OfBuild { service, version }))
    }
  }

  found
}
