// What a rollout asks for. Each service has its own move, since a promotion of one may only work
// together with a rollback of another.
import json { Json }
import ./names { Name }
import ./rings { Running }
import ./versions { Version }

// `remove` rolls a service back to nothing, which is the only way to undo its first promotion.
pub type Move = promote(Version) | roll_back(Version) | remove
pub Move is Json

pub type Moves = Map<Name, Move> where 1 <= it.size <= 100

// `from` is what ran in the ring when it was requested, of the services that it rolls back or
// removes. One that wasn't running is left out. `token_hash` is of the token that requested it, or
// none if that wasn't recorded. `event` is the number of its request in the history, or 0 if that
// wasn't recorded, in which case it came before every rollback that was.
pub data Plan {
  ring: Text,
  moves: Moves,
  requester: Text,
  reason: Text,
  from: Running = Map(),
  token_hash: Text? = none,
  event: Int = 0,
}

// A rollout that promotes anything is held to all the rules for a promotion.
pub fn Plan.is_promotion(self) -> Bool {
  claim result == any _, move in @moves { move is :promote(_) }

  @moves.any((_, move) => move is :promote(_))
}

// The version that the service runs at afterward, if any.
pub fn Move.target(self) -> Version? {
  match self {
    :promote(version) | :roll_back(version) => version
    :remove => none
  }
}

pub spec fn version_after(running: Running, moves: Moves, service: Text) -> Version? {
  match moves.get(service) {
    some(:promote(version)) | some(:roll_back(version)) => some(version)
    some(:remove) => none
    none => running.get(service)
  }
}

// Returns what would run after the moves.
pub fn moved(running: Running, moves: Moves) -> Running {
  claim every service: Text {
    result.get(service) == version_after(running, moves, service)
  }

  var after = copy running
  for service, move in moves {
    if move.target() is some(version) {
      after[service] = version
    } else {
      _ = after.swap_remove(service)
    }
  }

  after
}

// Returns a plan's `from`: what runs now, of the services that the moves roll back or remove.
pub fn from_versions(running: Running, moves: Moves) -> Running {
  claim every service: Text {
    result.get(service)
      == if moves.get(service) is some(:roll_back(_)) | some(:remove) {
        running.get(service)
      } else {
        none
      }
  }

  var from = Running()
  for service, move in moves {
    if move is not :promote(_) and running.get(service) is some(version) { from[service] = version }
  }

  from
}
