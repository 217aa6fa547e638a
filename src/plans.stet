// What a rollout asks for. Each service has its own move, since a promotion of one may only work
// together with a rollback of another.
import json { Json }
import ./names { Name }
import ./rings { Running }
import ./versions { Version }

pub type Move = promote(Version)
pub Move is Json

pub type Moves = Map<Name, Move> where 1 <= it.size <= 100

pub data Plan { ring: Text, moves: Moves, requester: Text, reason: Text }

// The version that the service runs at afterward, if any.
pub fn Move.target(self) -> Version? {
  match self {
    :promote(version) => version
  }
}

// Returns what would run after the moves.
pub fn moved(running: Running, moves: Moves) -> Running {
  claim every service: Text {
    result.get(service) == match moves.get(service) {
      some(:promote(version)) => some(version)
      none => running.get(service)
    }
  }

  var after = copy running
  for service, move in moves {
    if move.target() is some(version) {
      after[service] = version
    } else {
      _ = after.swap_remove(service)
    }
  }

  after
}
