// Keeps room in memory for rollbacks and recalls.
//
// The store stops taking writes at 75% of the memory limit, or at 70% from a caller who has used
// many idempotency keys. Past that, `allow_when_full` only lets in a small change, and applying a
// rollout saves its whole ring. A request also has only what's left below 75% to work in, and a
// list of the rings can take megabytes. So writes stop well before the store would stop them, and
// the larger a rollout is, the sooner.
//
// Each route that writes says what it does on a full server, by calling one of these in its change:
//
// - `refuse_if_full`, for a write that can wait. Anyone could repeat it until the room was gone.
//   That's adding a service, a build or a ring, changing a ring, canceling a rollout and
//   withdrawing an approval.
// - `admit_urgent`, for a write that helps to take a bad build out. It goes on within its caller's
//   daily allowance. That's recalling a build and lifting a recall.
// - `admit_rollout`, for requesting, approving and applying a rollout. Those are urgent if it
//   promotes nothing and is small enough, and can otherwise wait.
// - `save_nothing_if_full`, for an urgent write that finds nothing to change.
// - `admit_always`, for a small write by a release manager or an admin that has to work even once
//   the store has stopped taking others. The cap, or a build that isn't stable, may be all that
//   stops a rollback, and a freeze or a revoked token stops more harm.
// - `leave_to_store`, for their other writes: lifting a freeze, removing a ring, the rest of
//   managing people, and declaring a stable build stable again. They're trusted with the room
//   that's kept, so these go on until the store refuses them. It has a small reserve for removals
//   and for admins.
import error
import serving
import server/saved_state { Tx }
import server/store
import ./plans { Plan }

const daily_allowance = 100

// The program's own code and stacks come out of the same limit, and on a small server they'd take
// all of the room that's kept. So 8 MB is counted for them, in pages of 4 KB.
const program_pages = 2_048

// A level begins at this percentage of the memory limit. The server is full at every level but the
// first, and those are named for the largest rollback that they still have room for.
pub table Level  | percent: Int | most_moves: Int {
  roomy          | 0            | 100
  fits_100_moves | 55           | 100
  fits_10_moves  | 65           | 10
  fits_one_move  | 67           | 1
}

// Memory use wavers, so it has to fall a little to leave a level that it has reached.
locked type Gauge { reached: Level = :roomy }

pub port Memory {
  level() -> Level
}

Gauge is Memory {
  fn level(edit self) -> Level {
    var highest = Level.roomy
    for level in Level.all[1..] {
      slack = if level.percent <= @reached.percent { 1 } else { 0 }
      if serving.lasts_past(level.percent - slack, program_pages) { highest = level }
    }

    @reached = highest
    highest
  }
}

default Memory = Gauge {}

pub data Room { level: Level }

// A change can't ask about memory, so its route calls this first.
pub fn measure() -> Room { Room { level: Memory.level() } }

fn Room.is_full(self) -> Bool { @level is not :roomy }

pub fn Room.refuse_if_full(self) {
  claim fails == (@level is not :roomy)

  if @is_full() {
    problem = error.new(507, "the memory that's left is kept for rollbacks", code: "memory")
    fail error.with_client_message(problem, "there's no room to save it")
  }
}

// How much of their allowance each person has used, by name and the start of a UTC day.
pub type Allowances = store.Table<(Text, Moment), Int, store.Unsaved>

pub fn Room.admit_rollout(self, plan: Plan, edit allowances: Allowances, edit tx: Tx) {
  claim fails
    == (@level is not :roomy
      and (plan.is_promotion()
        or (@level is :fits_10_moves and plan.moves.size > 10)
        or (@level is :fits_one_move and plan.moves.size > 1)
        or ((old allowances).row(((old tx).user_id, (old tx).now.round_down(24h))) else 0) >= 100))

  if plan.is_promotion() or plan.moves.size > @level.most_moves {
    @refuse_if_full()
  } else {
    @admit_urgent(edit allowances, edit tx)
  }
}

// A change that's refused is undone, so only those that succeed use up the allowance.
pub fn Room.admit_urgent(self, edit allowances: Allowances, edit tx: Tx) {
  claim fails
    == (@level is not :roomy
      and ((old allowances).row(((old tx).user_id, (old tx).now.round_down(24h))) else 0) >= 100)

  key = (tx.user_id, tx.now.round_down(24h))
  used = allowances.get(key) else 0
  if used < daily_allowance {
    allowances.put(key, used + 1)
    tx.allow_when_full()
  } else {
    @refuse_if_full()
  }
}

// The store would otherwise save the write's idempotency key, and no allowance limits those.
pub fn Room.save_nothing_if_full(self, edit tx: Tx) {
  if @is_full() { tx.rollback() }
}

// This and the next don't depend on the level, so their routes needn't measure it.
pub fn admit_always(edit tx: Tx) { tx.allow_when_full() }

// This does nothing, but shows that the route has made its choice.
pub fn leave_to_store() {}
