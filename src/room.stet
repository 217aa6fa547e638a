// Keeps room in memory for rollbacks and recalls.
//
// The store stops taking writes at 75% of the memory limit, or at 70% from a caller who has used
// many idempotency keys. Past that, `allow_when_full` only lets in a small change, and applying a
// rollout saves its whole ring. A request also has only what's left below 75% to work in, and a
// list of the rings can take megabytes. So writes stop well before the store would stop them, and
// the larger a rollout is, the sooner.
import error
import serving
import server/saved_state { Tx }
import server/store
import ./plans { Plan }

const daily_allowance = 100

// The program's own code and stacks come out of the same limit, and on a small server they'd take
// all of the room that's kept. So 8 MB is counted for them, in pages of 4 KB.
const program_pages = 2_048

// A level begins at this percentage of the memory limit.
pub table Level | percent: Int | most_moves: Int {
  roomy         | 0            | 100
  full          | 55           | 100
  fuller        | 65           | 10
  fullest       | 67           | 1
}

// Memory use wavers, so it has to fall a little to leave a level that it has reached.
locked type Gauge { reached: Level = :roomy }

pub port Memory {
  level() -> Level
}

Gauge is Memory {
  fn level(edit self) -> Level {
    var highest = Level.roomy
    for level in Level.all[1..] {
      slack = if level.percent <= @reached.percent { 1 } else { 0 }
      if serving.lasts_past(level.percent - slack, program_pages) { highest = level }
    }

    @reached = highest
    highest
  }
}

default Memory = Gauge {}

pub data Room { level: Level }

// A change can't ask about memory, so its route calls this first.
pub fn measure() -> Room { Room { level: Memory.level() } }

fn Room.is_full(self) -> Bool { @level is not :roomy }

// For a write that can wait until the server has more memory.
pub fn Room.require_some(self) {
  claim fails == (@level is not :roomy)

  if @is_full() {
    problem = error.new(507, "the memory that's left is kept for rollbacks", code: "memory")
    fail error.with_client_message(problem, "there's no room to save it")
  }
}

// How much of their allowance each person has used, by name and the start of a UTC day.
pub type Allowances = store.Table<(Text, Moment), Int, store.Unsaved>

// For requesting, approving or applying a rollout.
pub fn Room.require_for(self, plan: Plan, edit allowances: Allowances, edit tx: Tx) {
  claim fails
    == (@level is not :roomy
      and (plan.is_promotion()
        or (@level is :fuller and plan.moves.size > 10)
        or (@level is :fullest and plan.moves.size > 1)
        or ((old allowances).row(((old tx).user_id, (old tx).now.round_down(24h))) else 0) >= 100))

  if plan.is_promotion() or plan.moves.size > @level.most_moves { return @require_some() }
  @require_for_urgent(edit allowances, edit tx)
}

// For a write that's part of its caller's allowance. A change that's refused is undone, so only
// those that succeed are counted.
pub fn Room.require_for_urgent(self, edit allowances: Allowances, edit tx: Tx) {
  claim fails
    == (@level is not :roomy
      and ((old allowances).row(((old tx).user_id, (old tx).now.round_down(24h))) else 0) >= 100)

  key = (tx.user_id, tx.now.round_down(24h))
  used = allowances.get(key) else 0
  if used >= daily_allowance { return @require_some() }

  allowances.put(key, used + 1)
  tx.allow_when_full()
}

// For a write that succeeds with nothing to change. The store would still save its idempotency key,
// and no allowance limits those.
pub fn Room.use_none(self, edit tx: Tx) {
  if @is_full() { tx.rollback() }
}
