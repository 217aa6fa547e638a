// Keeps room in memory for rollbacks and recalls.
//
// The store stops taking writes at 75% of the memory limit, or at 70% from a caller who has used
// many idempotency keys. Past that, `allow_when_full` only lets in a change of a few moves. So most
// writes stop sooner than the store would stop them, and leave the rest for rollbacks.
import error
import serving
import server/saved_state { Tx }
import server/store
import ./plans { Plan }

const full_percent = 60
const daily_allowance = 100

// Memory use wavers, so once it has been full, it has to fall a little before there's room again.
locked type Gauge { was_full: Bool = false }

pub port Memory {
  is_full() -> Bool
}

Gauge is Memory {
  fn is_full(edit self) -> Bool {
    @was_full = serving.lasts_past(if @was_full { full_percent - 1 } else { full_percent }, 0)
    @was_full
  }
}

default Memory = Gauge {}

pub data Room { is_full: Bool }

// A change can't ask about memory, so its route calls this first.
pub fn measure() -> Room { Room { is_full: Memory.is_full() } }

// For a write that can wait until the server has more memory.
pub fn Room.require_some(self) {
  claim fails == @is_full

  if @is_full {
    problem = error.new(507, "the memory that's left is kept for rollbacks", code: "memory")
    fail error.with_client_message(problem, "there's no room to save it")
  }
}

// How much of their allowance each person has used, by name and the start of a UTC day.
pub type Allowances = store.Table<(Text, Moment), Int, store.Unsaved>

// For requesting, approving or applying a rollout.
pub fn Room.require_for(self, plan: Plan, edit allowances: Allowances, edit tx: Tx) {
  claim fails
    == (@is_full
      and (plan.is_promotion()
        or ((old allowances).row(((old tx).user_id, (old tx).now.round_down(24h))) else 0) >= 100))

  if plan.is_promotion() { return @require_some() }
  @require_for_urgent(edit allowances, edit tx)
}

// For a write that's part of its caller's allowance. A change that's refused is undone, so only
// those that succeed are counted.
pub fn Room.require_for_urgent(self, edit allowances: Allowances, edit tx: Tx) {
  claim fails
    == (@is_full
      and ((old allowances).row(((old tx).user_id, (old tx).now.round_down(24h))) else 0) >= 100)

  key = (tx.user_id, tx.now.round_down(24h))
  used = allowances.get(key) else 0
  if used >= daily_allowance { return @require_some() }

  allowances.put(key, used + 1)
  tx.allow_when_full()
}

// For a write that succeeds with nothing to change. The store would still save its idempotency key,
// and no allowance limits those.
pub fn Room.use_none(self, edit tx: Tx) {
  if @is_full { tx.rollback() }
}
