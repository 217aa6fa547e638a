// What a freeze may say when it's declared.
part of state

// A freeze is never edited or backdated, though it can be lifted.
fn freezes_are_new_and_timely(before: State, after: State, tx: Tx) -> Bool {
  after.freezes.all_changes(before.freezes, (_, was, now) => {
    freeze = now else return true
    was is none and tx.now <= freeze.starts < freeze.ends
  })
}

// So only a scheduled freeze waits for the clock.
fn immediate_freezes_are_marked(before: State, after: State, tx: Tx) -> Bool {
  after.freezes.all_changes(before.freezes, (_, _, now) => {
    freeze = now else return true
    freeze.is_immediate == (freeze.starts == tx.now)
  })
}

// These are the only times that a caller chooses, and a freeze starts before it ends.
fn freeze_times_are_writable(before: State, after: State) -> Bool {
  after.freezes.all_changes(before.freezes, (_, _, now) => {
    freeze = now else return true
    freeze.ends < year_10000
  })
}
