// Every change has its true event, and only an urgent one spends an allowance.
part of state

fn history_only_grows(before: State, after: State, tx: Tx) -> Bool {
  after.history.all_changes(before.history, (_, was, now) => {
    was is none and now is some(event) and event.by == tx.user_id and event.at == tx.now
  })
}

fn event_is_next(before: State, after: State) -> Bool {
  after.history.all_changes(before.history, (number, _, _) => number == next_event(before))
}

fn event_is_true(before: State, after: State) -> Bool {
  after.history.all_changes(before.history, (_, _, now) => {
    now is some(event) and audit.is_true(event, before, after)
  })
}

fn change_is_recorded(before: State, after: State, action: Action?) -> Bool {
  audit.covers(action, before, after)
}

// So nobody's allowance is spent by someone else, or on anything but a rollback or a recall.
fn allowance_is_spent_fairly(before: State, after: State, tx: Tx, action: Action?) -> Bool {
  after.allowances.all_changes(before.allowances, (key, was, now) => {
    key == (tx.user_id, tx.now.round_down(24h))
      and (was else 0) < 100
      and now == (was else 0) + 1
      and audit.is_urgent(action)
  })
}

// The number that a change's event has to have. This doesn't use the routes' `history.next_number`,
// so that a slip there breaks a rule.
fn next_event(before: State) -> Int { before.history.size() + 1 }

// What the change's own event says that it did, if it added one.
fn action_added(before: State, after: State) -> Action? {
  number = next_event(before)
  if before.history.has(number) { none } else { after.history.get(number)?.action }
}
