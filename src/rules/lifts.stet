// The rules for lifts. What one may forgive is up to `failures_keep_counting`, in scores.stet.
part of state

// Rule 6.
fn lifts_are_on_record(before: State, after: State, tx: Tx, now: Moment) -> Bool {
  after.lifts.all_changes(before.lifts, (_, old_lift, new_lift) => {
    old_lift is none and new_lift is some(lift) and lift.by == tx.user_id and lift.at == now
  })
}

// Rule 6.
fn only_staff_lift(before: State, after: State, tx: Tx) -> Bool {
  tx.role == staff_role or after.lifts.all_changes(before.lifts, (_, _, _) => false)
}
