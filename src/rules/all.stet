// The rules that every change to the stored data has to keep, whichever route or job makes it. Each
// has a function in the file for its subject, whose comment says which rules of NOTES.md it keeps.
//
// They're all checked at run time, and those with a `proved require` are also proved of every
// change. That line only works in `rules` itself, and not in a function that it calls.
part of state

pub State is saved_state.Stored {
  fn rules(before: State, after: State, edit tx: Tx) {
    now = after.clock.time(tx.now)

    // Scores
    within_limits = scores_keep_their_limits(before, after, now)
    kept_limits = tx.keeps_rule("a score only takes an attempt that it has room for", within_limits)
    proved require kept_limits

    only_own_attempts = scores_take_their_own_attempts(before, after, now)
    kept_own = tx.keeps_rule("only an attempt of its own adds to a score", only_own_attempts)
    proved require kept_own

    none_dropped = failures_keep_counting(before, after, now)
    kept_failures = tx.keeps_rule("a failure counts until it fades or is forgiven", none_dropped)
    proved require kept_failures

    // Attempts
    all_counted = new_attempts_are_counted(before, after, now)
    kept_count = tx.keeps_rule("a new attempt is counted", all_counted)
    proved require kept_count

    none_forged = attempts_are_genuine(before, after, now)
    kept_attempts = tx.keeps_rule("an attempt isn't forged, or removed early", none_forged)
    proved require kept_attempts

    no_strays = marks_go_with_their_attempts(before, after)
    tx.guard_rule("an attempt that succeeds or is removed leaves no mark", no_strays)

    reported_once = reports_are_final(before, after, now)
    kept_reports = tx.keeps_rule("an attempt is reported once, and in time", reported_once)
    proved require kept_reports

    in_turn = successes_take_turns(before, after)
    kept_turns = tx.keeps_rule("a success takes the place of an old one", in_turn)
    proved require kept_turns

    // Devices
    all_earned = devices_are_earned(before, after)
    kept_earned = tx.keeps_rule("only its own success makes a device recognized", all_earned)
    proved require kept_earned

    within_quota = accounts_keep_their_quota(before, after)
    kept_quota = tx.keeps_rule("an account doesn't grow past 100 devices", within_quota)
    proved require kept_quota

    none_lost = devices_stay(before, after)
    kept_devices = tx.keeps_rule("a device stays until it's forgotten or replaced", none_lost)
    proved require kept_devices

    // Lifts
    lifts_are_kept = lifts_are_on_record(before, after, tx, now)
    kept_lifts = tx.keeps_rule("a lift is recorded in its maker's name, for good", lifts_are_kept)
    proved require kept_lifts

    only_staff = only_staff_lift(before, after, tx)
    tx.guard_rule("only staff can lift a restriction", only_staff)

    // Passes
    passes_are_kept = passes_are_on_record(before, after, tx, now)
    kept_passes = tx.keeps_rule("a pass is issued and revoked on record, for good", passes_are_kept)
    proved require kept_passes

    tries_are_its_own = passes_count_their_own_tries(before, after, now)
    kept_tries = tx.keeps_rule("only its own attempts use up a pass, for good", tries_are_its_own)
    proved require kept_tries

    all_ended = successes_end_passes(before, after)
    kept_ends = tx.keeps_rule("a success ends its pass", all_ended)
    proved require kept_ends

    starts_afresh = passes_give_a_fresh_start(before, after, now)
    kept_fresh = tx.keeps_rule("a success with a pass leaves its device no failures", starts_afresh)
    proved require kept_fresh

    all_disowned = revoked_passes_recognize_nothing(before, after)
    kept_revoked = tx.keeps_rule("a revoked pass makes no device recognized", all_disowned)
    proved require kept_revoked

    staff_decide = only_staff_issue_or_revoke(before, after, tx)
    tx.guard_rule("only staff can issue or revoke a pass", staff_decide)
  }
}

// Returns whether a change to one attempt records its success.
fn is_new_success(old_attempt: read Attempt?, attempt: Attempt) -> Bool {
  old_attempt?.outcome is none and attempt.outcome is some(:success)
}

// Returns whether this holds of every attempt whose success a change records.
fn all_new_successes(before: State, after: State, holds: fn(Attempt) -> Bool) -> Bool {
  after.attempts.all_changes(before.attempts, (_, old_attempt, new_attempt) => {
    attempt = new_attempt else return true
    if is_new_success(old_attempt, attempt) { holds(attempt) } else { true }
  })
}

// Returns whether a change records the success of an attempt that matches.
fn has_new_success(before: State, after: State, matches: fn(Attempt) -> Bool) -> Bool {
  not all_new_successes(before, after, attempt => not matches(attempt))
}
