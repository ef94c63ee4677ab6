// The rules for attempts.
part of state

// Rules 2 and 11: an attempt counts in its scores, or takes a try from its pass, as it's allowed.
fn new_attempts_are_counted(before: State, after: State, now: Moment) -> Bool {
  after.attempts.all_changes(before.attempts, (id, old_attempt, new_attempt) => {
    attempt = new_attempt else return true
    if old_attempt is not none { return true }
    if attempt.pass is some(pass) { return takes_a_try(before, after, pass, id, now) }
    before.scopes_for(attempt.sign_in)
      .all(scope => { after.score(scope).marks.last()?.attempt == some(id) })
  })
}

// Rules 2 and 8: an attempt stays as it was allowed. Rules 9 and 15 are why some can go early.
fn attempts_are_genuine(before: State, after: State, now: Moment) -> Bool {
  after.attempts.all_changes(before.attempts, (id, old_attempt, new_attempt) => {
    match (old_attempt, new_attempt) {
      (none, some(attempt)) => attempt.outcome is none
        and attempt.allowed_at == now
        and attempt.was_recognized == before.recognizes(attempt.sign_in)
      (some(was), some(attempt)) => attempt.is_later_form_of(was)
      (some(was), none) => now >= was.kept_until()
        or was.is_crowded_out(after.successes)
        or follows_its_device(before, after, id, was)
      (none, none) => true
    }
  })
}

// Returns whether this attempt counted just for a device that has gone, and can't be a success. If
// it was still unreported, then the change is the report of its failure.
fn follows_its_device(before: State, after: State, id: Str, was: Attempt) -> Bool {
  scope = was.device_scope() else return false
  match was.outcome {
    some(:failure) => has_removed_device(before, after, scope.device)
    some(:success) => false
    none => before.has_lost_score(id, was)
  }
}

// This has no number. Refusals and lifts look up the attempt behind each mark, and would panic at a
// stray one.
fn marks_go_with_their_attempts(before: State, after: State) -> Bool {
  after.attempts.all_changes(before.attempts, (id, old_attempt, new_attempt) => {
    was = old_attempt else return true
    still_counts = new_attempt is some(attempt) and attempt.outcome != some(:success)
    still_counts or was.scopes().all(scope => after.score(scope).marks.all(it => it.attempt != id))
  })
}

// Rule 2: a failure can't be taken back by a second report, or a late one.
fn reports_are_final(before: State, after: State, now: Moment) -> Bool {
  after.attempts.all_changes(before.attempts, (_, old_attempt, new_attempt) => {
    was = old_attempt else return true
    attempt = new_attempt else return true
    attempt.outcome == was.outcome or was.is_awaited(now)
  })
}

// Rule 9: the successes that are kept all have different numbers, from among the last 1,000.
fn successes_take_turns(before: State, after: State) -> Bool {
  is_counted = after.successes == before.successes or has_new_success(before, after, _ => true)
  is_counted and after.attempts.all_changes(before.attempts, (_, old_attempt, new_attempt) => {
    attempt = new_attempt else return true
    if not is_new_success(old_attempt, attempt) {
      return attempt.success_number == old_attempt?.success_number
    }

    after.successes == before.successes + 1
      and attempt.success_number == some(after.successes)
      and after.attempts.count_by(it => it.success_number, after.successes - successes_kept) == 0
  })
}
