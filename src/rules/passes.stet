// The rules for passes. What one may forgive is up to `failures_keep_counting`, in scores.stet.
part of state

// Rules 10 and 12: a pass's account, code and expiry never change, and nor does who issued it.
fn passes_are_on_record(before: State, after: State, tx: Tx, now: Moment) -> Bool {
  after.passes.all_changes(before.passes, (_, old_pass, new_pass) => {
    pass = new_pass else return false
    match old_pass {
      none => pass.by == tx.user_id and pass.at == now and pass.revoked is none
      some(was) => pass.is_later_form_of(was, Revocation { by: tx.user_id, at: now })
    }
  })
}

// Rules 10 and 11.
fn passes_count_their_own_tries(before: State, after: State, now: Moment) -> Bool {
  after.passes.all_changes(before.passes, (id, old_pass, new_pass) => {
    pass = new_pass else return true
    was = old_pass else return pass.tries.is_empty()
    if pass.tries.size != was.tries.size {
      return pass.tries.last() is some(it) and takes_a_try(before, after, id, it.attempt, now)
    }

    has_same_tries(after, id, was, pass)
  })
}

// Returns whether a change allows this attempt by its account's live pass, and adds just that to
// the pass's tries.
fn takes_a_try(before: State, after: State, pass_id: Str, id: Str, now: Moment) -> Bool {
  attempt = after.attempts.get(id) else return false
  was = before.passes.get(pass_id) else return false
  pass = after.passes.get(pass_id) else return false
  not before.attempts.has(id)
    and attempt.pass == some(pass_id)
    and attempt.sign_in.name == unicode.name_key(was.account)
    and was.status(now) is :live
    and pass.tries == was.tries + [Try(id, attempt)]
}

fn has_same_tries(after: State, pass_id: Str, was: Pass, pass: Pass) -> Bool {
  require pass.tries.size == was.tries.size
  claim if pass.tries == was.tries { result }
  claim every id: Text {
    is_its_success = after.attempts.row(id) is some(it)
      and it.pass == some(pass_id)
      and it.outcome is some(:success)
    if is_its_success and pass.only_notes_success(was, id) { result }
  }

  every i in 0..was.tries.size { is_same_try(after, pass_id, was.tries[i], pass.tries[i]) }
}

// Returns whether a pass's try is as it was, or else just records that its attempt has succeeded.
fn is_same_try(after: State, pass_id: Str, was: Try, tried: Try) -> Bool {
  if tried == was { return true }
  attempt = after.attempts.get(was.attempt) else return false
  tried == Try { ..was, succeeded: true }
    and attempt.pass == some(pass_id)
    and attempt.outcome is some(:success)
}

// Rule 11.
fn successes_end_passes(before: State, after: State) -> Bool {
  all_new_successes(before, after, attempt => {
    id = attempt.pass else return true
    after.passes.get(id) is some(pass) and pass.tries.any(it => it.succeeded)
  })
}

// Rule 13. This doesn't call `forgives`, so that a slip there would break a rule.
fn passes_give_a_fresh_start(before: State, after: State, now: Moment) -> Bool {
  all_new_successes(before, after, attempt => {
    if attempt.pass is none or attempt.is_disowned { return true }
    device = attempt.sign_in.device else return true
    after.score(Scope { name: attempt.sign_in.name, device }).marks
      .all(mark => before.attempts.get(mark.attempt) is some(it) and it.is_awaited(now))
  })
}

// Rules 11 and 14.
fn revoked_passes_recognize_nothing(before: State, after: State) -> Bool {
  after.passes.all_changes(before.passes, (_, old_pass, new_pass) => {
    pass = new_pass else return true
    if pass.revoked is none or old_pass?.revoked is not none { return true }
    pass.tries.all(it => after.attempts.get(it.attempt)?.is_disowned != some(false))
  })
}

// Rule 12.
fn only_staff_issue_or_revoke(before: State, after: State, tx: Tx) -> Bool {
  tx.role == staff_role or after.passes.all_changes(before.passes, (_, was, pass) => {
    was is not none and pass?.revoked == was?.revoked and pass?.is_newest == was?.is_newest
  })
}
