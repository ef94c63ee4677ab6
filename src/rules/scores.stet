// The rules for scores.
part of state

// Rule 2. This is about growth, since a clock that's set back can put a score over its limit.
fn scores_keep_their_limits(before: State, after: State, now: Moment) -> Bool {
  after.scores.all_changes(before.scores, (scope, _, _) => {
    was = before.score(scope)
    added = after.score(scope).marks.size - was.marks.size
    added <= 0 or (added == 1 and was.has_room(scope.limit(), now))
  })
}

// Rules 1 and 10: a stranger adds nothing to a recognized device's score, nor a pass to any score.
fn scores_take_their_own_attempts(before: State, after: State, now: Moment) -> Bool {
  after.scores.all_changes(before.scores, (scope, _, _) => {
    was = before.score(scope)
    score = after.score(scope)
    if score.marks.size <= was.marks.size { return score.is_part_of(was) }
    score.marks.starts_with(was.marks)
      and is_new_attempt_in(before, after, scope, score.marks[was.marks.size], now)
  })
}

// Returns whether a mark is that of an attempt that the change allows, and that belongs in this
// scope. It doesn't call `scopes_for`, so that a slip there would break the rule.
fn is_new_attempt_in(before: State, after: State, scope: Scope, mark: Mark, now: Moment) -> Bool {
  attempt = after.attempts.get(mark.attempt) else return false
  if before.attempts.has(mark.attempt) or mark.at != now or attempt.pass is not none {
    return false
  }

  SignIn { account, name, source, device } = attempt.sign_in
  if device is some(id) and before.devices.has((account, id)) {
    return scope == Scope { name, device: id }
  }

  scope == Scope { name, source } or scope == Scope { name } or scope == Scope { source }
}

// Rules 2, 6 and 14: neither a lift nor a pass forgives more than it should.
fn failures_keep_counting(before: State, after: State, now: Moment) -> Bool {
  after.scores.all_changes(before.scores, (scope, _, _) => {
    left = after.score(scope).marks
    before.score(scope).marks
      .all(mark => left.has(mark) or may_drop(before, after, scope, mark, now))
  })
}

// Returns whether a change has a reason to take a mark out of a score.
fn may_drop(before: State, after: State, scope: Scope, mark: Mark, now: Moment) -> Bool {
  if mark.weight(now) == 0 { return true }
  attempt = after.attempts.get(mark.attempt)
  if attempt?.outcome == some(:success) { return true }
  if has_removed_device(before, after, scope.device) { return true }
  if attempt is some(it) and it.is_awaited(now) { return false }
  has_new_lift(before, after, scope) or has_fresh_start(before, after, scope)
}

fn has_new_lift(before: State, after: State, scope: Scope) -> Bool {
  not after.lifts.all_changes(before.lifts, (_, old_lift, new_lift) => {
    not (old_lift is none and new_lift is some(lift) and lift.restriction.scope() == scope)
  })
}

fn has_fresh_start(before: State, after: State, scope: Scope) -> Bool {
  claim every id: Text {
    is_new =
      after.attempts.has_same_origin(before.attempts) and before.attempts.row(id)?.outcome is none
    if is_new
        and after.attempts.row(id) is some(it)
        and it.outcome is some(:success)
        and it.forgives(scope) {
      result
    }
  }

  has_new_success(before, after, it => it.forgives(scope))
}
