// Records how an attempt ended.
import ../state { State }
import ../types/attempt { Attempt, Outcome, successes_kept }
import ../types/scope { Scope }
import ../types/score { Score, filtering_leaves_a_part }
import ./devices { failure_went_with_device, score_went_with_device }
import ./lockout
import ./passes
import ./recognizing { is_only_gain }

pub type BadReport = unknown_attempt | already_reported | too_late

pub fn report(edit state: State, app: Str, id: Str, outcome: Outcome, now: Moment) {
  spec was = old state
  spec asked = was.attempts.row(id)
  claim succeeds
    == (asked is some(it)
      and it.app == app
      and (it.outcome == some(outcome) or (it.outcome is none and now <= it.allowed_at + 5m)))

  // A report that's refused or repeated changes nothing.
  claim if succeeds and asked is some(it) and it.outcome is none {
    match outcome {
      :failure => is_failure_recorded(state, was, id, it)
      :success => is_success_recorded(state, was, id, it, now)
    }
  } else {
    identical(state, was)
  }

  claim no_mark_is_added(state, was)
  claim no_level_rises(state, was, now)

  attempt = awaiting_report(state, app, id, outcome, now) else return
  match outcome {
    :failure => record_failure(edit state, id, attempt)
    :success => record_success(edit state, id, attempt, now)
  }
}

// Returns the attempt that a report is for, or none if this repeats the report that it has had.
fn awaiting_report(state: State, app: Str, id: Str, outcome: Outcome, now: Moment) -> Attempt? {
  attempt = state.attempts.get(id) else fail BadReport.unknown_attempt
  if attempt.app != app { fail BadReport.unknown_attempt }
  if attempt.outcome == some(outcome) { return none }
  if attempt.outcome is not none { fail BadReport.already_reported }
  if not attempt.is_awaited(now) { fail BadReport.too_late }
  attempt
}

// A failure was counted when it was allowed, so it changes no score.
fn record_failure(edit state: State, id: Str, take attempt: Attempt) {
  if state.has_lost_score(id, attempt) {
    // Its device was replaced or forgotten while it was in flight, and took its other failures.
    state.attempts.remove(id)
  } else {
    attempt.outcome = :failure
    state.attempts.put(id, attempt)
  }
}

// A success without a pass takes back its own marks and no others, or the owner's sign-in would
// give a guesser more tries.
fn record_success(edit state: State, id: Str, take attempt: Attempt, now: Moment) {
  spec was = old state
  spec asked = old attempt
  proved require state.attempts.row(id) == attempt and attempt.outcome is none

  // These are the parts of `report`'s claims, which are easier to prove one at a time.
  claim is_marked_a_success(state, was, id, asked)
  claim keeps_other_attempts(state, was, id, asked)
  claim takes_back_its_marks(state, was, id, asked, now)
  claim recognizes_its_device(state, was, asked)
  claim ends_its_pass(state, was, id, asked)
  claim no_mark_is_added(state, was)
  claim no_level_rises(state, was, now)

  lockout.remove_marks(edit state, attempt, mark => mark.attempt == id)
  prove no_level_rises(state, was, now)

  if attempt.sign_in.device is some(device) and not attempt.is_disowned {
    own = Scope { name: attempt.sign_in.name, device }
    if attempt.pass is not none { forgive_failures(edit state, own, now) }
    recognizing.recognize(edit state, attempt.sign_in.account, device, now)
  }

  if attempt.pass is some(pass) { passes.note_success(edit state, pass, id) }
  attempt.success_number = count_success(edit state)
  attempt.outcome = :success
  state.attempts.put(id, attempt)
}

// Attempts in flight stay counted, so that a pass doesn't let more of them run at once.
fn forgive_failures(edit state: State, scope: Scope, now: Moment) {
  spec was = old state
  claim has_only_marks_in_flight(state, was, scope, now)
  claim state.score(scope).exact_level(now) <= was.score(scope).exact_level(now)
  claim state.scores.differs_only_at(was.scores, scope)

  left = Score { marks: state.score(scope).marks.filter(mark => state.is_in_flight(mark, now)) }
  proof filtering_leaves_a_part(state.score(scope), left, mark => state.may_succeed(mark, now))
  state.set_score(scope, left)
}

// Returns the number for a new success, and drops the old one that it takes the place of.
fn count_success(edit state: State) -> Int {
  state.successes += 1
  if state.attempts.find(it => it.success_number, state.successes - successes_kept)
      is some((id, _)) {
    state.attempts.remove(id)
  }

  state.successes
}

// The rest is for claims. In these, `asked` is the attempt as it was before its first report.

spec fn no_mark_is_added(state: State, was: State) -> Bool {
  every scope: Scope {
    state.scores.row(scope) == was.scores.row(scope)
      or state.score(scope).is_part_of(was.score(scope))
  }
}

spec fn no_level_rises(state: State, was: State, now: Moment) -> Bool {
  every scope: Scope {
    state.score(scope).exact_level(now) <= was.score(scope).exact_level(now)
  }
}

// The attempt is marked as failed, or is gone if its device's score is, and nothing else changes.
spec fn is_failure_recorded(state: State, was: State, id: Text, asked: Attempt) -> Bool {
  left: Attempt? = if was.has_lost_score(id, asked) {
    none
  } else {
    Attempt { ..asked, outcome: :failure }
  }

  state.attempts.row(id) == left
    and state.attempts.differs_only_at(was.attempts, id)
    and identical(state.scores, was.scores)
    and identical(state.devices, was.devices)
    and identical(state.passes, was.passes)
}

spec fn is_success_recorded(
  state: State,
  was: State,
  id: Text,
  asked: Attempt,
  now: Moment,
) -> Bool {
  is_marked_a_success(state, was, id, asked)
    and keeps_other_attempts(state, was, id, asked)
    and takes_back_its_marks(state, was, id, asked, now)
    and recognizes_its_device(state, was, asked)
    and ends_its_pass(state, was, id, asked)
}

spec fn is_marked_a_success(state: State, was: State, id: Text, asked: Attempt) -> Bool {
  state.attempts.has_same_origin(was.attempts)
    and state.attempts.row(id) is some(reported)
    and reported == Attempt { ..asked, outcome: :success, success_number: reported.success_number }
}

// No other attempt changes, except that a success may push out one that has 1,000 newer ones, and
// the failures of a device that it replaces.
spec fn keeps_other_attempts(state: State, was: State, id: Text, asked: Attempt) -> Bool {
  every other: Text {
    if other != id and state.attempts.row(other) != was.attempts.row(other) {
      state.attempts.row(other) is none
        and was.attempts.row(other) is some(it)
        and (it.is_crowded_out(state.successes)
          or failure_went_with_device(state, was, asked.sign_in.account, other))
    }
  }
}

// A success takes back its own marks, or with a pass, those of its device that aren't in flight.
// The only other score to change is a replaced device's.
spec fn takes_back_its_marks(
  state: State,
  was: State,
  id: Text,
  asked: Attempt,
  now: Moment,
) -> Bool {
  every scope: Scope {
    marks = was.score(scope).marks
    left = if asked.scopes().has(scope) { marks.filter(mark => mark.attempt != id) } else { marks }
    is_right = if asked.forgives(scope) {
      has_only_marks_in_flight(state, was, scope, now)
    } else {
      state.score(scope).marks == left
    }

    is_right or score_went_with_device(state, was, asked.sign_in.account, scope)
  }
}

// This score has lost its failures, and kept just its attempts in flight.
spec fn has_only_marks_in_flight(state: State, was: State, scope: Scope, now: Moment) -> Bool {
  left = state.score(scope)
  left.is_part_of(was.score(scope))
    and (every mark in left.marks { was.may_succeed(mark, now) })
    and every mark in was.score(scope).marks {
      left.marks.has(mark) or not was.may_succeed(mark, now)
    }
}

spec fn recognizes_its_device(state: State, was: State, asked: Attempt) -> Bool {
  if asked.sign_in.device is some(device) and not asked.is_disowned {
    is_only_gain(state, was, asked.sign_in.account, device)
  } else {
    identical(state.devices, was.devices)
  }
}

// A pass only changes when one of its own attempts succeeds.
spec fn ends_its_pass(state: State, was: State, id: Text, asked: Attempt) -> Bool {
  if asked.pass is some(pass) {
    passes.is_noted(state, was, pass, id)
  } else {
    identical(state.passes, was.passes)
  }
}
