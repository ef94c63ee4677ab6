// Decides sign-in attempts. These functions take a plain State and the time, and use no ports.
import ./attempt { Attempt, Outcome, successes_kept }
import ./devices { failure_went_with_device, score_went_with_device }
import ./pass { Code }
import ./passes
import ./recognizing { is_only_gain }
import ./scope { Scope, SignIn }
import ./score { Mark, Score, filtering_leaves_a_part }
import ./state { State }

pub spec fn are_open(state: State, scopes: [Scope], time: Moment) -> Bool {
  every scope in scopes { state.score(scope).is_open(scope.limit(), time) }
}

// A device that becomes recognized starts with an empty score, so it gets in at once.
pub spec fn is_allowed_at_best(state: State, sign_in: SignIn, now: Moment, time: Moment) -> Bool {
  state.may_recognize(sign_in, now)
    or every scope in state.scopes_for(sign_in) { state.is_open_at_best(scope, now, time) }
}

pub fn allows(state: State, sign_in: SignIn, now: Moment) -> Bool {
  claim result == are_open(state, state.scopes_for(sign_in), now)

  state.scopes_for(sign_in).all(scope => state.score(scope).has_room(scope.limit(), now))
}

// Returns the first time from `now` on at which this sign-in is allowed, if nothing else happens.
pub fn opens_at(state: State, sign_in: SignIn, now: Moment) -> Moment {
  claim result >= now
  claim every time: Moment {
    if time >= now {
      are_open(state, state.scopes_for(sign_in), time) == (time >= result)
    }
  }

  scopes = state.scopes_for(sign_in)
  var opens = now
  for scope in scopes {
    opens = max(opens, state.score(scope).opens_at(scope.limit(), now))
  }

  opens
}

// Returns what `opens_at` would, if every attempt that's awaited were reported as a success.
pub fn soonest_opens_at(state: State, sign_in: SignIn, now: Moment) -> Moment {
  claim result >= now
  claim every time: Moment {
    if time >= now {
      is_allowed_at_best(state, sign_in, now, time) == (time >= result)
    }
  }

  if state.is_recognition_in_flight(sign_in, now) { return now }
  scopes = state.scopes_for(sign_in)
  var opens = now
  for scope in scopes { opens = max(opens, state.opens_at_best(scope, now)) }

  opens
}

// Returns whether the attempt is allowed without a pass. If so, it counts as a failure from now on,
// so parallel tries can't get ahead of their reports.
pub fn ask(edit state: State, app: Str, id: Str, sign_in: SignIn, now: Moment) -> Bool {
  claim result == allows(old state, sign_in, now)
  claim if not result { identical(state, old state) }
  claim if result {
    every scope in (old state).scopes_for(sign_in) {
      state.score(scope).marks == (old state).score(scope).marks + [Mark { attempt: id, at: now }]
    }
  }

  claim every scope: Scope {
    if not (old state).scopes_for(sign_in).has(scope) {
      state.scores.row(scope) == (old state).scores.row(scope)
    }
  }

  claim identical(state.devices, (old state).devices)
  claim if result { state.attempts.row(id)?.sign_in == some(sign_in) }
  claim state.attempts.differs_only_at((old state).attempts, id)

  if not allows(state, sign_in, now) { return false }
  attempt = Attempt { app, sign_in, was_recognized: state.recognizes(sign_in), allowed_at: now }
  for scope in attempt.scopes() {
    var score = state.score(scope)
    score.marks.push(Mark { attempt: id, at: now })
    state.set_score(scope, score)
  }

  state.attempts.insert(id, attempt)
  true
}

pub type BadReport = unknown_attempt | already_reported | too_late

// Records how an attempt ended. A failure was counted when it was allowed, so it changes no score.
// A success without a pass takes back its own marks and no others, or the owner's sign-in would
// give a guesser more tries. Repeating a report does nothing.
pub fn report(edit state: State, app: Str, id: Str, outcome: Outcome, now: Moment) {
  spec was = old state
  spec asked = was.attempts.row(id)
  claim succeeds
    == (asked is some(it)
      and it.app == app
      and (it.outcome == some(outcome) or (it.outcome is none and now <= it.allowed_at + 5m)))
  claim if succeeds and asked is some(it) {
    if outcome is :failure and it.outcome is none and was.has_lost_score(id, it) {
      state.attempts.row(id) is none
    } else {
      state.attempts.row(id) is some(reported)
        and reported == Attempt { ..it, outcome, success_number: reported.success_number }
    }
  }

  // No other attempt changes, except that a success may push out one that has 1,000 newer ones, and
  // the failures of a device that it replaces.
  claim every other: Text {
    if other != id and state.attempts.row(other) != was.attempts.row(other) {
      outcome is :success
        and asked is some(reported)
        and state.attempts.row(other) is none
        and was.attempts.row(other) is some(it)
        and (it.is_crowded_out(state.successes)
          or failure_went_with_device(state, was, reported.sign_in.account, other))
    }
  }

  claim if asked?.outcome is not none { identical(state, was) }
  claim if outcome is :failure or fails {
    identical(state.scores, (old state).scores) and identical(state.devices, (old state).devices)
  }

  // A success takes back its own marks, or with a pass, those of its device that aren't in flight.
  // The only other score to change is a replaced device's.
  claim if succeeds and outcome is :success and asked is some(it) and it.outcome is none {
    every scope: Scope {
      marks = was.score(scope).marks
      left = if it.scopes().has(scope) { marks.filter(mark => mark.attempt != id) } else { marks }
      is_right = if it.forgives(scope) {
        is_forgiven(state, was, scope, now)
      } else {
        state.score(scope).marks == left
      }

      is_right or score_went_with_device(state, was, it.sign_in.account, scope)
    }
  }

  claim if succeeds and outcome is :success and asked is some(it) and it.outcome is none {
    if it.sign_in.device is some(device) and not it.is_disowned {
      is_only_gain(state, was, it.sign_in.account, device)
    } else {
      identical(state.devices, was.devices)
    }
  }

  // A pass only changes when one of its own attempts succeeds.
  claim if succeeds
      and outcome is :success
      and asked?.outcome is none
      and asked?.pass is some(pass) {
    passes.is_noted(state, was, pass, id)
  } else {
    identical(state.passes, was.passes)
  }

  // No report makes a score fuller.
  claim every scope: Scope {
    state.scores.row(scope) == was.scores.row(scope)
      or state.score(scope).is_part_of(was.score(scope))
  }

  claim every scope: Scope {
    state.score(scope).exact_level(now) <= was.score(scope).exact_level(now)
  }

  var attempt = state.attempts.get(id) else fail BadReport.unknown_attempt
  if attempt.app != app { fail BadReport.unknown_attempt }
  if attempt.outcome == some(outcome) { return }
  if attempt.outcome is not none { fail BadReport.already_reported }
  if not attempt.is_awaited(now) { fail BadReport.too_late }

  // Its device was replaced or forgotten while it was in flight, and took its other failures along.
  if outcome is :failure and state.has_lost_score(id, attempt) {
    state.attempts.remove(id)
    return
  }

  if outcome is :success {
    remove_marks(edit state, attempt, mark => mark.attempt == id)
    prove every scope: Scope {
      state.score(scope).exact_level(now) <= was.score(scope).exact_level(now)
    }

    if attempt.sign_in.device is some(device) and not attempt.is_disowned {
      own = Scope { name: attempt.sign_in.name, device }
      if attempt.pass is not none { forgive_failures(edit state, own, now) }
      recognizing.recognize(edit state, attempt.sign_in.account, device, now)
    }

    if attempt.pass is some(pass) { passes.note_success(edit state, pass, id) }
    attempt.success_number = count_success(edit state)
  }

  attempt.outcome = outcome
  state.attempts.put(id, attempt)
}

// This score has lost its failures, and kept just its attempts in flight.
spec fn is_forgiven(state: State, was: State, scope: Scope, now: Moment) -> Bool {
  left = state.score(scope)
  left.is_part_of(was.score(scope))
    and (every mark in left.marks { was.may_succeed(mark, now) })
    and every mark in was.score(scope).marks {
      left.marks.has(mark) or not was.may_succeed(mark, now)
    }
}

// Attempts in flight stay counted, so that a pass doesn't let more of them run at once.
fn forgive_failures(edit state: State, scope: Scope, now: Moment) {
  spec was = old state
  claim is_forgiven(state, was, scope, now)
  claim state.score(scope).exact_level(now) <= was.score(scope).exact_level(now)
  claim state.scores.differs_only_at(was.scores, scope)

  left = Score { marks: state.score(scope).marks.filter(mark => state.is_in_flight(mark, now)) }
  proof filtering_leaves_a_part(state.score(scope), left, mark => state.may_succeed(mark, now))
  state.set_score(scope, left)
}

// Returns the number for a new success, and drops the old one that it takes the place of.
fn count_success(edit state: State) -> Int {
  state.successes += 1
  if state.attempts.find(it => it.success_number, state.successes - successes_kept)
      is some((id, _)) {
    state.attempts.remove(id)
  }

  state.successes
}

// Removes an attempt whose time is up, and the marks in its scores that have faded, as its own
// have.
pub fn expire(edit state: State, id: Str, now: Moment) {
  // From now on, every score is as full as it would have been, whatever succeeds.
  claim every scope: Scope, time: Moment {
    if time >= now {
      state.score(scope).exact_level(time) == (old state).score(scope).exact_level(time)
    }
  }

  claim every scope: Scope, asked_at: Moment, time: Moment {
    if now <= asked_at <= time {
      state.is_open_at_best(scope, asked_at, time)
        == (old state).is_open_at_best(scope, asked_at, time)
    }
  }

  claim identical(state.devices, (old state).devices)

  attempt = state.attempts.get(id) else panic("an attempt that's due is there")

  // The clock may have been set back since it fell due.
  if now < attempt.kept_until() or attempt.is_awaited(now) { return }
  remove_marks(edit state, attempt, mark => mark.weight(now) == 0)
  state.attempts.remove(id)
  prove every scope: Scope, asked_at: Moment, time: Moment {
    if now <= asked_at <= time {
      state.level_at_best(scope, asked_at, time) == (old state).level_at_best(scope, asked_at, time)
    }
  } by {
    tidying_keeps_the_level(state, old state, scope, now, asked_at, time)
  }
}

proof fn tidying_keeps_the_level(
  state: State,
  was: State,
  scope: Scope,
  now: Moment,
  asked_at: Moment,
  time: Moment,
) {
  spec marks = was.score(scope).marks

  require now <= time
  require state.score(scope).marks == marks
    or state.score(scope).marks == marks.filter(mark => mark.weight(now) != 0)
  require every mark in marks {
    state.may_succeed(mark, asked_at) == was.may_succeed(mark, asked_at)
  }

  claim state.level_at_best(scope, asked_at, time) == was.level_at_best(scope, asked_at, time)

  filter_same(
    state.score(scope).marks,
    mark => not state.may_succeed(mark, asked_at),
    mark => not was.may_succeed(mark, asked_at),
  )
  filter_sum(
    state.score(scope).marks,
    mark => not was.may_succeed(mark, asked_at),
    mark => mark.weight(time),
  )
  filter_sum(marks, mark => not was.may_succeed(mark, asked_at), mark => mark.weight(time))
}

fn remove_marks(edit state: State, attempt: Attempt, is_removed: fn(Mark) -> Bool) {
  claim every scope: Scope {
    if attempt.scopes().has(scope) {
      state.score(scope).marks
        == (old state).score(scope).marks.filter(mark => not is_removed(mark))
    } else {
      state.scores.row(scope) == (old state).scores.row(scope)
    }
  }

  claim every scope: Scope {
    state.scores.row(scope) == (old state).scores.row(scope)
      or state.score(scope).is_part_of((old state).score(scope))
  }

  for scope in attempt.scopes() {
    var score = state.score(scope)
    score.marks.retain(mark => not is_removed(mark))
    proof filtering_leaves_a_part(state.score(scope), score, mark => not is_removed(mark))
    state.set_score(scope, score)
  }
}

// Whatever is stored, an unknown device's attempt and its failure change nothing for a recognized
// device, then or at any other time. Nothing calls this: it's here for its claim.
pub fn strangers_change_nothing(
  edit state: State,
  owner: SignIn,
  stranger: SignIn,
  app: Str,
  id: Str,
  asked_at: Moment,
  reported_at: Moment,
  time: Moment,
) -> Bool {
  require state.recognizes(owner) and not state.recognizes(stranger)
  claim if succeeds { result }

  was_allowed = allows(state, owner, time)
  if ask(edit state, app, id, stranger, asked_at) and allows(state, owner, time) == was_allowed {
    report(edit state, app, id, :failure, reported_at)
  }

  state.recognizes(owner) and allows(state, owner, time) == was_allowed
}

// Whatever is stored, a recognized device that signs in with a pass is then allowed without one, if
// it has no other attempt in flight. Nothing calls this: it's here for its claim.
pub fn a_pass_lets_me_back_in(
  edit state: State,
  owner: SignIn,
  code: Code,
  id: Str,
  asked_at: Moment,
  reported_at: Moment,
  time: Moment,
) -> Bool {
  require state.recognizes(owner)
  claim if succeeds { result }

  if not passes.take_try(edit state, "shop", id, owner, code, asked_at) { return true }
  own = state.scopes_for(owner)[0]
  if state.score(own).marks.any(mark => state.is_in_flight(mark, reported_at)) { return true }
  spec asked = state
  prove state.attempts.row(id) is some(it) and it.outcome is none and it.forgives(own)
  report(edit state, "shop", id, :success, reported_at)
  prove every mark in state.score(own).marks {
    asked.score(own).marks.has(mark) and asked.may_succeed(mark, reported_at)
  }

  prove state.score(own).marks.first() is none
  allows(state, owner, time)
}

// Whatever is stored, the success of an attempt by a pass that's been revoked changes no score.
// Nothing calls this either.
pub fn a_revoked_pass_forgives_nothing(
  edit state: State,
  thief: SignIn,
  code: Code,
  id: Str,
  asked_at: Moment,
  reported_at: Moment,
) {
  claim every scope: Scope { state.score(scope).marks == (old state).score(scope).marks }

  if not passes.take_try(edit state, "shop", id, thief, code, asked_at) { return }
  pass = state.attempts.get(id)?.pass else panic("it took a try")
  passes.revoke(edit state, pass, "sam", reported_at)
  report(edit state, "shop", id, :success, reported_at)
}
