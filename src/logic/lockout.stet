// Decides sign-in attempts and their waits, and removes attempts whose time is up. These functions
// take a plain State and the time, and use no ports.
import ../state { State }
import ../types/attempt { Attempt }
import ../types/scope { Scope, SignIn }
import ../types/score { Mark, filtering_leaves_a_part }

pub spec fn are_open(state: State, scopes: [Scope], time: Moment) -> Bool {
  every scope in scopes { state.score(scope).is_open(scope.limit(), time) }
}

// A device that becomes recognized starts with an empty score, so it gets in at once.
pub spec fn is_allowed_at_best(state: State, sign_in: SignIn, now: Moment, time: Moment) -> Bool {
  state.may_recognize(sign_in, now)
    or every scope in state.scopes_for(sign_in) { state.is_open_at_best(scope, now, time) }
}

pub fn allows(state: State, sign_in: SignIn, now: Moment) -> Bool {
  claim result == are_open(state, state.scopes_for(sign_in), now)

  state.scopes_for(sign_in).all(scope => state.score(scope).has_room(scope.limit(), now))
}

// Returns the first time from `now` on at which this sign-in is allowed, if nothing else happens.
pub fn opens_at(state: State, sign_in: SignIn, now: Moment) -> Moment {
  claim result >= now
  claim every time: Moment {
    if time >= now {
      are_open(state, state.scopes_for(sign_in), time) == (time >= result)
    }
  }

  scopes = state.scopes_for(sign_in)
  var opens = now
  for scope in scopes {
    opens = max(opens, state.score(scope).opens_at(scope.limit(), now))
  }

  opens
}

// Returns what `opens_at` would, if every attempt that's awaited were reported as a success.
pub fn soonest_opens_at(state: State, sign_in: SignIn, now: Moment) -> Moment {
  claim result >= now
  claim every time: Moment {
    if time >= now {
      is_allowed_at_best(state, sign_in, now, time) == (time >= result)
    }
  }

  if state.is_recognition_in_flight(sign_in, now) { return now }
  scopes = state.scopes_for(sign_in)
  var opens = now
  for scope in scopes { opens = max(opens, state.opens_at_best(scope, now)) }

  opens
}

// Returns whether the attempt is allowed without a pass. If so, it counts as a failure from now on,
// so parallel tries can't get ahead of their reports.
pub fn ask(edit state: State, app: Str, id: Str, sign_in: SignIn, now: Moment) -> Bool {
  claim result == allows(old state, sign_in, now)
  claim if not result { identical(state, old state) }
  claim if result {
    every scope in (old state).scopes_for(sign_in) {
      state.score(scope).marks == (old state).score(scope).marks + [Mark { attempt: id, at: now }]
    }
  }

  claim every scope: Scope {
    if not (old state).scopes_for(sign_in).has(scope) {
      state.scores.row(scope) == (old state).scores.row(scope)
    }
  }

  claim identical(state.devices, (old state).devices)
  claim if result { state.attempts.row(id)?.sign_in == some(sign_in) }
  claim state.attempts.differs_only_at((old state).attempts, id)

  if not allows(state, sign_in, now) { return false }
  attempt = Attempt { app, sign_in, was_recognized: state.recognizes(sign_in), allowed_at: now }
  for scope in attempt.scopes() {
    var score = state.score(scope)
    score.marks.push(Mark { attempt: id, at: now })
    state.set_score(scope, score)
  }

  state.attempts.insert(id, attempt)
  true
}

// Removes an attempt whose time is up, and the marks in its scores that have faded, as its own
// have.
pub fn expire(edit state: State, id: Str, now: Moment) {
  // From now on, every score is as full as it would have been, whatever succeeds.
  claim every scope: Scope, time: Moment {
    if time >= now {
      state.score(scope).exact_level(time) == (old state).score(scope).exact_level(time)
    }
  }

  claim every scope: Scope, asked_at: Moment, time: Moment {
    if now <= asked_at <= time {
      state.is_open_at_best(scope, asked_at, time)
        == (old state).is_open_at_best(scope, asked_at, time)
    }
  }

  claim identical(state.devices, (old state).devices)

  attempt = state.attempts.get(id) else panic("an attempt that's due is there")

  // The clock may have been set back since it fell due.
  if now < attempt.kept_until() or attempt.is_awaited(now) { return }
  remove_marks(edit state, attempt, mark => mark.weight(now) == 0)
  state.attempts.remove(id)
  prove every scope: Scope, asked_at: Moment, time: Moment {
    if now <= asked_at <= time {
      state.level_at_best(scope, asked_at, time) == (old state).level_at_best(scope, asked_at, time)
    }
  } by {
    tidying_keeps_the_level(state, old state, scope, now, asked_at, time)
  }
}

proof fn tidying_keeps_the_level(
  state: State,
  was: State,
  scope: Scope,
  now: Moment,
  asked_at: Moment,
  time: Moment,
) {
  spec marks = was.score(scope).marks

  require now <= time
  require state.score(scope).marks == marks
    or state.score(scope).marks == marks.filter(mark => mark.weight(now) != 0)
  require every mark in marks {
    state.may_succeed(mark, asked_at) == was.may_succeed(mark, asked_at)
  }

  claim state.level_at_best(scope, asked_at, time) == was.level_at_best(scope, asked_at, time)

  filter_same(
    state.score(scope).marks,
    mark => not state.may_succeed(mark, asked_at),
    mark => not was.may_succeed(mark, asked_at),
  )
  filter_sum(
    state.score(scope).marks,
    mark => not was.may_succeed(mark, asked_at),
    mark => mark.weight(time),
  )
  filter_sum(marks, mark => not was.may_succeed(mark, asked_at), mark => mark.weight(time))
}

// Takes the marks that match out of each score that an attempt counted toward.
pub fn remove_marks(edit state: State, attempt: Attempt, is_removed: fn(Mark) -> Bool) {
  claim every scope: Scope {
    if attempt.scopes().has(scope) {
      state.score(scope).marks
        == (old state).score(scope).marks.filter(mark => not is_removed(mark))
    } else {
      state.scores.row(scope) == (old state).scores.row(scope)
    }
  }

  claim every scope: Scope {
    state.scores.row(scope) == (old state).scores.row(scope)
      or state.score(scope).is_part_of((old state).score(scope))
  }

  for scope in attempt.scopes() {
    var score = state.score(scope)
    score.marks.retain(mark => not is_removed(mark))
    proof filtering_leaves_a_part(state.score(scope), score, mark => not is_removed(mark))
    state.set_score(scope, score)
  }
}
