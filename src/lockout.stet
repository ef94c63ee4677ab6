// Decides sign-in attempts. These functions take a plain State and the time, and use no ports.
import ./attempt { Attempt, Outcome }
import ./scope { SignIn, limit }
import ./score { Mark }
import ./state { State }

// Returns the first time from `now` on at which this sign-in is allowed, if nothing else happens.
pub fn opens_at(state: State, sign_in: SignIn, now: Moment) -> Moment {
  state.score(sign_in.scope()).opens_at(limit, now)
}

// Returns what `opens_at` would, if every attempt that's awaited were reported as a success.
pub fn soonest_opens_at(state: State, sign_in: SignIn, now: Moment) -> Moment {
  state.settled_score(sign_in.scope(), now).opens_at(limit, now)
}

// Returns whether the attempt is allowed. If so, it counts as a failure from now on, so parallel
// tries can't get ahead of their reports.
pub fn ask(edit state: State, app: Str, id: Str, sign_in: SignIn, now: Moment) -> Bool {
  var score = state.score(sign_in.scope())
  if not score.has_room(limit, now) { return false }
  score.marks.push(Mark { attempt: id, at: now })
  state.set_score(sign_in.scope(), score)
  state.attempts.insert(id, Attempt { app, sign_in, allowed_at: now })
  true
}

pub type BadReport = unknown_attempt | already_reported | too_late

// Records how an attempt ended. A failure was counted when it was allowed, so it changes no score.
// A success takes back its own marks and no others, or the owner's sign-in would give a guesser
// more tries. Repeating a report does nothing.
pub fn report(edit state: State, app: Str, id: Str, outcome: Outcome, now: Moment) {
  var attempt = state.attempts.get(id) else fail BadReport.unknown_attempt
  if attempt.app != app { fail BadReport.unknown_attempt }
  if attempt.outcome == some(outcome) { return }
  if attempt.outcome is not none { fail BadReport.already_reported }
  if not attempt.is_awaited(now) { fail BadReport.too_late }

  if outcome is :success { remove_marks(edit state, id, attempt) }
  attempt.outcome = outcome
  state.attempts.put(id, attempt)
}

fn remove_marks(edit state: State, id: Str, attempt: Attempt) {
  scope = attempt.sign_in.scope()
  var score = state.score(scope)
  score.marks.retain(mark => mark.attempt != id)
  state.set_score(scope, score)
}
