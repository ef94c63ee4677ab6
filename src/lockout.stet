// Decides sign-in attempts. These functions take a plain State and the time, and use no ports.
import ./scope { SignIn, limit }
import ./score { Mark }
import ./state { State }

// Returns the first time from `now` on at which this sign-in is allowed, if nothing else happens.
pub fn opens_at(state: State, sign_in: SignIn, now: Moment) -> Moment {
  state.score(sign_in.scope()).opens_at(limit, now)
}

// Returns whether the attempt is allowed. If so, it counts as a failure from now on, so parallel
// tries can't get ahead of their reports.
pub fn ask(edit state: State, id: Str, sign_in: SignIn, now: Moment) -> Bool {
  var score = state.score(sign_in.scope())
  if not score.has_room(limit, now) { return false }
  score.marks.push(Mark { attempt: id, at: now })
  state.scores.put(sign_in.scope(), score)
  true
}
