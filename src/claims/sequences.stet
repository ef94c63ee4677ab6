// Proves what a short sequence of calls comes to. Nothing calls these: they're here for their
// claims.
import ../logic/lockout
import ../logic/passes
import ../logic/reporting
import ../state { State }
import ../types/pass { Code }
import ../types/scope { Scope, SignIn }

// Whatever is stored, an unknown device's attempt and its failure change nothing for a recognized
// device, then or at any other time.
pub fn strangers_change_nothing(
  edit state: State,
  owner: SignIn,
  stranger: SignIn,
  app: Str,
  id: Str,
  asked_at: Moment,
  reported_at: Moment,
  time: Moment,
) -> Bool {
  require state.recognizes(owner) and not state.recognizes(stranger)
  claim if succeeds { result }

  was_allowed = lockout.allows(state, owner, time)
  if lockout.ask(edit state, app, id, stranger, asked_at)
      and lockout.allows(state, owner, time) == was_allowed {
    reporting.report(edit state, app, id, :failure, reported_at)
  }

  state.recognizes(owner) and lockout.allows(state, owner, time) == was_allowed
}

// Whatever is stored, a recognized device that signs in with a pass is then allowed without one, if
// it has no other attempt in flight.
pub fn a_pass_lets_me_back_in(
  edit state: State,
  owner: SignIn,
  code: Code,
  id: Str,
  asked_at: Moment,
  reported_at: Moment,
  time: Moment,
) -> Bool {
  require state.recognizes(owner)
  claim if succeeds { result }

  if not passes.take_try(edit state, "shop", id, owner, code, asked_at) { return true }
  own = state.scopes_for(owner)[0]
  if state.score(own).marks.any(mark => state.is_in_flight(mark, reported_at)) { return true }
  spec asked = state
  prove state.attempts.row(id) is some(it) and it.outcome is none and it.forgives(own)
  reporting.report(edit state, "shop", id, :success, reported_at)
  prove every mark in state.score(own).marks {
    asked.score(own).marks.has(mark) and asked.may_succeed(mark, reported_at)
  }

  prove state.score(own).marks.first() is none
  lockout.allows(state, owner, time)
}

// Whatever is stored, the success of an attempt by a pass that's been revoked changes no score.
pub fn a_revoked_pass_forgives_nothing(
  edit state: State,
  thief: SignIn,
  code: Code,
  id: Str,
  asked_at: Moment,
  reported_at: Moment,
) {
  claim every scope: Scope { state.score(scope).marks == (old state).score(scope).marks }

  if not passes.take_try(edit state, "shop", id, thief, code, asked_at) { return }
  pass = state.attempts.get(id)?.pass else panic("it took a try")
  passes.revoke(edit state, pass, "sam", reported_at)
  reporting.report(edit state, "shop", id, :success, reported_at)
}
