// Lifting a restriction, and showing beforehand what that would reopen.
import json { Json }
import ./lockout
import ./restriction { Restriction }
import ./scope { Scope, SignIn }
import ./score { Score, full_weight }
import ./state { State }

pub type Reason = Text where not it.is_blank() and it.size <= 1000, "must be 1 to 1000 bytes"

// The record of a lift, with the restriction as it stood.
pub data Lift is Json { by: Text, at: Moment, reason: Reason, restriction: Restriction }

// Forgives the failures in one score and no other, so reopening an account leaves a guesser's own
// source closed. Attempts in flight still count, or a lift would let more of them run at once.
pub fn forgive(edit state: State, scope: Scope, now: Moment) {
  marks = state.score(scope).marks.filter(mark => state.attempt_of(mark).is_awaited(now))
  state.set_score(scope, Score { marks })
}

pub data Reopened is Json { account: Text, source: Text }
pub data StillClosed is Json { account: Text, source: Text, until: Moment, by: List<Text> }

// `reopens` and `stays_closed` divide up the sign-ins whose attempts led to the restriction.
pub data Effect is Json {
  covers: Text,
  tries: Int,  // how many this score would have room for
  reopens: List<Reopened> = [],
  stays_closed: List<StillClosed> = [],
}

// This lifts the restriction on a copy of the state and asks again, so it can't differ from a lift.
pub fn effect(state: State, scope: Scope, now: Moment) -> Effect {
  var lifted = copy state

  // allow(lost-edit): this is a dry run.
  forgive(edit lifted, scope, now)

  room = scope.limit() * full_weight - lifted.score(scope).level(now)
  var found = Effect { covers: covers(scope), tries: max(room, 0) / full_weight }
  for sign_in in sign_ins_behind(state, scope, now) {
    SignIn { account, source, .. } = sign_in
    if lockout.allows(lifted, sign_in, now) {
      found.reopens.push(Reopened { account, source })
    } else {
      until = lockout.opens_at(lifted, sign_in, now)
      by = restriction.against(lifted, sign_in, now).map(other => other.id)
      found.stays_closed.push(StillClosed { account, source, until, by })
    }
  }

  found
}

// Returns one sign-in for each account and source among the attempts that count in a scope.
fn sign_ins_behind(state: State, scope: Scope, now: Moment) -> List<SignIn> {
  var found = Map<(Text, Text), SignIn>()
  for mark in state.score(scope).marks {
    if mark.weight(now) == 0 { continue }
    var sign_in = copy state.attempt_of(mark).sign_in

    // An unknown device may have been recognized since, and this restriction isn't about those.
    if scope.kind() is not :device { sign_in.device = none }
    found.put((sign_in.name, sign_in.source), sign_in)
  }

  found.values()
}

fn covers(scope: Scope) -> Text {
  except = "unless another restriction applies"
  match scope.kind() {
    :device => "This recognized device, on {scope.name}, from any source."
    :account_and_source => "Unknown devices, on {scope.name}, from {scope.source}, {except}."
    :account => "Unknown devices, on {scope.name}, from any source, {except}."
    :source => "Unknown devices, on any account, from {scope.source}, {except}."
  }
}
