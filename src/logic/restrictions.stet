// A restriction is a score that has no room. It isn't stored, but worked out from the score, so it
// can't disagree with what applications are told.
import json { Json }
import ../state { State }
import ../types/attempt { Attempt }
import ../types/restriction { Restriction }
import ../types/scope { Kind, Scope, SignIn }
import ../types/score { full_weight }

// It's closed until `ends_at` and open from then on, and `exact` if no success could end it sooner.
pub spec fn is_true(found: Restriction, state: State, now: Moment) -> Bool {
  scope = found.scope()
  ends_then = every time: Moment {
    if time >= now {
      state.score(scope).is_open(scope.limit(), time) == (time >= found.ends_at)
    }
  }

  may_end_sooner = any time: Moment {
    now <= time < found.ends_at and state.is_open_at_best(scope, now, time)
  }

  found.ends_at > now and ends_then and found.exact == not may_end_sooner
}

// Returns the restriction that's in force on a scope, if there's one.
pub fn on(state: State, scope: Scope, now: Moment) -> Restriction? {
  claim (result is none) == state.score(scope).is_open(scope.limit(), now)
  claim if result is some(found) { found.scope() == scope and is_true(found, state, now) }

  score = state.score(scope)
  if score.has_room(scope.limit(), now) { return none }

  // Nothing is allowed while it lasts, so the attempt that began it is still the last.
  last = score.marks.last() else panic("an empty score has room")
  ends_at = score.opens_at(scope.limit(), now)
  soonest = state.opens_at_best(scope, now)
  prove state.is_open_at_best(scope, now, soonest)
  Restriction {
    id: scope.id(),
    kind: scope.kind(),
    account: unless_empty(scope.name),
    source: unless_empty(scope.source),
    device: unless_empty(scope.device),
    began_at: last.at,
    ends_at,
    exact: soonest >= ends_at,
  }
}

fn unless_empty(part: Str) -> Text? {
  if part == "" { none } else { part }
}

pub spec fn is_open_or_listed(
  state: State,
  scope: Scope,
  now: Moment,
  list: [Restriction],
) -> Bool {
  state.score(scope).is_open(scope.limit(), now) or any found in list { found.scope() == scope }
}

// Returns the restrictions that refuse a sign-in, with the narrowest first.
pub fn against(state: State, sign_in: SignIn, now: Moment) -> List<Restriction> {
  claim every found in result {
    state.scopes_for(sign_in).has(found.scope()) and is_true(found, state, now)
  }

  claim every scope in state.scopes_for(sign_in) { is_open_or_listed(state, scope, now, result) }

  state.scopes_for(sign_in).filter_map(scope => on(state, scope, now))
}

// Returns the scope that has this id, unless its score is too small to be a restriction.
pub fn scope_of(state: State, id: Str) -> Scope? {
  (scope, _) = try state.scores.find(it => it.id, id)
  scope
}

pub type Status = failed | in_flight | never_reported

// An attempt that counts toward a restriction.
pub data Cause is Json {
  at: Moment,
  app: Text,
  account: Text,
  source: Text,
  status: Status,
  weight: F64,
}

pub data Why is Json { summary: Text, limit: Int, score: F64, attempts: List<Cause> }

pub fn why(state: State, scope: Scope, now: Moment) -> Why {
  score = state.score(scope)
  attempts = score.marks.filter(mark => mark.weight(now) > 0).map(mark => {
    attempt = state.attempt_of(mark)
    Cause {
      at: mark.at,
      app: attempt.app,
      account: attempt.sign_in.account,
      source: attempt.sign_in.source,
      status: status_of(attempt, now),
      weight: in_failures(mark.weight(now)),
    }
  })

  Why {
    summary: summary(scope.kind(), attempts),
    limit: scope.limit(),
    score: in_failures(score.level(now)),
    attempts,
  }
}

fn status_of(attempt: Attempt, now: Moment) -> Status {
  match attempt.outcome {
    some(:failure) => :failed
    some(:success) => panic("a success has no marks")
    none => if attempt.is_awaited(now) { :in_flight } else { :never_reported }
  }
}

// This rounds up to three places, so that a score with no room never looks as if it had some.
fn in_failures(weight: Int) -> F64 { F64((weight * 1000).ceil_div(full_weight)) / 1000.0 }

fn summary(kind: Kind, attempts: [Cause]) -> Text {
  sources = Set.of(attempts.map(it => it.source)).size.with_noun("source", "sources")
  accounts = Set.of(attempts.map(it => it.account)).size.with_noun("account", "accounts")
  pattern = match kind {
    :device => "this recognized device"
    :account_and_source => "unknown devices at this source, on this account"
    :account => "unknown devices at {sources}, on this account"
    :source => "unknown devices at this source, on {accounts}"
  }

  "In the last hour, {attempts.size} failed or unreported attempts came from {pattern}."
}
