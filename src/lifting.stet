// Lifting a restriction, and showing beforehand what that would reopen.
import json { Json }
import ./lockout
import ./restriction { Restriction }
import ./scope { Scope, SignIn, digest }
import ./score { Mark, Score, filtering_leaves_a_part, full_weight }
import ./state { State }

pub type Reason = Text where not it.is_blank() and it.size <= 1000, "must be 1 to 1000 bytes"

// The record of a lift, with the restriction as it stood.
pub data Lift is Json { by: Text, at: Moment, reason: Reason, restriction: Restriction }

// What a member of staff asked for, and the `Effect.preview` that they had been shown.
pub data Order { by: Text, reason: Reason, preview: Text }
pub data Lifted is Json { lift: Lift, effect: Effect }

// This score has kept just its attempts in flight, and no other score has changed.
spec fn is_forgiven(state: State, was: State, scope: Scope, now: Moment) -> Bool {
  in_flight = was.score(scope).marks.filter(mark => was.may_succeed(mark, now))
  state.score(scope).marks == in_flight
    and state.score(scope).is_part_of(was.score(scope))
    and state.scores.differs_only_at(was.scores, scope)
}

// Forgives the failures in one score and no other, so reopening an account leaves a guesser's own
// source closed. Attempts in flight still count, or a lift would let more of them run at once.
pub fn forgive(edit state: State, scope: Scope, now: Moment) {
  claim is_forgiven(state, old state, scope, now)

  was = state.score(scope)
  left = Score { marks: was.marks.filter(mark => state.is_in_flight(mark, now)) }
  proof filtering_leaves_a_part(was, left, mark => state.may_succeed(mark, now))
  state.set_score(scope, left)
}

// This many more attempts would fit in the score, and one more than that wouldn't.
spec fn has_tries(marks: [Mark], scope: Scope, now: Moment, tries: Int) -> Bool {
  room = scope.limit() * full_weight - marks.sum(mark => mark.weight(now))
  (tries == 0 or 0 < tries * full_weight <= room) and room < (tries + 1) * full_weight
}

pub type BadLift = not_in_force | preview_changed

// Lifts a restriction on record, if that would still do what the given preview showed. Reports and
// new attempts can arrive while staff are reading, and so can the end of another restriction.
pub fn lift(edit state: State, id: Str, scope: Scope, order: Order, now: Moment) -> Lifted {
  spec was = old state
  spec is_in_force = not was.score(scope).is_open(scope.limit(), now)
  claim succeeds == (is_in_force and effect(was, scope, now).preview == order.preview)
  claim if fails { identical(state, was) }
  claim identical(state.devices, was.devices) and identical(state.attempts, was.attempts)

  // It does what a look would show at this moment, and gives as many tries as it says.
  claim if succeeds {
    result.effect == effect(was, scope, now)
      and is_forgiven(state, was, scope, now)
      and has_tries(state.score(scope).marks, scope, now, result.effect.tries)
  }

  claim if succeeds {
    was.lifts.row(id) is none
      and state.lifts.differs_only_at(was.lifts, id)
      and state.lifts.row(id) == result.lift
      and result.lift.reason == order.reason
      and result.lift.restriction.scope() == scope
  }

  found = restriction.on(state, scope, now) else fail BadLift.not_in_force
  current = effect(state, scope, now)
  if current.preview != order.preview { fail BadLift.preview_changed }

  record = Lift { by: order.by, at: now, reason: order.reason, restriction: found }
  forgive(edit state, scope, now)
  state.lifts.insert(id, record)
  Lifted { lift: record, effect: current }
}

pub data Reopened is Json { account: Text, source: Text }
pub data StillClosed is Json { account: Text, source: Text, until: Moment, by: List<Text> }

// `reopens` and `stays_closed` divide up the sign-ins whose attempts led to the restriction.
pub data Effect is Json {
  covers: Text,
  tries: Int,  // how many this score would have room for
  reopens: List<Reopened>,
  stays_closed: List<StillClosed>,
  preview: Text,  // what a lift has to quote
}

// This lifts the restriction on a copy of the state and asks again, so it can't differ from a lift.
pub fn effect(state: State, scope: Scope, now: Moment) -> Effect {
  spec left = state.score(scope).marks.filter(mark => state.may_succeed(mark, now))
  claim has_tries(left, scope, now, result.tries)

  var lifted = copy state

  // allow(lost-edit): this is a dry run.
  forgive(edit lifted, scope, now)

  room = scope.limit() * full_weight - lifted.score(scope).level(now)
  tries = max(room, 0) / full_weight
  var reopens = List<Reopened>(), stays_closed = List<StillClosed>()
  for sign_in in sign_ins_behind(state, scope, now) {
    SignIn { account, source, .. } = sign_in
    if lockout.allows(lifted, sign_in, now) {
      reopens.push(Reopened { account, source })
    } else {
      until = lockout.opens_at(lifted, sign_in, now)
      by = restriction.against(lifted, sign_in, now).map(other => other.id)
      stays_closed.push(StillClosed { account, source, until, by })
    }
  }

  forgiven = state.settled_score(scope, now).marks.filter(mark => mark.weight(now) > 0)
  preview = preview_of(scope, forgiven, tries, reopens)
  Effect { covers: covers(scope), tries, reopens, stays_closed, preview }
}

// Stands for what a lift forgives and reopens. It leaves out how long the rest stays closed, which
// a guesser could keep changing by trying other accounts.
fn preview_of(scope: Scope, forgiven: [Mark], tries: Int, reopens: [Reopened]) -> Text {
  failures = json.encode(forgiven.map(mark => mark.attempt))
  digest([scope.id(), failures, "{tries}", json.encode(reopens)])
}

// Returns one sign-in for each account and source among the attempts that count in a scope.
fn sign_ins_behind(state: State, scope: Scope, now: Moment) -> List<SignIn> {
  var found = Map<(Text, Text), SignIn>()
  for mark in state.score(scope).marks {
    if mark.weight(now) == 0 { continue }
    var sign_in = copy state.attempt_of(mark).sign_in

    // An unknown device may have been recognized since, and this restriction isn't about those.
    if scope.kind() is not :device { sign_in.device = none }
    found.put((sign_in.name, sign_in.source), sign_in)
  }

  found.values()
}

fn covers(scope: Scope) -> Text {
  except = "unless another restriction applies"
  match scope.kind() {
    :device => "This recognized device, on {scope.name}, from any source."
    :account_and_source => "Unknown devices, on {scope.name}, from {scope.source}, {except}."
    :account => "Unknown devices, on {scope.name}, from any source, {except}."
    :source => "Unknown devices, on any account, from {scope.source}, {except}."
  }
}
