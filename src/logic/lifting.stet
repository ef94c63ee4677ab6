// Lifting a restriction, and showing beforehand what that would reopen.
import json { Json }
import ../state { State }
import ../types/lift { Lift }
import ../types/preview { Preview, Promise }
import ../types/reason { Reason }
import ../types/scope { Account, Scope, SignIn, Source, source_today }
import ../types/score { Mark, Score, filtering_leaves_a_part, full_weight }
import ./lockout { are_open }
import ./restrictions

// What a member of staff asked for, and the `Effect.preview` that they had been shown.
pub data Order { by: Text, reason: Reason, preview: Text }
pub data Lifted is Json { lift: Lift, effect: Effect }

// This score has lost just those of the failures that aren't in flight, and no other has changed.
spec fn is_lifted(state: State, was: State, scope: Scope, failures: [Text], now: Moment) -> Bool {
  left = was.score(scope).marks
    .filter(mark => not failures.has(mark.attempt) or was.may_succeed(mark, now))
  state.score(scope).marks == left
    and state.score(scope).is_part_of(was.score(scope))
    and state.scores.differs_only_at(was.scores, scope)
}

// Forgives failures in one score and no other, so reopening an account leaves a guesser's own
// source closed. One that was never reported is in flight again if the clock is set back, and then
// it stays, or a lift would let more attempts run at once.
fn forgive(edit state: State, scope: Scope, failures: [Text], now: Moment) {
  claim is_lifted(state, old state, scope, failures, now)

  was = state.score(scope)
  left = Score {
    marks: was.marks.filter(
      mark => not failures.has(mark.attempt) or state.is_in_flight(mark, now)
    ),
  }

  proof filtering_leaves_a_part(
    was,
    left,
    mark => not failures.has(mark.attempt) or state.may_succeed(mark, now),
  )
  state.set_score(scope, left)
}

// A look and a lift both ask their questions of this copy, so they can't differ from a real lift.
fn dry_run(state: State, scope: Scope, failures: [Text], now: Moment) -> State {
  var lifted = copy state
  forgive(edit lifted, scope, failures, now)
  lifted
}

// This many more attempts would fit in the score, and one more than that wouldn't.
spec fn has_tries(marks: [Mark], scope: Scope, now: Moment, tries: Int) -> Bool {
  room = scope.limit() * full_weight - marks.sum(mark => mark.weight(now))
  (tries == 0 or 0 < tries * full_weight <= room) and room < (tries + 1) * full_weight
}

// Everyone who was shown as staying closed until a time that's still to come is refused.
spec fn keeps_promises(state: State, scope: Scope, seen: Preview, now: Moment) -> Bool {
  every promise in seen.promises {
    if promise.until > now {
      not are_open(state, state.scopes_for(promise.sign_in(scope)), now)
    }
  }
}

pub type BadLift = not_in_force | wrong_preview | lifted_since | would_let_in

// Lifts a restriction on record, by forgiving the failures that the given preview showed. Whatever
// has arrived or been reported since then stays counted.
pub fn lift(edit state: State, id: Str, scope: Scope, order: Order, now: Moment) -> Lifted {
  spec was = old state
  spec is_in_force = not was.score(scope).is_open(scope.limit(), now)
  claim succeeds
    == (is_in_force
      and preview.read(order.preview) is some(seen)
      and seen.restriction == scope.id()
      and seen.times_lifted == was.times_lifted(scope)
      and keeps_promises(dry_run(was, scope, seen.failures, now), scope, seen, now))
  claim if fails { identical(state, was) }
  claim identical(state.devices, was.devices) and identical(state.attempts, was.attempts)

  // It forgives just what was shown, lets in nobody who was to stay closed, and gives as many tries
  // as it says.
  claim if succeeds and preview.read(order.preview) is some(seen) {
    is_lifted(state, was, scope, seen.failures, now)
      and keeps_promises(state, scope, seen, now)
      and has_tries(state.score(scope).marks, scope, now, result.effect.tries)
  }

  claim if succeeds {
    was.lifts.row(id) is none
      and state.lifts.differs_only_at(was.lifts, id)
      and state.lifts.row(id) == result.lift
      and result.lift.reason == order.reason
      and result.lift.restriction.scope() == scope
  }

  found = restrictions.on(state, scope, now) else fail BadLift.not_in_force
  seen = preview.read(order.preview) else fail BadLift.wrong_preview
  if seen.restriction != scope.id() { fail BadLift.wrong_preview }
  if seen.times_lifted != state.times_lifted(scope) { fail BadLift.lifted_since }

  lifted = dry_run(state, scope, seen.failures, now)
  if seen.promises.any(it => it.until > now and lockout.allows(lifted, it.sign_in(scope), now)) {
    fail BadLift.would_let_in
  }

  done = Effect { ..compare(state, lifted, scope, now), preview: order.preview }
  record = Lift { by: order.by, at: now, reason: order.reason, restriction: found }
  forgive(edit state, scope, seen.failures, now)
  state.lifts.insert(id, record)
  Lifted { lift: record, effect: done }
}

pub data Reopened is Json { account: Text, source: Text }
pub data StillClosed is Json { account: Account, source: Source, until: Moment, by: List<Text> }

fn StillClosed.promise(self) -> Promise {
  Promise { account: @account, source: @source, until: @until }
}

// `reopens` and `stays_closed` divide up the sign-ins whose attempts led to the restriction.
pub data Effect is Json {
  covers: Text,
  tries: Int,  // how many this score would have room for
  reopens: List<Reopened>,
  stays_closed: List<StillClosed>,
  preview: Text,  // what a lift has to quote
}

// Returns what staff are shown of a lift at this moment.
pub fn effect(state: State, scope: Scope, now: Moment) -> Effect {
  // The preview holds just the failures that count and aren't in flight, and all that stays closed.
  claim preview.read(result.preview) is some(seen)
    and seen.restriction == scope.id()
    and seen.times_lifted == state.times_lifted(scope)
    and seen.failures
      == state.score(scope).marks
        .filter(mark => not state.may_succeed(mark, now))
        .filter(mark => mark.weight(now) > 0)
        .map(mark => mark.attempt)
    and seen.promises == result.stays_closed.map(it => it.promise())
  claim preview.read(result.preview) is some(seen)
    and has_tries(
      dry_run(state, scope, seen.failures, now).score(scope).marks,
      scope,
      now,
      result.tries,
    )

  settled = state.settled_score(scope, now).marks
  failures = settled.filter(mark => mark.weight(now) > 0).map(mark => mark.attempt)
  shown = compare(state, dry_run(state, scope, failures, now), scope, now)
  promises = shown.stays_closed.map(it => it.promise())
  seen = Preview {
    restriction: scope.id(),
    times_lifted: state.times_lifted(scope),
    failures,
    promises,
  }

  Effect { ..shown, preview: seen.quote() }
}

// Returns the effect of going from one state to the other, with no preview.
fn compare(state: State, lifted: State, scope: Scope, now: Moment) -> Effect {
  claim has_tries(lifted.score(scope).marks, scope, now, result.tries)

  room = scope.limit() * full_weight - lifted.score(scope).level(now)
  tries = max(room, 0) / full_weight
  var reopens = List<Reopened>(), stays_closed = List<StillClosed>()
  for sign_in in sign_ins_behind(state, scope, now) {
    SignIn { account, source, .. } = sign_in
    if lockout.allows(lifted, sign_in, now) {
      reopens.push(Reopened { account, source })
    } else {
      until = lockout.opens_at(lifted, sign_in, now)
      by = restrictions.against(lifted, sign_in, now).map(other => other.id)
      stays_closed.push(StillClosed { account, source, until, by })
    }
  }

  Effect { covers: covers(scope), tries, reopens, stays_closed, preview: "" }
}

// Returns one sign-in for each account and source among the attempts that count in a scope.
fn sign_ins_behind(state: State, scope: Scope, now: Moment) -> List<SignIn> {
  var found = Map<(Text, Text), SignIn>()
  for mark in state.score(scope).marks {
    if mark.weight(now) == 0 { continue }
    var sign_in = copy state.attempt_of(mark).sign_in
    sign_in.source = source_today(sign_in.source)

    // An unknown device may have been recognized since, and this restriction isn't about those.
    if scope.kind() is not :device { sign_in.device = none }
    found.put((sign_in.name, sign_in.source), sign_in)
  }

  found.values()
}

fn covers(scope: Scope) -> Text {
  except = "unless another restriction applies"
  match scope.kind() {
    :device => "This recognized device, on {scope.name}, from any source."
    :account_and_source => "Unknown devices, on {scope.name}, from {scope.source}, {except}."
    :account => "Unknown devices, on {scope.name}, from any source, {except}."
    :source => "Unknown devices, on any account, from {scope.source}, {except}."
  }
}
