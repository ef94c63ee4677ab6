// Proves that one source alone can't close an account, nor one account a source, however long the
// guessing goes on. Nothing calls this: it's here for its claim.
import ../logic/forgetting
import ../logic/lockout
import ../logic/passes { Wanted }
import ../logic/reporting
import ../state { State }
import ../types/attempt { Outcome }
import ../types/pass { Code }
import ../types/scope { Account, Name, Scope, SignIn, Source }
import ../types/score { full_weight, never_rises }

// Everything that can change a score or an attempt, apart from a lift.
pub type Event =
  | ask(app: Text, id: Text, sign_in: SignIn)
  | report(app: Text, id: Text, outcome: Outcome)
  | expire(id: Text)
  | forget(account: Account, device: Text?)
  | issue(id: Text, staff: Text, wanted: Wanted, code: Code)
  | revoke(id: Text, staff: Text)
  | use_pass(app: Text, id: Text, sign_in: SignIn, code: Code)

// An account and a source, and the score of one of them that's being watched.
pub data Pair { name: Name, source: Source, watches_account: Bool }

fn Pair.scope(self) -> Scope { Scope { name: @name, source: @source } }

fn Pair.wider_scope(self) -> Scope {
  if @watches_account { Scope { name: @name } } else { Scope { source: @source } }
}

// Returns whether this is a second source on the watched account, or a second account at the
// watched source.
fn Pair.is_joined_by(self, sign_in: SignIn) -> Bool {
  if @watches_account {
    sign_in.name == @name and sign_in.source != @source
  } else {
    sign_in.source == @source and sign_in.name != @name
  }
}

fn Pair.is_joined_in(self, event: Event) -> Bool {
  event is :ask(_, _, sign_in) and @is_joined_by(sign_in)
}

// A pass may be used from anywhere, as its attempts count in no score.
spec fn has_no_others(state: State, pair: Pair) -> Bool {
  every id: Text {
    if state.attempts.row(id) is some(it) and it.pass is none { not pair.is_joined_by(it.sign_in) }
  }
}

// So removing a device never takes the score of unknown devices with it.
spec fn devices_have_ids(state: State) -> Bool {
  every account: Text { state.devices.row((account, "")) is none }
}

spec fn have_same_marks(state: State, pair: Pair) -> Bool {
  state.score(pair.wider_scope()).marks == state.score(pair.scope()).marks
}

// The wider score holds just what the pair's does, and the pair's limit keeps that small.
spec fn is_alone(state: State, pair: Pair, now: Moment) -> Bool {
  has_no_others(state, pair)
    and devices_have_ids(state)
    and have_same_marks(state, pair)
    and state.score(pair.scope()).exact_level(now) <= 5 * full_weight
}

fn apply(edit state: State, pair: Pair, event: Event, now: Moment) {
  proved require is_alone(state, pair, now)
  proved require not pair.is_joined_in(event)

  // These are the parts of `is_alone`, which are easier to prove one at a time.
  claim has_no_others(state, pair)
  claim devices_have_ids(state)
  claim have_same_marks(state, pair)
  claim state.score(pair.scope()).exact_level(now) <= 5 * full_weight

  match event {
    :ask(app, id, sign_in) => {
      _ = lockout.ask(edit state, app, id, sign_in, now)
      prove have_same_marks(state, pair)
    }
    :report(app, id, outcome) => {
      reporting.report(edit state, app, id, outcome, now) catch _ {}
      prove have_same_marks(state, pair)
    }
    :expire(id) => lockout.expire(edit state, id, now)
    :forget(account, device) => forgetting.forget(edit state, account, device)
    :issue(id, staff, wanted, code) => _ = passes.issue(edit state, id, staff, wanted, code, now)
    :revoke(id, staff) => passes.revoke(edit state, id, staff, now)
    :use_pass(app, id, sign_in, code) =>
      _ = passes.take_try(edit state, app, id, sign_in, code, now)
  }
}

// Plays any history from an empty store, leaving out whoever would join the pair, and returns
// whether the watched score then has room. Other accounts and sources may do as they like. The
// clock is never set back.
pub fn one_pair_closes_nothing_wider(pair: Pair, history: [(Moment, Event)], start: Moment) -> Bool
    fails nothing {
  claim result

  var state = State {}, now = start
  for (time, event) in history {
    invariant is_alone(state, pair, now)

    now = max(now, time)
    proof never_rises(state.score(pair.scope()))

    // allow(lost-edit): this history is only imagined.
    if not pair.is_joined_in(event) { apply(edit state, pair, event, now) }
  }

  wider = pair.wider_scope()
  state.score(wider).has_room(wider.limit(), now)
}
