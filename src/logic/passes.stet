// Issuing, using and revoking passes, and their record.
import json { Json }
import unicode
import ../state { State }
import ../types/attempt { Attempt, is_at_most_disowned }
import ../types/pass { Code, Minutes, Pass, Revocation, Status, Try, hash_of }
import ../types/reason { Reason }
import ../types/scope { Account, SignIn, name_of }

// What a member of staff asked for.
pub data Wanted is Json { account: Account, reason: Reason, minutes: Minutes? = none }

const usual_minutes = 15

// This is a live pass, on the sign-in's account, and this is its code.
pub spec fn lets_in(pass: Pass?, sign_in: SignIn, code: Code?, now: Moment) -> Bool {
  pass is some(it)
    and it.is_live(now)
    and unicode.name_key(it.account) == sign_in.name
    and code is some(typed)
    and it.code_hash == hash_of(sign_in.name, typed)
}

// Issues a pass, and revokes the account's live one.
pub fn issue(edit state: State, id: Str, by: Str, wanted: Wanted, code: Code, now: Moment) -> Pass {
  claim state.passes.row(id) == result
    and result.account == wanted.account
    and result.reason == wanted.reason
    and result.code_hash == hash_of(unicode.name_key(wanted.account), code)
    and result.expires_at == now + 1m * (wanted.minutes else 15)
    and result.is_newest
    and result.revoked is none
    and result.tries.is_empty()

  name = name_of(wanted.account)
  if state.passes.find(it => it.newest_for, name) is some((last_id, last)) {
    if last.status(now) is :live { revoke(edit state, last_id, by, now) }
    _ = state.passes.update(last_id, it => { it.is_newest = false })
  }

  pass = Pass {
    account: wanted.account,
    code_hash: hash_of(name, code),
    by,
    at: now,
    reason: wanted.reason,
    expires_at: now + 1m * (wanted.minutes else usual_minutes),
  }

  state.passes.insert(id, pass)
  pass
}

// Revokes a pass of any status, and disowns its attempts. Repeating that does nothing.
pub fn revoke(edit state: State, id: Str, by: Str, now: Moment) {
  spec was = old state
  claim state.attempts.has_same_origin(was.attempts)
    and state.passes.differs_only_at(was.passes, id)
  claim every key: Text {
    is_at_most_disowned(state.attempts.row(key), was.attempts.row(key))
  }

  claim if was.passes.row(id)?.revoked is not none { identical(state, was) }
  claim if was.passes.row(id) is some(it) and it.revoked is none {
    state.passes.row(id) == Pass { ..it, revoked: Revocation { by, at: now } }
      and every tried in it.tries {
        state.attempts.row(tried.attempt)?.is_disowned != some(false)
      }
  }

  var pass = state.passes.get(id) else panic("the caller has found it")
  if pass.revoked is not none { return }
  pass.revoked = Revocation { by, at: now }
  state.passes.put(id, pass)
  for tried in pass.tries {
    _ = state.attempts.update(tried.attempt, attempt => { attempt.is_disowned = true })
  }
}

// Returns this account's pass with this code, and its id.
fn find(state: State, sign_in: SignIn, code: Code?) -> (Text, Pass)? {
  state.passes.find(it => it.code, (sign_in.name, hash_of(sign_in.name, try code)))
}

// What an application is told of the code that it sent.
pub type Verdict = accepted | revoked | used | spent | expired | unknown

pub fn verdict(state: State, sign_in: SignIn, code: Code?, now: Moment) -> Verdict? {
  claim (result is none) == (code is none)
  claim (result is some(:accepted))
    == any id: Text { lets_in(state.passes.row(id), sign_in, code, now) }

  if code is none { return none }
  (_, pass) = find(state, sign_in, code) else return :unknown
  match pass.status(now) {
    :live => :accepted
    :revoked => :revoked
    :used => :used
    :spent => :spent
    :expired => :expired
  }
}

// Returns whether the code is that of the account's live pass. If so, the attempt is allowed, and
// takes one of its tries for good.
pub fn take_try(
  edit state: State,
  app: Str,
  id: Str,
  sign_in: SignIn,
  code: Code?,
  now: Moment,
) -> Bool {
  spec was = old state
  claim result == (verdict(was, sign_in, code, now) is some(:accepted))
  claim if result {
    state.attempts.row(id) is some(it) and it.sign_in == sign_in and it.pass is not none
  } else {
    identical(state, was)
  }

  claim identical(state.scores, was.scores) and identical(state.devices, was.devices)

  // No pass changes but the one whose code was given.
  claim every key: Text {
    state.passes.row(key) == was.passes.row(key) or lets_in(was.passes.row(key), sign_in, code, now)
  }

  (pass_id, pass) = find(state, sign_in, code) else return false
  if pass.status(now) is not :live { return false }
  was_recognized = state.recognizes(sign_in)
  attempt = Attempt { app, sign_in, was_recognized, allowed_at: now, pass: pass_id }
  state.passes.put(pass_id, Pass { ..pass, tries: pass.tries + [Try(id, attempt)] })
  state.attempts.insert(id, attempt)
  true
}

// This pass records that this attempt succeeded, and nothing else about any pass has changed.
pub spec fn is_noted(state: State, was: State, id: Text, attempt: Text) -> Bool {
  state.passes.differs_only_at(was.passes, id)
    and was.passes.row(id) is some(before)
    and state.passes.row(id) is some(pass)
    and pass == Pass { ..before, tries: pass.tries }
    and pass.tries.size == before.tries.size
    and pass.tries.any(it => it.attempt == attempt and it.succeeded)
    and pass.only_notes_success(before, attempt)
}

// Records that one of a pass's attempts succeeded, which ends the pass.
pub fn note_success(edit state: State, id: Str, attempt: Str) {
  claim is_noted(state, old state, id, attempt)

  var pass = state.passes.get(id) else panic("a pass is kept for good")
  position = pass.tries.find_where(it => it.attempt == attempt) else panic("it took a try")
  pass.tries[position].succeeded = true
  state.passes.put(id, pass)
}

pub data Tried is Json { at: Moment, app: Text, source: Text, succeeded: Bool, device: Text? }

// What staff are shown of a pass.
pub data Record is Json {
  id: Text,
  account: Text,
  by: Text,
  at: Moment,
  reason: Text,
  expires_at: Moment,
  status: Status,
  revoked_by: Text?,
  revoked_at: Moment?,
  attempts: List<Tried>,
}

pub fn record(id: Str, pass: Pass, now: Moment) -> Record {
  Record {
    id,
    account: pass.account,
    by: pass.by,
    at: pass.at,
    reason: pass.reason,
    expires_at: pass.expires_at,
    status: pass.status(now),
    revoked_by: pass.revoked?.by,
    revoked_at: pass.revoked?.at,
    attempts: pass.tries.map(it => {
      Tried {
        at: it.at,
        app: it.app,
        source: it.source,
        succeeded: it.succeeded,
        device: it.device,
      }
    }),
  }
}
