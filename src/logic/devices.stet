// What recognizing and forgetting both need: finding an account's devices, and removing one.
import unicode
import ../state { Device, State }
import ../types/scope { Account, Scope, name_of }

// An account as it was spelled, and a device's id.
pub type DeviceKey = (Text, Text)

// An account names the devices of every spelling that shares its scores. An id narrows that to one.
pub spec fn is_named(key: DeviceKey, account: Text, id: Text?) -> Bool {
  unicode.name_key(key.0) == unicode.name_key(account) and (id is none or id == some(key.1))
}

// Returns an account's devices under every spelling. A limit applies just to those that aren't
// spelled as its name is, since only they can be very many.
pub fn of_account(
  state: State,
  account: Account,
  limit: Size? = none,
) -> List<(DeviceKey, Device)> {
  claim every found in result {
    is_named(found.0, account, none) and state.devices.row(found.0) is not none
  }

  claim every key: DeviceKey {
    if limit is none and is_named(key, account, none) and state.devices.row(key) is not none {
      any found in result { found.0 == key }
    }
  }

  name = name_of(account)
  is_a_spelling = unicode.name_key(name) == name  // of itself, which the library doesn't promise
  plain = if is_a_spelling { state.devices.all().under(name).to_list() } else { [] }
  others = state.devices.all_with_key(it => it.other_spelling_of, name)
  plain + if limit is some(most) { others.limit(most).to_list() } else { others.to_list() }
}

// Removes a device. Its failures go too, or each new cookie would give one user room for five
// more.
pub fn remove(edit state: State, account: Account, key: DeviceKey) {
  scope = Scope { name: name_of(account), device: key.1 }
  remove_failures(edit state, scope)
  state.devices.remove(key)
  state.scores.remove(scope)
}

// Unreported attempts stay, since they may yet succeed.
fn remove_failures(edit state: State, scope: Scope) {
  spec was = old state
  claim state.attempts.has_same_origin(was.attempts)
  claim every id: Text {
    state.attempts.row(id) == was.attempts.row(id)
      or (state.attempts.row(id) is none
        and was.attempts.row(id) is some(it)
        and it.outcome is some(:failure)
        and it.device_scope() == some(scope))
  }

  for mark in state.score(scope).marks {
    if state.attempt_of(mark).is_failure_in(scope) { state.attempts.remove(mark.attempt) }
  }
}

// The rest is for claims about what removing devices does to the other tables.

// This score is gone, and so is the account's device that it was for.
pub spec fn score_went_with_device(state: State, was: State, account: Text, scope: Scope) -> Bool {
  state.scores.row(scope) is none and any spelling: Text {
    unicode.name_key(spelling) == unicode.name_key(account)
      and was.devices.row((spelling, scope.device)) is not none
      and state.devices.row((spelling, scope.device)) is none
  }
}

// Every score is as it was, or went with a device of this account.
pub spec fn scores_only_go_with_devices(state: State, was: State, account: Text) -> Bool {
  state.devices.has_same_origin(was.devices) and every scope: Scope {
    state.scores.row(scope) == was.scores.row(scope)
      or score_went_with_device(state, was, account, scope)
  }
}

// This attempt is gone, and it was a failure that counted just for a device that's gone too.
pub spec fn failure_went_with_device(state: State, was: State, account: Text, id: Text) -> Bool {
  state.attempts.row(id) is none
    and was.attempts.row(id) is some(it)
    and it.outcome is some(:failure)
    and it.device_scope() is some(scope)
    and score_went_with_device(state, was, account, scope)
}

// Every attempt is as it was, or is a failure that went with a device of this account.
pub spec fn attempts_only_go_with_devices(state: State, was: State, account: Text) -> Bool {
  state.attempts.has_same_origin(was.attempts) and every id: Text {
    state.attempts.row(id) == was.attempts.row(id)
      or failure_went_with_device(state, was, account, id)
  }
}
