// Forgetting an account's devices, on request: all of them, or one, or a batch at a time.
import unicode
import ../state { State }
import ../types/attempt { Attempt, is_at_most_disowned }
import ../types/scope { Account, name_of }
import ./devices { DeviceKey, failure_went_with_device, is_named, scores_only_go_with_devices }

// Forgets one of an account's devices, or all of them if `id` is none. It disowns their attempts
// in flight too, or one made with the old password could be reported afterward and undo it.
pub fn forget(edit state: State, account: Account, id: Text?) {
  claim devices_only_go_if_named(state, old state, account, id)
  claim scores_only_go_with_devices(state, old state, account)
  claim attempts_are_disowned_or_go_with_devices(state, old state, account)
  claim state.times_forgotten > (old state).times_forgotten

  // The devices that were named are gone.
  claim every key: DeviceKey {
    if is_named(key, account, id) { state.devices.row(key) is none }
  }

  // No attempt that's still to be reported can bring one of them back.
  claim every key: Text { brings_none_back(state.attempts.row(key), account, id) }

  unreported = match id {
    some(device) => state.attempts.all_with_key(it => it.unreported_from, device).keys()
    none => state.attempts.all_with_key(it => it.unreported_for, name_of(account)).keys()
  }

  // The indexes leave out only attempts that could bring none of these devices back.
  prove every key: Text {
    unreported.has(key) or brings_none_back(state.attempts.row(key), account, id)
  }

  forget_these(edit state, account, named(state, account, id), unreported)
}

// Returns the keys of an account's devices under every spelling, or just those that have this id.
fn named(state: State, account: Account, id: Text?) -> List<DeviceKey> {
  claim every key in result {
    is_named(key, account, id) and state.devices.row(key) is not none
  }

  claim every key: DeviceKey {
    if is_named(key, account, id) and state.devices.row(key) is not none { result.has(key) }
  }

  keys = devices.of_account(state, account).map(found => found.0)
  keys.filter(key => id is none or id == some(key.1))
}

// Forgets one device, and returns false if there's nothing of it to forget.
pub fn forget_one(edit state: State, account: Account, id: Text, now: Moment) -> Bool {
  claim result == is_known(old state, account, id, now)
  claim if not result { identical(state, old state) }

  // Whichever the answer is, neither the device nor an attempt that could bring it back is left.
  claim not is_known(state, account, id, now)

  if named(state, account, id).is_empty()
      and not is_in_flight_on_any_spelling(state, account, id, now) {
    return false
  }

  forget(edit state, account, id)
  true
}

// Returns whether an attempt in flight could make this device recognized for the account. This goes
// by a request to forget, so any spelling counts, and so does a device that's recognized already.
// `State.is_recognition_in_flight` goes by a sign-in, and counts neither.
fn is_in_flight_on_any_spelling(state: State, account: Account, id: Text, now: Moment) -> Bool {
  claim result == may_recognize_any_spelling(state, account, id, now)

  name = name_of(account)
  unreported = state.attempts.all_with_key(it => it.unreported_from, id).values()
  unreported.any(it => it.is_awaited(now) and unicode.name_key(it.sign_in.account) == name)
}

// A thief could leave more unreported attempts than one change has time to forget, and older data
// may have as many devices. This is how many of each are taken on at once.
const batch = 100

pub fn is_over_a_batch(state: State, account: Account) -> Bool {
  state.devices.count_by(it => it.other_spelling_of, name_of(account)) > batch
    or state.attempts.count_by(it => it.unreported_for, name_of(account)) > batch
}

pub fn forget_a_batch(edit state: State, account: Account) {
  claim devices_only_go_if_named(state, old state, account, none)
  claim scores_only_go_with_devices(state, old state, account)
  claim attempts_are_disowned_or_go_with_devices(state, old state, account)
  claim state.times_forgotten > (old state).times_forgotten

  name = name_of(account)
  keys = state.devices.all_with_key(it => it.other_spelling_of, name).limit(batch).keys()
  unreported = state.attempts.all_with_key(it => it.unreported_for, name).limit(batch).keys()
  forget_these(edit state, account, keys, unreported)
}

// This is only public so that main.stet can say who may reach it.
pub fn forget_these(edit state: State, account: Account, keys: [DeviceKey], unreported: [Text]) {
  spec was = old state
  proved require every key in keys {
    is_named(key, account, none) and state.devices.row(key) is not none
  }

  claim scores_only_go_with_devices(state, was, account)
  claim attempts_are_disowned_or_go_with_devices(state, was, account)
  claim every key: DeviceKey {
    state.devices.row(key) == if keys.has(key) { none } else { was.devices.row(key) }
  }

  claim every id in unreported { state.attempts.row(id)?.is_disowned != some(false) }
  claim state.times_forgotten > was.times_forgotten

  state.times_forgotten += 1
  for key in keys { devices.remove(edit state, account, key) }
  for id in unreported {
    _ = state.attempts.update(id, attempt => { attempt.is_disowned = true })
  }
}

// The rest is for claims.

// Every device is as it was, or was named and is gone.
spec fn devices_only_go_if_named(state: State, was: State, account: Text, id: Text?) -> Bool {
  every key: DeviceKey {
    row = state.devices.row(key)
    row == was.devices.row(key) or (row is none and is_named(key, account, id))
  }
}

// Every attempt is as it was, or is disowned, or is a failure that went with its device.
spec fn attempts_are_disowned_or_go_with_devices(state: State, was: State, account: Text) -> Bool {
  state.attempts.has_same_origin(was.attempts) and every id: Text {
    is_at_most_disowned(state.attempts.row(id), was.attempts.row(id))
      or failure_went_with_device(state, was, account, id)
  }
}

// This attempt's success couldn't make any of the named devices recognized.
spec fn brings_none_back(attempt: Attempt?, account: Text, id: Text?) -> Bool {
  if attempt is some(it) and it.outcome is none and it.sign_in.device is some(device) {
    it.is_disowned or not is_named((it.sign_in.account, device), account, id)
  }
}

// An attempt in flight could make this device recognized, under some spelling of the account.
spec fn may_recognize_any_spelling(state: State, account: Text, id: Text, now: Moment) -> Bool {
  any key: Text {
    state.attempts.row(key) is some(it)
      and it.is_awaited(now)
      and not brings_none_back(it, account, id)
  }
}

// The account has this device, or an attempt in flight whose success would make it recognized.
spec fn is_known(state: State, account: Text, id: Text, now: Moment) -> Bool {
  may_recognize_any_spelling(state, account, id, now) or any spelling: Text {
    is_named((spelling, id), account, id) and state.devices.row((spelling, id)) is not none
  }
}
