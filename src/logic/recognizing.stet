// Recognizing a device that has signed in, and replacing another if its account has no room.
import unicode
import ../state { Device, State, max_devices }
import ../types/scope { Account, Scope, name_of }
import ./devices { DeviceKey, attempts_only_go_with_devices, is_named, scores_only_go_with_devices }

// Notes a successful sign-in from a device.
pub fn recognize(edit state: State, account: Account, id: Str, now: Moment) {
  claim scores_only_go_with_devices(state, old state, account)
  claim attempts_only_go_with_devices(state, old state, account)
  claim is_only_gain(state, old state, account, id)

  if state.devices.update((account, id), device => { device.last_success_at = now }) { return }

  if state.device_count(name_of(account)) >= max_devices {
    devices.remove(edit state, account, next_to_replace(state, account, now))
  }

  state.devices.insert((account, id), Device { recognized_at: now, last_success_at: now })
}

// Returns the key of the device whose last success is oldest. One that's restricted comes last,
// since replacing it would change the wait that it was told. Older data may have more devices than
// a change has time to read, and then this picks from the first of them.
fn next_to_replace(state: State, account: Account, now: Moment) -> DeviceKey {
  claim is_named(result, account, none) and state.devices.row(result) is not none

  name = name_of(account)
  (key, _) = devices.of_account(state, account, limit: max_devices).min_by((((_, id), device)) => {
    scope = Scope { name, device: id }
    is_restricted = not state.score(scope).has_room(scope.limit(), now)
    (is_restricted, device.last_success_at)
  }) else panic("there are some")

  key
}

// This device is recognized, and the others are as they were, unless one had to make room for it.
pub spec fn is_only_gain(state: State, was: State, account: Text, id: Text) -> Bool {
  is_full = was.exact_device_count(unicode.name_key(account)) >= 100
  gained = if is_full or was.devices.row((account, id)) is not none { 0 } else { 1 }
  is_in_number = state.devices.count_in(:all) == was.devices.count_in(:all) + gained
  state.devices.has_same_origin(was.devices) and is_in_number and every key: DeviceKey {
    row = state.devices.row(key)
    is_replaced = row is none and is_named(key, account, none) and is_full
    if key == (account, id) { row is not none } else { row == was.devices.row(key) or is_replaced }
  }
}
