// The rules for recognized devices.
part of state

// Rules 5 and 8.
fn devices_are_earned(before: State, after: State) -> Bool {
  after.devices.all_changes(before.devices, (key, _, device) => {
    device is none or has_new_success(before, after, attempt => attempt.recognizes(key.0, key.1))
  })
}

// Rule 15. Older data may have an account with more, and then a new device only takes another's
// place.
fn accounts_keep_their_quota(before: State, after: State) -> Bool {
  gained = devices_gained(before, after)
  gained <= 0 or after.devices.all_changes(before.devices, (key, was, _) => {
    was is not none or before.device_count(unicode.name_key(key.0)) + gained <= max_devices
  })
}

fn devices_gained(before: State, after: State) -> Int {
  after.devices.size() - before.devices.size()
}

// Rule 1: nothing that a stranger does removes a device.
fn devices_stay(before: State, after: State) -> Bool {
  // No sign-in can be part of a request to forget devices.
  is_forgetting = after.times_forgotten != before.times_forgotten
    and after.attempts.all_changes(before.attempts, (_, old_attempt, new_attempt) => {
      was = old_attempt else return false
      attempt = new_attempt else return was.outcome is some(:failure)
      attempt.outcome == was.outcome
    })

  gained = devices_gained(before, after)
  is_forgetting or after.devices.all_changes(before.devices, (key, _, device) => {
    name = unicode.name_key(key.0)
    device is not none
      or (gained >= 0
        and before.device_count(name) >= max_devices
        and has_success_on(before, after, name))
  })
}

// Returns whether a change records a success, and only on this account.
fn has_success_on(before: State, after: State, name: Str) -> Bool {
  has_new_success(before, after, _ => true)
    and all_new_successes(before, after, it => unicode.name_key(it.sign_in.account) == name)
}

fn has_removed_device(before: State, after: State, id: Str) -> Bool {
  claim every account: Text {
    was_there = before.devices.row((account, id)) is not none
    is_gone = after.devices.row((account, id)) is none
    if after.devices.has_same_origin(before.devices) and was_there and is_gone { result }
  }

  not after.devices.all_changes(before.devices, (key, _, device) => {
    not (device is none and key.1 == id)
  })
}
