// The devices that are recognized for each account.
import ./scope { Account, Scope, name_of }
import ./state { Device, State }

// Each sign-in from a private window adds a device, so an account keeps only those used last.
const max_devices = 100

// Notes a successful sign-in from a device.
pub fn recognize(edit state: State, account: Account, id: Str, now: Moment) {
  if state.devices.update((account, id), device => { device.last_success_at = now }) { return }

  if state.devices.count_under(account) >= max_devices {
    known = state.devices.all().under(account).to_list()
    (key, _) = known.min_by(((_, device)) => device.last_success_at) else panic("there are some")
    remove(edit state, account, key.1)
  }

  state.devices.insert((account, id), Device { recognized_at: now, last_success_at: now })
}

fn remove(edit state: State, account: Account, id: Str) {
  state.devices.remove((account, id))
  state.scores.remove(Scope { name: name_of(account), device: id })
}
