// The devices that are recognized for each account.
import error
import json { Json }
import unicode
import server/http { Request, Response, SignedIn, Staff }
import server/verbs { Verbs }
import ./attempt { Attempt }
import ./scope { Account, Scope, name_of }
import ./state { Device, State, database, max_devices }

// This score is gone, and so is the account's device that it was for.
pub spec fn went_with_device(state: State, was: State, account: Text, scope: Scope) -> Bool {
  state.scores.row(scope) is none
    and was.devices.row((account, scope.device)) is not none
    and state.devices.row((account, scope.device)) is none
}

spec fn only_lost_devices_differ(state: State, was: State, account: Text) -> Bool {
  state.devices.has_same_origin(was.devices) and every scope: Scope {
    state.scores.row(scope) == was.scores.row(scope) or went_with_device(state, was, account, scope)
  }
}

// This device is recognized, and the others are as they were, unless one had to make room for it.
pub spec fn is_only_gain(state: State, was: State, account: Text, id: Text) -> Bool {
  state.devices.has_same_origin(was.devices) and every key: (Text, Text) {
    row = state.devices.row(key)
    is_full = state.devices.count_in(:under(account)) >= 100
    is_replaced = row is none and key.0 == account and is_full
    if key == (account, id) { row is not none } else { row == was.devices.row(key) or is_replaced }
  }
}

spec fn is_at_most_forgotten(attempt: Attempt?, was: Attempt?) -> Bool {
  attempt == was or (was is some(it) and attempt == Attempt { ..it, is_device_forgotten: true })
}

// A request names the devices of every spelling that shares the account's scores.
spec fn is_named(key: (Text, Text), account: Text, id: Text?) -> Bool {
  unicode.name_key(key.0) == unicode.name_key(account) and (id is none or id == some(key.1))
}

spec fn are_others_kept(state: State, was: State, account: Text, id: Text?) -> Bool {
  every key: (Text, Text) {
    row = state.devices.row(key)
    row == was.devices.row(key) or (row is none and is_named(key, account, id))
  }
}

spec fn brings_none_back(attempt: Attempt?, account: Text, id: Text?) -> Bool {
  if attempt is some(it) and it.outcome is none and it.sign_in.device is some(device) {
    it.is_device_forgotten or not is_named((it.sign_in.account, device), account, id)
  }
}

// Notes a successful sign-in from a device.
pub fn recognize(edit state: State, account: Account, id: Str, now: Moment) {
  claim only_lost_devices_differ(state, old state, account)
  claim is_only_gain(state, old state, account, id)

  if state.devices.update((account, id), device => { device.last_success_at = now }) { return }

  if state.devices.count_under(account) >= max_devices {
    remove(edit state, account, next_to_replace(state, account, now))
  }

  state.devices.insert((account, id), Device { recognized_at: now, last_success_at: now })
}

// Returns the id of the device whose last success is oldest. One that's restricted comes last,
// since replacing it would change the wait that it was told.
fn next_to_replace(state: State, account: Account, now: Moment) -> Text {
  known = state.devices.all().under(account).to_list()
  (key, _) = known.min_by((((_, id), device)) => {
    scope = scope_of(account, id)
    is_restricted = not state.score(scope).has_room(scope.limit(), now)
    (is_restricted, device.last_success_at)
  }) else panic("there are some")

  key.1
}

fn scope_of(account: Account, id: Str) -> Scope { Scope { name: name_of(account), device: id } }

// Forgets one of an account's devices, or all of them if `id` is none. That goes for attempts in
// flight too, or one made with the old password could be reported afterward and undo it.
pub fn forget(edit state: State, account: Account, id: Text?) {
  claim only_lost_devices_differ(state, old state, account)
  claim every key: Text {
    is_at_most_forgotten(state.attempts.row(key), (old state).attempts.row(key))
  }

  // The devices that were named are gone, and all others are as they were.
  claim every key: (Text, Text) {
    if is_named(key, account, id) { state.devices.row(key) is none }
  }

  claim are_others_kept(state, old state, account, id)

  // No attempt that's still to be reported can bring one of them back.
  claim every key: Text { brings_none_back(state.attempts.row(key), account, id) }

  state.times_forgotten += 1
  keys = state.devices.all().under(account).keys()
  for done, (_, known) in keys {
    invariant only_lost_devices_differ(state, old state, account)
    invariant are_others_kept(state, old state, account, id)
    invariant every i in 0..done {
      if is_named(keys[i], account, id) { state.devices.row(keys[i]) is none }
    }

    if id is none or id == some(known) { remove(edit state, account, known) }
  }

  unreported = state.attempts.all_with_key(it => it.unreported_for, account).keys()
  for done, key in unreported {
    invariant every i in 0..done {
      brings_none_back(state.attempts.row(unreported[i]), account, id)
    }

    _ = state.attempts.update(key, attempt => {
      if id is none or id == attempt.sign_in.device { attempt.is_device_forgotten = true }
    })
  }
}

fn remove(edit state: State, account: Account, id: Str) {
  state.devices.remove((account, id))
  state.scores.remove(scope_of(account, id))
}

// Applications may forget devices as well as staff, as when a password is reset.
pub fn add_routes(edit router: http.Router<Text>) {
  router.read("GET /devices", list)
  router.write("DELETE /devices", delete_all)
  router.write("DELETE /devices/:id", delete_one)
}

data Owner is http.Query { account: Account }
data Listed is Json { id: Text, recognized_at: Moment, last_success_at: Moment }
data Devices is Json { devices: List<Listed> }

fn list(_: Staff<Text>, request: Request, owner: Owner) -> Devices {
  database.read(request, state => {
    known = state.devices.all().under(owner.account).to_list()
    Devices {
      devices: known.map(((key, device)) => {
        Listed {
          id: key.1,
          recognized_at: device.recognized_at,
          last_success_at: device.last_success_at,
        }
      }),
    }
  })
}

fn delete_all(caller: SignedIn<Text>, request: Request, owner: Owner) -> Response {
  database.write(request, caller, (state, tx) => {
    tx.allow_when_full()
    forget(edit state, owner.account, none)
    http.empty(204)
  })
}

fn delete_one(caller: SignedIn<Text>, request: Request, id: Str, owner: Owner) -> Response {
  database.write(request, caller, (state, tx) => {
    if not state.devices.has((owner.account, id)) { fail error.not_found() }
    tx.allow_when_full()
    forget(edit state, owner.account, id)
    http.empty(204)
  })
}
