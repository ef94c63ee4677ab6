// The devices that are recognized for each account.
import error
import json { Json }
import unicode
import server/http { Request, Response, SignedIn, Staff }
import server/verbs { Verbs }
import ./attempt { Attempt, is_at_most_disowned }
import ./scope { Account, Scope, name_of }
import ./state { Device, State, database, max_devices }

// This score is gone, and so is the account's device that it was for.
pub spec fn went_with_device(state: State, was: State, account: Text, scope: Scope) -> Bool {
  state.scores.row(scope) is none and any spelling: Text {
    unicode.name_key(spelling) == unicode.name_key(account)
      and was.devices.row((spelling, scope.device)) is not none
      and state.devices.row((spelling, scope.device)) is none
  }
}

spec fn only_lost_devices_differ(state: State, was: State, account: Text) -> Bool {
  state.devices.has_same_origin(was.devices) and every scope: Scope {
    state.scores.row(scope) == was.scores.row(scope) or went_with_device(state, was, account, scope)
  }
}

// This device is recognized, and the others are as they were, unless one had to make room for it.
pub spec fn is_only_gain(state: State, was: State, account: Text, id: Text) -> Bool {
  is_full = was.exact_device_count(unicode.name_key(account)) >= 100
  gained = if is_full or was.devices.row((account, id)) is not none { 0 } else { 1 }
  is_in_number = state.devices.count_in(:all) == was.devices.count_in(:all) + gained
  state.devices.has_same_origin(was.devices) and is_in_number and every key: (Text, Text) {
    row = state.devices.row(key)
    is_replaced = row is none and is_named(key, account, none) and is_full
    if key == (account, id) { row is not none } else { row == was.devices.row(key) or is_replaced }
  }
}

// This attempt is gone, and it was a failure that counted just for a device that's gone too.
pub spec fn failure_went_with_device(state: State, was: State, account: Text, id: Text) -> Bool {
  state.attempts.row(id) is none
    and was.attempts.row(id) is some(it)
    and it.outcome is some(:failure)
    and it.device_scope() is some(scope)
    and went_with_device(state, was, account, scope)
}

spec fn only_lost_failures_differ(state: State, was: State, account: Text) -> Bool {
  state.attempts.has_same_origin(was.attempts) and every id: Text {
    state.attempts.row(id) == was.attempts.row(id)
      or failure_went_with_device(state, was, account, id)
  }
}

spec fn attempts_are_disowned_or_go_with_devices(state: State, was: State, account: Text) -> Bool {
  state.attempts.has_same_origin(was.attempts) and every id: Text {
    is_at_most_disowned(state.attempts.row(id), was.attempts.row(id))
      or failure_went_with_device(state, was, account, id)
  }
}

// A request names the devices of every spelling that shares the account's scores.
spec fn is_named(key: (Text, Text), account: Text, id: Text?) -> Bool {
  unicode.name_key(key.0) == unicode.name_key(account) and (id is none or id == some(key.1))
}

spec fn are_others_kept(state: State, was: State, account: Text, id: Text?) -> Bool {
  every key: (Text, Text) {
    row = state.devices.row(key)
    row == was.devices.row(key) or (row is none and is_named(key, account, id))
  }
}

// No device has changed, nor any score, except that some of those that were named are gone.
spec fn only_named_devices_differ(state: State, was: State, account: Text, id: Text?) -> Bool {
  are_others_kept(state, was, account, id) and only_lost_devices_differ(state, was, account)
}

spec fn brings_none_back(attempt: Attempt?, account: Text, id: Text?) -> Bool {
  if attempt is some(it) and it.outcome is none and it.sign_in.device is some(device) {
    it.is_disowned or not is_named((it.sign_in.account, device), account, id)
  }
}

// Notes a successful sign-in from a device.
pub fn recognize(edit state: State, account: Account, id: Str, now: Moment) {
  claim only_lost_devices_differ(state, old state, account)
  claim only_lost_failures_differ(state, old state, account)
  claim is_only_gain(state, old state, account, id)

  if state.devices.update((account, id), device => { device.last_success_at = now }) { return }

  if state.device_count(name_of(account)) >= max_devices {
    remove(edit state, account, next_to_replace(state, account, now))
  }

  state.devices.insert((account, id), Device { recognized_at: now, last_success_at: now })
}

// Returns the key of the device whose last success is oldest. One that's restricted comes last,
// since replacing it would change the wait that it was told. Older data may have more devices than
// a change has time to read, and then this picks from the first of them.
fn next_to_replace(state: State, account: Account, now: Moment) -> (Text, Text) {
  claim is_named(result, account, none) and state.devices.row(result) is not none

  name = name_of(account)
  is_a_spelling = unicode.name_key(name) == name  // of itself, which the library doesn't promise
  plain = if is_a_spelling { state.devices.all().under(name).to_list() } else { [] }
  others = state.devices.all_with_key(it => it.other_spelling_of, name).limit(max_devices).to_list()
  (key, _) = (plain + others).min_by((((_, id), device)) => {
    scope = Scope { name, device: id }
    is_restricted = not state.score(scope).has_room(scope.limit(), now)
    (is_restricted, device.last_success_at)
  }) else panic("there are some")

  key
}

// Returns the keys of an account's devices under every spelling, or just those that have this id.
fn named(state: State, account: Account, id: Text?) -> List<(Text, Text)> {
  claim every key in result {
    is_named(key, account, id) and state.devices.row(key) is not none
  }

  claim every key: (Text, Text) {
    if is_named(key, account, id) and state.devices.row(key) is not none { result.has(key) }
  }

  name = name_of(account)
  plain = state.devices.all().under(name).keys().filter(key => unicode.name_key(key.0) == name)
  others = state.devices.all_with_key(it => it.other_spelling_of, name).keys()
  (plain + others).filter(key => id is none or id == some(key.1))
}

// Forgets one of an account's devices, or all of them if `id` is none. It disowns their attempts
// in flight too, or one made with the old password could be reported afterward and undo it.
pub fn forget(edit state: State, account: Account, id: Text?) {
  claim only_named_devices_differ(state, old state, account, id)
  claim attempts_are_disowned_or_go_with_devices(state, old state, account)
  claim state.times_forgotten > (old state).times_forgotten

  // The devices that were named are gone.
  claim every key: (Text, Text) {
    if is_named(key, account, id) { state.devices.row(key) is none }
  }

  // No attempt that's still to be reported can bring one of them back.
  claim every key: Text { brings_none_back(state.attempts.row(key), account, id) }

  unreported = match id {
    some(device) => state.attempts.all_with_key(it => it.unreported_from, device).keys()
    none => state.attempts.all_with_key(it => it.unreported_for, name_of(account)).keys()
  }

  prove every key: Text {
    unreported.has(key) or brings_none_back(state.attempts.row(key), account, id)
  }

  forget_these(edit state, account, named(state, account, id), unreported)
}

spec fn may_be_recognized(state: State, account: Text, id: Text, now: Moment) -> Bool {
  any key: Text {
    state.attempts.row(key) is some(it)
      and it.is_awaited(now)
      and not brings_none_back(it, account, id)
  }
}

// The account has this device, or an attempt in flight whose success would make it recognized.
spec fn is_known(state: State, account: Text, id: Text, now: Moment) -> Bool {
  may_be_recognized(state, account, id, now) or any spelling: Text {
    is_named((spelling, id), account, id) and state.devices.row((spelling, id)) is not none
  }
}

// Forgets one device, and returns false if there's nothing of it to forget.
fn forget_one(edit state: State, account: Account, id: Text, now: Moment) -> Bool {
  claim result == is_known(old state, account, id, now)
  claim if not result { identical(state, old state) }

  // Whichever the answer is, neither the device nor an attempt that could bring it back is left.
  claim not is_known(state, account, id, now)

  if named(state, account, id).is_empty() and not is_on_its_way(state, account, id, now) {
    return false
  }

  forget(edit state, account, id)
  true
}

// Returns whether an attempt in flight could make this device recognized for the account.
fn is_on_its_way(state: State, account: Account, id: Text, now: Moment) -> Bool {
  claim result == may_be_recognized(state, account, id, now)

  name = name_of(account)
  unreported = state.attempts.all_with_key(it => it.unreported_from, id).values()
  unreported.any(it => it.is_awaited(now) and unicode.name_key(it.sign_in.account) == name)
}

// A thief could leave more unreported attempts than one change has time to forget, and older data
// may have as many devices. This is how many of each are taken on at once.
const batch = 100

fn is_over_a_batch(state: State, account: Account) -> Bool {
  state.devices.count_by(it => it.other_spelling_of, name_of(account)) > batch
    or state.attempts.count_by(it => it.unreported_for, name_of(account)) > batch
}

fn forget_a_batch(edit state: State, account: Account) {
  claim only_named_devices_differ(state, old state, account, none)
  claim attempts_are_disowned_or_go_with_devices(state, old state, account)
  claim state.times_forgotten > (old state).times_forgotten

  name = name_of(account)
  keys = state.devices.all_with_key(it => it.other_spelling_of, name).limit(batch).keys()
  unreported = state.attempts.all_with_key(it => it.unreported_for, name).limit(batch).keys()
  forget_these(edit state, account, keys, unreported)
}

// This is only public so that main.stet can say who may reach it.
pub fn forget_these(edit state: State, account: Account, keys: [(Text, Text)], unreported: [Text]) {
  spec was = old state
  proved require every key in keys {
    is_named(key, account, none) and state.devices.row(key) is not none
  }

  claim only_lost_devices_differ(state, was, account)
  claim attempts_are_disowned_or_go_with_devices(state, was, account)
  claim every key: (Text, Text) {
    state.devices.row(key) == if keys.has(key) { none } else { was.devices.row(key) }
  }

  claim every id in unreported { state.attempts.row(id)?.is_disowned != some(false) }
  claim state.times_forgotten > was.times_forgotten

  state.times_forgotten += 1
  for key in keys { remove(edit state, account, key) }
  for id in unreported {
    _ = state.attempts.update(id, attempt => { attempt.is_disowned = true })
  }
}

// Its failures go too, or each new cookie would give one user room for five more.
fn remove(edit state: State, account: Account, key: (Text, Text)) {
  scope = Scope { name: name_of(account), device: key.1 }
  remove_failures(edit state, scope)
  state.devices.remove(key)
  state.scores.remove(scope)
}

// Unreported attempts stay, since they may yet succeed.
fn remove_failures(edit state: State, scope: Scope) {
  spec was = old state
  claim state.attempts.has_same_origin(was.attempts)
  claim every id: Text {
    state.attempts.row(id) == was.attempts.row(id)
      or (state.attempts.row(id) is none
        and was.attempts.row(id) is some(it)
        and it.outcome is some(:failure)
        and it.device_scope() == some(scope))
  }

  for mark in state.score(scope).marks {
    if state.attempt_of(mark).is_failure_in(scope) { state.attempts.remove(mark.attempt) }
  }
}

// Applications may forget devices as well as staff, as when a password is reset.
pub fn add_routes(edit router: http.Router<Text>) {
  router.read("GET /devices", list)
  router.write("DELETE /devices", delete_all)
  router.write("DELETE /devices/:id", delete_one)
}

data Owner is http.Query { account: Account }
data Listed is Json { id: Text, account: Text, recognized_at: Moment, last_success_at: Moment }
data Devices is Json { devices: List<Listed> }

fn list(_: Staff<Text>, request: Request, owner: Owner) -> Devices {
  database.read(request, state => {
    known = state.devices.get_all(named(state, owner.account, none))
    Devices {
      devices: known.map(((key, device)) => {
        Listed {
          id: key.1,
          account: key.0,
          recognized_at: device.recognized_at,
          last_success_at: device.last_success_at,
        }
      }),
    }
  })
}

fn delete_all(caller: SignedIn<Text>, request: Request, owner: Owner) -> Response {
  while is_over_a_batch(database.state(), owner.account) {
    database.change(caller, (state, tx) => {
      tx.allow_when_full()
      forget_a_batch(edit state, owner.account)
    })
  }

  // This takes all that's left, including whatever was recognized between the batches.
  database.write(request, caller, (state, tx) => {
    tx.allow_when_full()
    forget(edit state, owner.account, none)
    http.empty(204)
  })
}

fn delete_one(caller: SignedIn<Text>, request: Request, id: Str, owner: Owner) -> Response {
  database.write(request, caller, (state, tx) => {
    tx.allow_when_full()
    now = state.clock.refresh(tx.now)
    if not forget_one(edit state, owner.account, id, now) { fail error.not_found() }
    http.empty(204)
  })
}
