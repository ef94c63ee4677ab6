// The stored data, and the rules that every change to it has to pass.
import unicode
import server/saved_state { Tx }
import server/store
import ./attempt { Attempt, successes_kept }
import ./callers { staff_role }
import ./lifting { Lift }
import ./pass { Pass, Revocation, Try }
import ./scope { Scope, SignIn, source_today }
import ./score { Mark, Score, full_weight }
import ./wall_clock { Reading }

// Each sign-in from a private window adds a device, so an account keeps only those used last.
pub const max_devices = 100

// A device from which someone has signed in to an account.
pub data Device { recognized_at: Moment, last_success_at: Moment }

pub type State {
  pub scores: store.Table<Scope, Score, store.InMemory, ScoreIndexes> = store.Table(),
  // by id
  pub attempts: store.Table<Text, Attempt, store.InMemory, AttemptIndexes> = store.Table(),
  // by account, as it was spelled, and id
  pub devices: store.Table<(Text, Text), Device, store.InMemory, DeviceIndexes> = store.Table(),
  // by id, which is in order of time
  pub lifts: store.Table<Text, Lift, store.InMemory, LiftIndexes> = store.Table(),
  // by id, which is in order of time
  pub passes: store.Table<Text, Pass, store.InMemory, PassIndexes> = store.Table(),
  pub times_forgotten: Int = 0,  // This tells the rules that a change was asked to forget devices.
  pub successes: Int = 0,  // how many have been reported
  pub clock: Reading = Reading.new(),  // A change that needs the time gets it here.
  // one row, which is written over to find out whether the disk works
  pub probes: store.Table<Int, Text> = store.Table(),
}

pub State is store.Tables

// How staff find restrictions: by id, or by a filter that has an account, a source or neither.
pub data ScoreIndexes { id: store.Index<Text>, found_by: store.Index<Scope> }

pub ScoreIndexes is store.Indexes<Scope, Score> {
  fn add_keys(edit self, scope: Scope, score: Score) {
    if score.marks.size < scope.limit() { return }  // Most scores are too small to be restrictions.
    @id.add_unique(scope.id())
    @found_by.add(Scope {})
    if scope.name != "" { @found_by.add(Scope { name: scope.name }) }
    if scope.source != "" { @found_by.add(Scope { source: source_today(scope.source) }) }
  }
}

// The unreported attempts here are just those whose success would make a device recognized.
pub data AttemptIndexes {
  expires: store.Due,
  success_number: store.Index<Int>,
  unreported_for: store.Index<Text>,   // an account's name
  unreported_from: store.Index<Text>,  // a device
}

pub AttemptIndexes is store.Indexes<Text, Attempt> {
  fn add_keys(edit self, _id: Text, attempt: Attempt) {
    @expires.add(attempt.kept_until())
    if attempt.outcome is some(:success) and attempt.success_number is some(number) {
      @success_number.add_unique(number)
    }

    if attempt.outcome is not none or attempt.is_device_forgotten { return }
    device = attempt.sign_in.device else return
    @unreported_for.add(unicode.name_key(attempt.sign_in.account))
    @unreported_from.add(device)
  }
}

// An entry here takes more memory than its device does. So an account that's spelled just as its
// name is has none, and its devices are found by their keys.
pub data DeviceIndexes { other_spelling_of: store.Index<Text> }

pub DeviceIndexes is store.Indexes<(Text, Text), Device> {
  fn add_keys(edit self, key: (Text, Text), _device: Device) {
    name = unicode.name_key(key.0)
    if name != key.0 { @other_spelling_of.add(name) }
  }
}

pub data LiftIndexes { scope: store.Index<Scope>, name: store.Index<Text> }

pub LiftIndexes is store.Indexes<Text, Lift> {
  fn add_keys(edit self, _id: Text, lift: Lift) {
    @scope.add(lift.restriction.scope())
    if lift.restriction.account is some(name) { @name.add(name) }
  }
}

// Each of these has an account's name, and `code` has a code's hash as well.
pub data PassIndexes {
  name: store.Index<Text>,
  newest_for: store.Index<Text>,
  code: store.Index<(Text, Text)>,
}

pub PassIndexes is store.Indexes<Text, Pass> {
  fn add_keys(edit self, _id: Text, pass: Pass) {
    name = unicode.name_key(pass.account)
    @name.add(name)
    @code.add_unique((name, pass.code_hash))
    if pass.is_newest { @newest_for.add_unique(name) }  // So at most one is live.
  }
}

pub const database = saved_state.Database<State>.new()

pub fn State.recognizes(self, sign_in: SignIn) -> Bool {
  sign_in.device is some(device) and @devices.has((sign_in.account, device))
}

pub fn State.scopes_for(self, sign_in: SignIn) -> List<Scope> {
  sign_in.scopes(@recognizes(sign_in))
}

pub spec fn State.exact_device_count(self, name: Text) -> Int {
  others = @devices.rows_with(it => it.other_spelling_of, name)
  @devices.count_in(:under(name)) + min(others.size(), 1 << 50)
}

// Returns how many devices an account has, under every spelling of its name.
pub fn State.device_count(self, name: Str) -> Int {
  claim result == @exact_device_count(name)

  @devices.count_under(name) + @devices.count_by(it => it.other_spelling_of, name)
}

// A scope with nothing against it has no row.
pub fn State.score(self, scope: Scope) -> Score { @scores.get(scope) else Score {} }

pub fn State.set_score(edit self, scope: Scope, take score: Score) {
  if score.marks.is_empty() { @scores.remove(scope) } else { @scores.put(scope, score) }
}

pub fn State.times_lifted(self, scope: Scope) -> Int { @lifts.count_by(it => it.scope, scope) }

pub fn State.attempt_of(self, mark: Mark) -> Attempt {
  @attempts.get(mark.attempt) else panic("an attempt is kept for as long as its marks")
}

// Returns whether an attempt counted just for its recognized device, and that score has gone since.
pub fn State.has_lost_score(self, id: Str, attempt: Attempt) -> Bool {
  attempt.device_scope() is some(scope) and @score(scope).marks.all(it => it.attempt != id)
}

// A mark can be taken back while its attempt is unreported, for five minutes.
pub spec fn State.may_succeed(self, mark: Mark, now: Moment) -> Bool {
  @attempts.row(mark.attempt) is some(it) and it.outcome is none and now <= it.allowed_at + 5m
}

// The success of an attempt in flight by a pass would forgive the failures in this scope.
pub spec fn State.may_forgive(self, scope: Scope, now: Moment) -> Bool {
  any id: Text {
    @attempts.row(id) is some(it) and it.is_awaited(now) and it.forgives(scope)
  }
}

// What a score would be at `time`, if its own attempts in flight at `now` were to succeed.
pub spec fn State.level_at_best(self, scope: Scope, now: Moment, time: Moment) -> Int {
  @score(scope).marks.filter(mark => not @may_succeed(mark, now)).sum(mark => mark.weight(time))
}

pub spec fn State.is_open_at_best(self, scope: Scope, now: Moment, time: Moment) -> Bool {
  @may_forgive(scope, now) or @level_at_best(scope, now, time) <= (scope.limit() - 1) * full_weight
}

pub fn State.is_in_flight(self, mark: Mark, now: Moment) -> Bool {
  claim result == @may_succeed(mark, now)

  @attempt_of(mark).is_awaited(now)
}

// The sign-in's device is unknown, and the success of an attempt in flight would change that.
pub spec fn State.may_recognize(self, sign_in: SignIn, now: Moment) -> Bool {
  not @recognizes(sign_in) and sign_in.device is some(device) and any id: Text {
    @attempts.row(id) is some(it) and it.is_awaited(now) and it.recognizes(sign_in.account, device)
  }
}

pub fn State.is_recognition_in_flight(self, sign_in: SignIn, now: Moment) -> Bool {
  claim result == @may_recognize(sign_in, now)

  if @recognizes(sign_in) { return false }
  device = sign_in.device else return false
  unreported = @attempts.all_with_key(it => it.unreported_from, device).values()
  unreported.any(it => it.is_awaited(now) and it.recognizes(sign_in.account, device))
}

// Returns the part of a score that isn't in flight.
pub fn State.settled_score(self, scope: Scope, now: Moment) -> Score {
  claim result.marks == @score(scope).marks.filter(mark => not @may_succeed(mark, now))

  Score { marks: @score(scope).marks.filter(mark => not @is_in_flight(mark, now)) }
}

fn State.is_forgiveness_in_flight(self, scope: Scope, now: Moment) -> Bool {
  claim result == @may_forgive(scope, now)

  unreported = @attempts.all_with_key(it => it.unreported_from, scope.device).values()
  unreported.any(it => it.is_awaited(now) and it.forgives(scope))
}

// Returns when a score would have room, if every attempt in flight were to succeed.
pub fn State.opens_at_best(self, scope: Scope, now: Moment) -> Moment {
  claim result >= now
  claim every time: Moment {
    if time >= now { @is_open_at_best(scope, now, time) == (time >= result) }
  }

  if @is_forgiveness_in_flight(scope, now) { return now }
  @settled_score(scope, now).opens_at(scope.limit(), now)
}

pub State is saved_state.Stored {
  fn rules(before: State, after: State, edit tx: Tx) {
    State { scores, attempts, devices, lifts, passes, times_forgotten, successes, clock, .. } =
      after
    now = clock.time(tx.now)

    // This is about growth, since a clock that's set back can put a score over its limit.
    within_limits = scores.all_changes(before.scores, (scope, _, _) => {
      was = before.score(scope)
      added = after.score(scope).marks.size - was.marks.size
      added <= 0 or (added == 1 and was.has_room(scope.limit(), now))
    })

    kept_limits = tx.keeps_rule("a score only takes an attempt that it has room for", within_limits)
    proved require kept_limits

    only_own_attempts = scores.all_changes(before.scores, (scope, _, _) => {
      was = before.score(scope)
      score = after.score(scope)
      if score.marks.size <= was.marks.size { return score.is_part_of(was) }
      score.marks.starts_with(was.marks)
        and is_new_attempt_in(before, after, scope, score.marks[was.marks.size], now)
    })

    kept_own = tx.keeps_rule("only an attempt of its own adds to a score", only_own_attempts)
    proved require kept_own

    none_dropped = scores.all_changes(before.scores, (scope, _, _) => {
      left = after.score(scope).marks
      before.score(scope).marks
        .all(mark => left.has(mark) or may_drop(before, after, scope, mark, now))
    })

    kept_failures = tx.keeps_rule("a failure counts until it fades or is forgiven", none_dropped)
    proved require kept_failures

    all_counted = attempts.all_changes(before.attempts, (id, old_attempt, new_attempt) => {
      attempt = new_attempt else return true
      if old_attempt is not none { return true }
      if attempt.pass is some(pass) { return takes_a_try(before, after, pass, id, now) }
      before.scopes_for(attempt.sign_in)
        .all(scope => { after.score(scope).marks.last()?.attempt == some(id) })
    })

    kept_count = tx.keeps_rule("a new attempt is counted", all_counted)
    proved require kept_count

    attempts_are_fixed = attempts.all_changes(before.attempts, (id, old_attempt, new_attempt) => {
      match (old_attempt, new_attempt) {
        (none, some(attempt)) => attempt.outcome is none
          and attempt.allowed_at == now
          and attempt.was_recognized == before.recognizes(attempt.sign_in)
        (some(was), some(attempt)) => attempt.is_later_form_of(was)
        (some(was), none) => now >= was.kept_until()
          or was.is_crowded_out(successes)
          or follows_its_device(before, after, id, was)
        (none, none) => true
      }
    })

    kept_attempts = tx.keeps_rule("an attempt isn't forged, or removed early", attempts_are_fixed)
    proved require kept_attempts

    // Refusals and lifts look up the attempt behind each mark, and would panic at a stray one.
    no_strays = attempts.all_changes(before.attempts, (id, old_attempt, new_attempt) => {
      was = old_attempt else return true
      still_counts = new_attempt is some(attempt) and attempt.outcome != some(:success)
      still_counts
        or was.scopes().all(scope => after.score(scope).marks.all(it => it.attempt != id))
    })

    tx.guard_rule("an attempt that succeeds or is removed leaves no mark", no_strays)

    reports_are_final = attempts.all_changes(before.attempts, (_, old_attempt, new_attempt) => {
      was = old_attempt else return true
      attempt = new_attempt else return true
      attempt.outcome == was.outcome or was.is_awaited(now)
    })

    kept_reports = tx.keeps_rule("an attempt is reported once, and in time", reports_are_final)
    proved require kept_reports

    // So the successes that are kept all have different numbers, from among the last 1,000.
    is_counted = successes == before.successes or has_new_success(before, after, _ => true)
    successes_take_turns = is_counted
      and attempts.all_changes(before.attempts, (_, old_attempt, new_attempt) => {
        attempt = new_attempt else return true
        if old_attempt?.outcome is not none or attempt.outcome is not some(:success) {
          return attempt.success_number == old_attempt?.success_number
        }

        successes == before.successes + 1
          and attempt.success_number == some(successes)
          and attempts.count_by(it => it.success_number, successes - successes_kept) == 0
      })

    kept_turns = tx.keeps_rule("a success takes the place of an old one", successes_take_turns)
    proved require kept_turns

    devices_are_earned = devices.all_changes(before.devices, (key, _, device) => {
      device is none or has_new_success(before, after, attempt => attempt.recognizes(key.0, key.1))
    })

    kept_earned =
      tx.keeps_rule("only its own success makes a device recognized", devices_are_earned)
    proved require kept_earned

    // Older data may have an account with more, and then a new device only takes another's place.
    gained = devices.size() - before.devices.size()
    within_quota = gained <= 0 or devices.all_changes(before.devices, (key, was, _) => {
      was is not none or before.device_count(unicode.name_key(key.0)) + gained <= max_devices
    })

    kept_quota = tx.keeps_rule("an account doesn't grow past 100 devices", within_quota)
    proved require kept_quota

    // No sign-in can be part of a request to forget devices.
    is_forgetting = times_forgotten != before.times_forgotten
      and attempts.all_changes(before.attempts, (_, old_attempt, new_attempt) => {
        was = old_attempt else return false
        attempt = new_attempt else return was.outcome is some(:failure)
        attempt.outcome == was.outcome
      })

    devices_stay = is_forgetting or devices.all_changes(before.devices, (key, _, device) => {
      name = unicode.name_key(key.0)
      device is not none
        or (gained >= 0
          and before.device_count(name) >= max_devices
          and has_success_on(before, after, name))
    })

    kept_devices = tx.keeps_rule("a device stays until it's forgotten or replaced", devices_stay)
    proved require kept_devices

    lifts_are_kept = lifts.all_changes(before.lifts, (_, old_lift, new_lift) => {
      old_lift is none and new_lift is some(lift) and lift.by == tx.user_id and lift.at == now
    })

    kept_lifts = tx.keeps_rule("a lift is recorded in its maker's name, for good", lifts_are_kept)
    proved require kept_lifts

    only_staff = tx.role == staff_role or lifts.all_changes(before.lifts, (_, _, _) => false)
    tx.guard_rule("only staff can lift a restriction", only_staff)

    passes_are_kept = passes.all_changes(before.passes, (_, old_pass, new_pass) => {
      pass = new_pass else return false
      match old_pass {
        none => pass.by == tx.user_id and pass.at == now and pass.revoked is none
        some(was) => pass.is_later_form_of(was, Revocation { by: tx.user_id, at: now })
      }
    })

    kept_passes = tx.keeps_rule("a pass is issued and revoked on record, for good", passes_are_kept)
    proved require kept_passes

    tries_are_its_own = passes.all_changes(before.passes, (id, old_pass, new_pass) => {
      pass = new_pass else return true
      was = old_pass else return pass.tries.is_empty()
      if pass.tries.size != was.tries.size {
        return pass.tries.last() is some(it) and takes_a_try(before, after, id, it.attempt, now)
      }

      has_same_tries(after, id, was, pass)
    })

    kept_tries = tx.keeps_rule("only its own attempts use up a pass, for good", tries_are_its_own)
    proved require kept_tries

    successes_end_passes = attempts.all_changes(before.attempts, (_, old_attempt, new_attempt) => {
      attempt = new_attempt else return true
      id = attempt.pass else return true
      if old_attempt?.outcome is not none or attempt.outcome is not some(:success) { return true }
      passes.get(id) is some(pass) and pass.tries.any(it => it.succeeded)
    })

    kept_ends = tx.keeps_rule("a success ends its pass", successes_end_passes)
    proved require kept_ends

    // This doesn't call `forgives`, so that a slip there would break a rule.
    starts_afresh = attempts.all_changes(before.attempts, (_, old_attempt, new_attempt) => {
      attempt = new_attempt else return true
      if old_attempt?.outcome is not none or attempt.outcome is not some(:success) { return true }
      if attempt.pass is none or attempt.is_device_forgotten { return true }
      device = attempt.sign_in.device else return true
      after.score(Scope { name: attempt.sign_in.name, device }).marks
        .all(mark => before.attempts.get(mark.attempt) is some(it) and it.is_awaited(now))
    })

    kept_fresh = tx.keeps_rule("a success with a pass leaves its device no failures", starts_afresh)
    proved require kept_fresh

    revoked_in_flight = passes.all_changes(before.passes, (_, old_pass, new_pass) => {
      pass = new_pass else return true
      if pass.revoked is none or old_pass?.revoked is not none { return true }
      pass.tries.all(it => attempts.get(it.attempt)?.is_device_forgotten != some(false))
    })

    kept_revoked = tx.keeps_rule("a revoked pass makes no device recognized", revoked_in_flight)
    proved require kept_revoked

    staff_decide = tx.role == staff_role or passes.all_changes(before.passes, (_, was, pass) => {
      was is not none and pass?.revoked == was?.revoked and pass?.is_newest == was?.is_newest
    })

    tx.guard_rule("only staff can issue or revoke a pass", staff_decide)
  }
}

// Returns whether a mark is that of an attempt that the change allows, and that belongs in this
// scope. It doesn't call `scopes_for`, so that a slip there would break the rule.
fn is_new_attempt_in(before: State, after: State, scope: Scope, mark: Mark, now: Moment) -> Bool {
  attempt = after.attempts.get(mark.attempt) else return false
  if before.attempts.has(mark.attempt) or mark.at != now or attempt.pass is not none {
    return false
  }

  SignIn { account, name, source, device } = attempt.sign_in
  if device is some(id) and before.devices.has((account, id)) {
    return scope == Scope { name, device: id }
  }

  scope == Scope { name, source } or scope == Scope { name } or scope == Scope { source }
}

// Returns whether a change allows this attempt by its account's live pass, and adds just that to
// the pass's tries.
fn takes_a_try(before: State, after: State, pass_id: Str, id: Str, now: Moment) -> Bool {
  attempt = after.attempts.get(id) else return false
  was = before.passes.get(pass_id) else return false
  pass = after.passes.get(pass_id) else return false
  not before.attempts.has(id)
    and attempt.pass == some(pass_id)
    and attempt.sign_in.name == unicode.name_key(was.account)
    and was.status(now) is :live
    and pass.tries == was.tries + [Try(id, attempt)]
}

fn has_same_tries(after: State, pass_id: Str, was: Pass, pass: Pass) -> Bool {
  require pass.tries.size == was.tries.size
  claim if pass.tries == was.tries { result }
  claim every id: Text {
    is_its_success = after.attempts.row(id) is some(it)
      and it.pass == some(pass_id)
      and it.outcome is some(:success)
    if is_its_success and pass.only_notes_success(was, id) { result }
  }

  every i in 0..was.tries.size { is_same_try(after, pass_id, was.tries[i], pass.tries[i]) }
}

// Returns whether a pass's try is as it was, or else just records that its attempt has succeeded.
fn is_same_try(after: State, pass_id: Str, was: Try, tried: Try) -> Bool {
  if tried == was { return true }
  attempt = after.attempts.get(was.attempt) else return false
  tried == Try { ..was, succeeded: true }
    and attempt.pass == some(pass_id)
    and attempt.outcome is some(:success)
}

// Returns whether a change has a reason to take a mark out of a score.
fn may_drop(before: State, after: State, scope: Scope, mark: Mark, now: Moment) -> Bool {
  if mark.weight(now) == 0 { return true }
  attempt = after.attempts.get(mark.attempt)
  if attempt?.outcome == some(:success) { return true }
  if has_removed_device(before, after, scope.device) { return true }
  if attempt is some(it) and it.is_awaited(now) { return false }
  has_new_lift(before, after, scope) or has_fresh_start(before, after, scope)
}

// Returns whether this attempt counted just for a device that has gone, and can't be a success. If
// it was still unreported, then the change is the report of its failure.
fn follows_its_device(before: State, after: State, id: Str, was: Attempt) -> Bool {
  scope = was.device_scope() else return false
  match was.outcome {
    some(:failure) => has_removed_device(before, after, scope.device)
    some(:success) => false
    none => before.has_lost_score(id, was)
  }
}

fn has_fresh_start(before: State, after: State, scope: Scope) -> Bool {
  claim every id: Text {
    is_new =
      after.attempts.has_same_origin(before.attempts) and before.attempts.row(id)?.outcome is none
    if is_new
        and after.attempts.row(id) is some(it)
        and it.outcome is some(:success)
        and it.forgives(scope) {
      result
    }
  }

  has_new_success(before, after, it => it.forgives(scope))
}

// Returns whether a change records a success, and only on this account.
fn has_success_on(before: State, after: State, name: Str) -> Bool {
  has_new_success(before, after, _ => true)
    and not has_new_success(before, after, it => unicode.name_key(it.sign_in.account) != name)
}

fn has_removed_device(before: State, after: State, id: Str) -> Bool {
  claim every account: Text {
    was_there = before.devices.row((account, id)) is not none
    is_gone = after.devices.row((account, id)) is none
    if after.devices.has_same_origin(before.devices) and was_there and is_gone { result }
  }

  not after.devices.all_changes(before.devices, (key, _, device) => {
    not (device is none and key.1 == id)
  })
}

fn has_new_lift(before: State, after: State, scope: Scope) -> Bool {
  not after.lifts.all_changes(before.lifts, (_, old_lift, new_lift) => {
    not (old_lift is none and new_lift is some(lift) and lift.restriction.scope() == scope)
  })
}

// Returns whether a change records the success of an attempt that matches.
fn has_new_success(before: State, after: State, matches: fn(Attempt) -> Bool) -> Bool {
  not after.attempts.all_changes(before.attempts, (_, old_attempt, new_attempt) => {
    attempt = new_attempt else return true
    not (old_attempt?.outcome is none and attempt.outcome is some(:success) and matches(attempt))
  })
}
