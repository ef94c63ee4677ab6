// The stored data: its tables and indexes, and the questions that are asked of it. The rules that
// every change to it has to keep are in rules/.
part rules/all, rules/attempts, rules/devices, rules/lifts, rules/passes, rules/scores

import unicode
import server/saved_state { Tx }
import server/store
import ./routes/callers { staff_role }
import ./types/attempt { Attempt, successes_kept }
import ./types/lift { Lift }
import ./types/pass { Pass, Revocation, Try }
import ./types/scope { Scope, SignIn, source_today }
import ./types/score { Mark, Score, full_weight }
import ./wall_clock { Reading }

// Each sign-in from a private window adds a device, so an account keeps only those used last.
pub const max_devices = 100

// A device from which someone has signed in to an account.
pub data Device { recognized_at: Moment, last_success_at: Moment }

pub type State {
  pub scores: store.Table<Scope, Score, store.InMemory, ScoreIndexes> = store.Table(),
  // by id
  pub attempts: store.Table<Text, Attempt, store.InMemory, AttemptIndexes> = store.Table(),
  // by account, as it was spelled, and id
  pub devices: store.Table<(Text, Text), Device, store.InMemory, DeviceIndexes> = store.Table(),
  // by id, which is in order of time
  pub lifts: store.Table<Text, Lift, store.InMemory, LiftIndexes> = store.Table(),
  // by id, which is in order of time
  pub passes: store.Table<Text, Pass, store.InMemory, PassIndexes> = store.Table(),
  pub times_forgotten: Int = 0,  // This tells the rules that a change was asked to forget devices.
  pub successes: Int = 0,  // how many have been reported
  pub clock: Reading = Reading.new(),  // A change that needs the time gets it here.
  // one row, which is written over to find out whether the disk works
  pub probes: store.Table<Int, Text> = store.Table(),
}

pub State is store.Tables

// How staff find restrictions: by id, or by a filter that has an account, a source or neither.
pub data ScoreIndexes { id: store.Index<Text>, found_by: store.Index<Scope> }

pub ScoreIndexes is store.Indexes<Scope, Score> {
  fn add_keys(edit self, scope: Scope, score: Score) {
    if score.marks.size < scope.limit() { return }  // Most scores are too small to be restrictions.
    @id.add_unique(scope.id())
    @found_by.add(Scope {})
    if scope.name != "" { @found_by.add(Scope { name: scope.name }) }
    if scope.source != "" { @found_by.add(Scope { source: source_today(scope.source) }) }
  }
}

// The unreported attempts here are just those whose success would make a device recognized.
pub data AttemptIndexes {
  expires: store.Due,
  success_number: store.Index<Int>,
  unreported_for: store.Index<Text>,   // an account's name
  unreported_from: store.Index<Text>,  // a device
}

pub AttemptIndexes is store.Indexes<Text, Attempt> {
  fn add_keys(edit self, _id: Text, attempt: Attempt) {
    @expires.add(attempt.kept_until())
    if attempt.outcome is some(:success) and attempt.success_number is some(number) {
      @success_number.add_unique(number)
    }

    if attempt.outcome is not none or attempt.is_disowned { return }
    device = attempt.sign_in.device else return
    @unreported_for.add(unicode.name_key(attempt.sign_in.account))
    @unreported_from.add(device)
  }
}

// An entry here takes more memory than its device does. So an account that's spelled just as its
// name is has none, and its devices are found by their keys.
pub data DeviceIndexes { other_spelling_of: store.Index<Text> }

pub DeviceIndexes is store.Indexes<(Text, Text), Device> {
  fn add_keys(edit self, key: (Text, Text), _device: Device) {
    name = unicode.name_key(key.0)
    if name != key.0 { @other_spelling_of.add(name) }
  }
}

pub data LiftIndexes { scope: store.Index<Scope>, name: store.Index<Text> }

pub LiftIndexes is store.Indexes<Text, Lift> {
  fn add_keys(edit self, _id: Text, lift: Lift) {
    @scope.add(lift.restriction.scope())
    if lift.restriction.account is some(name) { @name.add(name) }
  }
}

// Each of these has an account's name, and `code` has a code's hash as well.
pub data PassIndexes {
  name: store.Index<Text>,
  newest_for: store.Index<Text>,
  code: store.Index<(Text, Text)>,
}

pub PassIndexes is store.Indexes<Text, Pass> {
  fn add_keys(edit self, _id: Text, pass: Pass) {
    name = unicode.name_key(pass.account)
    @name.add(name)
    @code.add_unique((name, pass.code_hash))
    if pass.is_newest { @newest_for.add_unique(name) }  // So at most one is live.
  }
}

pub const database = saved_state.Database<State>.new()

pub fn State.recognizes(self, sign_in: SignIn) -> Bool {
  sign_in.device is some(device) and @devices.has((sign_in.account, device))
}

pub fn State.scopes_for(self, sign_in: SignIn) -> List<Scope> {
  sign_in.scopes(@recognizes(sign_in))
}

pub spec fn State.exact_device_count(self, name: Text) -> Int {
  others = @devices.rows_with(it => it.other_spelling_of, name)
  @devices.count_in(:under(name)) + min(others.size(), 1 << 50)
}

// Returns how many devices an account has, under every spelling of its name.
pub fn State.device_count(self, name: Str) -> Int {
  claim result == @exact_device_count(name)

  @devices.count_under(name) + @devices.count_by(it => it.other_spelling_of, name)
}

// A scope with nothing against it has no row.
pub fn State.score(self, scope: Scope) -> Score { @scores.get(scope) else Score {} }

pub fn State.set_score(edit self, scope: Scope, take score: Score) {
  if score.marks.is_empty() { @scores.remove(scope) } else { @scores.put(scope, score) }
}

pub fn State.times_lifted(self, scope: Scope) -> Int { @lifts.count_by(it => it.scope, scope) }

pub fn State.attempt_of(self, mark: Mark) -> Attempt {
  @attempts.get(mark.attempt) else panic("an attempt is kept for as long as its marks")
}

// Returns whether an attempt counted just for its recognized device, and that score has gone since.
pub fn State.has_lost_score(self, id: Str, attempt: Attempt) -> Bool {
  attempt.device_scope() is some(scope) and @score(scope).marks.all(it => it.attempt != id)
}

// A mark can be taken back while its attempt is unreported, for five minutes.
pub spec fn State.may_succeed(self, mark: Mark, now: Moment) -> Bool {
  @attempts.row(mark.attempt) is some(it) and it.outcome is none and now <= it.allowed_at + 5m
}

// The success of an attempt in flight by a pass would forgive the failures in this scope.
pub spec fn State.may_forgive(self, scope: Scope, now: Moment) -> Bool {
  any id: Text {
    @attempts.row(id) is some(it) and it.is_awaited(now) and it.forgives(scope)
  }
}

// What a score would be at `time`, if its own attempts in flight at `now` were to succeed.
pub spec fn State.level_at_best(self, scope: Scope, now: Moment, time: Moment) -> Int {
  @score(scope).marks.filter(mark => not @may_succeed(mark, now)).sum(mark => mark.weight(time))
}

pub spec fn State.is_open_at_best(self, scope: Scope, now: Moment, time: Moment) -> Bool {
  @may_forgive(scope, now) or @level_at_best(scope, now, time) <= (scope.limit() - 1) * full_weight
}

pub fn State.is_in_flight(self, mark: Mark, now: Moment) -> Bool {
  claim result == @may_succeed(mark, now)

  @attempt_of(mark).is_awaited(now)
}

// The sign-in's device is unknown, and the success of an attempt in flight would change that.
pub spec fn State.may_recognize(self, sign_in: SignIn, now: Moment) -> Bool {
  not @recognizes(sign_in) and sign_in.device is some(device) and any id: Text {
    @attempts.row(id) is some(it) and it.is_awaited(now) and it.recognizes(sign_in.account, device)
  }
}

// This is for a sign-in's wait, so only its exact spelling counts, and only while it's unknown.
pub fn State.is_recognition_in_flight(self, sign_in: SignIn, now: Moment) -> Bool {
  claim result == @may_recognize(sign_in, now)

  if @recognizes(sign_in) { return false }
  device = sign_in.device else return false
  unreported = @attempts.all_with_key(it => it.unreported_from, device).values()
  unreported.any(it => it.is_awaited(now) and it.recognizes(sign_in.account, device))
}

// Returns the part of a score that isn't in flight.
pub fn State.settled_score(self, scope: Scope, now: Moment) -> Score {
  claim result.marks == @score(scope).marks.filter(mark => not @may_succeed(mark, now))

  Score { marks: @score(scope).marks.filter(mark => not @is_in_flight(mark, now)) }
}

fn State.is_forgiveness_in_flight(self, scope: Scope, now: Moment) -> Bool {
  claim result == @may_forgive(scope, now)

  unreported = @attempts.all_with_key(it => it.unreported_from, scope.device).values()
  unreported.any(it => it.is_awaited(now) and it.forgives(scope))
}

// Returns when a score would have room, if every attempt in flight were to succeed.
pub fn State.opens_at_best(self, scope: Scope, now: Moment) -> Moment {
  claim result >= now
  claim every time: Moment {
    if time >= now { @is_open_at_best(scope, now, time) == (time >= result) }
  }

  if @is_forgiveness_in_flight(scope, now) { return now }
  @settled_score(scope, now).opens_at(scope.limit(), now)
}
