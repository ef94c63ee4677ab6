// Each test breaks a rule on purpose, so that it's noticed if the rule is weakened or removed.
import ./logic/forgetting
import ./logic/lockout
import ./logic/passes { Wanted, issue, revoke, take_try }
import ./logic/recognizing
import ./logic/reporting
import ./logic/restrictions
import ./types/lift { Lift }

const start = Moment.epoch()

fn ann() -> SignIn { SignIn("ann", :v4(1), "laptop-secret-0123456789") }

// Returns a state with this many attempts in flight, whose ids count from 0.
fn after_attempts(count: Int) -> State {
  var state = State {}
  for i in 0..count { expect lockout.ask(edit state, "shop", "{i}", ann(), start) }
  state
}

// Returns the name of the first rule that a change breaks, or "" if there's none.
fn broken_by(before: State, change: fn(edit State), role: Int = 0, now: Moment = start) -> Text {
  var after = copy before, tx = saved_state.fake_tx("sam", now, role)
  change(edit after)
  saved_state.run_rules(before, after, edit tx)
  "{(tx.broken_rule else return "").text()}"
}

fn keeps_rules(before: State, change: fn(edit State), role: Int = 0, now: Moment = start) -> Bool {
  broken_by(before, change, role, now) == ""
}

fn add_mark(edit state: State, scope: Scope, id: Str, at: Moment = start) {
  var score = state.score(scope)
  score.marks.push(Mark { attempt: id, at })
  state.set_score(scope, score)
}

// Adds attempts as `ask` does, but without looking for room.
fn force_attempts(edit state: State, count: Int, at: Moment = start) {
  for i in 0..count {
    attempt = Attempt { app: "shop", sign_in: ann(), was_recognized: false, allowed_at: start }
    state.attempts.put("new {i}", attempt)
    for scope in attempt.scopes() { add_mark(edit state, scope, "new {i}", at) }
  }
}

fn set_outcome(edit state: State, is_success: Bool) {
  expect state.attempts.update("0", it => {
    it.outcome = if is_success { :success } else { :failure }
    if is_success { it.success_number = 1 }
  })

  if is_success {
    state.successes = 1
    for scope in state.scopes_for(ann()) { state.scores.remove(scope) }
  }
}

test "a score only takes an attempt that it has room for" {
  expect keeps_rules(after_attempts(4), state => force_attempts(edit state, 1))
  expect not keeps_rules(after_attempts(4), state => force_attempts(edit state, 2))
  expect not keeps_rules(after_attempts(5), state => force_attempts(edit state, 1))
}

fn after_failures(count: Int) -> State {
  var state = after_attempts(count)
  for i in 0..count { reporting.report(edit state, "shop", "{i}", :failure, start) }
  state
}

// Takes the first mark out of one of Ann's scores.
fn drop_mark(edit state: State, position: Int = 0) {
  scope = state.scopes_for(ann())[position]
  state.set_score(scope, Score { marks: state.score(scope).marks[1..] })
}

fn record_lift(edit state: State, before: State) {
  found = restrictions.against(before, ann(), start)[0]
  state.lifts.put("1", Lift { by: "sam", at: start, reason: "a call", restriction: found })
}

test "a failure counts until it fades" {
  before = if each(true, false) { after_failures(2) } else { after_attempts(2) }
  scope = before.scopes_for(ann())[0]
  expect keeps_rules(before, state => drop_mark(edit state), now: start + 1h)
  expect not keeps_rules(before, state => drop_mark(edit state), now: start + 1h - 1ms)
  expect not keeps_rules(before, state => state.scores.remove(scope), staff_role)
  expect not keeps_rules(before, state => {
    _ = state.scores.update(scope, score => { score.marks[0].at = start - 1h })
  })
}

test "a success only takes back its own attempt" {
  expect keeps_rules(
    after_attempts(2),
    state => reporting.report(edit state, "shop", "1", :success, start),
  )
  expect not keeps_rules(after_attempts(2), state => {
    drop_mark(edit state)
    reporting.report(edit state, "shop", "1", :success, start)
  })
}

test "failures are only forgiven by a new lift of that very score, and not while in flight" {
  is_in_flight = each(true, false)
  position = each(0..3)
  var before = if is_in_flight { after_attempts(5) } else { after_failures(5) }
  is_kept = keeps_rules(before, role: staff_role, change: state => {
    record_lift(edit state, before)
    drop_mark(edit state, position)
  })

  expect is_kept == (position == 0 and not is_in_flight)
  record_lift(edit before, copy before)
  expect not keeps_rules(before, state => drop_mark(edit state), staff_role)
}

// Returns a state in which Ann's laptop is recognized, and has failed once since.
fn with_laptop() -> State {
  var state = after_attempts(1)
  reporting.report(edit state, "shop", "0", :success, start)
  expect lockout.ask(edit state, "shop", "1", ann(), start)
  reporting.report(edit state, "shop", "1", :failure, start)
  state
}

test "a device's failures only go if the device does" {
  expect keeps_rules(with_laptop(), state => forgetting.forget(edit state, "ann", none))
  expect not keeps_rules(with_laptop(), state => drop_mark(edit state))
}

type Removal = device_stays | strangers_failure | in_flight

test "an attempt only goes with its device if it's a failure that counted just there" {
  var before = with_laptop()
  expect lockout.ask(edit before, "shop", "2", ann(), start)
  expect lockout.ask(edit before, "shop", "3", SignIn("ann", :v4(2)), start)
  reporting.report(edit before, "shop", "3", :failure, start)
  removal = each(Removal.all)
  broken = broken_by(before, state => {
    if removal is not :device_stays { forgetting.forget(edit state, "ann", none) }
    state.attempts.remove(match removal {
      :device_stays => "1"
      :in_flight => "2"
      :strangers_failure => "3"
    })
  })

  expect broken.contains("removed early")
}

const not_its_own = "only an attempt of its own adds to a score"

test "a stranger's attempt adds nothing to a recognized device's score, or to a bystander's" {
  before = with_laptop()
  other = each(before.scopes_for(ann())[0], Scope { name: "bo" }, Scope { source: "0.0.0.1" })
  stranger = if each(true, false) {
    SignIn("ann", :v4(2))
  } else {
    SignIn("ann", :v4(2), "phone-secret-0123456789")
  }

  broken = broken_by(before, state => {
    expect lockout.ask(edit state, "shop", "2", stranger, start)
    add_mark(edit state, other, "2")
  })

  expect broken.contains(not_its_own)
}

test "a mark isn't added twice, or dated later than its attempt" {
  before = after_attempts(2)
  scope = before.scopes_for(ann())[0]
  expect broken_by(before, state => add_mark(edit state, scope, "0")).contains(not_its_own)
  expect broken_by(before, state => force_attempts(edit state, 1, start + 1h)).contains(not_its_own)

  broken = broken_by(before, now: start + 1h, change: state => {
    drop_mark(edit state)
    add_mark(edit state, scope, "1")
  })

  expect broken.contains(not_its_own)
}

type Forgery = account | application | time | owned_again | new_success | new_recognized

test "an attempt isn't forged" {
  var before = after_attempts(1)
  forgetting.forget(edit before, "ann", none)
  forgery = each(Forgery.all)
  broken = broken_by(before, state => {
    id = if forgery is :new_success | :new_recognized { "new 0" } else { "0" }
    force_attempts(edit state, 1)
    _ = state.attempts.update(id, it => match forgery {
      :account => it.sign_in.account = "bo"
      :application => it.app = "mail"
      :time => it.allowed_at = start + 1m
      :owned_again => it.is_disowned = false
      :new_success => it.outcome = :success
      :new_recognized => it.was_recognized = true
    })
  })

  expect broken.contains("an attempt isn't forged")
}

test "an attempt isn't removed early" {
  before = after_failures(1)
  expect keeps_rules(before, state => lockout.expire(edit state, "0", start + 1h), now: start + 1h)
  expect not keeps_rules(before, state => state.attempts.remove("0"), now: start + 1h - 1ms)
}

test "a success is only removed early once it has 1,000 newer ones" {
  var before = after_attempts(1)
  is_success = each(true, false)
  set_outcome(edit before, is_success)
  for scope in before.scopes_for(ann()) { before.scores.remove(scope) }
  before.successes = each(1000, 1001)
  is_kept = keeps_rules(before, state => state.attempts.remove("0"))
  expect is_kept == (is_success and before.successes == 1001)
}

type Slip = old_one_kept | not_numbered | not_counted | counted_twice

test "a success takes the place of an old one" {
  var before = after_attempts(2)
  reporting.report(edit before, "shop", "0", :success, start)
  oldest = before.attempts.get("0") else panic("it's kept")
  before.successes = 1000
  expect keeps_rules(before, state => reporting.report(edit state, "shop", "1", :success, start))
  expect not keeps_rules(before, state => state.successes += 1)

  slip = each(Slip.all)
  expect not keeps_rules(before, state => {
    reporting.report(edit state, "shop", "1", :success, start)
    match slip {
      :old_one_kept => state.attempts.put("0", oldest)
      :not_numbered => _ = state.attempts.update("1", it => { it.success_number = none })
      :not_counted => state.successes -= 1
      :counted_twice => state.successes += 1
    }
  })
}

test "an attempt that succeeds or is removed leaves no mark" {
  is_removed = each(true, false)
  broken = broken_by(
    after_attempts(1),
    now: start + if is_removed { 1h } else { 0s },
    change: state => {
      for position in 0..2 { drop_mark(edit state, position) }
      _ = state.attempts.update("0", it => { it.outcome = :success })
      if is_removed { state.attempts.remove("0") }
    },
  )

  expect broken.contains("leaves no mark")
}

test "a new attempt is counted" {
  expect keeps_rules(State {}, state => expect lockout.ask(edit state, "shop", "0", ann(), start))
  expect not keeps_rules(State {}, state => {
    expect lockout.ask(edit state, "shop", "0", ann(), start)
    state.scores.remove(state.scopes_for(ann())[each(0..3)])
  })
}

test "an attempt is reported once, and in time" {
  var before = after_attempts(1)
  expect keeps_rules(before, state => set_outcome(edit state, true), now: start + 5m)
  expect not keeps_rules(before, state => set_outcome(edit state, true), now: start + 5m + 1ms)
  set_outcome(edit before, false)
  expect broken_by(before, state => set_outcome(edit state, true)).contains("reported once")
}

test "only its own success makes a device recognized" {
  account = each("ann", "bo")
  is_success = each(true, false)
  is_same_device = each(true, false)
  id = if is_same_device { ann().device else panic("she has one") } else { "other" }
  is_kept = keeps_rules(after_attempts(1), state => {
    set_outcome(edit state, is_success)
    state.devices.put((account, id), Device { recognized_at: start, last_success_at: start })
  })

  expect is_kept == (account == "ann" and is_success and is_same_device)
}

const device_lost = "a device stays until"

fn remove_laptop(edit state: State) {
  state.devices.remove(("ann", ann().device else panic("she has one")))
}

test "an attempt that's in flight when its device is forgotten doesn't make it recognized" {
  var before = after_attempts(1)
  forgetting.forget(edit before, "ann", none)
  broken = broken_by(before, state => {
    reporting.report(edit state, "shop", "0", :success, start)
    recognizing.recognize(edit state, "ann", ann().device else panic("she has one"), start)
  })

  expect broken.contains("only its own success")
}

type StrangerStep = refused | allowed | failure

test "a stranger's attempt removes no device, whether it's refused, allowed or reported" {
  var before = with_laptop()
  stranger = SignIn("ann", :v4(2))
  expect lockout.ask(edit before, "shop", "2", stranger, start)
  step = each(StrangerStep.all)
  is_called_forgetting = step is not :refused and each(true, false)
  broken = broken_by(before, state => {
    match step {
      :refused => {}
      :allowed => expect lockout.ask(edit state, "shop", "3", stranger, start)
      :failure => reporting.report(edit state, "shop", "2", :failure, start)
    }

    if is_called_forgetting { state.times_forgotten += 1 }
    remove_laptop(edit state)
  })

  expect broken.contains(device_lost)
}

test "a success only replaces a device of its own account, and only if that has no room" {
  var before = with_laptop()
  others = each(98, 99, 100)
  account = each("ann", "bo")
  for i in 0..others {
    before.devices.put(("ann", "d{i}"), Device {
      recognized_at: start,
      last_success_at: start + 1s,
    })
  }

  phone = SignIn(account, :v4(2), "phone-secret-0123456789")
  expect lockout.ask(edit before, "shop", "2", phone, start)
  broken = broken_by(before, state => {
    reporting.report(edit state, "shop", "2", :success, start)
    remove_laptop(edit state)
  })

  expect if account == "ann" and others >= 99 { broken == "" } else { broken.contains(device_lost) }
}

test "an account doesn't grow past 100 devices, however they're spelled" {
  var before = after_attempts(1)
  count = each(99, 100, 150)
  device = Device { recognized_at: start, last_success_at: start }
  for i in 0..count {
    before.devices.put((["ann", "Ann", "ANN"][i % 3], "d{i}"), device)
  }

  broken = broken_by(before, state => {
    set_outcome(edit state, true)
    state.devices.put(("ann", ann().device else panic("she has one")), device)
  })

  expect if count == 99 { broken == "" } else { broken.contains("doesn't grow past 100") }
}

test "a lift is recorded by staff, in their own name, for good" {
  var before = after_attempts(5)
  found = restrictions.against(before, ann(), start)[0]
  lift = Lift { by: "sam", at: start, reason: "a call", restriction: found }
  expect keeps_rules(before, state => state.lifts.put("1", lift), staff_role)
  expect not keeps_rules(before, state => state.lifts.put("1", lift))
  expect not keeps_rules(
    before,
    state => state.lifts.put("1", Lift { ..lift, by: "kim" }),
    staff_role,
  )
  expect not keeps_rules(before, state => state.lifts.put("1", lift), staff_role, start + 1m)

  before.lifts.put("1", lift)
  expect not keeps_rules(before, state => state.lifts.remove("1"), staff_role)
  expect not keeps_rules(
    before,
    state => state.lifts.put("1", Lift { ..lift, reason: "x" }),
    staff_role,
  )
}

const code = "0123ABCDWXYZ"

// Issues a pass for Ann, whose id is "p".
fn issue_pass(edit state: State, by: Str = "sam", at: Moment = start) {
  _ = issue(edit state, "p", by, Wanted { account: "Ann", reason: "a call" }, code, at)
}

fn with_pass() -> State {
  var state = State {}
  issue_pass(edit state)
  state
}

test "a pass is issued and revoked by staff, in their own name" {
  role = each(0, staff_role)
  by = each("sam", "kim")
  at = each(start, start + 1m)
  is_right = role == staff_role and by == "sam" and at == start
  expect keeps_rules(State {}, state => issue_pass(edit state, by, at), role) == is_right
  expect keeps_rules(with_pass(), state => revoke(edit state, "p", by, at), role) == is_right
}

type Tampering = removed | account | code | extended | unrevoked | revoked_again | made_newest

test "a pass stays on record as it was issued and revoked" {
  var before = with_pass()
  revoke(edit before, "p", "kim", start)
  _ = before.passes.update("p", it => { it.is_newest = false })
  tampering = each(Tampering.all)
  broken = broken_by(before, state => {
    if tampering is :removed { state.passes.remove("p") }
    _ = state.passes.update("p", it => match tampering {
      :removed => {}
      :account => it.account = "bo"
      :code => it.code_hash = ""
      :extended => it.expires_at += 1m
      :unrevoked => it.revoked = none
      :revoked_again => it.revoked = Revocation { by: "sam", at: start }
      :made_newest => it.is_newest = true
    })
  })

  expect broken.contains("on record, for good")
}

// Returns a state with this many attempts in flight by a pass, whose ids count from 0.
fn after_tries(count: Int) -> State {
  var state = with_pass()
  for i in 0..count {
    expect take_try(edit state, "shop", "{i}", ann(), code, start)
  }

  state
}

// Adds an attempt as a pass does, but without looking at the pass.
fn force_try(edit state: State, sign_in: SignIn, at: Moment = start) {
  attempt = Attempt { app: "shop", sign_in, was_recognized: false, allowed_at: at, pass: "p" }
  expect state.passes.update("p", it => it.tries.push(Try("new", attempt)))
  state.attempts.put("new", attempt)
}

test "a pass only allows an attempt on its own account, while it's live" {
  var before = after_tries(4)
  expect keeps_rules(before, state => force_try(edit state, ann()))
  expect not keeps_rules(before, state => force_try(edit state, SignIn("bo", :v4(1))))
  expect not keeps_rules(
    before,
    state => force_try(edit state, ann(), start + 15m),
    now: start + 15m,
  )
  expect not keeps_rules(after_tries(5), state => force_try(edit state, ann()))

  if each(true, false) {
    revoke(edit before, "p", "sam", start)
  } else {
    reporting.report(edit before, "shop", "0", :success, start)
  }

  expect not keeps_rules(before, state => force_try(edit state, ann()))
}

test "an attempt by a pass takes a try, and counts in no score" {
  expect not keeps_rules(with_pass(), state => {
    force_try(edit state, ann())
    _ = state.passes.update("p", it => it.tries.clear())
  })

  expect not keeps_rules(with_pass(), state => {
    force_try(edit state, ann())
    add_mark(edit state, Scope { name: "ann" }, "new")
  })
}

type Miscount = given_back | strangers_try | false_success | other_source

test "only its own attempts use up a pass, for good" {
  miscount = each(Miscount.all)
  broken = broken_by(after_tries(1), state => {
    expect lockout.ask(edit state, "shop", "1", ann(), start)
    _ = state.passes.update("p", it => match miscount {
      :given_back => it.tries.clear()
      :strangers_try => it.tries.push(Try { ..it.tries[0], attempt: "1" })
      :false_success => it.tries[0].succeeded = true
      :other_source => it.tries[0].source = "192.0.2.9"
    })
  })

  expect broken.contains("only its own attempts use up a pass")
}

test "a success ends its pass" {
  broken = broken_by(after_tries(1), state => {
    reporting.report(edit state, "shop", "0", :success, start)
    _ = state.passes.update("p", it => { it.tries[0].succeeded = false })
  })

  expect broken.contains("a success ends its pass")
}

test "a revoked pass makes no device recognized" {
  expect keeps_rules(after_tries(2), state => revoke(edit state, "p", "sam", start), staff_role)
  broken = broken_by(after_tries(2), state => {
    revoke(edit state, "p", "sam", start)
    _ = state.attempts.update(each("0", "1"), it => { it.is_disowned = false })
  })

  expect broken.contains("a revoked pass makes no device recognized")
}

// Returns `with_laptop`'s state, and attempt "2" in flight from the laptop by a pass.
fn with_laptop_and_pass() -> State {
  var state = with_laptop()
  issue_pass(edit state)
  expect take_try(edit state, "shop", "2", ann(), code, start)
  state
}

test "a success with a pass leaves its device no failures" {
  before = with_laptop_and_pass()
  expect keeps_rules(before, state => reporting.report(edit state, "shop", "2", :success, start))
  broken = broken_by(before, state => {
    reporting.report(edit state, "shop", "2", :success, start)
    add_mark(edit state, before.scopes_for(ann())[0], "1")
  })

  expect broken.contains("leaves its device no failures")
}

type Overreach = unreported | failed | revoked | repeated | no_pass | in_flight | other_score

test "a pass only forgives its device's failures, as it succeeds, and not once it's revoked" {
  var before = with_laptop_and_pass()
  overreach = each(Overreach.all)
  stranger = SignIn("ann", :v4(2))
  if overreach is :revoked { revoke(edit before, "p", "sam", start) }
  if overreach is :repeated { reporting.report(edit before, "shop", "2", :success, start) }
  sign_in = if overreach is :other_score { stranger } else { ann() }
  expect lockout.ask(edit before, "shop", "3", sign_in, start)
  if overreach is not :no_pass | :in_flight {
    reporting.report(edit before, "shop", "3", :failure, start)
  }

  broken = broken_by(before, state => {
    match overreach {
      :unreported => {}
      :failed => reporting.report(edit state, "shop", "2", :failure, start)
      :no_pass => reporting.report(edit state, "shop", "3", :success, start)
      else => reporting.report(edit state, "shop", "2", :success, start)
    }

    state.scores.remove(before.scopes_for(sign_in)[0])
  })

  expect broken.contains("a failure counts until")
}
