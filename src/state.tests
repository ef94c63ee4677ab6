// Each test breaks a rule on purpose, so that it's noticed if the rule is weakened or removed.
import ./devices
import ./lockout
import ./restriction

const start = Moment.epoch()

fn ann() -> SignIn { SignIn("ann", :v4(1), "laptop-secret-0123456789") }

// Returns a state with this many attempts in flight, whose ids count from 0.
fn after_attempts(count: Int) -> State {
  var state = State {}
  for i in 0..count { expect lockout.ask(edit state, "shop", "{i}", ann(), start) }
  state
}

fn passes(before: State, change: fn(edit State), role: Int = 0, now: Moment = start) -> Bool {
  var after = copy before, tx = saved_state.fake_tx("sam", now, role)
  change(edit after)
  saved_state.run_rules(before, after, edit tx)
  tx.broken_rule is none
}

fn add_marks(edit state: State, count: Int) {
  scope = state.scopes_for(ann())[0]
  var score = state.score(scope)
  score.marks.grow_by(count, Mark { attempt: "0", at: start })
  state.set_score(scope, score)
}

fn set_outcome(edit state: State, is_success: Bool) {
  expect state.attempts.update("0", it => {
    it.outcome = if is_success { :success } else { :failure }
  })
}

test "a score only takes an attempt that it has room for" {
  expect passes(after_attempts(4), state => add_marks(edit state, 1))
  expect not passes(after_attempts(4), state => add_marks(edit state, 2))
  expect not passes(after_attempts(5), state => add_marks(edit state, 1))
}

fn after_failures(count: Int) -> State {
  var state = after_attempts(count)
  for i in 0..count { lockout.report(edit state, "shop", "{i}", :failure, start) }
  state
}

// Takes the first mark out of one of Ann's scores.
fn drop_mark(edit state: State, position: Int = 0) {
  scope = state.scopes_for(ann())[position]
  state.set_score(scope, Score { marks: state.score(scope).marks[1..] })
}

fn record_lift(edit state: State, before: State) {
  found = restriction.against(before, ann(), start)[0]
  state.lifts.put("1", Lift { by: "sam", at: start, reason: "a call", restriction: found })
}

test "a failure counts until it fades" {
  before = if each(true, false) { after_failures(2) } else { after_attempts(2) }
  scope = before.scopes_for(ann())[0]
  expect passes(before, state => drop_mark(edit state), now: start + 1h)
  expect not passes(before, state => drop_mark(edit state), now: start + 1h - 1ms)
  expect not passes(before, state => state.scores.remove(scope), staff_role)
  expect not passes(before, state => {
    _ = state.scores.update(scope, score => { score.marks[0].at = start - 1h })
  })
}

test "a success only takes back its own attempt" {
  expect passes(
    after_attempts(2),
    state => lockout.report(edit state, "shop", "1", :success, start),
  )
  expect not passes(after_attempts(2), state => {
    drop_mark(edit state)
    lockout.report(edit state, "shop", "1", :success, start)
  })
}

test "failures are only forgiven by a new lift of that very score, and not while in flight" {
  is_in_flight = each(true, false)
  position = each(0..3)
  var before = if is_in_flight { after_attempts(5) } else { after_failures(5) }
  is_passed = passes(before, role: staff_role, change: state => {
    record_lift(edit state, before)
    drop_mark(edit state, position)
  })

  expect is_passed == (position == 0 and not is_in_flight)
  record_lift(edit before, copy before)
  expect not passes(before, state => drop_mark(edit state), staff_role)
}

// Returns a state in which Ann's laptop is recognized, and has failed once since.
fn with_laptop() -> State {
  var state = after_attempts(1)
  lockout.report(edit state, "shop", "0", :success, start)
  expect lockout.ask(edit state, "shop", "1", ann(), start)
  lockout.report(edit state, "shop", "1", :failure, start)
  state
}

test "a device's failures only go if the device does" {
  expect passes(with_laptop(), state => devices.forget(edit state, "ann", none))
  expect not passes(with_laptop(), state => drop_mark(edit state))
}

test "a new attempt is counted" {
  expect passes(State {}, state => expect lockout.ask(edit state, "shop", "0", ann(), start))
  expect not passes(State {}, state => {
    expect lockout.ask(edit state, "shop", "0", ann(), start)
    state.scores.remove(state.scopes_for(ann())[each(0..3)])
  })
}

test "an attempt is reported once, and in time" {
  var before = after_attempts(1)
  expect passes(before, state => set_outcome(edit state, true), now: start + 5m)
  expect not passes(before, state => set_outcome(edit state, true), now: start + 5m + 1ms)
  set_outcome(edit before, false)
  expect not passes(before, state => set_outcome(edit state, true))
}

test "only its own success makes a device recognized" {
  account = each("ann", "bo")
  is_success = each(true, false)
  is_same_device = each(true, false)
  id = if is_same_device { ann().device else panic("she has one") } else { "other" }
  is_passed = passes(after_attempts(1), state => {
    set_outcome(edit state, is_success)
    state.devices.put((account, id), Device { recognized_at: start, last_success_at: start })
  })

  expect is_passed == (account == "ann" and is_success and is_same_device)
}

test "a lift is recorded by staff, in their own name, for good" {
  var before = after_attempts(5)
  found = restriction.against(before, ann(), start)[0]
  lift = Lift { by: "sam", at: start, reason: "a call", restriction: found }
  expect passes(before, state => state.lifts.put("1", lift), staff_role)
  expect not passes(before, state => state.lifts.put("1", lift))
  expect not passes(before, state => state.lifts.put("1", Lift { ..lift, by: "kim" }), staff_role)

  before.lifts.put("1", lift)
  expect not passes(before, state => state.lifts.remove("1"), staff_role)
  expect not passes(before, state => state.lifts.put("1", Lift { ..lift, reason: "x" }), staff_role)
}
