// Compares the functions that decide with the plain model.
import ../logic/forgetting
import ../logic/lifting { BadLift, Order }
import ../logic/lockout
import ../logic/reporting
import ../logic/restrictions
import ../state { State }
import ../types/attempt { Outcome }
import ../types/scope { Scope, SignIn }
import ./plain { Attack, Ending, Look, Model, Person, Who }

data Seen { look: Look, scope: Scope, preview: Text }

// The model and the real state, which take each step together. An attempt's id is its position.
data Both { ms: Int = 0, model: Model = Model {}, state: State = State {}, looks: List<Seen> = [] }

fn Both.now(self) -> Moment { Moment.from_ms(@ms) }

fn sign_in_of(who: Who) -> SignIn {
  secret = who.secret() else return SignIn(who.spelling(), :v4(u32(who.source)))
  SignIn(who.spelling(), :v4(u32(who.source)), secret)
}

fn Both.ask(edit self, who: Who) -> Bool {
  sign_in = sign_in_of(who)
  now = @now()
  is_allowed = lockout.ask(edit @state, "shop", "{@model.tries.size}", sign_in, now)
  expect is_allowed == @model.ask(who, @ms)
  if is_allowed { return true }

  closed = @model.closed(who, @ms)
  opens = lockout.opens_at(@state, sign_in, now).ms()
  expect opens == @model.opens_at(closed, @ms)
  expect @model.closed(who, opens).is_empty() and not @model.closed(who, opens - 1).is_empty()
  expect restrictions.against(@state, sign_in, now).size == closed.size

  is_exact = lockout.soonest_opens_at(@state, sign_in, now).ms() == opens
  expect is_exact == @model.is_wait_exact(who, @ms)
  false
}

fn Both.report(edit self, position: Int, is_success: Bool) {
  now = @now()
  var is_taken = true
  outcome = if is_success { Outcome.success } else { :failure }
  reporting.report(edit @state, "shop", "{position}", outcome, now) catch _ { is_taken = false }
  if @state.attempts.has("{position}") {
    expect is_taken == @model.takes_report(position, is_success, @ms)
  }

  @model.report(position, is_success, @ms)
}

// Looks at the widest or the narrowest restriction on a sign-in, and returns whether it has any.
fn Both.look(edit self, who: Who, is_widest: Bool) -> Bool {
  closed = @model.closed(who, @ms)
  if closed.is_empty() { return false }
  position = if is_widest { closed.size - 1 } else { 0 }
  now = @now()
  id = restrictions.against(@state, sign_in_of(who), now)[position].id
  scope = restrictions.scope_of(@state, id) else panic("it can't be found by its id")
  preview = lifting.effect(@state, scope, now).preview
  @looks.insert(0, Seen { look: @model.look(closed[position], @ms), scope, preview })
  true
}

// Lifts the restriction from one look with the preview from another. They count from the latest.
fn Both.lift(edit self, lifted: u8, quoted: u8) {
  target = @looks[Int(lifted) % @looks.size]
  seen = @looks[Int(quoted) % @looks.size]
  now = @now()
  order = Order { by: "sam", reason: "a call", preview: seen.preview }
  expected = @model.lift_status(target.look.door, seen.look, @ms)
  done = lifting.lift(
    edit @state,
    "{@model.lifted.size}",
    target.scope,
    order,
    now,
  ) catch BadLift(problem) {
    expect expected == if problem is :not_in_force { 404 } else { 409 }
    return
  }

  expect expected == 200
  @model = @model.after_lift(seen.look)
  expect done.effect.tries == @model.tries_left(seen.look.door, @ms)
}

fn Both.forget(edit self, whose: Who) {
  forgetting.forget(edit @state, whose.spelling(), sign_in_of(whose).device)
  @model.forget(whose)
}

fn Both.tidy(edit self) {
  now = @now()
  for (id, attempt) in @state.attempts.all().to_list() {
    if attempt.kept_until() <= now { lockout.expire(edit @state, id, now) }
  }
}

type Step =
  | once(Person, Ending)
  | burst(Person, Attack, Ending)
  | report_oldest(Bool)
  | report_any(u8, Bool)
  | lift(Person, Bool)
  | look(Person, Bool)
  | lift_as_seen(u8, u8?)
  | steady_guessing(Person, Attack, Ending, u8)
  | forget(Person)
  | elapse(u8)
  | tidy

type Steps = List<Step> where it.size <= 30

fn Both.attempt(edit self, who: Who, ending: Ending) {
  if @ask(who) and ending is not :silence { @report(@model.tries.size - 1, ending is :success) }
}

fn Both.take_step(edit self, step: Step) {
  match step {
    :once(person, ending) => @attempt(person.who(), ending)
    :burst(person, attack, ending) => for who in attack.sign_ins(person.who()) {
      @attempt(who, ending)
    }
    :report_oldest(is_success) => {
      oldest = @model.tries.find_where(it => it.is_in_flight(@ms)) else return
      @report(oldest, is_success)
    }
    :report_any(n, is_success) => if not @model.tries.is_empty() {
      @report(Int(n) % @model.tries.size, is_success)
    }
    :lift(person, is_widest) => if @look(person.who(), is_widest) { @lift(0, 0) }
    :look(person, is_widest) => _ = @look(person.who(), is_widest)
    :lift_as_seen(back, other) => if not @looks.is_empty() { @lift(back, other else back) }
    :steady_guessing(person, attack, ending, pause) => {
      @take_step(:burst(person, attack, ending))
      if not @look(person.who(), true) { return }
      @take_step(:elapse(pause))
      @take_step(:burst(person, attack, ending))
      @lift(0, 0)
    }
    :forget(person) => @forget(person.who())
    :elapse(n) => @ms += Int(n) * n * 61  // from 61 ms to over an hour
    :tidy => @tidy()
  }
}

test "decisions and waits agree with a plain list of attempts" (steps: Steps) {
  set_time_limit(120s)
  var both = Both {}
  for step in steps { both.take_step(step) }
}
