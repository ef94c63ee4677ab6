// Compares the service's decisions with a plain list of every attempt, which is never tidied.
// The model has its own numbers, and calls none of the code that it checks.
import ./devices
import ./lifting
import ./lockout
import ./restriction
import ./scope { SignIn }
import ./state { State }

// Device 0 is no device at all.
data Who { account: Int, source: Int, device: Int }

type Group = device | pair | account | source

data Try {
  who: Who,
  at: Int,
  counts_in: List<Group>,
  is_reported: Bool = false,
  may_recognize: Bool = true,
}

data Model { now: Int = 0, tries: List<Try> = [], known: List<(Int, Int)> = [] }

fn Try.is_in(self, group: Group, who: Who) -> Bool {
  @counts_in.has(group) and match group {
    :device => @who.account == who.account and @who.device == who.device
    :pair => @who.account == who.account and @who.source == who.source
    :account => @who.account == who.account
    :source => @who.source == who.source
  }
}

fn Try.is_in_flight(self, now: Int) -> Bool { not @is_reported and now - @at <= 300_000 }

fn Model.groups(self, who: Who) -> List<Group> {
  if @known.has((who.account, who.device)) { [:device] } else { [:pair, :account, :source] }
}

fn Model.full_groups(self, who: Who, at: Int) -> List<Group> {
  @groups(who).filter(group => {
    limit = match group {
      :device | :pair => 5
      :account => 20
      :source => 50
    }

    left = @tries.sum(it => if it.is_in(group, who) { max(it.at + 3_600_000 - at, 0) } else { 0 })
    left > (limit - 1) * 3_600_000
  })
}

// The model and the real state, which take each step together. An attempt's id is its position.
data Both { model: Model = Model {}, state: State = State {} }

fn Both.now(self) -> Moment { Moment.from_ms(@model.now) }

fn sign_in_of(who: Who) -> SignIn {
  secret = "the secret of device {who.device}"
  if who.device == 0 { return SignIn("user{who.account}", :v4(u32(who.source))) }
  SignIn("user{who.account}", :v4(u32(who.source)), secret)
}

fn Both.ask(edit self, who: Who) -> Bool {
  sign_in = sign_in_of(who)
  now = @now()
  full = @model.full_groups(who, @model.now)
  expect lockout.ask(edit @state, "shop", "{@model.tries.size}", sign_in, now) == full.is_empty()
  if full.is_empty() {
    @model.tries.push(Try { who, at: @model.now, counts_in: @model.groups(who) })
    return true
  }

  opens = lockout.opens_at(@state, sign_in, now).ms()
  expect @model.full_groups(who, opens).is_empty()
  expect not @model.full_groups(who, opens - 1).is_empty()
  expect restriction.against(@state, sign_in, now).size == full.size

  hopeful = Model { ..@model, tries: @model.tries.filter(it => not it.is_in_flight(@model.now)) }
  is_exact = lockout.soonest_opens_at(@state, sign_in, now).ms() == opens
  expect is_exact == not hopeful.full_groups(who, opens - 1).is_empty()
  false
}

fn Both.report(edit self, position: Int, is_success: Bool) {
  now = @now()
  lockout.report(
    edit @state,
    "shop",
    "{position}",
    if is_success { :success } else { :failure },
    now,
  )
  edit it = @model.tries[position]
  it.is_reported = true
  if not is_success { return }
  it.counts_in = []
  if it.who.device != 0 and it.may_recognize { @model.known.push((it.who.account, it.who.device)) }
}

// Lifts the widest or the narrowest restriction on a sign-in.
fn Both.lift(edit self, who: Who, is_widest: Bool) {
  full = @model.full_groups(who, @model.now)
  if full.is_empty() { return }
  position = if is_widest { full.size - 1 } else { 0 }
  now = @now()
  id = restriction.against(@state, sign_in_of(who), now)[position].id
  scope = restriction.scope_of(@state, id) else panic("it can't be found by its id")
  lifting.forgive(edit @state, scope, now)

  for edit it in @model.tries {
    if it.is_in(full[position], who) and not it.is_in_flight(@model.now) {
      it.counts_in.retain(group => group != full[position])
    }
  }
}

fn Both.forget(edit self, account: Int) {
  devices.forget(edit @state, "user{account}", none)
  @model.known.retain(known => known.0 != account)
  for edit it in @model.tries {
    if it.who.account != account { continue }
    it.may_recognize = false
    it.counts_in.retain(group => group != :device)
  }
}

fn Both.tidy(edit self) {
  now = @now()
  for (id, attempt) in @state.attempts.all().to_list() {
    if attempt.kept_until() <= now { lockout.expire(edit @state, id) }
  }
}

type Few = Int where 0 <= it <= 2
data Person { account: Few, source: Few, device: Few }
type Attack = one_pair | many_sources | many_accounts
type Ending = success | failure | silence

type Step =
  | once(Person, Ending)
  | burst(Person, Attack, Ending)
  | report_oldest(Bool)
  | lift(Person, Bool)
  | forget(Few)
  | pass(u8)
  | tidy

type Steps = List<Step> where it.size <= 30

fn Person.who(self) -> Who { Who { account: @account, source: @source, device: @device } }

fn Both.attempt(edit self, who: Who, ending: Ending) {
  if @ask(who) and ending is not :silence { @report(@model.tries.size - 1, ending is :success) }
}

fn Both.take_step(edit self, step: Step) {
  match step {
    :once(person, ending) => @attempt(person.who(), ending)
    :burst(person, attack, ending) => match attack {
      :one_pair => for _ in 0..6 { @attempt(person.who(), ending) }
      :many_sources => for source in 0..21 { @attempt(Who { ..person.who(), source }, ending) }
      :many_accounts => for account in 0..51 { @attempt(Who { ..person.who(), account }, ending) }
    }
    :report_oldest(is_success) => {
      oldest = @model.tries.find_where(it => it.is_in_flight(@model.now)) else return
      @report(oldest, is_success)
    }
    :lift(person, is_widest) => @lift(person.who(), is_widest)
    :forget(account) => @forget(account)
    :pass(n) => @model.now += Int(n) * n * 61  // from 61 ms to over an hour
    :tidy => @tidy()
  }
}

test "decisions and waits agree with a plain list of attempts" (steps: Steps) {
  set_time_limit(120s)
  var both = Both {}
  for step in steps { both.take_step(step) }
}
