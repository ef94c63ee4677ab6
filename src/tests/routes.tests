// Compares the real server's replies with the plain model, through restarts.
import json { Json }
import server/scenarios { Reply, checkpoint, kill, move_clock, power_loss, start, wait }
import ../types/scope { SignIn }
import ./plain { Attack, Door, Ending, Few, Model, Person, Who, time_to_report }
import ./replies {
  Answer, Effect, Explanation, Record, Restriction, address, answer_to, closed_doors, effect_of,
  explanation_of, record_of, restriction_on,
}
import ./scenes { ask_with, issue_for, lift_as_shown, pass_path, report, sam, shop, with_server }

with scenarios

data Device is Json { id: Text, account: Text, recognized_at: Moment }
data Devices is Json { devices: List<Device> }
data Restrictions is Json { restrictions: List<Restriction> }
data Lift is Json { by: Text, restriction: Restriction }
data Lifts is Json { lifts: List<Lift> }
data Lifted is Json { lift: Lift, effect: Effect }
data Passes is Json { passes: List<Record> }
data LiftReply { status: Int, lifted: Lifted? = none }

// The server reads its clock at some moment during a call. This returns the first, from `sent` on,
// at which the model gives just what it did.
fn moment_of<T: Equal + Copy + Owned>(sent: Int, got: T, expected_at: fn(Int) -> T) -> Int {
  for now in sent..=checkpoint().at {
    if got == expected_at(now) { return now }
  }

  expect got == expected_at(sent)
  sent
}

data Both {
  model: Model = Model {},
  allowed: List<Reply> = [],  // the reply that allowed each of the model's tries
  lifts: List<Lift> = [],
  issued: List<Reply> = [],  // the reply that issued each of its passes
}

// A code that's no pass's position is a wrong one.
fn Both.attempt(edit self, who: Who, ending: Ending, code: Int? = none) {
  typed = code.map(pass => @issued.get(pass)?.text_at("code") else "0123ABCDWXYZ")
  sent = checkpoint().at
  reply = ask_with(typed, who.secret(), who.spelling(), address(who))
  now = moment_of(sent, json.decode<Answer>(reply.body), time => answer_to(@model, who, code, time))
  if not @model.ask(who, now, code) { return }
  @allowed.push(reply)
  if ending is not :silence { @report(@allowed.size - 1, ending is :success) }
}

fn Both.report(edit self, position: Int, is_success: Bool) {
  sent = checkpoint().at
  status = report(@allowed[position], if is_success { "success" } else { "failure" }).status()

  // The server may tidy an attempt away at any time after it has stopped mattering.
  it = @model.tries[position]
  is_over = it.weight(checkpoint().at) == 0
    or (it.is_success == some(false) and it.has_lost_its_door)
    or (it.is_success == some(true) and checkpoint().at >= it.at + time_to_report)
  if status == 404 and is_over { return }

  now = moment_of(sent, status, time => {
    if @model.takes_report(position, is_success, time) { 204 } else { 409 }
  })

  @model.report(position, is_success, now)
}

// One device is always asked for under the other spelling.
fn Both.forget(edit self, whose: Who) {
  asked = if whose.device == 0 { whose } else { Who { ..whose, is_shouted: not whose.is_shouted } }
  query = "?account={asked.spelling().percent_encode()}"
  known = @model.known.map(door => door.who).filter(who => who.account == whose.account)
  listed = json.decode<Devices>(sam().get("/devices{query}").body).devices
    .sorted_by(it => it.recognized_at)
  expect listed.map(it => it.account) == known.map(who => who.spelling())

  secret = whose.secret() else {
    expect shop().delete("/devices{query}").status() == 204
    return @model.forget(whose)
  }

  id = SignIn(whose.spelling(), :v4(0), secret).device else panic("it has a secret")
  if known.find(Who { ..whose, source: 0 }) is some(at) { expect listed[at].id == id }
  sent = checkpoint().at
  status = shop().delete("/devices/{id}{query}").status()
  _ = moment_of(sent, status, time => if @model.knows_of(whose, time) { 204 } else { 404 })
  if status == 204 { @model.forget(whose) }
}

// Lists the restrictions in force, and returns each with its id.
fn Both.list(self) -> List<(Door, Text)> {
  sent = checkpoint().at
  reply = sam().get("/restrictions?limit=200")
  listed = json.decode<Restrictions>(reply.body).restrictions
  now = moment_of(sent, listed.sorted_by(it => it.order()), time => {
    closed_doors(@model, time).map(door => restriction_on(@model, door, time))
  })

  closed_doors(@model, now).map(door => {
    position = listed.find(restriction_on(@model, door, now)) else panic("they were compared")
    (door, reply.text_at("restrictions.{position}.id"))
  })
}

// Returns what staff are shown about a restriction, and when.
fn Both.look(self, door: Door, id: Str) -> (Reply, Int) {
  sent = checkpoint().at
  reply = sam().get("/restrictions/{id}")
  shown: Explanation? = if reply.status() == 404 {
    none
  } else {
    json.decode<Explanation>(reply.body)
  }

  (reply, moment_of(sent, shown, time => explanation_of(@model, door, time)))
}

fn Both.lift(edit self, choice: u8, meanwhile: Meanwhile) {
  in_force = @list()
  if in_force.is_empty() { return }
  (door, id) = in_force[Int(choice) % in_force.size]
  (shown, looked_at) = @look(door, id)
  if shown.status() == 404 { return }
  look = @model.look(door, looked_at)

  match meanwhile {
    :nothing => {}
    :reports(is_success) => for position in 0..@allowed.size {
      if @model.tries[position].is_in_flight(looked_at) { @report(position, is_success) }
    }
    :retry => @take_step(:retry(false))
    :elapse(pause) => move_clock(pause.length)
    :guessing(pause) => {
      move_clock(pause.length)
      for who in @model.behind(door, looked_at) { @attempt(who, :failure) }
    }
    :other_lift => @lift(choice +% 1, :nothing)
    :restart(stop) => restart(stop)
  }

  sent = checkpoint().at
  reply = lift_as_shown(shown)
  var got = LiftReply { status: reply.status() }
  if got.status == 200 { got.lifted = json.decode<Lifted>(reply.body) }
  _ = moment_of(sent, got, time => {
    status = @model.lift_status(door, look, time)
    if status != 200 { return LiftReply { status } }
    lift = Lift { by: "sam", restriction: restriction_on(@model, door, time) }
    LiftReply { status: 200, lifted: Lifted { lift, effect: effect_of(@model, look, time) } }
  })

  if got.lifted is some(lifted) {
    @model = @model.after_lift(look)
    @lifts.push(lifted.lift)
  }
}

fn Both.issue(edit self, whose: Who, minutes: Int) {
  sent = checkpoint().at
  reply = issue_for(whose.spelling(), minutes)
  now = moment_of(sent, reply.text_at("pass.at"), time => "{Moment.from_ms(time)}")
  @model.issue(whose, minutes, now)
  @issued.push(reply)
}

fn Both.revoke(edit self, pass: Int) {
  issued = @issued.get(pass) else return
  expect sam().delete(pass_path(issued)).status() == 204
  @model.revoke(pass)
}

fn Both.check_what_staff_see(self) {
  for (door, id) in @list() { _ = @look(door, id) }
  expect json.decode<Lifts>(sam().get("/lifts").body).lifts == @lifts.reversed()
  sent = checkpoint().at
  _ = moment_of(sent, json.decode<Passes>(sam().get("/passes").body).passes.reversed(), time => {
    List.filled_by(@issued.size, pass => record_of(@model, pass, time))
  })
}

table Pause   | length: Duration {
  second      | 1s
  minute      | 1m
  in_time     | 4m
  too_late    | 6m
  after_burst | 13m
  most_of_it  | 50m
}

type Stop = shutdown | kill | power_loss

fn restart(stop: Stop) {
  match stop {
    :shutdown => {}
    :kill => kill()
    :power_loss => power_loss()
  }

  start([])
}

// What happens between a look and a lift.
type Meanwhile =
  | nothing
  | reports(Bool)
  | retry
  | elapse(Pause)
  | guessing(Pause)
  | other_lift
  | restart(Stop)

type Minutes = Int where 1 <= it <= 60

// Codes and passes count back from the newest.
type Step =
  | once(Person, Ending)
  | burst(Person, Attack, Ending)
  | again(Ending)
  | retry(Bool)
  | report(u8, Bool)
  | lift(u8, Meanwhile)
  | forget(Person)
  | forget_last
  | issue(Person, Minutes)
  | rescue(Minutes, Ending)  // The last to try is issued a pass, and uses it.
  | with_code(Few, Person, Ending)
  | again_with_code(Few, Ending)
  | revoke(Few)
  | elapse(Pause)
  | tidy
  | restart(Stop)

type Steps = List<Step> where it.size <= 16

fn Both.take_step(edit self, step: Step) {
  last = @model.tries.last()?.who else Who { device: 1 }
  newest = @issued.size - 1
  match step {
    :once(person, ending) => @attempt(person.who(), ending)
    :burst(person, attack, ending) => for who in attack.sign_ins(person.who()) {
      @attempt(who, ending)
    }
    :again(ending) => for _ in 0..6 { @attempt(last, ending) }
    :retry(is_early) => {
      now = checkpoint().at
      wait_ms = @model.opens_at(@model.doors(last), now) - now
      if wait_ms > 0 {
        move_clock(1ms * if is_early { wait_ms - 1 } else { wait_ms })
      }

      @attempt(last, :failure)
    }
    :report(back, is_success) => if not @allowed.is_empty() {
      @report(@allowed.size - 1 - Int(back) % @allowed.size, is_success)
    }
    :lift(choice, meanwhile) => @lift(choice, meanwhile)
    :forget(person) => @forget(person.who())
    :forget_last => @forget(last)
    :issue(person, minutes) => @issue(person.who(), minutes)
    :rescue(minutes, ending) => {
      @issue(last, minutes)
      @attempt(last, ending, newest + 1)
    }
    :with_code(back, person, ending) => @attempt(person.who(), ending, newest - back)
    :again_with_code(back, ending) => for _ in 0..6 { @attempt(last, ending, newest - back) }
    :revoke(back) => @revoke(newest - back)
    :elapse(pause) => move_clock(pause.length)
    :tidy => wait(3s)
    :restart(stop) => restart(stop)
  }
}

fn play(steps: [Step]) {
  with_server(() => {
    var both = Both {}
    for step in steps {
      both.take_step(step)
      both.check_what_staff_see()
    }

    both.take_step(:again(:failure))
  })
}

test "the server agrees with a plain list of attempts" (steps: Steps) {
  set_time_limit(5m)
  play(steps)
}

// Generated steps seldom get this far.
test "the server agrees with it on two spellings, a late report and one forgotten device" {
  laptop = Person { account: 0, is_shouted: false, source: 0, device: 1 }
  phone = Person { ..laptop, device: 2 }
  shouted = Person { ..laptop, is_shouted: true }
  stop = each(Stop.all)
  play([
    :once(laptop, :success),
    :once(phone, :success),
    :burst(shouted, :one_pair, :silence),
    :burst(Person { ..laptop, device: 0 }, :many_sources, :failure),
    :restart(stop),
    :burst(phone, :one_pair, :silence),
    :forget(phone),
    :restart(stop),
    :report(0, true),
    :once(phone, :failure),
    :burst(laptop, :one_pair, :silence),
    :elapse(:too_late),
    :restart(stop),
    :report(0, true),
    :retry(true),
    :retry(false),
    :elapse(:most_of_it),
    :burst(shouted, :many_accounts, :failure),
    :elapse(:too_late),
    :tidy,
  ])
}

test "the server agrees with it on a lift, whatever comes between that and the look" {
  guesser = Person { account: 0, is_shouted: false, source: 0, device: 0 }
  ending = each(Ending.failure, Ending.silence)
  meanwhile: Meanwhile = each(
    :nothing,
    :reports(true),
    :reports(false),
    :retry,
    :elapse(:minute),
    :elapse(:too_late),
    :guessing(:after_burst),
    :other_lift,
    :restart(:power_loss),
  )

  play([
    :burst(guesser, :one_pair, ending),
    :burst(Person { ..guesser, is_shouted: true }, :many_sources, :failure),
    :lift(each(u8(0), u8(1)), meanwhile),
    :restart(:power_loss),
    :burst(guesser, :many_sources, :failure),
  ])
}

test "the server agrees with it on a pass, whatever comes between an attempt and its success" {
  phone = Person { account: 0, is_shouted: false, source: 0, device: 1 }
  tablet = Person { ..phone, is_shouted: true, device: 2 }
  meanwhile: Step = each(
    :revoke(0),
    :issue(tablet, 1),
    :forget(phone),
    :forget(Person { ..tablet, device: 0 }),
    :elapse(:minute),
    :elapse(:too_late),
    :restart(:power_loss),
    :with_code(0, Person { ..phone, account: 1 }, :silence),
  )

  play([
    :burst(Person { ..phone, device: 0 }, :many_sources, :failure),
    :issue(tablet, 1),
    :with_code(0, phone, :silence),
    meanwhile,
    :once(phone, :silence),
    :report(0, true),
    :once(phone, :silence),
    :with_code(0, tablet, :failure),
    :again_with_code(0, :silence),
    :report(0, true),
  ])
}

test "the server agrees with it on a fresh start, whatever comes before the success" {
  set_time_limit(120s)
  laptop = Person { account: 0, is_shouted: false, source: 0, device: 1 }
  meanwhile: Step = each(
    :revoke(0),
    :issue(laptop, 1),
    :forget(laptop),
    :lift(0, :nothing),
    :elapse(:in_time),
    :elapse(:too_late),
    :restart(:power_loss),
  )

  // The device's restriction is from failures, or from attempts that are still in flight.
  ending = each(Ending.failure, Ending.silence)
  play([
    :once(laptop, :success),
    :burst(laptop, :one_pair, ending),
    :rescue(1, :silence),
    meanwhile,
    :once(laptop, :silence),
    :report(1, true),
    :report(0, true),
    :again(:failure),
    :rescue(1, :success),
  ])
}

test "the server agrees with it on forgetting a new device, whatever comes after its attempt" {
  phone = Person { account: 0, is_shouted: false, source: 0, device: 1 }
  attempt: Step = each(:once(phone, :silence), :with_code(0, phone, :silence))
  meanwhile: Step = each(
    :revoke(0),
    :report(0, false),
    :forget(phone),
    :forget(Person { ..phone, is_shouted: true }),
    :elapse(:in_time),
    :elapse(:too_late),
    :restart(:power_loss),
  )

  play([:issue(phone, 15), attempt, meanwhile, :forget(phone), :report(0, true)])
}
