// Compares the real server's replies with the plain model, through restarts.
import json { Json }
import server/scenarios { Reply, checkpoint, kill, move_clock, power_loss, start, wait }
import ./plain { Attack, Door, Ending, Model, Person, Who, time_to_report }
import ./scenes { ask, ask_from, report, sam, shop, with_server }

with scenarios

// What the replies should hold, apart from ids and wording.
data Restriction is Json {
  kind: Text,
  account: Text?,
  source: Text?,
  began_at: Moment,
  ends_at: Moment,
  exact: Bool,
}

data Answer is Json {
  allowed: Bool,
  recognized: Bool,
  report_by: Moment? = none,
  retry_at: Moment? = none,
  wait_ms: Int? = none,
  exact: Bool? = none,
  restrictions: List<Restriction> = [],
}

data Device is Json { id: Text, recognized_at: Moment }
data Devices is Json { devices: List<Device> }

fn address(who: Who) -> Text { "192.0.2.{who.source}" }

fn restriction_on(model: Model, door: Door, now: Int) -> Restriction {
  last = model.counted(door, now).last() else panic("it's closed")
  Restriction {
    kind: door.group.name,
    account: if door.group is :source { none } else { "user{door.who.account}" },
    source: if door.group is :device | :account { none } else { address(door.who) },
    began_at: Moment.from_ms(last.at),
    ends_at: Moment.from_ms(model.opens_at([door], now)),
    exact: model.is_exact([door], now),
  }
}

fn answer_to(model: Model, who: Who, now: Int) -> Answer {
  recognized = model.is_recognized(who)
  closed = model.closed(who, now)
  if closed.is_empty() {
    return Answer { allowed: true, recognized, report_by: Moment.from_ms(now + time_to_report) }
  }

  opens = model.opens_at(closed, now)
  Answer {
    allowed: false,
    recognized,
    retry_at: Moment.from_ms(opens),
    wait_ms: opens - now,
    exact: model.is_exact(closed, now),
    restrictions: closed.map(door => restriction_on(model, door, now)),
  }
}

// The server reads its clock at some moment during a call. This returns the first, from `sent` on,
// at which the model gives just what it did.
fn moment_of<T: Equal + Copy + Owned>(sent: Int, got: T, expected_at: fn(Int) -> T) -> Int {
  for now in sent..=checkpoint().at {
    if got == expected_at(now) { return now }
  }

  expect got == expected_at(sent)
  sent
}

// The model, and the reply that allowed each of its tries.
data Both { model: Model = Model {}, allowed: List<Reply> = [] }

fn Both.attempt(edit self, who: Who, ending: Ending) {
  sent = checkpoint().at
  reply = match who.secret() {
    some(secret) => ask_from(secret, who.spelling(), address(who))
    none => ask(who.spelling(), address(who))
  }

  now = moment_of(sent, json.decode<Answer>(reply.body), time => answer_to(@model, who, time))
  if not @model.ask(who, now) { return }
  @allowed.push(reply)
  if ending is not :silence { @report(@allowed.size - 1, ending is :success) }
}

fn Both.report(edit self, position: Int, is_success: Bool) {
  sent = checkpoint().at
  status = report(@allowed[position], if is_success { "success" } else { "failure" }).status()

  // The server may tidy an attempt away at any time after it has stopped mattering.
  it = @model.tries[position]
  is_over = it.weight(checkpoint().at) == 0
    or (it.is_success == some(true) and checkpoint().at >= it.at + time_to_report)
  if status == 404 and is_over { return }

  now = moment_of(sent, status, time => {
    if @model.takes_report(position, is_success, time) { 204 } else { 409 }
  })

  @model.report(position, is_success, now)
}

fn Both.forget(edit self, whose: Who) {
  query = "?account={whose.spelling().percent_encode()}"
  known = @model.known.filter(door => door.who.has_account_of(whose))
  listed = json.decode<Devices>(sam().get("/devices{query}").body).devices
  expect listed.size == known.size

  var path = "/devices{query}"
  if whose.device != 0 {
    position = known.find_where(door => door.who.device == whose.device) else return
    path = "/devices/{listed.sorted_by(it => it.recognized_at)[position].id}{query}"
  }

  expect shop().delete(path).status() == 204
  @model.forget(whose)
}

table Pause   | length: Duration {
  second      | 1s
  minute      | 1m
  in_time     | 4m
  too_late    | 6m
  after_burst | 13m
  most_of_it  | 50m
}

type Stop = shutdown | kill | power_loss

fn restart(stop: Stop) {
  match stop {
    :shutdown => {}
    :kill => kill()
    :power_loss => power_loss()
  }

  start([])
}

type Step =
  | once(Person, Ending)
  | burst(Person, Attack, Ending)
  | again(Ending)
  | retry(Bool)
  | report(u8, Bool)
  | forget(Person)
  | forget_last
  | pass(Pause)
  | tidy
  | restart(Stop)

type Steps = List<Step> where it.size <= 16

fn Both.take_step(edit self, step: Step) {
  last = @model.tries.last()?.who else Who { device: 1 }
  match step {
    :once(person, ending) => @attempt(person.who(), ending)
    :burst(person, attack, ending) => for who in attack.sign_ins(person.who()) {
      @attempt(who, ending)
    }
    :again(ending) => for _ in 0..6 { @attempt(last, ending) }
    :retry(is_early) => {
      now = checkpoint().at
      wait_ms = @model.opens_at(@model.doors(last), now) - now
      if wait_ms > 0 {
        move_clock(1ms * if is_early { wait_ms - 1 } else { wait_ms })
      }

      @attempt(last, :failure)
    }
    :report(back, is_success) => if not @allowed.is_empty() {
      @report(@allowed.size - 1 - Int(back) % @allowed.size, is_success)
    }
    :forget(person) => @forget(person.who())
    :forget_last => @forget(last)
    :pass(pause) => move_clock(pause.length)
    :tidy => wait(3s)
    :restart(stop) => restart(stop)
  }
}

fn play(steps: [Step]) {
  with_server(() => {
    var both = Both {}
    for step in steps { both.take_step(step) }
    both.take_step(:again(:failure))
  })
}

test "the server agrees with a plain list of attempts" (steps: Steps) {
  set_time_limit(5m)
  play(steps)
}

// Generated steps seldom get this far.
test "the server agrees with it on two spellings, a late report and one forgotten device" {
  laptop = Person { account: 0, is_shouted: false, source: 0, device: 1 }
  phone = Person { ..laptop, device: 2 }
  shouted = Person { ..laptop, is_shouted: true }
  stop = each(Stop.all)
  play([
    :once(laptop, :success),
    :once(phone, :success),
    :burst(shouted, :one_pair, :silence),
    :burst(Person { ..laptop, device: 0 }, :many_sources, :failure),
    :restart(stop),
    :burst(phone, :one_pair, :silence),
    :forget(phone),
    :restart(stop),
    :report(0, true),
    :once(phone, :failure),
    :burst(laptop, :one_pair, :silence),
    :pass(:too_late),
    :restart(stop),
    :report(0, true),
    :retry(true),
    :retry(false),
    :pass(:most_of_it),
    :burst(shouted, :many_accounts, :failure),
    :pass(:too_late),
    :tidy,
  ])
}
