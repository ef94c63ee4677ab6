// What the plain model says that replies should hold, apart from their ids and wording.
import json { Json }
import ./plain { Door, Look, Model, Who, time_to_report }

pub data Restriction is Json {
  kind: Text,
  account: Text?,
  source: Text?,
  began_at: Moment,
  ends_at: Moment,
  exact: Bool,
}

pub data Answer is Json {
  allowed: Bool,
  recognized: Bool,
  report_by: Moment? = none,
  retry_at: Moment? = none,
  wait_ms: Int? = none,
  exact: Bool? = none,
  restrictions: List<Restriction> = [],
  pass: Text? = none,
}

// Every other source is an IPv6 /56, where each account and device is in a /64 of its own.
pub fn address(who: Who) -> Text {
  if who.source % 2 == 0 { return shown_source(who) }
  "2001:db8:{who.source}:1{(who.account * 3 + who.device).hex(2)}::1"
}

fn shown_source(who: Who) -> Text {
  if who.source % 2 == 0 { "192.0.2.{who.source}" } else { "2001:db8:{who.source}:100::/56" }
}

pub fn restriction_on(model: Model, door: Door, now: Int) -> Restriction {
  last = model.counted(door, now).last() else panic("it's closed")
  Restriction {
    kind: door.group.name,
    account: if door.group is :source { none } else { "user{door.who.account}" },
    source: if door.group is :device | :account { none } else { shown_source(door.who) },
    began_at: Moment.from_ms(last.at),
    ends_at: Moment.from_ms(model.opens_at([door], now)),
    exact: model.is_end_exact(door, now),
  }
}

pub fn answer_to(model: Model, who: Who, code: Int?, now: Int) -> Answer {
  recognized = model.is_recognized(who)
  closed = model.closed(who, now)
  pass = code.map(it => model.verdict(who, it, now))
  if closed.is_empty() or pass == some("accepted") {
    report_by = Moment.from_ms(now + time_to_report)
    return Answer { allowed: true, recognized, report_by, pass }
  }

  opens = model.opens_at(closed, now)
  Answer {
    allowed: false,
    recognized,
    retry_at: Moment.from_ms(opens),
    wait_ms: opens - now,
    exact: model.is_wait_exact(who, now),
    restrictions: closed.map(door => restriction_on(model, door, now)),
    pass,
  }
}

// Returns the restrictions in force, in the order that they began.
pub fn closed_doors(model: Model, now: Int) -> List<Door> {
  var doors = List<Door>()
  for it in model.tries {
    for door in it.counts_in { _ = doors.push_unique(door) }
  }

  doors.retain(door => model.tries_left(door, now) == 0)
  doors.sorted_by(door => restriction_on(model, door, now).order())
}

pub fn Restriction.order(self) -> (Moment, Text) { (@began_at, @kind) }

pub data Cause is Json { at: Moment, account: Text, source: Text, status: Text }
pub data Why is Json { limit: Int, score: F64, attempts: List<Cause> }
pub data Reopened is Json { account: Text, source: Text }
pub data StillClosed is Json { account: Text, source: Text, until: Moment }
pub data Effect is Json { tries: Int, reopens: List<Reopened>, stays_closed: List<StillClosed> }
pub data Explanation is Json { restriction: Restriction, why: Why, lifting: Effect }

pub fn explanation_of(model: Model, door: Door, now: Int) -> Explanation? {
  if model.tries_left(door, now) > 0 { return none }
  counted = model.counted(door, now)
  attempts = counted.map(it => {
    unreported = if it.is_in_flight(now) { "in_flight" } else { "never_reported" }
    Cause {
      at: Moment.from_ms(it.at),
      account: it.who.spelling(),
      source: shown_source(it.who),
      status: if it.is_success is none { unreported } else { "failed" },
    }
  })

  score = F64(counted.sum(it => it.weight(now)).ceil_div(3600)) / 1000.0
  Explanation {
    restriction: restriction_on(model, door, now),
    why: Why { limit: door.group.limit, score, attempts },
    lifting: effect_of(model, model.look(door, now), now),
  }
}

pub fn effect_of(model: Model, look: Look, now: Int) -> Effect {
  door = look.door
  lifted = model.after_lift(look)
  var effect = Effect { tries: lifted.tries_left(door, now), reopens: [], stays_closed: [] }
  for who in model.behind(door, now) {
    (account, source) = (who.spelling(), shown_source(who))
    opens = lifted.opens_at(lifted.doors(who), now)
    if opens == now {
      effect.reopens.push(Reopened { account, source })
    } else {
      effect.stays_closed.push(StillClosed { account, source, until: Moment.from_ms(opens) })
    }
  }

  effect
}

pub data Tried is Json { at: Moment, source: Text, succeeded: Bool }
pub data Record is Json { account: Text, expires_at: Moment, status: Text, attempts: List<Tried> }

pub fn record_of(model: Model, pass: Int, now: Int) -> Record {
  Record {
    account: model.passes[pass].whose.spelling(),
    expires_at: Moment.from_ms(model.passes[pass].expires_at),
    status: model.status(pass, now),
    attempts: model.tries_by(pass).map(it => {
      succeeded = it.is_success == some(true)
      Tried { at: Moment.from_ms(it.at), source: shown_source(it.who), succeeded }
    }),
  }
}
