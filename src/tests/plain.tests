// A plain model of the service: a list of every attempt, which is never tidied. It has its own
// numbers, and calls none of the code that it checks. Times are in milliseconds.

const hour = 3_600_000
pub const time_to_report = 300_000

// Device 0 is no device at all. An account that's shouted is typed in capitals.
pub data Who { account: Int = 0, is_shouted: Bool = false, source: Int = 0, device: Int = 0 }

pub fn Who.spelling(self) -> Text {
  if @is_shouted { "USER{@account} " } else { "user{@account}" }
}

pub fn Who.secret(self) -> Text? {
  if @device == 0 { none } else { "the secret of device {@device}" }
}

pub table Group      | limit: Int {
  device             | 5
  account_and_source | 5
  account            | 20
  source             | 50
}

// A way in that can be closed. `who` has only the parts that matter to its group.
pub data Door { group: Group, who: Who }

fn device_door(who: Who) -> Door { Door { group: :device, who: Who { ..who, source: 0 } } }

pub data Try {
  who: Who,
  at: Int,
  counts_in: List<Door>,
  is_success: Bool? = none,
  may_recognize: Bool = true,
  pass: Int? = none,
  has_lost_its_door: Bool = false,  // It counted just for a device that has been forgotten.
}

pub fn Try.weight(self, now: Int) -> Int { max(@at + hour - now, 0) }

pub fn Try.is_in_flight(self, now: Int) -> Bool {
  @is_success is none and now - @at <= time_to_report
}

// A pass's position stands for both its id and its code.
pub data Pass { whose: Who, expires_at: Int, is_revoked: Bool = false }

// `known` has the recognized devices, in the order that they became so.
pub data Model {
  tries: List<Try> = [],
  known: List<Door> = [],
  lifted: List<Door> = [],
  passes: List<Pass> = [],
}

pub fn Model.is_recognized(self, who: Who) -> Bool { @known.has(device_door(who)) }

pub fn Model.doors(self, who: Who) -> List<Door> {
  if @is_recognized(who) { return [device_door(who)] }
  [
    Door { group: :account_and_source, who: Who { account: who.account, source: who.source } },
    Door { group: :account, who: Who { account: who.account } },
    Door { group: :source, who: Who { source: who.source } },
  ]
}

pub fn Model.counted(self, door: Door, now: Int) -> List<Try> {
  @tries.filter(it => it.weight(now) > 0 and it.counts_in.has(door))
}

// Returns the weight that a door can still take, which is negative if it's over its limit.
fn Model.room(self, door: Door, now: Int) -> Int {
  door.group.limit * hour - @counted(door, now).sum(it => it.weight(now))
}

pub fn Model.tries_left(self, door: Door, now: Int) -> Int { @room(door, now) / hour }

pub fn Model.closed(self, who: Who, now: Int) -> List<Door> {
  @doors(who).filter(door => @tries_left(door, now) == 0)
}

// Each attempt that counts frees one unit a millisecond, so this never steps past the opening.
pub fn Model.opens_at(self, doors: [Door], now: Int) -> Int {
  var time = now
  for door in doors {
    while @tries_left(door, time) == 0 {
      time += (hour - @room(door, time)).ceil_div(@counted(door, time).size)
    }
  }

  time
}

// Returns what there would be once every attempt in flight had been reported as a success.
fn Model.at_best(self, now: Int) -> Model {
  var hopeful = copy self
  for position in 0..@tries.size { hopeful.report(position, true, now) }
  hopeful
}

pub fn Model.is_end_exact(self, door: Door, now: Int) -> Bool {
  @at_best(now).opens_at([door], now) == @opens_at([door], now)
}

pub fn Model.is_wait_exact(self, who: Who, now: Int) -> Bool {
  hopeful = @at_best(now)
  hopeful.opens_at(hopeful.doors(who), now) == @opens_at(@doors(who), now)
}

pub fn Model.tries_by(self, pass: Int) -> List<Try> { @tries.filter(it => it.pass == some(pass)) }

pub fn Model.status(self, pass: Int, now: Int) -> Text {
  if @passes[pass].is_revoked { return "revoked" }
  if @tries_by(pass).any(it => it.is_success == some(true)) { return "used" }
  if @tries_by(pass).size == 5 { return "spent" }
  if now >= @passes[pass].expires_at { "expired" } else { "live" }
}

pub fn Model.issue(edit self, whose: Who, minutes: Int, now: Int) {
  for pass in 0..@passes.size {
    if @verdict(whose, pass, now) == "accepted" { @revoke(pass) }
  }

  @passes.push(Pass { whose, expires_at: now + minutes * 60_000 })
}

pub fn Model.revoke(edit self, pass: Int) { @passes[pass].is_revoked = true }

// Returns what an answer says of a code.
pub fn Model.verdict(self, who: Who, code: Int, now: Int) -> Text {
  if @passes.get(code)?.whose.account != some(who.account) { return "unknown" }
  if @status(code, now) == "live" { "accepted" } else { @status(code, now) }
}

pub fn Model.ask(edit self, who: Who, now: Int, code: Int? = none) -> Bool {
  if code is some(pass) and @verdict(who, pass, now) == "accepted" {
    @tries.push(Try { who, at: now, counts_in: [], pass })
    return true
  }

  if not @closed(who, now).is_empty() { return false }
  @tries.push(Try { who, at: now, counts_in: @doors(who) })
  true
}

// Returns whether the report is taken, or repeats one that was.
pub fn Model.takes_report(self, position: Int, is_success: Bool, now: Int) -> Bool {
  @tries[position].is_in_flight(now) or @tries[position].is_success == some(is_success)
}

pub fn Model.report(edit self, position: Int, is_success: Bool, now: Int) {
  edit it = @tries[position]
  if not it.is_in_flight(now) { return }
  it.is_success = is_success
  if not is_success { return }
  it.counts_in = []
  if it.pass is some(pass) and @passes[pass].is_revoked { return }
  if it.who.device == 0 or not it.may_recognize { return }
  door = device_door(it.who)
  if it.pass is not none and @known.has(door) { @forgive(door, now) }
  _ = @known.push_unique(door)
}

fn Model.forgive(edit self, door: Door, now: Int) {
  for edit it in @tries {
    if not it.is_in_flight(now) { it.counts_in.retain(other => other != door) }
  }
}

// What staff saw of a door: the positions of the tries that a lift would forgive, how many lifts
// there had been of any door, and who would stay shut out until when.
pub data Look { door: Door, failures: List<Int>, lifts: Int, shut_out: List<(Who, Int)> = [] }

// Returns who made the tries that count in a door. Each account and source is there once, as it was
// last spelled.
pub fn Model.behind(self, door: Door, now: Int) -> List<Who> {
  var found = Map<(Int, Int), Who>()
  for it in @counted(door, now) {
    device = if door.group is :device { it.who.device } else { 0 }
    found[(it.who.account, it.who.source)] = Who { ..it.who, device }
  }

  found.values()
}

pub fn Model.look(self, door: Door, now: Int) -> Look {
  var look = Look { door, failures: [], lifts: @lifted.size }
  for position, it in @tries {
    if it.counts_in.has(door) and not it.is_in_flight(now) { look.failures.push(position) }
  }

  lifted = @after_lift(look)
  for who in @behind(door, now) {
    opens = lifted.opens_at(lifted.doors(who), now)
    if opens > now { look.shut_out.push((who, opens)) }
  }

  look
}

pub fn Model.after_lift(self, look: Look) -> Model {
  var after = copy self
  for position in look.failures {
    after.tries[position].counts_in.retain(it => it != look.door)
  }

  after.lifted.push(look.door)
  after
}

// Returns the status that a lift of this door gets.
pub fn Model.lift_status(self, door: Door, look: Look, now: Int) -> Int {
  if @tries_left(door, now) > 0 { return 404 }
  if look.door != door or @lifted[look.lifts..].has(door) { return 409 }
  lifted = @after_lift(look)
  if look.shut_out.any(((who, until)) => until > now and lifted.closed(who, now).is_empty()) {
    return 409
  }

  200
}

// Returns whether there's anything to forget of one device.
pub fn Model.knows_of(self, whose: Who, now: Int) -> Bool {
  @is_recognized(whose) or @at_best(now).is_recognized(whose)
}

// Forgets a device, or if it's device 0, all of the account's however they spelled it.
pub fn Model.forget(edit self, whose: Who) {
  @known.retain(door => not is_forgotten(door.who, whose))
  for edit it in @tries {
    if not is_forgotten(it.who, whose) { continue }
    it.may_recognize = false
    if it.counts_in.any(door => door.group is :device) {
      it.counts_in = []
      it.has_lost_its_door = true
    }
  }
}

fn is_forgotten(who: Who, whose: Who) -> Bool {
  if whose.device == 0 {
    who.account == whose.account
  } else {
    device_door(who) == device_door(whose)
  }
}

// What the tests generate. There are few people, so that their steps often meet.
pub type Few = Int where 0 <= it <= 2
pub data Person { account: Few, is_shouted: Bool, source: Few, device: Few }
pub type Attack = one_pair | many_sources | many_accounts
pub type Ending = success | failure | silence

pub fn Person.who(self) -> Who {
  Who { account: @account, is_shouted: @is_shouted, source: @source, device: @device }
}

// Returns the sign-ins of an attack, which has one more than it takes to close a door.
pub fn Attack.sign_ins(self, who: Who) -> List<Who> {
  match self {
    :one_pair => List.filled(6, who)
    :many_sources => List.filled_by(21, source => Who { ..who, source })
    :many_accounts => List.filled_by(51, account => Who { ..who, account })
  }
}
