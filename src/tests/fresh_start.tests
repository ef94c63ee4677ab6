// What a success with a pass does for a recognized device. The clock only moves when it's set.
import tasks
import server/scenarios { Reply, kill, main_host, power_loss, start }
import ./scenes {
  ask_from, ask_with, fail_from, fail_times, home, is_accepted, is_allowed, is_recognized,
  issue_for, laptop, look_at, noon, pass_path, phone, report, sam, shop, sign_in_from,
  stop_clock_at, tablet, time_at, with_server,
}

with scenarios

fn fail_at_noon(device: Str, times: Int) {
  stop_clock_at(noon)
  sign_in_from(device, "ann")
  fail_from(device, "ann", times)
}

// Runs a scene at 12:01, in which Ann's recognized laptop failed at 12:00.
fn after_failures(times: Int, scene: fn()) {
  with_server(() => {
    fail_at_noon(laptop, times)
    stop_clock_at(noon + 1m)
    scene()
  })
}

fn try_new_pass(device: Text?, account: Str = "ann") -> Reply {
  reply = ask_with(issue_for("ann").text_at("code"), device, account)
  expect is_accepted(reply)
  reply
}

fn succeed(allowed: Reply) { expect report(allowed, "success").status() == 204 }

// Asks from a device, and returns whether it's told to wait until this long after noon.
fn must_wait(device: Str, until: Duration, is_exact: Bool = true) -> Bool {
  reply = ask_from(device, "ann", home)
  not is_allowed(reply)
    and time_at(reply, "retry_at") == noon + until
    and reply.json_at("exact") == "{is_exact}"
    and reply.json_at("restrictions.0.exact") == "{is_exact}"
}

test "a success with a pass ends its device's restriction, and isn't a lift" {
  after_failures(5, () => {
    accepted = try_new_pass(laptop)
    expect is_recognized(accepted)
    succeed(accepted)
    expect sam().get("/passes").text_at("passes.0.status") == "used"
    expect sam().get("/restrictions?account=ann").int_at("restrictions.size") == 0
    expect sam().get("/lifts").int_at("lifts.size") == 0

    fail_from(laptop, "ann", 5)
    expect must_wait(laptop, 13m)
    shown = look_at(ask_from(laptop, "ann", home))
    expect shown.int_at("why.attempts.size") == 5
    for i in 0..5 { expect time_at(shown, "why.attempts.{i}.at") == noon + 1m }
  })
}

test "a device with fewer than five failures gets a fresh start too, which outlasts a kill" {
  after_failures(3, () => {
    succeed(try_new_pass(laptop))
    kill()
    start([])
    fail_from(laptop, "ann", 5)
    expect must_wait(laptop, 13m)
  })
}

test "a pass forgives nothing of her other devices, or of unknown ones" {
  with_server(() => {
    for device in [laptop, tablet] { fail_at_noon(device, 5) }
    for host in 1..=4 { fail_times(5, "ann", "203.0.113.{host}") }
    stop_clock_at(noon + 1m)
    succeed(try_new_pass(laptop))
    expect is_allowed(ask_from(laptop, "ann", home))
    expect must_wait(tablet, 12m) and must_wait(phone, 3m)
    shown = look_at(ask_from(phone, "ann", home))
    expect shown.text_at("restriction.kind") == "account"
    expect shown.int_at("why.attempts.size") == 20
  })
}

test "a failure with a pass forgives nothing, and nor does a success once it's revoked" {
  after_failures(5, () => {
    issued = issue_for("ann")
    expect report(ask_with(issued.text_at("code"), laptop), "failure").status() == 204
    expect must_wait(laptop, 12m)

    in_flight = ask_with(issued.text_at("code"), laptop)
    expect is_accepted(in_flight) and sam().delete(pass_path(issued)).status() == 204
    expect must_wait(laptop, 12m)
    succeed(in_flight)
    expect must_wait(laptop, 12m)
  })
}

test "a success forgives once its pass has expired, and repeating it forgives no more" {
  after_failures(5, () => {
    code = issue_for("ann", minutes: 1).text_at("code")
    stop_clock_at(noon + 90s)
    accepted = ask_with(code, laptop)
    expect is_accepted(accepted)
    stop_clock_at(noon + 3m)
    succeed(accepted)
    fail_from(laptop, "ann", 5)
    succeed(accepted)
    expect must_wait(laptop, 15m)
  })
}

test "a pass forgives nothing when another device or another spelling succeeds with it" {
  after_failures(5, () => {
    succeed(try_new_pass(phone))
    respelled = try_new_pass(laptop, "Ann")
    expect not is_recognized(respelled) and must_wait(laptop, 12m)
    succeed(respelled)
    expect must_wait(laptop, 12m)
  })
}

test "a success without a pass forgives nothing" {
  after_failures(5, () => {
    stop_clock_at(noon + 12m)
    sign_in_from(laptop, "ann")
    fail_from(laptop, "ann", 1)
    expect must_wait(laptop, 22m)
  })
}

test "a wait isn't exact while the device's attempt by a pass could succeed" {
  after_failures(5, () => {
    _ = try_new_pass(laptop)
    stop_clock_at(noon + 6m)
    expect must_wait(laptop, 12m, is_exact: false)
    expect sam().get("/restrictions").json_at("restrictions.0.exact") == "false"
    shown = look_at(ask_from(laptop, "ann", home))
    expect shown.json_at("restriction.exact") == "false" and shown.int_at("lifting.tries") == 5

    stop_clock_at(noon + 6m + 1ms)
    expect must_wait(laptop, 12m)
  })
}

test "a pass leaves its device's attempts in flight counted" {
  after_failures(0, () => {
    count = each(2, 5)
    fail_from(laptop, "ann", 5 - count)
    in_flight = List.filled_by(count, _ => ask_from(laptop, "ann", home))
    succeed(try_new_pass(laptop))
    fail_from(laptop, "ann", 5 - count)
    expect must_wait(laptop, 13m, is_exact: false)
    for it in in_flight { expect report(it, "failure").status() == 204 }
    expect must_wait(laptop, 13m)
  })
}

test "a pass forgives attempts that weren't reported in time" {
  after_failures(0, () => {
    for _ in 0..5 { expect is_allowed(ask_from(laptop, "ann", home)) }
    stop_clock_at(noon + 6m + 1ms)
    succeed(try_new_pass(laptop))
    fail_from(laptop, "ann", 5)
    expect must_wait(laptop, 18m + 1ms)
  })
}

test "a success forgives once its pass is spent or used, and even the failures since it was asked" {
  after_failures(2, () => {
    code = issue_for("ann").text_at("code")
    accepted = ask_with(code, laptop)
    status = each("spent", "used")
    if status == "used" { succeed(ask_with(code, phone)) }
    for _ in 0..4 { _ = ask_with(code, phone) }
    expect sam().get("/passes").text_at("passes.0.status") == status
    fail_from(laptop, "ann", 3)
    succeed(accepted)
    fail_from(laptop, "ann", 5)
    expect must_wait(laptop, 13m)
  })
}

test "a success forgives nothing if its device has been forgotten since, though it's known again" {
  after_failures(5, () => {
    accepted = try_new_pass(laptop)
    id = sam().get("/devices?account=ann").text_at("devices.0.id")
    path = if each(true, false) { "/devices" } else { "/devices/{id}" }
    expect shop().delete("{path}?account=ann").status() == 204
    sign_in_from(laptop, "ann")
    fail_from(laptop, "ann", 5)
    expect must_wait(laptop, 13m)
    succeed(accepted)
    expect must_wait(laptop, 13m)
  })
}

test "a success forgives a device that has become recognized since it was asked" {
  after_failures(0, () => {
    accepted = try_new_pass(phone)
    sign_in_from(phone, "ann")
    fail_from(phone, "ann", 5)
    expect not is_recognized(accepted) and must_wait(phone, 13m, is_exact: false)
    succeed(accepted)
    fail_from(phone, "ann", 5)
    expect must_wait(phone, 13m)
  })
}

test "a device gets five tries in all when they race with its success and a repeat of that" {
  after_failures(5, () => {
    accepted = try_new_pass(laptop)
    allowed = simulate(only: [], () => tasks.map_index(4, i => {
      if i < 2 { succeed(accepted) }
      reply = ask_from(laptop, "ann", home)
      is_allowed(reply) and report(reply, "failure").status() == 204
    }))

    expect allowed[0] and allowed[1]
    fail_from(laptop, "ann", 5 - allowed.count(it => it))
    expect must_wait(laptop, 13m)
  })
}

test "whatever fails, a device is forgiven just if its pass records the success" {
  after_failures(5, () => {
    accepted = try_new_pass(laptop)
    main_host().set_clock_speed(100)  // The store needs time to pass, to recover from a fault.
    reply = simulate(() => report(accepted, "success"))
    power_loss()
    start([])
    is_used = sam().get("/passes").text_at("passes.0.status") == "used"
    if reply.end is :status(204) { expect is_used }
    expect is_allowed(ask_from(laptop, "ann", home)) == is_used
  })
}
