import json
import tasks
import server/scenarios {
  Reply, anonymous, checkpoint, count_writes_containing, kill, move_clock, power_loss, start,
  stored_rows, wait,
}
import ../tests/scenes {
  ask, ask_from, ask_with, client, column, fail_from, fail_times, home, is_accepted, is_allowed,
  is_recognized, issue_for, laptop, noon, pass_path, phone, report, restriction_path, sam, shop,
  sign_in_from, stop_clock_at, tablet, time_at, with_server,
}

with scenarios

fn statuses(query: Str = "") -> List<Text> {
  column(sam().get("/passes{query}"), "passes", "status")
}

test "a pass is on record, and is live for 15 minutes, or as many as staff say" {
  with_server(() => {
    minutes: Int? = each(none, 1, 60)
    issued = issue_for(" Ann", minutes)
    expect issued.status() == 201 and issued.is_time_near("pass.at", 0s)
    expect issued.text_at("pass.account") == " Ann" and issued.text_at("pass.by") == "sam"
    expect issued.text_at("pass.reason") == "Ann called, ticket 12"
    expect issued.json_at("pass.attempts") == "[]" and not issued.contains("revoked")
    expect sam().get("/passes").json_at("passes.0") == issued.json_at("pass")

    expires_at = time_at(issued, "pass.expires_at")
    expect expires_at == time_at(issued, "pass.at") + 1m * (minutes else 15)
    move_clock(expires_at - Moment.from_ms(checkpoint().at) - 1ms)
    expect statuses() == ["live"]
    move_clock(1ms)
    expect statuses() == ["expired"]
  })
}

test "a pass needs an account, a reason and 1 to 60 minutes" {
  with_server(() => {
    for minutes in [0, 61] { expect issue_for("ann", minutes).status() == 400 }
    for reason in [" ", "r".repeat(1001)] {
      expect issue_for("ann", reason: reason).status() == 400
    }

    expect issue_for(" ").status() == 400
    expect statuses().is_empty()
  })
}

test "only staff can issue, list or revoke passes" {
  with_server(() => {
    path = pass_path(issue_for("ann"))
    for (caller, status) in [(shop(), 403), (anonymous(), 401)] {
      expect caller.post("/passes", `{"account":"ann","reason":"a call"}`).status() == status
      expect caller.get("/passes").status() == status and caller.delete(path).status() == status
    }

    expect statuses() == ["live"]
  })
}

test "a pass is revoked in the name of whoever did it first" {
  with_server(() => {
    path = pass_path(issue_for("ann"))
    move_clock(each(1m, 1h))
    expect client("kim").delete(path).status() == 204
    listed = sam().get("/passes")
    expect statuses() == ["revoked"] and listed.text_at("passes.0.revoked_by") == "kim"
    expect listed.is_time_near("passes.0.revoked_at", 0s)

    rows = stored_rows()
    move_clock(1m)
    expect sam().delete(path).status() == 204 and sam().delete("/passes/nothing").status() == 404
    expect stored_rows() == rows
  })
}

test "a new pass revokes the account's live one, even if they're issued at once" {
  with_server(() => {
    _ = issue_for("bo")
    replies =
      simulate(only: [], () => tasks.map_index(3, i => issue_for(["ann", "Ann", "ANN "][i])))
    expect replies.all(it => it.status() == 201)
    expect statuses() == ["live", "revoked", "revoked", "live"]
    expect sam().get("/passes").text_at("passes.1.revoked_by") == "sam"
  })
}

test "setting the clock back doesn't give an account two live passes" {
  with_server(() => {
    _ = issue_for("ann")
    move_clock(20m)
    _ = issue_for("ann")
    expect statuses() == ["live", "expired"]
    move_clock(-20m)
    expect statuses() == ["live", "expired"]
  })
}

test "staff list an account's passes in any spelling, a page at a time" {
  with_server(() => {
    for account in ["ann", "bo", "Ann", "cy"] { _ = issue_for(account) }
    expect statuses("?account=ANN") == ["live", "revoked"] and statuses("?account=di").is_empty()
    for filter in ["", "account=ann&"] {
      next = sam().get("/passes?{filter}limit=1").text_at("next")
      expect statuses("?{filter}limit=1") + statuses("?{filter}from={next}")
        == statuses("?{filter}")
    }
  })
}

test "a code is shown once, and never saved or logged, even for an idempotency key" {
  with_server(() => {
    since = checkpoint()
    staff = sam().with_header("idempotency-key", "same")
    body = `{"account":"ann","reason":"a call"}`
    code = staff.post("/passes", body).text_at("code")
    again = staff.post("/passes", body)
    expect again.status() == 409 and again.text_at("error") == "already_done"
    expect statuses() == ["live"]
    expect ask_with(code + " ".repeat(53), phone).status() == 400
    expect report(ask_with(code, phone, "bo"), "failure").status() == 204
    expect report(ask_with(code, phone), "success").status() == 204
    expect not again.contains(code) and not sam().get("/passes").contains(code)
    expect count_writes_containing(code) == 0 and since.places_reached(code).is_empty()
  })
}

// Closes Ann's account for three minutes, lets one of them go by, and returns when it opens.
fn attack() -> Moment {
  for host in 1..=4 { fail_times(5, "ann", "203.0.113.{host}") }
  move_clock(1m)
  refusal = ask_from(phone, "ann", home)
  expect 119_000 < refusal.int_at("wait_ms") <= 120_000 and not refusal.body.contains("pass")
  time_at(refusal, "retry_at")
}

// Returns whether a reply states this exact wait, and says this of the code that was sent.
fn is_refused(reply: Reply, until: Moment, pass: Str) -> Bool {
  not is_allowed(reply)
    and time_at(reply, "retry_at") == until
    and reply.json_at("exact") == "true"
    and reply.text_at("pass") == pass
}

test "a pass lets in a new phone, and its success ends the pass and stays on record" {
  with_server(() => {
    opens = attack()
    code = issue_for("ann").text_at("code")
    expect time_at(ask_from(phone, "ann", home), "retry_at") == opens
    first = ask_with(code, phone)
    expect is_accepted(first) and not is_recognized(first)
    expect report(first, "success").status() == 204

    second = ask_from(phone, "ann", home)
    expect is_allowed(second) and is_recognized(second) and not second.body.contains("pass")
    expect is_refused(ask_with(code, tablet), opens, "used")

    wait(119m)
    expect stored_rows("attempts").is_empty() and statuses() == ["used"]
    tried = json.object()
      .put("at", time_at(first, "report_by") - 5m)
      .put("app", "shop")
      .put("source", home)
      .put("succeeded", true)
      .put("device", sam().get("/devices?account=ann").text_at("devices.0.id"))
    expect sam().get("/passes").json_at("passes.0.attempts") == "[{tried.finish()}]"
  })
}

test "a pass gives five of 30 parallel attempts a try, and they count in no score" {
  set_time_limit(120s)
  with_server(() => {
    opens = attack()
    path = restriction_path(ask("ann", home))
    code = issue_for("ann").text_at("code")
    replies = simulate(only: [], () => tasks.map_index(30, _ => ask_with(code, none)))
    expect replies.count(is_accepted) == 5
    expect replies.count(it => is_refused(it, opens, "spent")) == 25
    for it in replies.filter(is_accepted) { expect report(it, "failure").status() == 204 }

    kill()
    start([])
    expect statuses() == ["spent"] and sam().get(path).int_at("why.attempts.size") == 20
    expect not sam().get("/restrictions").contains(home)
    stop_clock_at(opens)
    later = ask_with(code, none)
    expect is_allowed(later) and later.text_at("pass") == "spent"
    expect sam().get(path).int_at("why.attempts.size") == 21
  })
}

test "whatever fails, a pass gives no sixth try" {
  with_server(() => {
    code = issue_for("ann").text_at("code")
    for _ in 0..4 { expect is_accepted(ask_with(code, phone)) }
    fifth = simulate(() => ask_with(code, phone))
    sixth = ask_with(code, phone)
    expect not (fifth.end is :status(200) and is_accepted(sixth))
    power_loss()
    start([])
    expect ask_with(code, phone).text_at("pass") == "spent"
  })
}

test "wrong codes don't use up a pass, and nor does its code on another account" {
  set_time_limit(120s)
  with_server(() => {
    opens = attack()
    code = issue_for("Ann").text_at("code")
    for i in 0..1000 {
      expect is_refused(ask_with(i.zero_pad(12), none), opens, "unknown")
    }

    for odd in ["", "-".repeat(64), "é".repeat(32)] {
      expect is_refused(ask_with(odd, none), opens, "unknown")
    }

    expect ask_with("0".repeat(65), none).status() == 400
    for _ in 0..5 {
      other = ask_with(code, none, "bo")
      expect other.text_at("pass") == "unknown" and report(other, "failure").status() == 204
    }

    expect 719_000 < ask_with(code, none, "bo").int_at("wait_ms") <= 720_000
    typed = "{code[..4]}-{code[4..8]}-{code[8..]}".lower_ascii()
    expect is_accepted(ask_with(typed, none, " ANN ", "203.0.113.1", app: "mail"))
    listed = sam().get("/passes")
    expect listed.int_at("passes.0.attempts.size") == 1 and not listed.body.contains("device")
    expect listed.text_at("passes.0.attempts.0.source") == "203.0.113.1"
    expect listed.text_at("passes.0.attempts.0.app") == "mail"
  })
}

test "an attempt in a pass's last millisecond can still succeed once it has expired" {
  with_server(() => {
    opens = attack()
    issued = issue_for("ann", minutes: 1)
    expires_at = time_at(issued, "pass.expires_at")
    stop_clock_at(expires_at - 1ms)
    last = ask_with(issued.text_at("code"), phone)
    expect is_accepted(last) and time_at(last, "report_by") == expires_at - 1ms + 5m
    stop_clock_at(expires_at)
    late = ask_with(issued.text_at("code"), tablet)
    expect is_refused(late, opens, "expired")
      and late.int_at("wait_ms") == (opens - expires_at).ms()

    move_clock(2m)
    expect report(last, "success").status() == 204
    expect is_recognized(ask_from(phone, "ann", home)) and statuses() == ["used"]
  })
}

test "a pass lets in a restricted device, and outlasts a password reset" {
  with_server(() => {
    sign_in_from(laptop, "ann")
    fail_from(laptop, "ann", 5)
    opens = ask_from(laptop, "ann", home).text_at("retry_at")
    move_clock(1m)
    code = issue_for("ann").text_at("code")
    first = ask_with(code, laptop)
    expect is_accepted(first) and is_recognized(first) and report(first, "failure").status() == 204
    expect ask_from(laptop, "ann", home).text_at("restrictions.0.ends_at") == opens

    in_flight = ask_with(code, phone, "Ann")
    expect shop().delete("/devices?account=ann").status() == 204
    second = ask_with(code, laptop)
    expect is_accepted(second) and not is_recognized(second)
    for it in [in_flight, second] { expect report(it, "success").status() == 204 }
    expect is_recognized(ask_from(laptop, "ann", home))
    expect not is_recognized(ask_from(phone, "Ann", home))
  })
}

test "an attempt in flight makes no device recognized once its pass is revoked" {
  with_server(() => {
    opens = attack()
    issued = issue_for("ann")
    code = issued.text_at("code")
    in_flight = ask_with(code, phone)
    hopeful = ask_from(phone, "ann", home)
    expect time_at(hopeful, "retry_at") == opens and hopeful.json_at("exact") == "false"

    for _ in 0..2 { expect sam().delete(pass_path(issued)).status() == 204 }
    expect is_refused(ask_with(code, phone), opens, "revoked")
    expect report(in_flight, "success").status() == 204
    expect not is_recognized(ask_from(phone, "ann", home))
    expect sam().get("/passes").json_at("passes.0.attempts.0.succeeded") == "true"

    for _ in 0..2 { _ = issue_for("ann") }
    expect statuses("?account=ANN") == ["live", "revoked", "revoked"]
  })
}

// Returns when Ann's one device became recognized, and when it last succeeded.
fn device_times() -> (Moment, Moment) {
  listed = sam().get("/devices?account=ann")
  (time_at(listed, "devices.0.recognized_at"), time_at(listed, "devices.0.last_success_at"))
}

test "a success with a revoked pass isn't its device's last success" {
  with_server(() => {
    stop_clock_at(noon)
    sign_in_from(laptop, "ann")
    stop_clock_at(noon + 1m)
    issued = issue_for("ann")
    in_flight = ask_with(issued.text_at("code"), laptop)
    expect is_accepted(in_flight) and sam().delete(pass_path(issued)).status() == 204
    expect report(in_flight, "success").status() == 204
    expect device_times() == (noon, noon)

    stop_clock_at(noon + 2m)
    sign_in_from(laptop, "ann")
    expect device_times() == (noon, noon + 2m)
  })
}

test "a new device can be forgotten while its attempt by a pass is in flight" {
  with_server(() => {
    in_flight = ask_with(issue_for("gus").text_at("code"), phone, "gus")
    path = "/devices/{sam().get("/passes").text_at("passes.0.attempts.0.device")}"
    expect sam().delete("{path}?account=hal").status() == 404
    expect sam().delete("{path}?account=GUS").status() == 204

    expect report(in_flight, "success").status() == 204 and statuses() == ["used"]
    expect sam().get("/devices?account=gus").json_at("devices") == "[]"
    expect sam().delete("{path}?account=GUS").status() == 404
    next = ask_from(phone, "gus", home)
    expect not is_recognized(next) and report(next, "success").status() == 204
    expect is_recognized(ask_from(phone, "gus", home))
  })
}

test "a new pass stops the live one's attempts from recognizing a device, but not a spent one's" {
  with_server(() => {
    tries = each(4, 5)
    code = issue_for("ann").text_at("code")
    in_flight = List.filled_by(tries, _ => ask_with(code, phone))
    _ = issue_for("Ann")
    expect report(in_flight[0], "success").status() == 204
    expect is_recognized(ask_from(phone, "ann", home)) == (tries == 5)
    expect statuses() == ["live", if tries == 5 { "used" } else { "revoked" }]
  })
}

test "revoking a used pass leaves its device recognized, and lets it add no other" {
  with_server(() => {
    issued = issue_for("ann")
    in_flight = ask_with(issued.text_at("code"), tablet)
    expect report(ask_with(issued.text_at("code"), phone), "success").status() == 204
    expect sam().delete(pass_path(issued)).status() == 204 and statuses() == ["revoked"]
    expect report(in_flight, "success").status() == 204
    expect is_recognized(ask_from(phone, "ann", home))
    expect not is_recognized(ask_from(tablet, "ann", home))
  })
}

test "a pass's last try goes to one attempt, and its success and revocation come in either order" {
  with_server(() => {
    issued = issue_for("ann")
    code = issued.text_at("code")
    in_flight = List.filled_by(4, _ => ask_with(code, phone))
    replies = simulate(only: [], () => tasks.map_index(2, _ => ask_with(code, tablet)))
    expect replies.count(is_accepted) == 1

    ends = simulate(only: [], () => tasks.map_index(2, i => {
      if i == 0 { report(in_flight[0], "success") } else { sam().delete(pass_path(issued)) }
    }))

    expect ends.all(it => it.status() == 204) and statuses() == ["revoked"]
    expect sam().get("/passes").json_at("passes.0.attempts.0.succeeded") == "true"
    for it in replies.filter(is_accepted) { expect report(it, "success").status() == 204 }
    expect not is_recognized(ask_from(tablet, "ann", home))
  })
}
