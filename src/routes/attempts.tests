import tasks
import time
import server/scenarios {
  Reply, anonymous, checkpoint, move_clock, power_loss, start, stored_rows, wait,
}
import ../tests/scenes {
  ask, ask_from, client, column, fail_times, home, is_allowed, is_recognized, laptop, noon,
  question, report, sam, shop, sign_in_from, stop_clock_at, time_at, with_server,
}

with scenarios

test "five attempts close the account to that source alone" {
  with_server(() => {
    for _ in 0..5 { expect is_allowed(ask("ann", home)) }
    expect not is_allowed(ask("ann", home))
    expect not is_allowed(ask(" ANN ", "::ffff:{home}"))
    expect is_allowed(ask("ann", "192.0.2.2"))
    expect is_allowed(ask("bo", home))
  })
}

test "the stated wait is exact, and asking during it doesn't lengthen it" {
  with_server(() => {
    for _ in 0..5 { _ = ask("ann", home) }
    refusal = ask("ann", home)
    expect 719_000 < refusal.int_at("wait_ms") <= 720_000
    retry_at = time.parse(refusal.text_at("retry_at")) else panic("not a time")

    move_clock(retry_at - Moment.from_ms(checkpoint().at) - 1ms)
    again = ask("ann", home)
    expect again.text_at("retry_at") == refusal.text_at("retry_at") and again.int_at("wait_ms") == 1
    move_clock(1ms)
    expect is_allowed(ask("ann", home))
    expect not is_allowed(ask("ann", home))
  })
}

test "parallel tries gain nothing, even under one idempotency key" {
  with_server(() => {
    app = shop().with_header("idempotency-key", "same")
    replies = simulate(only: [], () => {
      tasks.map_index(8, _ => app.post("/attempts", question("ann", home)))
    })

    expect replies.count(is_allowed) == 5
  })
}

test "whatever fails, nobody gets more tries" {
  with_server(() => {
    for _ in 0..4 { _ = ask("ann", home) }
    fifth = simulate(() => ask("ann", home))
    sixth = ask("ann", home)
    expect not (fifth.end is :status(200) and is_allowed(sixth))
    power_loss()
    start([])
    expect not is_allowed(ask("ann", home))
  })
}

test "a question needs a token, an account and an address" {
  with_server(() => {
    expect anonymous().post("/attempts", question("ann", home)).status() == 401
    expect client("stranger").post("/attempts", question("ann", home)).status() == 401
    expect ask("", home).status() == 400
    expect ask(" \u{a0}", home).status() == 400
    expect ask("a".repeat(257), home).status() == 400
    expect ask("ann", "192.0.2").status() == 400
  })
}

test "a success gives back its own try, and no other" {
  with_server(() => {
    fail_times(4, "ann", home)
    for _ in 0..3 { expect report(ask("ann", home), "success").status() == 204 }
    fail_times(1, "ann", home)
    expect not is_allowed(ask("ann", home))
  })
}

test "a wait is called exact once no report can shorten it" {
  with_server(() => {
    fail_times(4, "ann", home)
    fifth = ask("ann", home)
    first = ask("ann", home)
    expect first.json_at("exact") == "false"

    if each(true, false) { expect report(fifth, "failure").status() == 204 } else { move_clock(6m) }
    second = ask("ann", home)
    expect second.json_at("exact") == "true"
    expect second.text_at("retry_at") == first.text_at("retry_at")
  })
}

test "a report can be repeated, but not changed, made late or made by another application" {
  with_server(() => {
    first = ask("ann", home)
    second = ask("ann", home)
    expect report(first, "success", app: "mail").status() == 404
    expect report(first, "maybe").status() == 400
    expect shop().put("/attempts/nothing/result", `{"result":"success"}`).status() == 404

    for _ in 0..2 { expect report(first, "failure").status() == 204 }
    expect report(first, "success").text_at("error") == "already_reported"
    move_clock(5m + 1s)
    expect report(first, "failure").status() == 204
    expect report(second, "success").text_at("error") == "too_late"
  })
}

test "of two reports that disagree, one is taken, and the score follows it" {
  with_server(() => {
    fail_times(4, "ann", home)
    fifth = ask("ann", home)
    statuses = simulate(only: [], () => {
      tasks.map_index(2, i => report(fifth, ["success", "failure"][i]).status())
    })

    expect statuses.sorted() == [204, 409]
    expect is_allowed(ask("ann", home)) == (statuses[0] == 204)
  })
}

test "failures from many sources close the account, and no other" {
  with_server(() => {
    for i in 0..20 { fail_times(1, "ann", "198.51.100.{i}") }
    expect 179_000 < ask("ann", home).int_at("wait_ms") <= 180_000
    expect is_allowed(ask("bo", "198.51.100.1"))
  })
}

test "failures on many accounts close the source, and no other" {
  with_server(() => {
    for i in 0..50 { fail_times(1, "user{i}", "2001:db8::{i}") }
    expect 71_000 < ask("ann", "2001:db8::ffff").int_at("wait_ms") <= 72_000
    expect is_allowed(ask("user1", home))
  })
}

test "a home's IPv6 /56 is one source" {
  with_server(() => {
    stop_clock_at(noon)
    fail_times(5, "ann", "2001:db8:0:100::1")
    refusal = ask("ann", "2001:db8:0:1ff::1")
    expect not is_allowed(refusal) and time_at(refusal, "retry_at") == noon + 12m
    expect refusal.text_at("restrictions.0.kind") == "account_and_source"
    expect refusal.text_at("restrictions.0.source") == "2001:db8:0:100::/56"
    expect is_allowed(ask("ann", "2001:db8:0:200::1"))
    for source in ["2001:db8:0:100::/56", "2001:db8:0:1ab::/64", "2001:db8:0:1ab::9"] {
      listed = sam().get("/restrictions?source={source}")
      expect listed.json_at("restrictions") == refusal.json_at("restrictions")
    }

    for i in 0..50 { fail_times(1, "user{i}", "2001:db8:0:3{i.hex(2)}::1") }
    expect time_at(ask("bo", "2001:db8:0:3ff::1"), "retry_at") == noon + 72s
  })
}

test "behind a NAT64 prefix for local use, IPv4 addresses share one source" {
  with_server(() => {
    stop_clock_at(noon)
    for host in 1..=5 { fail_times(1, "ann", "64:ff9b:1::198.51.100.{host}") }
    refusal = ask("ann", "64:ff9b:1::203.0.113.9")
    expect not is_allowed(refusal) and time_at(refusal, "retry_at") == noon + 12m
    expect column(refusal, "restrictions", "kind") == ["account_and_source"]
    expect refusal.text_at("restrictions.0.source") == "64:ff9b:1::/56"
    for source in ["198.51.100.1", "64:ff9b::198.51.100.1"] {
      expect is_allowed(ask("ann", source))
    }
  })
}

test "weiß and weiss are one account, but case isn't folded as in Turkish" {
  with_server(() => {
    stop_clock_at(noon)
    for account in ["weiß", "YILDIZ"] { fail_times(5, account, home) }
    refusal = ask("weiss", home)
    expect not is_allowed(refusal) and time_at(refusal, "retry_at") == noon + 12m
    expect column(refusal, "restrictions", "kind") == ["account_and_source"]
    expect refusal.text_at("restrictions.0.account") == "weiss"
    expect not is_allowed(ask("yildiz", home)) and is_allowed(ask("yıldız", home))
  })
}

test "under two restrictions, the wait is for the later one" {
  with_server(() => {
    for i in 0..4 { fail_times(5, "ann", "198.51.100.{i}") }
    expect 719_000 < ask("ann", "198.51.100.3").int_at("wait_ms") <= 720_000
  })
}

test "parallel tries from several sources stop at the account's limit" {
  with_server(() => {
    for i in 0..17 { _ = ask("ann", "198.51.100.{i}") }
    replies = simulate(only: [], () => tasks.map_index(5, i => ask("ann", "203.0.113.{i}")))
    expect replies.count(is_allowed) == 3
  })
}

test "attempts and scores are removed once they've faded, and no sooner" {
  with_server(() => {
    fail_times(2, "ann", home)
    _ = ask("ann", home)
    _ = report(ask("bo", home), "success")
    expect stored_rows("attempts").size == 4

    wait(59m)
    expect stored_rows("attempts").size == 3 and stored_rows("scores").size == 3
    wait(2m)
    expect stored_rows("attempts").is_empty() and stored_rows("scores").is_empty()
  })
}

// slow/many_successes.py has enough of them to fill the memory.
test "successes don't pile up in any table, and the newest 1,000 can be repeated" {
  set_time_limit(120s)
  with_server(() => {
    sign_in_from(laptop, "ann")
    failed = ask("ann", home)
    expect report(failed, "failure").status() == 204
    in_flight = ask("ann", home)

    var successes = List<Reply>(), rows = 0
    for i in 0..1050 {
      if i == 1000 { rows = stored_rows().size }
      successes.push(ask_from(laptop, "ann", home))
      expect report(successes[i], "success").status() == 204
    }

    expect stored_rows().size == rows
    power_loss()
    start([])
    expect report(successes[50], "success").status() == 204
    expect shop().delete("/devices?account=ann").status() == 204
    expect report(successes[49], "success").status() == 404
    expect not is_recognized(ask_from(laptop, "ann", home))
    expect report(failed, "failure").status() == 204
      and report(in_flight, "success").status() == 204
  })
}

test "a success is still taken after the clock is set back" {
  with_server(() => {
    fail_times(5, "ann", home)
    move_clock(40m)
    fail_times(2, "ann", home)
    last = ask("ann", home)
    move_clock(-40m)
    expect report(last, "success").status() == 204
  })
}
