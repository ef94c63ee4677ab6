import addr
import json
import tasks
import server/scenarios { Reply, anonymous, move_clock, stored_rows }
import ../tests/scenes {
  ask, ask_from, column, fail_from, fail_times, home, is_allowed, laptop, lift_as_shown, look_at,
  noon, question, report, restriction_path, sam, shop, sign_in_from, stop_clock_at, time_at,
  with_server,
}

with scenarios

fn is_stale(lift: Reply, why: Str) -> Bool {
  lift.status() == 409
    and lift.text_at("error") == "preview_changed"
    and lift.text_at("message").contains(why)
}

fn kinds(query: Str) -> List<Text> {
  column(sam().get("/restrictions{query}"), "restrictions", "kind").sorted()
}

test "staff see why a restriction began, and when it ends" {
  with_server(() => {
    _ = ask("Ann", home)
    move_clock(6m)
    _ = report(ask("ann", home), "success")
    fail_times(3, "ann", home)
    _ = ask("ann", home)
    refusal = ask("ann", home)
    move_clock(1m)

    shown = look_at(refusal)
    expect shown.text_at("restriction.kind") == "account_and_source"
    expect shown.text_at("restriction.account") == "ann"
      and shown.text_at("restriction.source") == home
    expect shown.text_at("restriction.began_at") == shown.text_at("why.attempts.4.at")
    expect shown.text_at("restriction.ends_at") == refusal.text_at("retry_at")
    expect shown.json_at("restriction.exact") == "false"
    expect column(shown, "why.attempts", "status")
      == ["never_reported", "failed", "failed", "failed", "in_flight"]
    expect shown.json_at("why.score") == "4.817" and shown.int_at("why.limit") == 5
    expect shown.text_at("why.summary").contains("5 failed or unreported attempts")

    move_clock(10m)
    expect look_at(refusal).status() == 404 and kinds("").is_empty()
  })
}

test "staff find restrictions by account or by source, a page at a time" {
  with_server(() => {
    sign_in_from(laptop, "ann")
    for _ in 0..5 { _ = ask_from(laptop, "ann", home) }
    fail_times(5, "ann", home)
    for i in 0..15 { fail_times(1, "ann", "198.51.100.{i}") }
    for i in 0..45 { fail_times(1, "user{i}", home) }

    expect kinds("") == ["account", "account_and_source", "device", "source"]
    expect kinds("?account=ANN") == ["account", "account_and_source", "device"]
    expect kinds("?source={home}") == ["account_and_source", "source"]
    expect kinds("?account=user1").is_empty()
    expect sam().get("/restrictions?account=ann&source={home}").status() == 400

    next = sam().get("/restrictions?limit=3").text_at("next")
    expect (kinds("?limit=3") + kinds("?from={next}")).sorted() == kinds("")
    expect look_at(ask("ann", "203.0.113.1")).contains("at 16 sources, on this account")
    expect look_at(ask("bo", home)).contains("at this source, on 46 accounts")
  })
}

test "staff can search for an IPv6 source with its /56 or a /64, and no other prefix" {
  with_server(() => {
    fail_times(5, "ann", "2001:db8::1")
    for source in ["2001:db8::", "2001:db8::/56", "2001:db8::/64", "2001:DB8:0:ff::7/64"] {
      expect kinds("?source={source}") == ["account_and_source"]
    }

    expect kinds("?source=2001:db8:0:100::/{each(56, 64)}").is_empty()
    for source in [
      "2001:db8::/48",
      "2001:db8::1/128",
      "2001:db8::/",
      "{home}/56",
      "{home}/64",
      "{home}/32",
    ] {
      expect sam().get("/restrictions?source={source}").status() == 400
    }

    expect ask("ann", "2001:db8::/64").status() == 400
  })
}

// Random addresses would hardly ever be in or beside the networks that wrap an IPv4 address.
table Network | bits: u64 {
  mapped      | 0
  nat64       | 0x0064_ff9b_0000_0000
  six_to_four | 0x2002_c000_0207_0001
}

type Place = anywhere(addr.Addr) | near(Network, u64)

fn Place.address(self) -> addr.Addr {
  match self {
    :anywhere(address) => address
    :near(network, host) => :v6(network.bits, host)
  }
}

test "a restriction is found by the source that it shows" (place: Place) {
  set_time_limit(120s)
  with_server(() => {
    fail_times(5, "ann", "{place.address()}")
    shown = ask("ann", "{place.address()}").text_at("restrictions.0.source")
    expect kinds("?source={shown.percent_encode()}") == ["account_and_source"]
  })
}

test "applications can't do support's job, nor staff an application's" {
  with_server(() => {
    expect sam().post("/attempts", question("ann", home)).status() == 403
    expect report(ask("ann", home), "success", app: "sam").status() == 403
    expect shop().post("/restrictions/1/lift", `{"reason":"x","preview":"1"}`).status() == 403
    for path in ["/restrictions", "/restrictions/1", "/lifts"] {
      expect shop().get(path).status() == 403 and anonymous().get(path).status() == 401
    }
  })
}

test "lifting an account reopens what was shown, and leaves the guesser's source closed" {
  with_server(() => {
    guesser = "203.0.113.1"
    fail_times(5, "ann", guesser)
    for i in 0..5 { fail_times(3, "ann", "198.51.100.{i}") }
    path = restriction_path(ask("ann", home))

    shown = sam().get(path)
    expect shown.int_at("lifting.tries") == 20 and shown.int_at("lifting.reopens.size") == 5
    expect shown.int_at("lifting.stays_closed.size") == 1
    expect shown.text_at("lifting.stays_closed.0.source") == guesser
    expect not is_allowed(ask("ann", home))  // Looking lifts nothing.

    expect lift_as_shown(shown).json_at("effect") == shown.json_at("lifting")
    refusal = ask("ann", guesser)
    expect refusal.text_at("retry_at") == shown.text_at("lifting.stays_closed.0.until")
    expect refusal.text_at("restrictions.0.id") == shown.text_at("lifting.stays_closed.0.by.0")
    for i in 0..20 { expect is_allowed(ask("ann", "192.0.2.{i}")) }
    expect not is_allowed(ask("ann", home))
  })
}

test "three lifts let one source close an account" {
  with_server(() => {
    stop_clock_at(noon)
    for _ in 0..3 {
      fail_times(5, "ann", home)
      shown = look_at(ask("ann", home))
      expect shown.text_at("restriction.kind") == "account_and_source"
      expect lift_as_shown(shown).status() == 200
    }

    fail_times(5, "ann", home)
    refusal = ask("ann", "192.0.2.9")
    expect not is_allowed(refusal) and time_at(refusal, "retry_at") == noon + 3m
    expect column(refusal, "restrictions", "kind") == ["account"]
  })
}

test "a lift doesn't forgive attempts in flight" {
  with_server(() => {
    fail_times(2, "ann", home)
    for _ in 0..3 { _ = ask("ann", home) }
    expect lift_as_shown(look_at(ask("ann", home))).int_at("effect.tries") == 2
    fail_times(2, "ann", home)
    expect not is_allowed(ask("ann", home))
  })
}

test "a recognized device's restriction can be lifted" {
  with_server(() => {
    sign_in_from(laptop, "ann")
    fail_from(laptop, "ann", 5)
    fail_times(5, "ann", home)
    lifted = lift_as_shown(look_at(ask_from(laptop, "ann", home)))
    expect lifted.int_at("effect.reopens.size") == 1
    expect is_allowed(ask_from(laptop, "ann", home)) and not is_allowed(ask("ann", home))
  })
}

test "a lift needs a reason, and is recorded once when two people make it" {
  with_server(() => {
    fail_times(5, "ann", home)
    shown = look_at(ask("ann", home))
    expect lift_as_shown(shown, reason: " ").status() == 400
    statuses = simulate(only: [], () => tasks.map_index(2, _ => lift_as_shown(shown).status()))
    expect statuses.sorted() == [200, 404]

    record = sam().get("/lifts")
    expect record.int_at("lifts.size") == 1 and record.text_at("lifts.0.by") == "sam"
    expect record.text_at("lifts.0.reason") == "Ann called, ticket 12"
    expect record.text_at("lifts.0.restriction.source") == home
  })
}

test "a lift has to quote a preview of that restriction" {
  with_server(() => {
    for account in ["ann", "bo"] { fail_times(5, account, home) }
    path = "{restriction_path(ask("ann", home))}/lift"
    other = look_at(ask("bo", home)).text_at("lifting.preview")
    expect sam().post(path, `{"reason":"a call"}`).status() == 400
    own = look_at(ask("ann", home)).text_at("lifting.preview")
    middle = own.size / 2
    mistyped = own[..middle] + (if own[middle] == '0' { "1" } else { "0" }) + own[middle + 1..]
    for preview in ["", other, own[1..], mistyped, "0".repeat(32), "€".repeat(20)] {
      body = json.object().put("reason", "a call").put("preview", preview).finish()
      expect is_stale(sam().post(path, body), "isn't a preview of this restriction")
    }

    expect not is_allowed(ask("ann", home))
  })
}

test "an attempt that's in flight again after the clock is set back isn't forgiven" {
  with_server(() => {
    fail_times(3, "ann", home)
    for _ in 0..2 { _ = ask("ann", home) }
    move_clock(6m)
    shown = look_at(ask("ann", home))
    move_clock(-6m)
    expect shown.int_at("lifting.tries") == 5 and lift_as_shown(shown).int_at("effect.tries") == 3
  })
}

test "the largest preview can be quoted" {
  set_time_limit(120s)
  with_server(() => {
    // It guesses as fast as it may for an hour, at accounts whose names are as long as can be.
    guesser = "2001:dbff:ffff:ffff::1"
    var accounts = List<Text>()
    for _ in 0..58 {
      move_clock(1m)
      loop {
        account = "{accounts.size}".pad_end(256, 'a')
        if not is_allowed(ask(account, guesser)) { break }
        accounts.push(account)
      }
    }

    // Others then close each of those accounts.
    for i, account in accounts {
      for n in 0..20 { _ = ask(account, "10.0.{i}.{n}") }
    }

    // That took a while, so some of those scores have room for one more.
    for i, account in accounts { _ = ask(account, "10.1.{i}.0") }
    _ = ask("ann", guesser)
    shown = look_at(ask("ann", guesser))
    expect shown.int_at("lifting.stays_closed.size") > 120
    expect shown.text_at("lifting.preview").size > 65_536
    expect lift_as_shown(shown, reason: "\u{1}".repeat(1000)).status() == 200
  })
}

test "attempts that were in flight at the look aren't forgiven unseen" {
  with_server(() => {
    guesser = "203.0.113.9"
    attempts = List.filled_by(5, _ => ask("ann", guesser))
    shown = look_at(ask("ann", guesser))
    expect shown.int_at("lifting.tries") == 0 and shown.int_at("lifting.reopens.size") == 0

    if each(true, false) {
      for attempt in attempts { expect report(attempt, "failure").status() == 204 }
    } else {
      move_clock(6m)
    }

    expect lift_as_shown(shown).int_at("effect.tries") == 0 and not is_allowed(ask("ann", guesser))
    again = look_at(ask("ann", guesser))
    expect again.int_at("lifting.tries") == 5
    expect lift_as_shown(again).json_at("effect") == again.json_at("lifting")
  })
}

test "one look doesn't lift the next restriction on the same score" {
  with_server(() => {
    fail_times(5, "ann", home)
    shown = look_at(ask("ann", home))
    expect lift_as_shown(shown).status() == 200
    fail_times(5, "ann", home)
    expect lift_as_shown(shown).status() == 409 and not is_allowed(ask("ann", home))
  })
}

test "a lift doesn't reopen a source that was shown as staying closed" {
  with_server(() => {
    guesser = "203.0.113.1"
    fail_times(5, "ann", guesser)
    for i in 0..5 { fail_times(3, "ann", "198.51.100.{i}") }
    shown = look_at(ask("ann", home))
    expect lift_as_shown(look_at(ask("ann", guesser))).status() == 200
    expect lift_as_shown(shown).status() == 409 and not is_allowed(ask("ann", guesser))
  })
}

test "guesses at other accounts don't hold up a lift" {
  with_server(() => {
    guesser = "203.0.113.1"
    for i in 0..49 { fail_times(1, "user{i}", guesser) }
    fail_times(1, "ann", guesser)
    for i in 0..19 { fail_times(1, "ann", "198.51.100.{i}") }
    shown = look_at(ask("ann", home))
    move_clock(90s)
    fail_times(1, "bo", guesser)
    expect lift_as_shown(shown).json_at("effect.reopens") == shown.json_at("lifting.reopens")
  })
}

test "a lift that races with a report gives the tries that were shown" {
  with_server(() => {
    fail_times(4, "ann", home)
    fifth = ask("ann", home)
    shown = look_at(ask("ann", home))
    replies = simulate(only: [], () => {
      tasks.map_index(2, i => if i == 0 { lift_as_shown(shown) } else { report(fifth, "failure") })
    })

    tries = List.filled_by(5, _ => ask("ann", home)).count(is_allowed)
    expect (replies[0].status(), tries) == (200, 4)
  })
}

test "a guess between the look and the lift stays counted, and doesn't hold it up" {
  with_server(() => {
    guesser = "203.0.113.9"
    fail_times(5, "ann", guesser)
    move_clock(11m)
    shown = look_at(ask("ann", guesser))
    expect shown.int_at("lifting.tries") == 5
    move_clock(1m)
    fail_times(1, "ann", guesser)
    move_clock(1m)

    lifted = lift_as_shown(shown)
    expect lifted.status() == 200 and lifted.int_at("effect.tries") == 4
    fail_times(4, "ann", guesser)
    expect 707_000 < ask("ann", guesser).int_at("wait_ms") <= 708_000  // until 24:48 from the start
    expect is_stale(lift_as_shown(shown), "has been lifted since")
  })
}

test "a failure that's reported between the look and the lift stays counted" {
  with_server(() => {
    fail_times(4, "ann", home)
    fifth = ask("ann", home)
    shown = look_at(ask("ann", home))
    expect report(fifth, "failure").status() == 204

    lifted = lift_as_shown(shown)
    expect lifted.status() == 200 and lifted.int_at("effect.tries") == 4
    fail_times(4, "ann", home)
    expect not is_allowed(ask("ann", home))
  })
}

test "a source can be lifted while it goes on guessing" {
  with_server(() => {
    for i in 0..50 { fail_times(1, "user{i}", home) }
    move_clock(1m)
    shown = look_at(ask("ann", home))
    move_clock(12s)
    fail_times(1, "bo", home)
    move_clock(72s)
    fail_times(1, "cy", home)
    move_clock(36s)

    lifted = lift_as_shown(shown)
    expect lifted.status() == 200 and lifted.int_at("effect.tries") == 48
    expect lifted.int_at("effect.reopens.size") == 52
  })
}

test "an account isn't lifted with a preview from before one of its sources was" {
  with_server(() => {
    for i in 0..4 { fail_times(5, "ann", "198.51.100.{i}") }
    shown = look_at(ask("ann", home))
    expect shown.int_at("lifting.stays_closed.size") == 4
    move_clock(1m)
    expect lift_as_shown(look_at(ask("ann", "198.51.100.2"))).status() == 200

    rows = stored_rows()
    expect is_stale(lift_as_shown(shown), "was shown as staying closed")
    expect stored_rows() == rows
    lifted = lift_as_shown(look_at(ask("ann", home)))
    expect lifted.int_at("effect.reopens.size") == 1
    expect lifted.text_at("effect.reopens.0.source") == "198.51.100.2"
    for i in 0..4 { expect is_allowed(ask("ann", "198.51.100.{i}")) == (i == 2) }
  })
}

fn lifted_kinds(query: Str) -> List<Text> {
  column(sam().get("/lifts{query}"), "lifts", "restriction.kind")
}

test "staff find the lifts that name an account, newest first and a page at a time" {
  with_server(() => {
    for account in ["ann", "bo"] {
      fail_times(5, account, home)
      expect lift_as_shown(look_at(ask(account, home))).status() == 200
    }

    for i in 0..40 { fail_times(1, "user{i}", home) }
    expect lift_as_shown(look_at(ask("ann", home))).status() == 200
    expect lifted_kinds("?account=ANN") == ["account_and_source"]
    expect sam().get("/lifts?account=ANN").text_at("lifts.0.restriction.account") == "ann"
    expect lifted_kinds("?account=cy").is_empty()
    expect lifted_kinds("") == ["source", "account_and_source", "account_and_source"]

    sign_in_from(laptop, "Ann")
    fail_from(laptop, "Ann", 5)
    expect lift_as_shown(look_at(ask_from(laptop, "Ann", home))).status() == 200
    expect lifted_kinds("?account=ann&limit=1") == ["device"]
    next = sam().get("/lifts?account=ann&limit=1").text_at("next")
    expect lifted_kinds("?account=Ann&from={next}") == ["account_and_source"]
  })
}
