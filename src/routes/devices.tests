import runtime
import tasks
import server/scenarios {
  anonymous, checkpoint, count_writes_containing, move_clock, power_loss, set_disk_fault, start,
  stored_rows, wait,
}
import ../tests/scenes {
  ask, ask_from, column, fail_from, fail_times, home, is_allowed, is_recognized, laptop, phone,
  report, sam, shop, sign_in_from, tablet, with_server,
}
import ../types/scope { SignIn }

with scenarios

test "a recognized device gets in when its account and its source are closed" {
  with_server(() => {
    sign_in_from(laptop, "ann")
    fail_times(5, "ann", home)
    for i in 0..15 { fail_times(1, "ann", "198.51.100.{i}") }
    for i in 0..45 { fail_times(1, "user{i}", home) }
    power_loss()
    start([])

    expect not is_allowed(ask("ann", "203.0.113.1")) and not is_allowed(ask("bo", home))
    expect not is_allowed(ask_from(phone, "ann", home))
    for _ in 0..5 { expect is_allowed(ask_from(laptop, "ann", home)) }
  })
}

test "a recognized device's failures close that device alone, wherever it goes" {
  with_server(() => {
    sign_in_from(laptop, "ann")
    sign_in_from(phone, "ann")
    sign_in_from(laptop, "bo")
    fail_from(laptop, "ann", 5)

    expect 719_000 < ask_from(laptop, "ann", "203.0.113.1").int_at("wait_ms") <= 720_000
    expect is_allowed(ask_from(phone, "ann", home)) and is_allowed(ask_from(laptop, "bo", home))
    fail_times(5, "ann", home)
  })
}

test "only a success on that very account makes a device recognized" {
  with_server(() => {
    _ = report(ask_from(laptop, "ann", home), "failure")
    _ = ask_from(laptop, "ann", home)
    sign_in_from(laptop, "bo")
    sign_in_from(laptop, "ANN")
    expect not is_recognized(ask_from(laptop, "ann", home))
    sign_in_from(laptop, "ann")
    expect is_recognized(ask_from(laptop, "ann", home))
  })
}

test "a wait isn't called exact while the device may yet be recognized" {
  with_server(() => {
    fail_times(5, "ann", home)
    elsewhere = ask_from(phone, "ann", "198.51.100.1")
    expect ask_from(laptop, "ann", home).json_at("exact") == "true"
    expect ask_from(phone, "ann", home).json_at("exact") == "false"

    expect report(elsewhere, "success").status() == 204
    expect is_allowed(ask_from(phone, "ann", home))
  })
}

test "the owner gets in while strangers race for the last tries" {
  with_server(() => {
    sign_in_from(laptop, "ann")
    fail_times(3, "ann", home)
    allowed = simulate(only: [], () => {
      tasks.map_index(
        5,
        i => is_allowed(ask_from(if i == 4 { laptop } else { phone }, "ann", home)),
      )
    })

    expect allowed[4] and allowed[..4].count(it => it) == 2
  })
}

test "a device's secret has to be long, and is neither stored nor logged" {
  with_server(() => {
    since = checkpoint()
    expect ask_from("short", "ann", home).status() == 400
    sign_in_from(laptop, "ann@example.com")
    expect count_writes_containing("ann@example.com") > 0
    expect count_writes_containing(laptop) == 0 and since.places_reached(laptop).is_empty()
  })
}

test "a new device's success doesn't change the wait of an old one" {
  with_server(() => {
    sign_in_from(laptop, "ann")
    for i in 0..99 { sign_in_from("private window number {i}", "ann") }
    fail_from(laptop, "ann", 5)
    in_flight = ask_from(phone, "ann", "198.51.100.1")
    stated = ask_from(laptop, "ann", home)
    expect stated.json_at("exact") == "true"

    expect report(in_flight, "success").status() == 204
    expect is_recognized(ask_from(phone, "ann", home))
    again = ask_from(laptop, "ann", home)
    expect not is_allowed(again)
    expect again.text_at("retry_at") == stated.text_at("retry_at")
  })
}

test "staff can forget one device, and its restriction goes with it" {
  with_server(() => {
    sign_in_from(laptop, "ann")
    id = sam().get("/devices?account=ann").text_at("devices.0.id")
    sign_in_from(phone, "ann")
    attempts = List.filled_by(5, _ => ask_from(laptop, "ann", home))
    expect ask_from(laptop, "ann", home).text_at("restrictions.0.device") == id

    expect sam().delete("/devices/{id}?account=bo").status() == 404
    expect sam().delete("/devices/{id}?account=ann").status() == 204
    expect report(attempts[0], "success").status() == 204
    expect sam().get("/restrictions").int_at("restrictions.size") == 0
    expect not is_recognized(ask_from(laptop, "ann", home))
    expect is_recognized(ask_from(phone, "ann", home))
  })
}

test "a new device stays forgotten, whether its success comes just before or after" {
  with_server(() => {
    in_flight = ask_from(phone, "Ann", home)
    id = SignIn("Ann", :v4(1), phone).device else panic("it has a secret")
    replies = simulate(only: [], () => tasks.map_index(2, i => {
      if i == 0 { shop().delete("/devices/{id}?account=ann") } else { report(in_flight, "success") }
    }))

    expect replies.all(it => it.status() == 204) and spellings("ann").is_empty()
  })
}

test "after a password reset, a sign-in that was in flight recognizes nothing" {
  with_server(() => {
    sign_in_from(laptop, "ann")
    sign_in_from(laptop, "anna")
    thief = ask_from(phone, "ann", "203.0.113.1")
    expect shop().delete("/devices?account=ann").status() == 204
    expect report(thief, "success").status() == 204

    expect sam().get("/devices?account=ann").int_at("devices.size") == 0
    expect is_recognized(ask_from(laptop, "anna", home))
    sign_in_from(laptop, "ann")
    expect is_recognized(ask_from(laptop, "ann", home))
  })
}

// Returns the account of each device that staff are shown.
fn spellings(account: Str) -> List<Text> {
  column(sam().get("/devices?account={account}"), "devices", "account").sorted()
}

test "a password reset forgets the devices of every spelling, in flight or not" {
  with_server(() => {
    thief = "thief-secret-0123456789"
    sign_in_from(laptop, "ann")
    sign_in_from(thief, "ANN")
    sign_in_from(tablet, "anna")
    in_flight = ask_from(phone, "Ann", home)
    expect spellings("ann") == ["ANN", "ann"]

    expect shop().delete("/devices?account={each("ann", "aNN")}").status() == 204
    expect report(in_flight, "success").status() == 204
    for (device, account) in [(laptop, "ann"), (thief, "ANN"), (phone, "Ann")] {
      expect not is_recognized(ask_from(device, account, home))
    }

    expect is_recognized(ask_from(tablet, "anna", home))
  })
}

test "a request to forget devices that repeats an idempotency key forgets no more" {
  with_server(() => {
    app = shop().with_header("idempotency-key", "reset-fay")
    expect app.delete("/devices?account=fay").status() == 204
    sign_in_from(laptop, "fay")
    expect app.delete("/devices?account=fay").status() == 204 and spellings("fay") == ["fay"]

    again = shop().with_header("idempotency-key", "another").delete("/devices?account=fay")
    expect again.status() == 204 and spellings("fay").is_empty()
  })
}

test "a + in an account has to be escaped, or its devices aren't forgotten" {
  with_server(() => {
    sign_in_from(laptop, "ivy+shop")
    expect shop().delete("/devices?account=ivy+shop").status() == 204
    expect spellings("ivy%2Bshop") == ["ivy+shop"]
    expect shop().delete("/devices?account=ivy%2Bshop").status() == 204
    expect spellings("ivy%2Bshop").is_empty()
  })
}

test "a device is listed and forgotten under the name that restrictions show" {
  with_server(() => {
    sign_in_from(laptop, "Bo")
    expect not is_recognized(ask_from(laptop, "bo", home))
    expect spellings("bo") == ["Bo"]
    id = sam().get("/devices?account=bo").text_at("devices.0.id")
    in_flight = ask_from(laptop, "Bo", home)

    expect sam().delete("/devices/{id}?account=cy").status() == 404
    expect sam().delete("/devices/{id}?account=bo").status() == 204
    expect report(in_flight, "success").status() == 204
    expect not is_recognized(ask_from(laptop, "Bo", home))
  })
}

test "an account keeps 100 devices over all its spellings" {
  set_time_limit(120s)
  with_server(() => {
    sign_in_from(laptop, "mal")
    for i in 0..99 {
      move_clock(1s)
      sign_in_from("private window number {i}", ["Mal", "MAL", " mal"][i / 33])
    }

    is_restricted = each(false, true)
    if is_restricted { fail_from(laptop, "mal", 5) }
    stated = if is_restricted { ask_from(laptop, "mal", home).text_at("retry_at") } else { "" }
    sign_in_from(phone, "mAl")

    expect spellings("mal").size == 100 and spellings("mal").has("mal") == is_restricted
    again = ask_from(laptop, "mal", home)
    expect is_recognized(again) == is_restricted
    if is_restricted { expect again.text_at("retry_at") == stated }
    first = "private window number 0"
    expect is_recognized(ask_from(first, "Mal", home)) == not is_restricted
    expect not is_recognized(ask_from(first, "MAL", home))
  })
}

// slow/one_account.py has enough of them to fill the memory.
test "a device's failures go with it, whether they're reported before or after" {
  set_time_limit(120s)
  with_server(() => {
    stranger = ask_from(laptop, "mal", home)
    expect report(stranger, "failure").status() == 204
    sign_in_from(laptop, "mal")
    before = ask_from(laptop, "mal", home)
    after = ask_from(laptop, "mal", home)
    hopeful = ask_from(laptop, "mal", home)
    expect report(before, "failure").status() == 204

    is_replaced = each(true, false)
    if is_replaced {
      for i in 0..100 { sign_in_from("private window number {i}", "mal") }
    } else {
      expect shop().delete("/devices?account=mal").status() == 204
    }

    expect report(hopeful, "success").status() == 204
    expect report(after, "failure").status() == 204
    for it in [before, after] { expect report(it, "failure").status() == 404 }
    expect report(stranger, "failure").status() == 204
    expect is_recognized(ask_from(laptop, "mal", home)) == is_replaced
  })
}

// test/serve.py has so many attempts that one change couldn't forget them.
test "a reset of over a batch forgets them all, even as their successes arrive" {
  set_time_limit(120s)
  with_server(() => {
    sign_in_from(laptop, "anna")
    in_flight = List.filled_by(130, i => {
      (device, account) = ("private window number {i}", ["Ann", "ANN"][i % 2])
      sign_in_from(device, account)
      ask_from(device, account, home)
    })

    replies = simulate(only: [], () => {
      tasks.map_index(4, i => {
        if i == 0 {
          shop().delete("/devices?account=ann")
        } else {
          report(in_flight[i * 40], "success")
        }
      })
    })

    expect replies.all(reply => reply.status() == 204)
    for attempt in in_flight { expect report(attempt, "success").status() == 204 }
    expect spellings("ann").is_empty() and spellings("anna") == ["anna"]
  })
}

test "only staff list devices, and no stranger forgets them" {
  with_server(() => {
    expect shop().get("/devices?account=ann").status() == 403
    expect anonymous().delete(each("/devices?account=ann", "/devices/1?account=ann")).status()
      == 401
    expect shop().delete("/devices").status() == 400
  })
}

test "no device is allowed an attempt that can't be saved" {
  with_server(() => {
    sign_in_from(laptop, "ann")
    set_disk_fault(:full)
    expect ask("ann", home).status() == 507 and ask_from(laptop, "ann", home).status() == 507
    set_disk_fault(:ok)
    wait(10s)
    for _ in 0..5 { expect is_allowed(ask_from(laptop, "ann", home)) }
  })
}

// This is past even the recognized devices' share. slow/full_memory.py tests that they have one.
test "with no memory left, nobody gains a try, and reports and tidying go on" {
  with_server(() => {
    sign_in_from(laptop, "ann")
    fail_times(5, "ann", home)
    in_flight = ask_from(phone, "bo", home)
    runtime.simulate_memory_shortage(true)

    // Only the stranger is turned away before the store is asked.
    since = checkpoint()
    expect ask_from(laptop, "ann", home).status() == 507
    expect not since.was_logged("is for recognized devices")
    expect ask("cy", home).status() == 507 and since.was_logged("is for recognized devices")

    expect not is_allowed(ask("ann", home))
    expect report(in_flight, "success").status() == 204
    wait(61m)
    expect stored_rows("attempts").is_empty() and stored_rows("scores").is_empty()
  })
}
