// What everybody is told once the clock has been set back. It only moves when it's set.
import runtime
import server/scenarios
import ./scenes {
  ask, ask_with, fail_times, home, is_allowed, issue_for, noon, report, sam, stop_clock_at, time_at,
  with_server,
}

with scenarios

// Runs a scene in which Ann's restriction and Cy's pass both end at 12:12, and gives it the code.
fn at_noon(scene: fn(Text)) {
  with_server(() => {
    stop_clock_at(noon)
    fail_times(5, "ann", home)
    scene(issue_for("cy", minutes: 12).text_at("code"))
  })
}

fn is_listed() -> Bool {
  sam().get("/restrictions?account=ann").int_at("restrictions.size") == 1
}

fn status() -> Text { sam().get("/passes?account=cy").text_at("passes.0.status") }

test "a wait that's stated just after the clock is set back is the whole wait" {
  at_noon(_ => {
    stop_clock_at(noon - 45s)
    refusal = ask("ann", home)
    expect time_at(refusal, "retry_at") == noon + 12m and refusal.json_at("exact") == "true"
    expect refusal.int_at("wait_ms") == 765_000
    stop_clock_at(noon - 45s + 764_999ms)
    expect not is_allowed(ask("ann", home))
    stop_clock_at(noon - 45s + 765_000ms)
    expect is_allowed(ask("ann", home))
  })
}

test "staff and applications are told the same just after the clock is set back" {
  at_noon(code => {
    stop_clock_at(noon + 12m + 10s)
    expect is_allowed(ask("bo", "192.0.2.9"))
    stop_clock_at(noon + 11m + 25s)
    expect (status() == "live") == (ask_with(code, none, "cy").text_at("pass") == "accepted")
    expect is_listed() == not is_allowed(ask("ann", home))
  })
}

// The store's own time stands still through a step back of up to a minute, and follows a larger
// one.
type Offset = Int where -90_000 <= it <= 90_000
type Offsets = List<Offset> where 4 <= it.size <= 12

test "however the clock jumps about 12:12, everybody is told what's so by it" (offsets: Offsets) {
  set_time_limit(120s)
  at_noon(code => {
    var tries = 0
    for i, offset in offsets {
      now = noon + 12m + 1ms * offset
      has_ended = offset >= 0
      stop_clock_at(now)
      expect is_listed() == not has_ended
      expect status() == if has_ended { "expired" } else { "live" }

      reply = ask("ann", home)
      expect is_allowed(reply) == has_ended
      if has_ended {
        expect report(reply, "success").status() == 204
      } else {
        expect reply.int_at("wait_ms") == -offset
      }

      // A fifth try would leave the pass spent.
      if tries < 4 {
        verdict = ask_with(code, none, "cy", "192.0.2.{i}").text_at("pass")
        expect verdict == if has_ended { "expired" } else { "accepted" }
        if not has_ended { tries += 1 }
      }

      expect time_at(ask("user{i}", "192.0.2.9"), "report_by") == now + 5m
      expect time_at(issue_for("di"), "pass.at") == now
    }
  })
}

test "a wait is still stated just after the clock is set back, with no memory left" {
  at_noon(_ => {
    runtime.simulate_memory_shortage(true)
    stop_clock_at(noon - 45s)
    expect ask("ann", home).int_at("wait_ms") == 765_000
  })
}
