// What everybody is told once the clock has been set back. It only moves when it's set.
import server/scenarios
import ./scenes {
  ask, ask_with, fail_times, home, is_allowed, issue_for, noon, sam, stop_clock_at, time_at,
  with_server,
}

with scenarios

// Runs a scene in which Ann's restriction and Cy's pass both end at 12:12, and gives it the code.
fn at_noon(scene: fn(Text)) {
  with_server(() => {
    stop_clock_at(noon)
    fail_times(5, "ann", home)
    scene(issue_for("cy", minutes: 12).text_at("code"))
  })
}

fn is_listed() -> Bool {
  sam().get("/restrictions?account=ann").int_at("restrictions.size") == 1
}

fn status() -> Text { sam().get("/passes").text_at("passes.0.status") }

test "a wait that's stated just after the clock is set back is the whole wait" {
  at_noon(_ => {
    stop_clock_at(noon - 45s)
    refusal = ask("ann", home)
    expect time_at(refusal, "retry_at") == noon + 12m and refusal.json_at("exact") == "true"
    expect refusal.int_at("wait_ms") == 765_000
    stop_clock_at(noon - 45s + 764_999ms)
    expect not is_allowed(ask("ann", home))
    stop_clock_at(noon - 45s + 765_000ms)
    expect is_allowed(ask("ann", home))
  })
}

test "staff and applications are told the same just after the clock is set back" {
  at_noon(code => {
    stop_clock_at(noon + 12m + 10s)
    expect is_allowed(ask("bo", "192.0.2.9"))
    stop_clock_at(noon + 11m + 25s)
    expect (status() == "live") == (ask_with(code, none, "cy").text_at("pass") == "accepted")
    expect is_listed() == not is_allowed(ask("ann", home))
  })
}
