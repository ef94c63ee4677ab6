import server/scenarios { Reply, anonymous, move_clock }
import ./scenes {
  ask, ask_from, fail_times, home, laptop, question, report, sam, shop, sign_in_from, with_server,
}

with scenarios

// Returns the path of the narrowest restriction in a refusal.
fn path_of(refusal: Reply) -> Text { "/restrictions/{refusal.text_at("restrictions.0.id")}" }

fn kinds(query: Str) -> List<Text> {
  list = sam().get("/restrictions{query}")
  List
    .filled_by(list.int_at("restrictions.size"), i => list.text_at("restrictions.{i}.kind"))
    .sorted()
}

test "staff see why a restriction began, and when it ends" {
  with_server(() => {
    _ = ask("Ann", home)
    move_clock(6m)
    _ = report(ask("ann", home), "success")
    fail_times(3, "ann", home)
    _ = ask("ann", home)
    refusal = ask("ann", home)
    move_clock(1m)

    shown = sam().get(path_of(refusal))
    expect shown.text_at("restriction.kind") == "account_and_source"
    expect shown.text_at("restriction.account") == "ann"
      and shown.text_at("restriction.source") == home
    expect shown.text_at("restriction.began_at") == shown.text_at("why.attempts.4.at")
    expect shown.text_at("restriction.ends_at") == refusal.text_at("retry_at")
    expect shown.json_at("restriction.exact") == "false"
    expect List.filled_by(5, i => shown.text_at("why.attempts.{i}.status"))
      == ["never_reported", "failed", "failed", "failed", "in_flight"]
    expect shown.json_at("why.score") == "4.817" and shown.int_at("why.limit") == 5
    expect shown.text_at("why.summary").contains("5 failed or unreported attempts")

    move_clock(10m)
    expect sam().get(path_of(refusal)).status() == 404 and kinds("").is_empty()
  })
}

test "staff find restrictions by account or by source, a page at a time" {
  with_server(() => {
    sign_in_from(laptop, "ann")
    for _ in 0..5 { _ = ask_from(laptop, "ann", home) }
    fail_times(5, "ann", home)
    for i in 0..15 { fail_times(1, "ann", "198.51.100.{i}") }
    for i in 0..45 { fail_times(1, "user{i}", home) }

    expect kinds("") == ["account", "account_and_source", "device", "source"]
    expect kinds("?account=ANN") == ["account", "account_and_source", "device"]
    expect kinds("?source={home}") == ["account_and_source", "source"]
    expect kinds("?account=user1").is_empty()
    expect sam().get("/restrictions?account=ann&source={home}").status() == 400

    next = sam().get("/restrictions?limit=3").text_at("next")
    expect (kinds("?limit=3") + kinds("?from={next}")).sorted() == kinds("")
    expect sam().get(path_of(ask("ann", "203.0.113.1"))).contains("at 16 sources, on this account")
    expect sam().get(path_of(ask("bo", home))).contains("at this source, on 46 accounts")
  })
}

test "applications can't do support's job, nor staff an application's" {
  with_server(() => {
    expect sam().post("/attempts", question("ann", home)).status() == 403
    expect report(ask("ann", home), "success", app: "sam").status() == 403
    for path in ["/restrictions", "/restrictions/1"] {
      expect shop().get(path).status() == 403 and anonymous().get(path).status() == 401
    }
  })
}
