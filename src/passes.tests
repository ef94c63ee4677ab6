import tasks
import time
import server/scenarios {
  Reply, anonymous, checkpoint, count_writes_containing, move_clock, stored_rows,
}
import ./scenes { client, issue_for, sam, shop, with_server }

with scenarios

fn time_at(reply: Reply, path: Str) -> Moment {
  time.parse(reply.text_at(path)) else panic("not a time")
}

fn path_of(issued: Reply) -> Text { "/passes/{issued.text_at("pass.id")}" }

fn statuses(query: Str = "") -> List<Text> {
  list = sam().get("/passes{query}")
  List.filled_by(list.int_at("passes.size"), i => list.text_at("passes.{i}.status"))
}

test "a pass is on record, and is live for 15 minutes, or as many as staff say" {
  with_server(() => {
    minutes: Int? = each(none, 1, 60)
    issued = issue_for(" Ann", minutes)
    expect issued.status() == 201 and issued.is_time_near("pass.at", 0s)
    expect issued.text_at("pass.account") == " Ann" and issued.text_at("pass.by") == "sam"
    expect issued.text_at("pass.reason") == "Ann called, ticket 12"
    expect issued.json_at("pass.attempts") == "[]" and not issued.contains("revoked")
    expect sam().get("/passes").json_at("passes.0") == issued.json_at("pass")

    expires_at = time_at(issued, "pass.expires_at")
    expect expires_at == time_at(issued, "pass.at") + 1m * (minutes else 15)
    move_clock(expires_at - Moment.from_ms(checkpoint().at) - 1ms)
    expect statuses() == ["live"]
    move_clock(1ms)
    expect statuses() == ["expired"]
  })
}

test "a pass needs an account, a reason and 1 to 60 minutes" {
  with_server(() => {
    for minutes in [0, 61] { expect issue_for("ann", minutes).status() == 400 }
    for reason in [" ", "r".repeat(1001)] {
      expect issue_for("ann", reason: reason).status() == 400
    }

    expect issue_for(" ").status() == 400
    expect statuses().is_empty()
  })
}

test "only staff can issue, list or revoke passes" {
  with_server(() => {
    path = path_of(issue_for("ann"))
    for (caller, status) in [(shop(), 403), (anonymous(), 401)] {
      expect caller.post("/passes", `{"account":"ann","reason":"a call"}`).status() == status
      expect caller.get("/passes").status() == status and caller.delete(path).status() == status
    }

    expect statuses() == ["live"]
  })
}

test "a pass is revoked in the name of whoever did it first" {
  with_server(() => {
    path = path_of(issue_for("ann"))
    move_clock(each(1m, 1h))
    expect client("kim").delete(path).status() == 204
    listed = sam().get("/passes")
    expect statuses() == ["revoked"] and listed.text_at("passes.0.revoked_by") == "kim"
    expect listed.is_time_near("passes.0.revoked_at", 0s)

    rows = stored_rows()
    move_clock(1m)
    expect sam().delete(path).status() == 204 and sam().delete("/passes/nothing").status() == 404
    expect stored_rows() == rows
  })
}

test "a new pass revokes the account's live one, even if they're issued at once" {
  with_server(() => {
    _ = issue_for("bo")
    replies =
      simulate(only: [], () => tasks.map_index(3, i => issue_for(["ann", "Ann", "ANN "][i])))
    expect replies.all(it => it.status() == 201)
    expect statuses() == ["live", "revoked", "revoked", "live"]
    expect sam().get("/passes").text_at("passes.1.revoked_by") == "sam"
  })
}

test "setting the clock back doesn't give an account two live passes" {
  with_server(() => {
    _ = issue_for("ann")
    move_clock(20m)
    _ = issue_for("ann")
    expect statuses() == ["live", "expired"]
    move_clock(-20m)
    expect statuses() == ["live", "expired"]
  })
}

test "staff list an account's passes in any spelling, a page at a time" {
  with_server(() => {
    for account in ["ann", "bo", "Ann", "cy"] { _ = issue_for(account) }
    expect statuses("?account=ANN") == ["live", "revoked"] and statuses("?account=di").is_empty()
    for filter in ["", "account=ann&"] {
      next = sam().get("/passes?{filter}limit=1").text_at("next")
      expect statuses("?{filter}limit=1") + statuses("?{filter}from={next}")
        == statuses("?{filter}")
    }
  })
}

test "a code is shown once, and never saved or logged, even for an idempotency key" {
  with_server(() => {
    since = checkpoint()
    staff = sam().with_header("idempotency-key", "same")
    body = `{"account":"ann","reason":"a call"}`
    code = staff.post("/passes", body).text_at("code")
    again = staff.post("/passes", body)
    expect again.status() == 409 and again.text_at("error") == "already_done"
    expect statuses() == ["live"]
    expect not again.contains(code) and not sam().get("/passes").contains(code)
    expect count_writes_containing(code) == 0 and since.places_reached(code).is_empty()
  })
}
