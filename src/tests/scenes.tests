// Helpers for the tests that run the real server on a simulated network, disk and clock.
import json
import time
import server/scenarios { Reply, TestClient, as_user, checkpoint, main_host, move_clock }
import ../main

pub const home = "192.0.2.1"

pub const tokens = [
  "APP_TOKENS=shop:shop-token-0123456789,mail:mail-token-0123456789",
  "STAFF_TOKENS=sam:sam-token-0123456789,kim:kim-token-0123456789",
]

pub fn with_server(scene: fn()) { scenarios.run(main.main, settings: tokens, scene) }

pub fn client(name: Str) -> TestClient {
  as_user(name).with_header("authorization", "Bearer {name}-token-0123456789")
}

pub fn shop() -> TestClient { client("shop") }

pub fn sam() -> TestClient { client("sam") }

pub fn question(account: Str, source: Str) -> Text {
  json.object().put("account", account).put("source", source).finish()
}

pub fn ask(account: Str, source: Str) -> Reply {
  shop().post("/attempts", question(account, source))
}

pub fn is_allowed(reply: Reply) -> Bool { reply.json_at("allowed") == "true" }

// Reports the result of the attempt that a reply allowed.
pub fn report(allowed: Reply, outcome: Str, app: Str = "shop") -> Reply {
  body = json.object().put("result", outcome).finish()
  client(app).put("/attempts/{allowed.text_at("attempt")}/result", body)
}

pub fn fail_times(times: Int, account: Str, source: Str) {
  for _ in 0..times {
    expect report(ask(account, source), "failure").status() == 204
  }
}

// Returns the path of the narrowest restriction in a refusal.
pub fn restriction_path(refusal: Reply) -> Text {
  "/restrictions/{refusal.text_at("restrictions.0.id")}"
}

// Returns what staff are shown of that restriction.
pub fn look_at(refusal: Reply) -> Reply { sam().get(restriction_path(refusal)) }

// Lifts the restriction that a reply explained to staff.
pub fn lift_as_shown(shown: Reply, reason: Str = "Ann called, ticket 12") -> Reply {
  body = json.object().put("reason", reason).put("preview", shown.text_at("lifting.preview"))
  sam().post("/restrictions/{shown.text_at("restriction.id")}/lift", body.finish())
}

pub const laptop = "laptop-secret-0123456789"
pub const phone = "phone-secret-0123456789"
pub const tablet = "tablet-secret-0123456789"

pub fn ask_from(device: Str, account: Str, source: Str) -> Reply {
  body = json.object().put("account", account).put("source", source).put("device", device)
  shop().post("/attempts", body.finish())
}

pub fn sign_in_from(device: Str, account: Str) {
  expect report(ask_from(device, account, home), "success").status() == 204
}

pub fn fail_from(device: Str, account: Str, times: Int) {
  for _ in 0..times {
    expect report(ask_from(device, account, home), "failure").status() == 204
  }
}

pub fn is_recognized(reply: Reply) -> Bool { reply.json_at("recognized") == "true" }

pub fn issue_for(
  account: Str,
  minutes: Int? = none,
  reason: Str = "Ann called, ticket 12",
) -> Reply {
  body = json.object().put("account", account).put("reason", reason).put("minutes", minutes)
  sam().post("/passes", body.finish())
}

pub fn ask_with(
  code: Text?,
  device: Text?,
  account: Str = "ann",
  source: Str = home,
  app: Str = "shop",
) -> Reply {
  body = json.object().put("account", account).put("source", source).put("device", device)
  client(app).post("/attempts", body.put("pass", code).finish())
}

// Returns one field from each item of a list in a reply.
pub fn column(reply: Reply, list: Str, field: Str) -> List<Text> {
  List.filled_by(reply.int_at("{list}.size"), i => reply.text_at("{list}.{i}.{field}"))
}

pub fn time_at(reply: Reply, path: Str) -> Moment {
  time.parse(reply.text_at(path)) else panic("not a time")
}

pub fn pass_path(issued: Reply) -> Text { "/passes/{issued.text_at("pass.id")}" }

pub const noon = Moment.from_seconds(1_803_902_400)  // on the day that a scene starts

// A call takes time to arrive, so only a clock that's stopped gives it an exact moment.
pub fn stop_clock_at(to: Moment) {
  main_host().set_clock_speed(0)
  move_clock(to - Moment.from_ms(checkpoint().at))
}

pub fn is_accepted(reply: Reply) -> Bool {
  is_allowed(reply) and reply.text_at("pass") == "accepted"
}
