// Helpers for the tests that run the real server on a simulated network, disk and clock.
import json
import server/scenarios { Reply, TestClient, as_user }
import ./main

pub const home = "192.0.2.1"

pub fn with_server(scene: fn()) {
  scenarios.run(main.main, settings: ["APP_TOKENS=shop:shop-token-0123456789"], scene)
}

pub fn client(name: Str) -> TestClient {
  as_user(name).with_header("authorization", "Bearer {name}-token-0123456789")
}

pub fn shop() -> TestClient { client("shop") }

pub fn question(account: Str, source: Str) -> Text {
  json.object().put("account", account).put("source", source).finish()
}

pub fn ask(account: Str, source: Str) -> Reply {
  shop().post("/attempts", question(account, source))
}

pub fn is_allowed(reply: Reply) -> Bool { reply.json_at("allowed") == "true" }
