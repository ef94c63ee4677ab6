// Plays a scene with each of two secrets, and compares all that outsiders are sent.
import json
import server/scenarios { Reply, anonymous }
import server/two_worlds
import ./scenes {
  ask, ask_from, client, fail_from, fail_times, home, is_allowed, issue_for, laptop, lift_as_shown,
  look_at, phone, question, sam, sign_in_from, with_server,
}

with scenarios

// Leaves a device recognized, and restricted.
fn use_up(device: Str) -> Reply {
  sign_in_from(device, "ann")
  fail_from(device, "ann", 5)
  ask_from(device, "ann", home)
}

test "nothing about a device's secret reaches an application that wasn't given it" {
  set_time_limit(120s)

  // The test would send these the secret itself, or the id that's made from it, and those are meant
  // to tell. So the scene calls them, with guesses.
  except = ["POST /attempts", "DELETE /devices/:id"]
  two_worlds.run(with_server, except: except, scene: worlds => {
    mail = client("mail")
    _ = worlds.secretly_either(
      owner: sam(),
      outsiders: [mail, anonymous()],
      () => use_up(laptop),
      () => use_up(phone),
    )

    for i in 0..6 {
      expect is_allowed(mail.post("/attempts", question("ann", home))) == (i < 5)
    }

    guess = json.object().put("account", "ann").put("source", home).put("device", "g".repeat(20))
    expect not is_allowed(mail.post("/attempts", guess.finish()))
    expect mail.delete("/devices/{"0".repeat(32)}?account=ann").status() == 404
    order = `{"reason":"a call","preview":"1"}`
    expect mail.post("/restrictions/{"0".repeat(32)}/lift", order).status() == 403
    worlds.also_get(["/devices?account=ann", "/restrictions?account=ann"])
  })
}

test "a lift's reason reaches no application" {
  set_time_limit(120s)
  two_worlds.run(with_server, worlds => {
    mail = client("mail")
    fail_times(5, "ann", home)
    shown = look_at(ask("ann", home))
    _ = worlds.secretly_either(
      owner: sam(),
      outsiders: [mail, anonymous()],
      () => lift_as_shown(shown, "She's in hospital"),
      () => lift_as_shown(shown, "She's on holidays"),
    )

    for i in 0..6 {
      expect is_allowed(mail.post("/attempts", question("ann", home))) == (i < 5)
    }
  })
}

test "a pass's reason reaches no application" {
  set_time_limit(120s)
  two_worlds.run(with_server, worlds => {
    _ = worlds.secretly_either(
      owner: sam(),
      outsiders: [client("mail"), anonymous()],
      () => issue_for("ann", reason: "She's in hospital"),
      () => issue_for("ann", reason: "She's on holidays"),
    )

    guess = json.object().put("account", "ann").put("source", home).put("pass", "0123ABCDWXYZ")
    expect client("mail").post("/attempts", guess.finish()).text_at("pass") == "unknown"
    worlds.also_get(["/passes?account=ann"])
  })
}
