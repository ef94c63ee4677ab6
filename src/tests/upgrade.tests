// Opens data that an earlier build could have saved, and that this one's rules wouldn't let it.
import json
import tasks
import server/rules
import server/saved_state { Tx }
import server/scenarios { start }
import server/store
import ../main
import ../state { Device }
import ../types/attempt { Attempt }
import ../types/preview { Preview, Promise }
import ../types/scope { Scope, SignIn, Source }
import ../types/score { Mark, Score }
import ./scenes {
  ask, ask_from, home, is_allowed, is_recognized, laptop, lift_as_shown, noon, phone, report, sam,
  shop, sign_in_from, stop_clock_at, time_at, tokens,
}

with scenarios

// The tables as they were saved, with no rules.
type Earlier {
  scores: store.Table<Scope, Score> = store.Table(),
  attempts: store.Table<Text, Attempt> = store.Table(),
  devices: store.Table<(Text, Text), Device> = store.Table(),
}

Earlier is store.Tables

Earlier is saved_state.Stored {
  fn rules(_before: Earlier, _after: Earlier, edit _tx: Tx) {}
}

fn Earlier.recognize(edit self, secret: Str, account: Str, now: Moment) {
  id = SignIn(account, :v4(1), secret).device else panic("it has a secret")
  @devices.insert((account, id), Device { recognized_at: now, last_success_at: now })
}

// A /64 was a source of its own.
fn Earlier.fail_at_noon(edit self, id: Str, source: Source) {
  sign_in = SignIn { account: "ann", name: "ann", source, device: none }
  attempt = Attempt {
    app: "shop",
    sign_in,
    was_recognized: false,
    allowed_at: noon,
    outcome: :failure,
  }

  @attempts.insert(id, attempt)
  for scope in attempt.scopes() {
    marks = (@scores.get(scope) else Score {}).marks + [Mark { attempt: id, at: noon }]
    @scores.put(scope, Score { marks })
  }
}

fn old_source(i: Int) -> Source { "2001:db8:0:10{i}::/64" }

// Ann has her laptop, and four /64s of one /56 have closed her account. Mal has 100 devices for
// each of three spellings.
fn save_earlier_data() {
  database = saved_state.Database<Earlier>.new()
  with saved_state.Store = database.open() {
    database.upkeep().run(() => database.change(rules.no_caller(), (state, tx) => {
      state.recognize(laptop, "ann", tx.now)
      for i in 0..20 { state.fail_at_noon("{i}", old_source(i / 5)) }
      for i in 0..300 { state.recognize(window(i), spelling(i), tx.now) }
    }))
  }
}

fn window(i: Int) -> Text { "private window number {i}" }

fn spelling(i: Int) -> Text { ["mal", "Mal", "MAL"][i % 3] }

fn either_build() -> u8 {
  if Env.get("BUILD") != "earlier" { return main.main() }
  save_earlier_data() catch _ { return 1 }
  0
}

fn after_upgrade(scene: fn()) {
  scenarios.run(either_build, autostart: false, settings: tokens, () => {
    expect scenarios.run_command("BUILD=earlier").exit_code == 0
    start([])
    scene()
  })
}

fn device_count(account: Str) -> Int {
  sam().get("/devices?account={account}").int_at("devices.size")
}

test "an account that has over 100 devices keeps them, and a new one replaces one" {
  after_upgrade(() => {
    sign_in_from(window(0), spelling(0))
    expect device_count("mal") == 300
    sign_in_from(phone, each("mal", "mAl"))
    expect device_count("mal") == 300 and device_count("ann") == 1
    expect is_recognized(ask_from(window(0), spelling(0), home))
  })
}

test "a reset of over a batch of devices forgets them all, even as their successes arrive" {
  set_time_limit(120s)
  after_upgrade(() => {
    in_flight = List.filled_by(3, i => ask_from(window(i), spelling(i), home))
    replies = simulate(only: [], () => tasks.map_index(4, i => {
      if i == 0 {
        shop().delete("/devices?account=mal")
      } else {
        report(in_flight[i - 1], "success")
      }
    }))

    expect replies.all(reply => reply.status() == 204)
    expect device_count("mal") == 0 and device_count("ann") == 1
  })
}

test "an IPv6 source starts afresh, and its old failures still count against the account" {
  after_upgrade(() => {
    stop_clock_at(noon + 1m)
    owner = ask_from(laptop, "ann", home)
    expect is_allowed(owner) and is_recognized(owner)
    for source in ["192.0.2.9", "2001:db8:0:100::1"] {
      expect time_at(ask("ann", source), "retry_at") == noon + 3m
    }

    for source in ["2001:db8:0:100::/56", old_source(2)] {
      listed = sam().get("/restrictions?source={source}")
      expect listed.int_at("restrictions.size") == 4
      expect listed.text_at("restrictions.2.source") == old_source(2)
    }

    stop_clock_at(noon + 12m)
    expect sam().get("/restrictions").int_at("restrictions.size") == 0
  })
}

test "a lift lets in no source that staff were told would stay closed, though it's now a /56" {
  after_upgrade(() => {
    stop_clock_at(noon + 1m)
    id = ask("ann", home).text_at("restrictions.0.id")
    old_preview = Preview {
      restriction: id,
      times_lifted: 0,
      failures: List.filled_by(20, i => "{i}"),
      promises: [Promise { account: "ann", source: old_source(0), until: noon + 12m }],
    }

    body = json.object().put("reason", "a call").put("preview", old_preview.quote()).finish()
    expect sam().post("/restrictions/{id}/lift", body).status() == 409

    shown = sam().get("/restrictions/{id}")
    expect shown.json_at("lifting.stays_closed") == "[]"
    expect shown.text_at("lifting.reopens.0.source") == "2001:db8:0:100::/56"
    expect lift_as_shown(shown).status() == 200 and is_allowed(ask("ann", "2001:db8:0:100::1"))
  })
}
