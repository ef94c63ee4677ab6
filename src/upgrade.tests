// Opens data that an earlier build could have saved, and that this one's rules wouldn't let it.
import tasks
import server/rules
import server/saved_state { Tx }
import server/scenarios { start }
import server/store
import ./attempt { Attempt }
import ./main
import ./scenes {
  ask_from, home, is_recognized, laptop, phone, report, sam, shop, sign_in_from, tokens,
}
import ./scope { Scope, SignIn }
import ./score { Score }
import ./state { Device }

with scenarios

// The tables as they were saved, with no rules.
type Earlier {
  scores: store.Table<Scope, Score> = store.Table(),
  attempts: store.Table<Text, Attempt> = store.Table(),
  devices: store.Table<(Text, Text), Device> = store.Table(),
}

Earlier is store.Tables

Earlier is saved_state.Stored {
  fn rules(_before: Earlier, _after: Earlier, edit _tx: Tx) {}
}

fn Earlier.recognize(edit self, secret: Str, account: Str, now: Moment) {
  id = SignIn(account, :v4(1), secret).device else panic("it has a secret")
  @devices.insert((account, id), Device { recognized_at: now, last_success_at: now })
}

// Ann has her laptop, and Mal has 100 devices for each of three spellings.
fn save_earlier_data() {
  database = saved_state.Database<Earlier>.new()
  with saved_state.Store = database.open() {
    database.upkeep().run(() => database.change(rules.no_caller(), (state, tx) => {
      state.recognize(laptop, "ann", tx.now)
      for i in 0..300 { state.recognize(window(i), spelling(i), tx.now) }
    }))
  }
}

fn window(i: Int) -> Text { "private window number {i}" }

fn spelling(i: Int) -> Text { ["mal", "Mal", "MAL"][i % 3] }

fn either_build() -> u8 {
  if Env.get("BUILD") != "earlier" { return main.main() }
  save_earlier_data() catch _ { return 1 }
  0
}

fn after_upgrade(scene: fn()) {
  scenarios.run(either_build, autostart: false, settings: tokens, () => {
    expect scenarios.run_command("BUILD=earlier").exit_code == 0
    start([])
    scene()
  })
}

fn device_count(account: Str) -> Int {
  sam().get("/devices?account={account}").int_at("devices.size")
}

test "an account that has over 100 devices keeps them, and a new one replaces one" {
  after_upgrade(() => {
    sign_in_from(window(0), spelling(0))
    expect device_count("mal") == 300
    sign_in_from(phone, each("mal", "mAl"))
    expect device_count("mal") == 300 and device_count("ann") == 1
    expect is_recognized(ask_from(window(0), spelling(0), home))
  })
}

test "a reset of over a batch of devices forgets them all, even as their successes arrive" {
  set_time_limit(120s)
  after_upgrade(() => {
    in_flight = List.filled_by(3, i => ask_from(window(i), spelling(i), home))
    replies = simulate(only: [], () => tasks.map_index(4, i => {
      if i == 0 {
        shop().delete("/devices?account=mal")
      } else {
        report(in_flight[i - 1], "success")
      }
    }))

    expect replies.all(reply => reply.status() == 204)
    expect device_count("mal") == 0 and device_count("ann") == 1
  })
}
