// Says whether the disk would save a question. Only a real save can tell, so one is made every few
// seconds, whether or not anybody is asking.
import error
import tasks
import server/http
import server/rules
import ../state { database }

// Together these are under the 30 seconds in which /healthz has to follow the disk.
const pause = 10s
const time_to_save = 15s

// The largest question saves about 12 KB, and a smaller probe could fit where that doesn't.
const probe_size = 16_384

pub locked port Health = LastSave

pub port type LastSave { has_worked: Bool = true }

pub fn LastSave.new() -> LastSave { LastSave {} }

pub fn LastSave.is_ok(self) -> Bool { @has_worked }

internal fn LastSave.record(edit self, has_worked: Bool) { @has_worked = has_worked }

pub fn add_routes(edit router: http.Router<Text>) {
  router.health("/healthz", () => Health.is_ok())
  router.background(() => {
    loop {
      // A save that hangs can't be cut short, so its time is kept beside it.
      _ = tasks.race(
        () => Health.record(can_save()),
        () => {
          if Timer.sleep(time_to_save) is :woke { Health.record(false) }
        },
      )

      if Timer.sleep(pause) is not :woke { return }
    }
  })
}

// This doesn't use the room that the store keeps for a full disk, since an unknown device can't.
fn can_save() -> Bool {
  // Once the row is there, this adds no data, so short memory doesn't stop it.
  database.change(rules.no_caller(), (state, _) => {
    state.probes.put(0, " ".repeat(probe_size))
  }) catch error.Error(problem) {
    return problem.cause is :no_memory and can_save_a_refusal()  // The store has logged why.
  }

  true
}

// With no memory even for that row, only refusals are answered, and all that they save is an id.
fn can_save_a_refusal() -> Bool {
  _ = database.change(rules.no_caller(), (_, tx) => tx.new_id()) catch error.Error(_) {
    return false
  }

  true
}
