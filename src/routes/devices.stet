// The routes that list and forget an account's recognized devices.
import error
import json { Json }
import server/http { Request, Response, SignedIn, Staff }
import server/verbs { Verbs }
import ../logic/devices
import ../logic/forgetting
import ../state { database }
import ../types/scope { Account }

// Applications may forget devices as well as staff, as when a password is reset.
pub fn add_routes(edit router: http.Router<Text>) {
  router.read("GET /devices", list)
  router.write("DELETE /devices", delete_all)
  router.write("DELETE /devices/:id", delete_one)
}

data Owner is http.Query { account: Account }
data Listed is Json { id: Text, account: Text, recognized_at: Moment, last_success_at: Moment }
data Devices is Json { devices: List<Listed> }

fn list(_: Staff<Text>, request: Request, owner: Owner) -> Devices {
  database.read(request, state => {
    known = devices.of_account(state, owner.account)
    Devices {
      devices: known.map(((key, device)) => {
        Listed {
          id: key.1,
          account: key.0,
          recognized_at: device.recognized_at,
          last_success_at: device.last_success_at,
        }
      }),
    }
  })
}

fn delete_all(caller: SignedIn<Text>, request: Request, owner: Owner) -> Response {
  while forgetting.is_over_a_batch(database.state(), owner.account) {
    database.change(caller, (state, tx) => {
      tx.allow_when_full()
      forgetting.forget_a_batch(edit state, owner.account)
    })
  }

  // This takes all that's left, including whatever was recognized between the batches.
  database.write(request, caller, (state, tx) => {
    tx.allow_when_full()
    forgetting.forget(edit state, owner.account, none)
    http.empty(204)
  })
}

fn delete_one(caller: SignedIn<Text>, request: Request, id: Str, owner: Owner) -> Response {
  database.write(request, caller, (state, tx) => {
    tx.allow_when_full()
    now = state.clock.refresh(tx.now)
    if not forgetting.forget_one(edit state, owner.account, id, now) { fail error.not_found() }
    http.empty(204)
  })
}
