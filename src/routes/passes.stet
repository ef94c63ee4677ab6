// The routes by which support staff issue, list and revoke passes. attempts.stet takes their codes.
import error
import json { Json }
import server/http { Request, Response, Staff }
import server/verbs { Verbs }
import ../logic/passes { Record, Wanted }
import ../state { database }
import ../types/pass { new_code }
import ../wall_clock
import ./paging { History }

pub fn add_routes(edit router: http.Router<Text>) {
  claim before http.Router.adds(_, route, _) { route.entry is :staff }

  router.read("GET /passes", list_passes)
  router.write("POST /passes", issue_pass)
  router.write("DELETE /passes/:id", revoke_pass)
}

data Passes is Json { passes: List<Record>, next: Text? }

fn list_passes(_: Staff<Text>, request: Request, history: History) -> Passes {
  now = wall_clock.now()
  database.read(request, state => {
    page = history.page(state.passes, it => it.name, (id, it) => some(passes.record(id, it, now)))
    Passes { passes: page.items, next: page.next }
  })
}

data Issued is Json { pass: Record, code: Text }

fn issue_pass(staff: Staff<Text>, request: Request, wanted: Wanted) -> Response {
  code = new_code()
  database.write(request, staff, (state, tx) => {
    tx.allow_when_full()
    tx.mark_response_secret()
    id = tx.new_id()
    now = state.clock.refresh(tx.now)
    issued = passes.issue(edit state, id, tx.user_id, wanted, code, now)
    http.json_of(201, Issued { pass: passes.record(id, issued, now), code })
  })
}

fn revoke_pass(staff: Staff<Text>, request: Request, id: Str) -> Response {
  database.write(request, staff, (state, tx) => {
    if not state.passes.has(id) { fail error.not_found() }
    tx.allow_when_full()
    now = state.clock.refresh(tx.now)
    passes.revoke(edit state, id, tx.user_id, now)
    http.empty(204)
  })
}
