// The routes that applications call around each sign-in.
import addr
import error
import json { Json }
import serving
import server/http { Request, Response }
import server/jobs
import server/rules
import server/verbs { Verbs }
import ./attempt { Outcome, report_window }
import ./callers { Application }
import ./lockout { BadReport }
import ./restriction { Restriction }
import ./scope { Account, DeviceSecret, SignIn }
import ./state { database }

pub fn add_routes(edit router: http.Router<Text>) {
  router.write("POST /attempts", answer)
  router.write("PUT /attempts/:id/result", record_result)
  router.background(() => {
    jobs.when_due(
      database,
      state => state.attempts.times(it => it.expires),
      (state, tx, id) => { lockout.expire(edit state, id, tx.now) },
    )
  })
}

data Question is Json { account: Account, source: addr.Addr, device: DeviceSecret? }
data Allowed is Json { allowed: Bool = true, recognized: Bool, attempt: Text, report_by: Moment }

// If it isn't `exact`, attempts in flight may succeed and end the wait sooner.
data Refused is Json {
  allowed: Bool = false,
  recognized: Bool,
  retry_at: Moment,
  wait_ms: Int,
  exact: Bool,
  restrictions: List<Restriction>,
}

// The store refuses additions at 75% of the memory limit, and its reserve ends at 77%. So unknown
// devices are stopped well short of that, or strangers could leave recognized ones too little room.
const memory_percent_for_strangers = 60

fn answer(app: Application, request: Request, question: Question) -> Response {
  sign_in = SignIn(question.account, question.source, question.device)
  is_memory_short = serving.lasts_past(memory_percent_for_strangers, 0)

  // A stored "allowed" would be a try that isn't counted, so every request is decided afresh.
  database.write(request, rules.caller(app.caller).ignore_idempotency_key(), (state, tx) => {
    recognized = state.recognizes(sign_in)
    if recognized { tx.allow_when_full() }  // It may be strangers who filled the store.

    id = tx.new_id()
    if lockout.ask(edit state, tx.user_id, id, sign_in, tx.now) {
      if is_memory_short and not recognized {
        fail error.new(507, "The memory that's left is for recognized devices.", code: "memory")
      }

      return http.json_of(200, Allowed {
        recognized,
        attempt: id,
        report_by: tx.now + report_window,
      })
    }

    retry_at = lockout.opens_at(state, sign_in, tx.now)
    exact = lockout.soonest_opens_at(state, sign_in, tx.now) == retry_at
    wait_ms = (retry_at - tx.now).ms()
    restrictions = restriction.against(state, sign_in, tx.now)
    http.json_of(200, Refused { recognized, retry_at, wait_ms, exact, restrictions })
  })
}

data Report is Json { result: Outcome }

fn record_result(app: Application, request: Request, id: Str, report: Report) -> Response {
  // A report is safe to repeat as it is, so there's no need to store a response for it.
  database.write(request, rules.caller(app.caller).ignore_idempotency_key(), (state, tx) => {
    tx.allow_when_full()  // A success that can't be saved would stay a failure.
    lockout.report(edit state, tx.user_id, id, report.result, tx.now) catch BadReport(problem) {
      fail match problem {
        :unknown_attempt => error.not_found()
        :already_reported => error.conflict("It has another result.", code: "already_reported")
        :too_late => error.conflict("The time to report it has passed.", code: "too_late")
      }
    }

    http.empty(204)
  })
}
