// The routes that applications call around each sign-in.
import addr
import error
import json { Json }
import serving
import server/http { Request, Response }
import server/jobs
import server/rules
import server/verbs { Verbs }
import ../logic/lockout { are_open, is_allowed_at_best }
import ../logic/passes { Verdict, lets_in }
import ../logic/reporting { BadReport }
import ../logic/restrictions { is_open_or_listed }
import ../state { State, database }
import ../types/attempt { Outcome, report_window }
import ../types/pass { Code }
import ../types/restriction { Restriction }
import ../types/scope { Account, DeviceSecret, SignIn }
import ./callers { Application }

pub fn add_routes(edit router: http.Router<Text>) {
  router.write("POST /attempts", answer)
  router.write("PUT /attempts/:id/result", record_result)
  router.background(() => {
    jobs.when_due(
      database,
      state => state.attempts.times(it => it.expires),
      (state, tx, id) => {
        now = state.clock.refresh(tx.now)
        lockout.expire(edit state, id, now)
      },
    )
  })
}

data Question is Json { account: Account, source: addr.Addr, device: DeviceSecret?, pass: Code? }

data Allowed is Json {
  allowed: Bool = true,
  recognized: Bool,
  attempt: Text,
  report_by: Moment,
  pass: Verdict?,
}

// If it isn't `exact`, attempts in flight may succeed and end the wait sooner.
data Refused is Json {
  allowed: Bool = false,
  recognized: Bool,
  retry_at: Moment,
  wait_ms: Int,
  exact: Bool,
  restrictions: List<Restriction>,
  pass: Verdict?,
}

// The store refuses additions at 75% of the memory limit, and its reserve ends at 77%. So unknown
// devices are stopped well short of that, or strangers could leave recognized ones too little room.
const memory_percent_for_strangers = 60

fn answer(app: Application, request: Request, question: Question) -> Response {
  sign_in = SignIn(question.account, question.source, question.device)
  is_memory_short = serving.lasts_past(memory_percent_for_strangers, 0)

  // A stored "allowed" would be a try that isn't counted, so every request is decided afresh.
  database.write(request, rules.caller(app.caller).ignore_idempotency_key(), (state, tx) => {
    now = state.clock.refresh(tx.now)

    // Strangers may have filled the store.
    has_pass = passes.verdict(state, sign_in, question.pass, now) is some(:accepted)
    if has_pass or state.recognizes(sign_in) { tx.allow_when_full() }
    id = tx.new_id()
    decide(edit state, tx.user_id, id, sign_in, question.pass, now, is_memory_short)
  })
}

// Decides an attempt, and returns the very response that's sent.
fn decide(
  edit state: State,
  app: Str,
  id: Str,
  sign_in: SignIn,
  code: Code?,
  now: Moment,
  is_memory_short: Bool,
) -> Response {
  spec was = old state
  spec has_room = are_open(was, was.scopes_for(sign_in), now)
  spec told = passes.verdict(was, sign_in, code, now)
  spec has_pass = told is some(:accepted)
  claim fails == (not has_pass and has_room and is_memory_short and not was.recognizes(sign_in))
  claim if succeeds and (has_pass or has_room) {
    identical(result, http.json_of(200, permission(was, id, sign_in, told, now)))
      and state.attempts.row(id)?.sign_in == some(sign_in)
  }

  claim if succeeds and not has_pass and not has_room {
    identical(state, was) and identical(result, http.json_of(200, refusal(was, sign_in, told, now)))
  }

  // Whatever strangers have done, and however short memory is, a live pass's code gets in.
  claim every key: Text {
    if lets_in(was.passes.row(key), sign_in, code, now) { succeeds and has_pass }
  }

  // Nobody without its code uses up a pass.
  claim every key: Text {
    state.passes.row(key) == was.passes.row(key) or lets_in(was.passes.row(key), sign_in, code, now)
  }

  // An attempt by a pass counts in no score, and one with any other code counts as usual.
  claim if has_pass {
    identical(state.scores, was.scores) and state.attempts.row(id)?.pass is not none
  }

  claim if succeeds and not has_pass and has_room {
    every scope in was.scopes_for(sign_in) { state.score(scope).marks.last()?.attempt == some(id) }
  }

  pass = passes.verdict(state, sign_in, code, now)
  if passes.take_try(edit state, app, id, sign_in, code, now) {
    return http.json_of(200, permission(state, id, sign_in, pass, now))
  }

  if not lockout.ask(edit state, app, id, sign_in, now) {
    return http.json_of(200, refusal(state, sign_in, pass, now))
  }

  if is_memory_short and not state.recognizes(sign_in) {
    fail error.new(507, "The memory that's left is for recognized devices.", code: "memory")
  }

  http.json_of(200, permission(state, id, sign_in, pass, now))
}

fn permission(state: State, id: Str, sign_in: SignIn, pass: Verdict?, now: Moment) -> Allowed {
  claim result.allowed and result.attempt == id and result.report_by == now + 5m
  claim result.pass == pass

  Allowed {
    recognized: state.recognizes(sign_in),
    attempt: id,
    report_by: now + report_window,
    pass,
  }
}

fn refusal(state: State, sign_in: SignIn, pass: Verdict?, now: Moment) -> Refused {
  spec scopes = state.scopes_for(sign_in)
  claim not result.allowed and result.pass == pass

  // If nothing else happens, the sign-in is refused until `retry_at`, and no longer.
  claim every time: Moment {
    if time >= now { are_open(state, scopes, time) == (time >= result.retry_at) }
  }

  claim result.wait_ms == result.retry_at.ms() - now.ms()

  // It's `exact` just if the attempts in flight couldn't end it sooner by succeeding.
  claim result.exact == not any time: Moment {
    now <= time < result.retry_at and is_allowed_at_best(state, sign_in, now, time)
  }

  // It lists each of the sign-in's scores that's closed, and nothing else.
  claim every found in result.restrictions {
    scopes.has(found.scope()) and restrictions.is_true(found, state, now)
  }

  claim every scope in scopes { is_open_or_listed(state, scope, now, result.restrictions) }

  retry_at = lockout.opens_at(state, sign_in, now)
  soonest = lockout.soonest_opens_at(state, sign_in, now)
  Refused {
    recognized: state.recognizes(sign_in),
    retry_at,
    wait_ms: retry_at.ms() - now.ms(),
    exact: soonest >= retry_at,
    restrictions: restrictions.against(state, sign_in, now),
    pass,
  }
}

data Report is Json { result: Outcome }

fn record_result(app: Application, request: Request, id: Str, report: Report) -> Response {
  // A report is safe to repeat as it is, so there's no need to store a response for it.
  database.write(request, rules.caller(app.caller).ignore_idempotency_key(), (state, tx) => {
    tx.allow_when_full()  // A success that can't be saved would stay a failure.
    now = state.clock.refresh(tx.now)
    reporting.report(edit state, tx.user_id, id, report.result, now) catch BadReport(problem) {
      fail match problem {
        :unknown_attempt => error.not_found()
        :already_reported => error.conflict("It has another result.", code: "already_reported")
        :too_late => error.conflict("The time to report it has passed.", code: "too_late")
      }
    }

    http.empty(204)
  })
}
