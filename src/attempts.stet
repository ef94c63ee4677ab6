// The routes that applications call around each sign-in.
import addr
import json { Json }
import server/http { Request, Response, SignedIn }
import server/rules
import server/verbs { Verbs }
import ./lockout
import ./scope { Account, SignIn }
import ./state { database }

pub fn add_routes(edit router: http.Router<Text>) { router.write("POST /attempts", answer) }

data Question is Json { account: Account, source: addr.Addr }
data Allowed is Json { allowed: Bool = true, attempt: Text }
data Refused is Json { allowed: Bool = false, retry_at: Moment, wait_ms: Int }

fn answer(app: SignedIn<Text>, request: Request, question: Question) -> Response {
  sign_in = SignIn(question.account, question.source)

  // A stored "allowed" would be a try that isn't counted, so every request is decided afresh.
  database.write(request, rules.caller(app).ignore_idempotency_key(), (state, tx) => {
    id = tx.new_id()
    if lockout.ask(edit state, id, sign_in, tx.now) {
      return http.json_of(200, Allowed { attempt: id })
    }

    retry_at = lockout.opens_at(state, sign_in, tx.now)
    http.json_of(200, Refused { retry_at, wait_ms: (retry_at - tx.now).ms() })
  })
}
