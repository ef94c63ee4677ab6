// Who may call: applications, which ask and report, and support staff. Neither does the other's
// job.
import error
import settings
import server/auth
import server/config
import server/http { SignedIn }
import server/verbs

const app_role = 0
pub const staff_role = 1

pub data Tokens { apps: config.Tokens, staff: config.Tokens }

pub fn read_tokens() -> Tokens {
  apps = config.tokens_from_env("APP_TOKENS")
  staff = config.tokens_from_env("STAFF_TOKENS")
  if apps.overlaps(staff) {
    fail settings.invalid("STAFF_TOKENS", "has a token that's also in APP_TOKENS")
  }

  Tokens { apps, staff }
}

pub fn identify(tokens: Tokens, request: http.SignInRequest) -> auth.SignIn<Text> {
  if auth.verify_token(request.bearer(), tokens.apps) is some(app) {
    return auth.by_proof(app, app_role)
  }

  auth.by_proof(auth.verify_token(request.bearer(), tokens.staff), staff_role)
}

// Staff can't be one, or they could have any device recognized by reporting a success for it.
pub check Application { pub caller: SignedIn<Text> }

pub Application is verbs.Caller<Text> {
  checks = ["application"]
  fn admit(take by: SignedIn<Text>, _given: (), edit _tx: verbs.NoDatabase) -> Application {
    if by.role != app_role { fail error.forbidden() }
    Application { caller: by }
  }
}
