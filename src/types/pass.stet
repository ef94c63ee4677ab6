// A pass, by which support lets one person past the restrictions on an account.
import clock
import ./attempt { Attempt }
import ./reason { Reason }
import ./scope { Account, DeviceId, SignIn, Source, digest }

pub type Minutes = Int where 1 <= it <= 60

// Whoever knows a code can use its pass, so only its hash is stored.
pub type Code = Text where it.size <= 64, "must be at most 64 bytes"

// This leaves out I, L, O and U.
const alphabet = "0123456789ABCDEFGHJKMNPQRSTVWXYZ"

pub fn new_code() -> Code {
  var code = ""
  for _ in 0..12 { code.push(alphabet[clock.random_id(alphabet.size)]) }
  code
}

// The account's name is hashed too, so that one search can't crack the codes of many accounts.
pub fn hash_of(name: Str, code: Code) -> Text {
  digest([name, code.upper_ascii().replace(" ", "").replace("-", "")])
}

// An attempt that a pass allowed. The attempt itself is removed within an hour, but this stays.
pub data Try {
  attempt: Text,
  at: Moment,
  app: Text,
  source: Source,
  device: DeviceId?,
  succeeded: Bool = false,
}

pub fn Try.new(id: Str, attempt: Attempt) -> Try {
  SignIn { source, device, .. } = attempt.sign_in
  Try { attempt: id, at: attempt.allowed_at, app: attempt.app, source, device }
}

pub data Revocation { by: Text, at: Moment }

pub data Pass {
  account: Account,  // as staff spelled it
  code_hash: Text,
  by: Text,
  at: Moment,
  reason: Reason,
  expires_at: Moment,
  is_newest: Bool = true,  // of its account's passes
  revoked: Revocation? = none,
  tries: List<Try> = [],
}

const max_tries = 5

pub type Status = revoked | used | spent | expired | live

// This has its own 5, from rule 11 of NOTES.md, so that a slip in `max_tries` would break the claim
// on `status`.
pub spec fn Pass.is_live(self, now: Moment) -> Bool {
  @revoked is none
    and @tries.size < 5
    and now < @expires_at
    and @is_newest
    and every tried in @tries { not tried.succeeded }
}

// An older pass stays expired if the clock is set back, or its account could have two that are
// live.
pub fn Pass.status(self, now: Moment) -> Status {
  claim (result is :live) == @is_live(now)

  if @revoked is not none { return :revoked }
  if @tries.any(it => it.succeeded) { return :used }
  if @tries.size >= max_tries { return :spent }
  if now >= @expires_at or not @is_newest { :expired } else { :live }
}

// Returns whether this is the same pass, apart from its tries, a newer one, or this revocation.
pub fn Pass.is_later_form_of(self, was: Pass, revocation: Revocation) -> Bool {
  revoked = was.revoked else @revoked.map(_ => revocation)
  self == Pass { ..was, tries: @tries, is_newest: was.is_newest and @is_newest, revoked }
}

// Its tries are as they were, except that this attempt's may have succeeded.
pub spec fn Pass.only_notes_success(self, was: Pass, attempt: Text) -> Bool {
  opaque
  @tries.size == was.tries.size and every i in 0..@tries.size {
    tried = was.tries[i]
    @tries[i] == tried
      or (tried.attempt == attempt and @tries[i] == Try { ..tried, succeeded: true })
  }
}
