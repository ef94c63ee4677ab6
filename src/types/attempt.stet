// An attempt that was allowed, and what became of it.
import server/store
import ./scope { Scope, SignIn }
import ./score { fade_time }

// An attempt that isn't reported in this time stays a failure.
pub const report_window = 5m

// Right passwords have no limit, so only this many successes are kept, or they'd fill the memory.
pub const successes_kept = 1000

pub type Outcome = success | failure

// An attempt is disowned once its device is forgotten or its pass is revoked. It can still be
// reported, but its success then makes no device recognized and forgives nothing.
pub data Attempt {
  app: Text,
  sign_in: SignIn,
  was_recognized: Bool,  // when it was allowed
  allowed_at: Moment,
  outcome: Outcome? = none,
  is_disowned: Bool = false,
  success_number: Int? = none,  // Successes are counted in the order that they're reported.
  pass: Text? = none,           // the id of the pass that allowed it
}

// This is the name that the field was first saved under.
pub Attempt is store.Row { is_disowned as "is_device_forgotten" }

// Returns the scopes that it was counted toward.
pub fn Attempt.scopes(self) -> List<Scope> {
  if @pass is none { @sign_in.scopes(@was_recognized) } else { [] }
}

// Returns the scope of its recognized device, if that's all that it was counted toward.
pub fn Attempt.device_scope(self) -> Scope? {
  if @pass is not none or not @was_recognized { return none }
  Scope { name: @sign_in.name, device: try @sign_in.device }
}

pub fn Attempt.is_failure_in(self, scope: Scope) -> Bool {
  @outcome is some(:failure) and @device_scope() == some(scope)
}

pub fn Attempt.report_by(self) -> Moment { @allowed_at + report_window }

// Returns whether it may still turn out to be a success.
pub fn Attempt.is_awaited(self, now: Moment) -> Bool { @outcome is none and now <= @report_by() }

// Returns whether its success would make this device recognized for this account.
pub fn Attempt.recognizes(self, account: Str, device: Str) -> Bool {
  @sign_in.account == account and @sign_in.device == some(device) and not @is_disowned
}

// Returns whether its success would forgive the failures in this scope.
pub fn Attempt.forgives(self, scope: Scope) -> Bool {
  device = @sign_in.device else return false
  @pass is not none and not @is_disowned and scope == Scope { name: @sign_in.name, device }
}

// A success has no marks, so it's only kept in case its report is repeated.
pub fn Attempt.kept_until(self) -> Moment {
  if @outcome is some(:success) { @report_by() } else { @allowed_at + fade_time }
}

// Returns whether it's a success, and no longer among those that are kept once there are this many.
pub fn Attempt.is_crowded_out(self, successes: Int) -> Bool {
  claim result
    == (@outcome is some(:success) and @success_number is some(n) and successes - n >= 1000)

  @outcome is some(:success)
    and @success_number is some(number)
    and number <= successes - successes_kept
}

// Returns whether this is the same attempt, apart from being reported or disowned since.
pub fn Attempt.is_later_form_of(self, was: Attempt) -> Bool {
  is_disowned = was.is_disowned or @is_disowned
  self == Attempt { ..was, outcome: @outcome, success_number: @success_number, is_disowned }
}

// The attempt is as it was, except that it may have been disowned.
pub spec fn is_at_most_disowned(attempt: Attempt?, was: Attempt?) -> Bool {
  attempt == was or (was is some(it) and attempt == Attempt { ..it, is_disowned: true })
}
