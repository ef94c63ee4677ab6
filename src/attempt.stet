// An attempt that was allowed, and what became of it.
import ./scope { SignIn }

// An attempt that isn't reported in this time stays a failure.
pub const report_window = 5m

pub type Outcome = success | failure

pub data Attempt { app: Text, sign_in: SignIn, allowed_at: Moment, outcome: Outcome? = none }

pub fn Attempt.report_by(self) -> Moment { @allowed_at + report_window }

// Returns whether it may still turn out to be a success.
pub fn Attempt.is_awaited(self, now: Moment) -> Bool { @outcome is none and now <= @report_by() }
