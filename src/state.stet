// The stored data, and the rules that every change to it has to pass.
import server/saved_state { Tx }
import server/store
import ./attempt { Attempt }
import ./lifting { Lift }
import ./scope { Scope, SignIn }
import ./score { Mark, Score, full_weight }

// A device from which someone has signed in to an account.
pub data Device { recognized_at: Moment, last_success_at: Moment }

pub type State {
  pub scores: store.Table<Scope, Score, store.InMemory, ScoreIndexes> = store.Table(),
  // by id
  pub attempts: store.Table<Text, Attempt, store.InMemory, AttemptIndexes> = store.Table(),
  pub devices: store.Table<(Text, Text), Device> = store.Table(),  // by account and id
  pub lifts: store.Table<Text, Lift> = store.Table(),  // by id, which is in order of time
}

pub State is store.Tables

// How staff find restrictions: by id, or by a filter that has an account, a source or neither.
pub data ScoreIndexes { id: store.Index<Text>, found_by: store.Index<Scope> }

pub ScoreIndexes is store.Indexes<Scope, Score> {
  fn add_keys(edit self, scope: Scope, score: Score) {
    if score.marks.size < scope.limit() { return }  // Most scores are too small to be restrictions.
    @id.add_unique(scope.id())
    @found_by.add(Scope {})
    if scope.name != "" { @found_by.add(Scope { name: scope.name }) }
    if scope.source != "" { @found_by.add(Scope { source: scope.source }) }
  }
}

pub data AttemptIndexes { expires: store.Due, unreported_for: store.Index<Text> }

pub AttemptIndexes is store.Indexes<Text, Attempt> {
  fn add_keys(edit self, _id: Text, attempt: Attempt) {
    @expires.add(attempt.kept_until())
    if attempt.outcome is none { @unreported_for.add(attempt.sign_in.account) }
  }
}

pub const database = saved_state.Database<State>.new()

pub fn State.recognizes(self, sign_in: SignIn) -> Bool {
  sign_in.device is some(device) and @devices.has((sign_in.account, device))
}

pub fn State.scopes_for(self, sign_in: SignIn) -> List<Scope> {
  sign_in.scopes(@recognizes(sign_in))
}

// A scope with nothing against it has no row.
pub fn State.score(self, scope: Scope) -> Score { @scores.get(scope) else Score {} }

pub fn State.set_score(edit self, scope: Scope, take score: Score) {
  if score.marks.is_empty() { @scores.remove(scope) } else { @scores.put(scope, score) }
}

pub fn State.attempt_of(self, mark: Mark) -> Attempt {
  @attempts.get(mark.attempt) else panic("an attempt is kept for as long as its marks")
}

// Returns the part of a score that no report can take back.
pub fn State.settled_score(self, scope: Scope, now: Moment) -> Score {
  Score { marks: @score(scope).marks.filter(mark => not @attempt_of(mark).is_awaited(now)) }
}

pub State is saved_state.Stored {
  fn rules(before: State, after: State, edit tx: Tx) {
    State { scores, attempts, devices: _, lifts } = after

    within_limits = scores.all_changes(before.scores, (scope, _, new_score) => {
      score = new_score else return true
      score.level(tx.now) <= scope.limit() * full_weight
    })

    tx.guard_rule("no score goes over its limit", within_limits)

    reports_are_final = attempts.all_changes(before.attempts, (_, old_attempt, new_attempt) => {
      was = old_attempt else return true
      attempt = new_attempt else return true
      attempt.outcome == was.outcome or was.is_awaited(tx.now)
    })

    tx.guard_rule("an attempt is reported once, and in time", reports_are_final)

    tx.guard_rule("a lift stays on record", lifts.all_old_rows(before.lifts, _ => false))
  }
}
