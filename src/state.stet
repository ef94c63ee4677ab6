// The stored data, and the rules that every change to it has to pass.
import server/saved_state { Tx }
import server/store
import ./scope { Scope, limit }
import ./score { Score, full_weight }

pub type State { pub scores: store.Table<Scope, Score> = store.Table() }

pub State is store.Tables

pub const database = saved_state.Database<State>.new()

// A scope with nothing against it has no row.
pub fn State.score(self, scope: Scope) -> Score { @scores.get(scope) else Score {} }

pub State is saved_state.Stored {
  fn rules(before: State, after: State, edit tx: Tx) {
    State { scores } = after

    within_limits = scores.all_changes(before.scores, (_, _, new_score) => {
      score = new_score else return true
      score.level(tx.now) <= limit * full_weight
    })

    tx.guard_rule("no score goes over its limit", within_limits)
  }
}
