import ../types/scope { Account }

fn at(elapsed: Duration) -> Moment { Moment.from_seconds(1_800_000_000) + elapsed }

fn stranger(account: Account, host: u32) -> SignIn { SignIn(account, :v4(host)) }

// Takes every try that's going, each minute for three hours, and returns when each was allowed.
fn hammer(edit state: State, sign_ins: [SignIn], check: fn(State, Moment)) -> List<Moment> {
  var allowed = List<Moment>()
  for minute in 0..180 {
    now = at(1m * minute)
    for sign_in in sign_ins {
      while ask(edit state, "shop", "{allowed.size}", sign_in, now) { allowed.push(now) }
    }

    check(state, now)
  }

  allowed
}

test "three sources can't close an account, however long they try" {
  var state = State {}
  _ = hammer(
    edit state,
    [stranger("ann", 1), stranger("ann", 2), stranger("ann", 3)],
    (seen, now) => { expect allows(seen, stranger("ann", 4), now) },
  )
}

test "nine accounts can't close a source, however long they're tried" {
  var state = State {}
  _ = hammer(edit state, List.filled_by(9, i => stranger("user{i}", 1)), (seen, now) => {
    expect allows(seen, stranger("ann", 1), now)
  })
}

test "any number of sources get fewer than 60 guesses at an account in an hour" {
  var state = State {}
  allowed = hammer(edit state, List.filled_by(30, i => stranger("ann", u32(i))), (_, _) => {})
  for start in allowed {
    expect allowed.count(time => start <= time < start + 1h) < 60
  }
}
