// Plays a drawn pattern of sign-ins over and over, and looks at all that it leaves in the store.
import ../logic/lockout
import ../logic/reporting
import ../state { State }
import ../types/scope { SignIn }
import ./plain { Ending, Few }

// The sign-in is on the same account each time round, or on a new one. A slow one is only reported
// once all the rest have been.
data Visit { account: Few?, device: Few, is_slow: Bool, ending: Ending }
type Pattern = List<Visit> where it.size <= 6

const now = Moment.epoch()

fn Visit.sign_in(self, position: Int) -> SignIn {
  account = if @account is some(n) { "regular {n}" } else { "user {position}" }
  source = u32(position)
  if @device == 0 { return SignIn(account, :v4(source)) }
  SignIn(account, :v4(source), "the secret of device {@device}")
}

// An attempt's id is its position, and the successes are in the order that they were reported.
data Story { state: State = State {}, successes: List<Text> = [], others: List<Text> = [] }

fn Story.end(edit self, id: Str, ending: Ending) {
  match ending {
    :success => reporting.report(edit @state, "shop", id, :success, now)
    :failure => reporting.report(edit @state, "shop", id, :failure, now)
    :silence => {}
  }

  if ending is :success { @successes.push(id) } else { @others.push(id) }
}

test "just the newest 1,000 successes are kept, along with all else" (pattern: Pattern) {
  set_time_limit(120s)
  visits = pattern + [Visit { account: none, device: 0, is_slow: false, ending: :success }]
  var story = Story {}, slow = List<(Text, Ending)>(), position = 0
  while story.successes.size < 1100 {
    visit = visits[position % visits.size]
    id = "{position}"
    if lockout.ask(edit story.state, "shop", id, visit.sign_in(position), now) {
      if visit.is_slow { slow.push((id, visit.ending)) } else { story.end(id, visit.ending) }
    }

    position += 1
  }

  for (id, ending) in slow { story.end(id, ending) }
  kept = story.others + story.successes.last_items(1000)
  expect story.state.attempts.size() == kept.size
  expect kept.all(id => story.state.attempts.has(id))
}
