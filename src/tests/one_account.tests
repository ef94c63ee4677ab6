// Plays a drawn pattern of sign-ins to one account over and over, and looks at all that it leaves
// in the store. However it's spelled, and whatever becomes of its devices, that can't keep growing.
import ../logic/forgetting
import ../logic/lockout
import ../logic/reporting
import ../state { State }
import ../types/attempt { Outcome }
import ../types/scope { SignIn }
import ./plain { Few }

// An attempt is from the device that was new this many rounds ago, and is reported that many later.
table Lag | rounds: Int {
  same    | 0
  next    | 1
  long    | 110  // By then, over 100 devices are newer.
}

data Visit { age: Lag, outcome: Outcome, delay: Lag }
type Step = visit(Visit) | burst(Visit) | forget_device(Lag) | forget_all
type Pattern = List<Step> where it.size <= 4

data Report { id: Text, outcome: Outcome, round: Int }

data Story {
  spellings: Int,
  state: State = State {},
  round: Int = 0,
  asked: Int = 0,
  reports: List<Report> = [],  // those still to come
}

fn Story.now(self) -> Moment { Moment.from_ms(@round) }

fn Story.sign_in(self, age: Lag) -> SignIn {
  device = max(@round - age.rounds, 0)
  account = "mal" + " ".repeat(device % @spellings)
  SignIn(account, :v4(u32(device)), "the secret of device {device}")
}

fn Story.send_reports(edit self) {
  now = @now()
  for it in @reports.filter(it => it.round <= @round) {
    reporting.report(edit @state, "shop", it.id, it.outcome, now)
  }

  @reports = @reports.filter(it => it.round > @round)
}

fn Story.visit(edit self, visit: Visit) {
  @asked += 1
  (id, sign_in, now) = ("{@asked}", @sign_in(visit.age), @now())
  if not lockout.ask(edit @state, "shop", id, sign_in, now) { return }
  @reports.push(Report { id, outcome: visit.outcome, round: @round + visit.delay.rounds })
  @send_reports()
}

fn Story.take_step(edit self, step: Step) {
  match step {
    :visit(visit) => @visit(visit)
    :burst(visit) => for _ in 0..5 { @visit(visit) }
    :forget_device(age) => {
      device = @sign_in(age).device
      forgetting.forget(edit @state, "MAL", device)
    }
    :forget_all => forgetting.forget(edit @state, "MAL", none)
  }
}

test "one account's reported sign-ins leave just 100 devices, and failures that count" (
  variety: Few,
  pattern: Pattern,
) {
  set_time_limit(120s)
  var story = Story { spellings: [1, 2, 200][variety] }
  for round in 0..230 {
    story.round = round
    story.visit(Visit { age: :same, outcome: :success, delay: :same })
    for step in pattern { story.take_step(step) }
  }

  story.round += Lag.long.rounds
  story.send_reports()

  // Each score has a limit, and successes.tests shows that successes do.
  known = story.state.devices.all().keys().map(key => key.1)
  expect known.size <= 100
  expect story.state.scores.all().keys().all(scope => scope.device == "" or known.has(scope.device))
  counted = Set.of(story.state.scores.all().values().flat_map(it => it.marks.map(m => m.attempt)))
  kept = story.state.attempts.all().to_list().filter(((_, it)) => it.outcome is not some(:success))
  expect kept.size == counted.size and kept.all(((id, _)) => counted.has(id))
}
