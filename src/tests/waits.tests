// Holds the service to its word: a wait that's called exact stays as it was stated, whatever is
// reported and whichever other device signs in, with a pass or without. The account is at or near
// its quota of devices.
import ../logic/lockout
import ../logic/passes { Wanted }
import ../logic/recognizing
import ../logic/reporting
import ../state { State }
import ../types/attempt { Outcome }
import ../types/scope { SignIn }
import ./plain { Ending, Few }

// The old devices are the first to have been recognized, and the new ones start out unknown.
data Visitor { is_old: Bool, device: Few, source: Few }

fn Visitor.sign_in(self) -> SignIn {
  SignIn("ann", :v4(u32(@source)), "the secret of device {@is_old} {@device}")
}

data Promise { sign_in: SignIn, retry_at: Moment }

data Story {
  state: State = State {},
  now: Moment = Moment.epoch(),
  attempts: Int = 0,  // An attempt's id is its position.
  promises: List<Promise> = [],
}

fn Story.recognize(edit self, id: Str) {
  recognizing.recognize(edit @state, "ann", id, @now)
  @now += 1s
}

fn Story.new(free_places: Few) -> Story {
  var story = Story {}
  for device in 0..3 {
    sign_in = Visitor { is_old: true, device, source: 0 }.sign_in()
    story.recognize(sign_in.device else panic("it has one"))
  }

  for i in 3..100 - free_places { story.recognize("other {i}") }
  story
}

fn Story.report(edit self, position: Int, is_success: Bool) {
  outcome = if is_success { Outcome.success } else { :failure }

  // It may be late, or contradict an earlier one.
  reporting.report(edit @state, "shop", "{position}", outcome, @now) catch reporting.BadReport(_) {}
}

fn Story.attempt(edit self, sign_in: SignIn, ending: Ending) {
  if not lockout.ask(edit @state, "shop", "{@attempts}", sign_in, @now) {
    retry_at = lockout.opens_at(@state, sign_in, @now)
    is_exact = lockout.soonest_opens_at(@state, sign_in, @now) == retry_at
    if is_exact { _ = @promises.push_unique(Promise { sign_in, retry_at }) }
    return
  }

  if ending is not :silence { @report(@attempts, ending is :success) }
  @attempts += 1

  // Only a new failure excuses a promise, or that very device's signing in from somewhere else.
  @promises.retain(it => ending is :success and it.sign_in.device != sign_in.device)
}

// This is no new failure, as it counts in no score. A new pass revokes the live one.
fn Story.attempt_with_new_pass(edit self, sign_in: SignIn, ending: Ending) {
  id = "{@attempts}"
  _ = passes.issue(edit @state, id, "sam", Wanted { account: "ann", reason: "a call" }, id, @now)
  expect passes.take_try(edit @state, "shop", id, sign_in, id, @now)
  if ending is not :silence { @report(@attempts, ending is :success) }
  @attempts += 1
  @promises.retain(it => ending is :failure or it.sign_in.device != sign_in.device)
}

type Step =
  | once(Visitor, Ending)
  | burst(Visitor, Ending)
  | with_new_pass(Visitor, Ending)
  | report(u8, Bool)
  | elapse(u8)

type Steps = List<Step> where it.size <= 30

fn Story.take_step(edit self, step: Step) {
  match step {
    :once(visitor, ending) => @attempt(visitor.sign_in(), ending)
    :burst(visitor, ending) => for _ in 0..6 { @attempt(visitor.sign_in(), ending) }
    :with_new_pass(visitor, ending) => @attempt_with_new_pass(visitor.sign_in(), ending)
    :report(n, is_success) => if @attempts > 0 { @report(Int(n) % @attempts, is_success) }
    :elapse(seconds) => @now += 1s * seconds
  }
}

test "only a new failure changes a wait that was called exact" (free_places: Few, steps: Steps) {
  set_time_limit(120s)
  var story = Story(free_places)
  for step in steps {
    story.take_step(step)
    for promise in story.promises.filter(it => story.now < it.retry_at) {
      expect lockout.opens_at(story.state, promise.sign_in, story.now) == promise.retry_at
    }
  }
}
