// The routes by which support staff look into restrictions, and lift them.
import error
import json { Json }
import server/http { Request, Response, Staff }
import server/verbs { Verbs }
import ../logic/lifting { BadLift, Effect, Order }
import ../logic/restrictions { Why }
import ../state { database }
import ../types/lift { Lift }
import ../types/reason { Reason }
import ../types/restriction { Restriction }
import ../types/scope { Account, Scope, Source, name_of, parse_source }
import ../wall_clock
import ./paging { History, PageSize }

pub fn add_routes(edit router: http.Router<Text>) {
  claim before http.Router.adds(_, route, _) { route.entry is :staff }

  router.read("GET /restrictions", list_restrictions)
  router.read("GET /restrictions/:id", explain)
  router.read("GET /lifts", list_lifts)

  // A source's score can hold 136 attempts, and with the longest names their preview takes 100 KB.
  router.with(
    http.Options { max_body: 262_144 },
    group => group.write("POST /restrictions/:id/lift", lift),
  )
}

// A source in a search, which is given as restrictions show it, or by an address or a /64 in it.
data Searched { source: Source }

Searched is Shown, FromText {
  misfit = "must be an IP address or an IPv6 /56 or /64, such as 192.0.2.1 or 2001:db8::/56"
  fn text(self) -> Text { @source }
  fn read(text: Str) -> Searched? { Searched { source: try parse_source(text) } }
}

data Search is http.Query {
  account: Account?,
  source: Searched?,
  from: Text = "",
  limit: PageSize = 50,
}

data Restrictions is Json { restrictions: List<Restriction>, next: Text? }

fn list_restrictions(_: Staff<Text>, request: Request, search: Search) -> Restrictions {
  now = wall_clock.now()
  filter = match (search.account, search.source) {
    (none, none) => Scope {}
    (some(account), none) => Scope { name: name_of(account) }
    (none, some(searched)) => Scope { source: searched.source }
    (some(_), some(_)) => fail error.bad_request("Search by account or by source, and not both.")
  }

  database.read(request, state => {
    scores = state.scores.all_with_key(it => it.found_by, filter)
    page = scores.page(search.from, search.limit, (scope, _) => restrictions.on(state, scope, now))
    Restrictions { restrictions: page.items, next: page.next }
  })
}

data Explanation is Json { restriction: Restriction, why: Why, lifting: Effect }

fn explain(_: Staff<Text>, request: Request, id: Str) -> Explanation {
  now = wall_clock.now()
  database.read(request, state => {
    scope = error.found(restrictions.scope_of(state, id))
    Explanation {
      restriction: error.found(restrictions.on(state, scope, now)),
      why: restrictions.why(state, scope, now),
      lifting: lifting.effect(state, scope, now),
    }
  })
}

data LiftRequest is Json { reason: Reason, preview: Text }

fn lift(staff: Staff<Text>, request: Request, id: Str, wanted: LiftRequest) -> Response {
  database.write(request, staff, (state, tx) => {
    scope = error.found(restrictions.scope_of(state, id))
    order = Order { by: tx.user_id, reason: wanted.reason, preview: wanted.preview }
    now = state.clock.refresh(tx.now)
    lifted = lifting.lift(edit state, tx.new_id(), scope, order, now) catch BadLift(problem) {
      fail match problem {
        :not_in_force => error.not_found()
        :wrong_preview => stale("That isn't a preview of this restriction.")
        :lifted_since => stale("This restriction has been lifted since you looked.")
        :would_let_in => stale("It would now let in a sign-in that was shown as staying closed.")
      }
    }

    http.json_of(200, lifted)
  })
}

fn stale(why: Literal) -> error.Error {
  error.conflict("{why} Look at it again.", code: "preview_changed")
}

data Lifts is Json { lifts: List<Lift>, next: Text? }

fn list_lifts(_: Staff<Text>, request: Request, history: History) -> Lifts {
  database.read(request, state => {
    page = history.page(state.lifts, it => it.name, (_, record) => some(copy record))
    Lifts { lifts: page.items, next: page.next }
  })
}
