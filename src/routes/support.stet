// The routes for support staff.
import error
import json { Json }
import server/http { Request, Response, Staff }
import server/store
import server/verbs { Verbs }
import ../logic/lifting { BadLift, Effect, Order }
import ../logic/passes { Record, Wanted }
import ../logic/restrictions { Why }
import ../state { database }
import ../types/lift { Lift }
import ../types/pass { new_code }
import ../types/reason { Reason }
import ../types/restriction { Restriction }
import ../types/scope { Account, Scope, Source, name_of, parse_source }
import ../wall_clock

pub fn add_routes(edit router: http.Router<Text>) {
  claim before http.Router.adds(_, route, _) { route.entry is :staff }

  router.read("GET /restrictions", list_restrictions)
  router.read("GET /restrictions/:id", explain)
  router.read("GET /lifts", list_lifts)
  router.read("GET /passes", list_passes)
  router.write("POST /passes", issue_pass)
  router.write("DELETE /passes/:id", revoke_pass)

  // A source's score can hold 136 attempts, and with the longest names their preview takes 100 KB.
  router.with(
    http.Options { max_body: 262_144 },
    group => group.write("POST /restrictions/:id/lift", lift),
  )
}

type PageSize = Int where 1 <= it <= 200

// A source in a search, which is given as restrictions show it, or by an address or a /64 in it.
data Searched { source: Source }

Searched is Shown, FromText {
  misfit = "must be an IP address or an IPv6 /56 or /64, such as 192.0.2.1 or 2001:db8::/56"
  fn text(self) -> Text { @source }
  fn read(text: Str) -> Searched? { Searched { source: try parse_source(text) } }
}

data Search is http.Query {
  account: Account?,
  source: Searched?,
  from: Text = "",
  limit: PageSize = 50,
}

data Restrictions is Json { restrictions: List<Restriction>, next: Text? }

fn list_restrictions(_: Staff<Text>, request: Request, search: Search) -> Restrictions {
  now = wall_clock.now()
  filter = match (search.account, search.source) {
    (none, none) => Scope {}
    (some(account), none) => Scope { name: name_of(account) }
    (none, some(searched)) => Scope { source: searched.source }
    (some(_), some(_)) => fail error.bad_request("Search by account or by source, and not both.")
  }

  database.read(request, state => {
    scores = state.scores.all_with_key(it => it.found_by, filter)
    page = scores.page(search.from, search.limit, (scope, _) => restrictions.on(state, scope, now))
    Restrictions { restrictions: page.items, next: page.next }
  })
}

data Explanation is Json { restriction: Restriction, why: Why, lifting: Effect }

fn explain(_: Staff<Text>, request: Request, id: Str) -> Explanation {
  now = wall_clock.now()
  database.read(request, state => {
    scope = error.found(restrictions.scope_of(state, id))
    Explanation {
      restriction: error.found(restrictions.on(state, scope, now)),
      why: restrictions.why(state, scope, now),
      lifting: lifting.effect(state, scope, now),
    }
  })
}

data LiftRequest is Json { reason: Reason, preview: Text }

fn lift(staff: Staff<Text>, request: Request, id: Str, wanted: LiftRequest) -> Response {
  database.write(request, staff, (state, tx) => {
    scope = error.found(restrictions.scope_of(state, id))
    order = Order { by: tx.user_id, reason: wanted.reason, preview: wanted.preview }
    now = state.clock.refresh(tx.now)
    lifted = lifting.lift(edit state, tx.new_id(), scope, order, now) catch BadLift(problem) {
      fail match problem {
        :not_in_force => error.not_found()
        :wrong_preview => stale("That isn't a preview of this restriction.")
        :lifted_since => stale("This restriction has been lifted since you looked.")
        :would_let_in => stale("It would now let in a sign-in that was shown as staying closed.")
      }
    }

    http.json_of(200, lifted)
  })
}

fn stale(why: Literal) -> error.Error {
  error.conflict("{why} Look at it again.", code: "preview_changed")
}

// Which records to list: one account's, or everybody's.
data History is http.Query { account: Account?, from: Text = "", limit: PageSize = 50 }

// Returns a page of a table's rows, newest first, given its index of accounts' names.
fn History.page<V: Copy + Owned, By: store.Indexes<Text, V>, Item: Owned>(
  self,
  rows: store.Table<Text, V, store.InMemory, By>,
  by_name: pure fn(By) -> store.Index<Text>,
  to_item: fn(Text, V) -> Item?,
) -> store.Page<Item> {
  account = @account else return rows.all().reversed().page(@from, @limit, to_item)
  rows.all_with_key(by_name, name_of(account)).reversed().page(@from, @limit, to_item)
}

data Lifts is Json { lifts: List<Lift>, next: Text? }

fn list_lifts(_: Staff<Text>, request: Request, history: History) -> Lifts {
  database.read(request, state => {
    page = history.page(state.lifts, it => it.name, (_, record) => some(copy record))
    Lifts { lifts: page.items, next: page.next }
  })
}

data Passes is Json { passes: List<Record>, next: Text? }

fn list_passes(_: Staff<Text>, request: Request, history: History) -> Passes {
  now = wall_clock.now()
  database.read(request, state => {
    page = history.page(state.passes, it => it.name, (id, it) => some(passes.record(id, it, now)))
    Passes { passes: page.items, next: page.next }
  })
}

data Issued is Json { pass: Record, code: Text }

fn issue_pass(staff: Staff<Text>, request: Request, wanted: Wanted) -> Response {
  code = new_code()
  database.write(request, staff, (state, tx) => {
    tx.allow_when_full()
    tx.mark_response_secret()
    id = tx.new_id()
    now = state.clock.refresh(tx.now)
    issued = passes.issue(edit state, id, tx.user_id, wanted, code, now)
    http.json_of(201, Issued { pass: passes.record(id, issued, now), code })
  })
}

fn revoke_pass(staff: Staff<Text>, request: Request, id: Str) -> Response {
  database.write(request, staff, (state, tx) => {
    if not state.passes.has(id) { fail error.not_found() }
    tx.allow_when_full()
    now = state.clock.refresh(tx.now)
    passes.revoke(edit state, id, tx.user_id, now)
    http.empty(204)
  })
}
