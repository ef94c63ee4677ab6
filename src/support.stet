// The routes for support staff.
import addr
import error
import json { Json }
import server/http { Request, Response, Staff }
import server/verbs { Verbs }
import ./lifting { Effect, Lift, Reason }
import ./restriction { Restriction, Why }
import ./scope { Account, Scope, name_of, source_of }
import ./state { database }

pub fn add_routes(edit router: http.Router<Text>) {
  router.read("GET /restrictions", list_restrictions)
  router.read("GET /restrictions/:id", explain)
  router.write("POST /restrictions/:id/lift", lift)
  router.read("GET /lifts", list_lifts)
}

type PageSize = Int where 1 <= it <= 200

data Search is http.Query {
  account: Account?,
  source: addr.Addr?,
  from: Text = "",
  limit: PageSize = 50,
}

data Restrictions is Json { restrictions: List<Restriction>, next: Text? }

fn list_restrictions(_: Staff<Text>, request: Request, search: Search) -> Restrictions {
  now = Clock.now()
  filter = match (search.account, search.source) {
    (none, none) => Scope {}
    (some(account), none) => Scope { name: name_of(account) }
    (none, some(address)) => Scope { source: source_of(address) }
    (some(_), some(_)) => fail error.bad_request("Search by account or by source, and not both.")
  }

  database.read(request, state => {
    scores = state.scores.all_with_key(it => it.found_by, filter)
    page = scores.page(search.from, search.limit, (scope, _) => restriction.on(state, scope, now))
    Restrictions { restrictions: page.items, next: page.next }
  })
}

data Explanation is Json { restriction: Restriction, why: Why, lifting: Effect }

fn explain(_: Staff<Text>, request: Request, id: Str) -> Explanation {
  now = Clock.now()
  database.read(request, state => {
    (scope, found) = error.found(restriction.find(state, id, now))
    Explanation {
      restriction: found,
      why: restriction.why(state, scope, now),
      lifting: lifting.effect(state, scope, now),
    }
  })
}

data LiftRequest is Json { reason: Reason }
data Lifted is Json { lift: Lift, effect: Effect }

fn lift(staff: Staff<Text>, request: Request, id: Str, wanted: LiftRequest) -> Response {
  database.write(request, staff, (state, tx) => {
    (scope, found) = error.found(restriction.find(state, id, tx.now))
    effect = lifting.effect(state, scope, tx.now)
    record = Lift { by: tx.user_id, at: tx.now, reason: wanted.reason, restriction: found }
    lifting.forgive(edit state, scope, tx.now)
    state.lifts.insert(tx.new_id(), record)
    http.json_of(200, Lifted { lift: record, effect })
  })
}

data Paging is http.Query { from: Text = "", limit: PageSize = 50 }
data Lifts is Json { lifts: List<Lift>, next: Text? }

fn list_lifts(_: Staff<Text>, request: Request, paging: Paging) -> Lifts {
  database.read(request, state => {
    newest_first = state.lifts.all().reversed()
    page = newest_first.page(paging.from, paging.limit, (_, record) => some(copy record))
    Lifts { lifts: page.items, next: page.next }
  })
}
