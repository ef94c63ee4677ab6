// The routes for support staff.
import addr
import error
import json { Json }
import server/http { Request, Staff }
import server/verbs { Verbs }
import ./restriction { Restriction, Why }
import ./scope { Account, Scope, name_of, source_of }
import ./state { database }

pub fn add_routes(edit router: http.Router<Text>) {
  router.read("GET /restrictions", list_restrictions)
  router.read("GET /restrictions/:id", explain)
}

type PageSize = Int where 1 <= it <= 200

data Search is http.Query {
  account: Account?,
  source: addr.Addr?,
  from: Text = "",
  limit: PageSize = 50,
}

data Restrictions { restrictions: List<Restriction>, next: Text? }
Restrictions is Json

fn list_restrictions(_: Staff<Text>, request: Request, search: Search) -> Restrictions {
  now = Clock.now()
  filter = match (search.account, search.source) {
    (none, none) => Scope {}
    (some(account), none) => Scope { name: name_of(account) }
    (none, some(address)) => Scope { source: source_of(address) }
    (some(_), some(_)) => fail error.bad_request("Search by account or by source, and not both.")
  }

  database.read(request, state => {
    scores = state.scores.all_with_key(it => it.found_by, filter)
    page = scores.page(search.from, search.limit, (scope, _) => restriction.on(state, scope, now))
    Restrictions { restrictions: page.items, next: page.next }
  })
}

data Explanation is Json { restriction: Restriction, why: Why }

fn explain(_: Staff<Text>, request: Request, id: Str) -> Explanation {
  now = Clock.now()
  database.read(request, state => {
    scope = error.found(restriction.find(state, id, now))
    Explanation {
      restriction: restriction.on(state, scope, now) else panic("it's in force"),
      why: restriction.why(state, scope, now),
    }
  })
}
