// Staff's lists come a page at a time.
import server/http
import server/store
import ../types/scope { Account, name_of }

pub type PageSize = Int where 1 <= it <= 200

// Which records to list: one account's, or everybody's.
pub data History is http.Query { account: Account?, from: Text = "", limit: PageSize = 50 }

// Returns a page of a table's rows, newest first, given its index of accounts' names.
pub fn History.page<V: Copy + Owned, By: store.Indexes<Text, V>, Item: Owned>(
  self,
  rows: store.Table<Text, V, store.InMemory, By>,
  by_name: pure fn(By) -> store.Index<Text>,
  to_item: fn(Text, V) -> Item?,
) -> store.Page<Item> {
  account = @account else return rows.all().reversed().page(@from, @limit, to_item)
  rows.all_with_key(by_name, name_of(account)).reversed().page(@from, @limit, to_item)
}
