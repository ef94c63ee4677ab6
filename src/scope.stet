// Who is signing in, and which scores that attempt counts toward.
import addr
import unicode
import ./score { Limit }

pub type Account = Text
  where 1 <= it.size <= 256 and not unicode.trim(it).is_empty(),
    "must be 1 to 256 bytes, and not blank"

pub type Name = Text where it.size > 0
pub type Source = Text where it.size > 0

// The sign-ins that share a score.
pub data Scope { name: Name, source: Source }
pub Scope is Ordered

pub const limit: Limit = 5

// Returns the network source that an address belongs to. One IPv6 subscriber has a whole /64, and
// an IPv4 address is the same source however it's wrapped.
pub fn source_of(address: addr.Addr) -> Source {
  match address.destination() {
    :v4(bits) => "{addr.Addr.v4(bits)}"
    :v6(network, _) => "{addr.Addr.v6(network, 0)}/64"
  }
}

// Spellings of an account share a name, so that a guesser gains nothing by typing it differently.
pub fn name_of(account: Account) -> Name { unicode.name_key(account) }

pub data SignIn { account: Account, name: Name, source: Source }

pub fn SignIn.new(account: Account, address: addr.Addr) -> SignIn {
  SignIn { account, name: name_of(account), source: source_of(address) }
}

pub fn SignIn.scope(self) -> Scope { Scope { name: @name, source: @source } }
