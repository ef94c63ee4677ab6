// Who is signing in, and which scores that attempt counts toward.
import addr
import unicode
import ./score { Limit }

pub type Account = Text
  where 1 <= it.size <= 256 and not unicode.trim(it).is_empty(),
    "must be 1 to 256 bytes, and not blank"

pub type Name = Text where it.size > 0
pub type Source = Text where it.size > 0

// The wider limits are several times a pair's, so it takes several
// sources to fill an account's score, and several accounts to fill a source's.
pub table Kind       | limit: Limit {
  account_and_source | 5
  account            | 20
  source             | 50
}

// The sign-ins that share a score. A part that's empty stands for any.
pub data Scope { name: Text = "", source: Text = "" }
pub Scope is Ordered

pub fn Scope.kind(self) -> Kind {
  if @name == "" { :source } else if @source == "" { :account } else { :account_and_source }
}

pub fn Scope.limit(self) -> Limit { @kind().limit }

// Returns the network source that an address belongs to. One IPv6 subscriber has a whole /64, and
// an IPv4 address is the same source however it's wrapped.
pub fn source_of(address: addr.Addr) -> Source {
  match address.destination() {
    :v4(bits) => "{addr.Addr.v4(bits)}"
    :v6(network, _) => "{addr.Addr.v6(network, 0)}/64"
  }
}

// Spellings of an account share a name, so that a guesser gains nothing by typing it differently.
pub fn name_of(account: Account) -> Name { unicode.name_key(account) }

pub data SignIn { account: Account, name: Name, source: Source }

pub fn SignIn.new(account: Account, address: addr.Addr) -> SignIn {
  SignIn { account, name: name_of(account), source: source_of(address) }
}

// Returns the scopes that this sign-in counts toward, with the narrowest first.
pub fn SignIn.scopes(self) -> List<Scope> {
  [Scope { name: @name, source: @source }, Scope { name: @name }, Scope { source: @source }]
}
