// Who is signing in, and which scores that attempt counts toward.
import addr
import codec
import sha256
import unicode
import ./score { Limit }

pub type Account = Text
  where 1 <= it.size <= 256 and not unicode.trim(it).is_empty(),
    "must be 1 to 256 bytes, and not blank"

pub type Name = Text where it.size > 0
pub type Source = Text where it.size > 0

// What an application keeps on a device, as in a cookie. Whoever knows it can pass for that device,
// so only its hash is stored.
pub type DeviceSecret = Text where 16 <= it.size <= 256, "must be 16 to 256 bytes"
pub type DeviceId = Text where it.size > 0

// The wider limits are several times a pair's, so it takes several
// sources to fill an account's score, and several accounts to fill a source's.
pub table Kind       | limit: Limit {
  device             | 5
  account_and_source | 5
  account            | 20
  source             | 50
}

// The sign-ins that share a score. An empty name or source stands for any, and an empty device
// for all the devices that aren't recognized.
pub data Scope { name: Text = "", source: Text = "", device: Text = "" }
pub Scope is Ordered

pub fn Scope.kind(self) -> Kind {
  if @device != "" { return :device }
  if @name == "" { :source } else if @source == "" { :account } else { :account_and_source }
}

pub fn Scope.limit(self) -> Limit { @kind().limit }

// A restriction on a scope always has the same id, so staff can follow one that comes and goes.
pub fn Scope.id(self) -> Text { digest([@name, @source, @device]) }

pub fn digest(parts: [Str]) -> Text {
  joined = parts.map(part => "{part.size}:{part}").join("")
  codec.hex(sha256.sha256(joined)[..16])
}

// Returns the network source that an address belongs to. One IPv6 home often has a whole /56, and
// an IPv4 address is the same source however it's wrapped.
pub fn source_of(address: addr.Addr) -> Source {
  match address.destination() {
    :v4(bits) => "{addr.Addr.v4(bits)}"
    :v6(network, _) => "{addr.Addr.v6((network / 256) * 256, 0)}/56"
  }
}

// However a home numbers its machines, they're one source, so narrowness.stet's proof covers it.
pub proof fn a_home_is_one_source(first: addr.Addr, second: addr.Addr) {
  claim if first.destination() is :v6(one, _) and second.destination() is :v6(other, _) {
    if one / 256 == other / 256 { source_of(first) == source_of(second) }
  }
}

// Reads a source as `source_of` writes it, or an address or a /64 within one.
pub fn parse_source(text: Str) -> Source? {
  (prefix, length) = text.cut('/')
  if length is none { return source_of(try addr.parse(text)) }
  if length is not some("56" | "64") { return none }
  :v6(network, _) = try addr.parse(prefix) else return none

  // The first address won't do, since that of 64:ff9b::/56 wraps an IPv4 one.
  source_of(:v6(network, u64.max_value()))
}

// Returns the source that a saved one's sign-ins now count toward. Older data has /64s.
pub fn source_today(saved: Source) -> Source { parse_source(saved) else saved }

// Spellings of an account share a name, so that a guesser gains nothing by typing it differently.
pub fn name_of(account: Account) -> Name { unicode.name_key(account) }

pub data SignIn { account: Account, name: Name, source: Source, device: DeviceId? }

pub fn SignIn.new(account: Account, address: addr.Addr, secret: DeviceSecret? = none) -> SignIn {
  device = secret.map(text => device_id(account, text))
  SignIn { account, name: name_of(account), source: source_of(address), device }
}

// This takes the account as it's spelled. If an application tells "Ann" from "ann", signing in as
// one mustn't make a device recognized for the other.
fn device_id(account: Account, secret: DeviceSecret) -> DeviceId { digest([account, secret]) }

// Returns the scopes that this sign-in counts toward, with the narrowest first. A recognized device
// shares none with anyone, which is what keeps strangers from locking it out.
pub fn SignIn.scopes(self, is_recognized: Bool) -> List<Scope> {
  if is_recognized and @device is some(device) { return [Scope { name: @name, device }] }
  [Scope { name: @name, source: @source }, Scope { name: @name }, Scope { source: @source }]
}
