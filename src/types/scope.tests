fn source(address: Str) -> Text { source_of(addr.parse(address) else panic("not an address")) }

test "an IPv4 address is one source, however it's wrapped" {
  wrapped = each("192.0.2.7", "::ffff:192.0.2.7", "64:ff9b::c000:207", "2002:c000:207:1::9")
  expect source(wrapped) == "192.0.2.7"
}

test "an IPv6 /56 is one source" {
  expect source("2001:db8:0:100::1") == "2001:db8:0:100::/56"
  expect source("2001:DB8:0:1ff:a:b:c:d") == "2001:db8:0:100::/56"
  expect source("2001:db8:0:200::1") == "2001:db8:0:200::/56"
}

type Bit = Int where 0 <= it < 64

test "two IPv6 addresses are one source just if their first 56 bits agree" (
  network: u64,
  flipped: Bit,
  hosts: (u64, u64),
) {
  first = addr.Addr.v6(network, hosts.0)
  second = addr.Addr.v6(network ^ (u64(1) << flipped), hosts.1)
  if first.destination() != first or second.destination() != second { return }
  expect (source_of(first) == source_of(second)) == (first.bytes()[..7] == second.bytes()[..7])
}

test "every account has a name" (account: Account) { expect name_of(account) != "" }
