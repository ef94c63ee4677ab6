fn source(address: Str) -> Text { source_of(addr.parse(address) else panic("not an address")) }

test "an IPv4 address is one source, however it's wrapped" {
  wrapped = each("192.0.2.7", "::ffff:192.0.2.7", "64:ff9b::c000:207", "2002:c000:207:1::9")
  expect source(wrapped) == "192.0.2.7"
}

test "an IPv6 /64 is one source" {
  expect source("2001:db8:0:1::1") == "2001:db8:0:1::/64"
  expect source("2001:DB8:0:1:a:b:c:d") == "2001:db8:0:1::/64"
  expect source("2001:db8:0:2::1") == "2001:db8:0:2::/64"
}

test "every account has a name" (account: Account) { expect name_of(account) != "" }
