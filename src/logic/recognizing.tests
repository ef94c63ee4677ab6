import ../types/scope { SignIn }
import ./lockout

test "a device over the quota replaces the one that has gone unused longest" {
  var state = State {}
  for i in 0..100 { recognize(edit state, "ann", "d{i}", Moment.from_seconds(i)) }
  recognize(edit state, "ann", "d0", Moment.from_seconds(100))
  recognize(edit state, "bo", "d1", Moment.from_seconds(101))
  recognize(edit state, "ann", "new", Moment.from_seconds(102))

  expect state.devices.count_under("ann") == 100 and not state.devices.has(("ann", "d1"))
  expect state.devices.has(("ann", "d0")) and state.devices.has(("bo", "d1"))
}

test "a restricted device is only replaced if all of the account's are restricted" {
  restricted = each(1, 99, 100)
  var state = State {}
  for i in 0..100 { recognize(edit state, "ann", "d{i}", Moment.from_seconds(i)) }
  now = Moment.from_seconds(100)
  for i in 0..restricted {
    sign_in = SignIn { ..SignIn("ann", :v4(1)), device: "d{i}" }
    for n in 0..5 {
      expect lockout.ask(edit state, "shop", "{i} {n}", sign_in, now)
    }
  }

  recognize(edit state, "ann", "new", now)
  expect state.devices.count_under("ann") == 100 and state.devices.has(("ann", "new"))
  expect not state.devices.has(("ann", if restricted < 100 { "d{restricted}" } else { "d0" }))
}
