# Notes

## Open questions
None.

## Rules that must always hold
1. Strangers can't shut me out: failures from unknown devices never lock out my recognized device.
2. Parallel tries gain nothing: an attempt counts from when it's allowed, reported or not.
3. The wait that I'm told is exact, even just after the clock is set back: unless new failures arrive,
   I'm refused until then, and no longer.
   If it says `"exact": false`, an attempt in flight may end it early by succeeding, but never late.
   It's the wait for signing in without a live pass.
4. A restriction is no wider than the trouble: without help from staff, one source alone can't close
   my account, and one account alone can't close my network.
5. Only a successful sign-in to my account makes a device recognized for it.
6. A lift forgives only failures that support was shown, and lets in nobody who they were told would
   still be shut out. Only support can do it, and it's on record.
7. A crash or a restart gives nobody more tries.
8. Once a device is forgotten, by itself or with all of my account's under every spelling, no earlier
   attempt makes it recognized.
9. Other people's successes on their recognized devices never shut me out.
10. No stranger without my code can use up my pass, or keep me out while it's live.
11. A pass gives five tries at most, even in parallel or across a crash, and only on its own account,
    with its code, while it's live.
12. Only support can issue or revoke a pass, and it's on record.
13. Once I've signed in with my pass, that device's earlier failures no longer keep me out.
14. A pass forgives nothing but the failures of the device that succeeded with it, and nothing once
    it's revoked.
15. Nobody can close my account to new devices with one account of their own, or from one /56 that I
    don't share. That's so long as applications report their attempts.

## Other rules
These are the ones that neither SPEC.md nor README.md gives.

### Attempts
- An attempt that isn't reported in time stays a failure. Only the application that asked can report it.
- Attempts are removed after an hour, and successes after five minutes. A report then gets 404.
- Every question is a new attempt, even if it repeats an idempotency key.
- Applications share accounts, so that a second one gives a guesser no more tries. Those with
  different users have to put a prefix on their account names.
- An IPv4 address inside a mapped, 6to4 or 64:ff9b::/96 address is that IPv4 source.
- A wait that was stated for a device no longer applies once that device is recognized, forgotten or
  replaced, or succeeds with a pass, or the restriction is lifted. Someone else's allowed attempt
  counts as a new failure.

### Devices
- A device is recognized only for the exact spelling in its attempt, even if a pass has another.
- A recognized device that's restricted is refused. Without its secret, it's an unknown device.
- A new device replaces the one whose last success is oldest, but not one that's restricted, unless all
  are. If older data gives the account over 100, it may replace any one.
- A request to forget all devices that doesn't get 204 may have forgotten some, and has to be sent
  again. It runs out of time, with 500, at about 90,000 devices, which only older data can have.

### Restrictions and lifts
- A restriction can only be looked up while it's in force.
- `?account=` takes 256 bytes, and a few letters, such as İ, are longer in lower case. If that makes a
  restriction's account too long to send back, `why` has it as it was spelled.
- A lift that quotes no `preview` gets 400. A preview doesn't expire, and any member of staff may quote
  it. A lift is recorded even if there's nothing left for it to forgive.
- A lift "lets in" a sign-in if that's allowed straight after it. One that stays closed, though for
  less time than was shown, doesn't stop the lift, and `effect` has its new time.
- Lifted failures are left out of `why` if that score is restricted again, but still count in their
  other scores. So three lifts may let one source close an account, and the preview doesn't warn of it.
- A restriction on a /64, from older data, is found by its /56. What a lift reopens or leaves closed is
  judged and shown by the /56.

### Passes
- Only ASCII spaces and hyphens are ignored in a code, and O isn't read as 0, nor I as 1. An empty
  `pass` is an `unknown` code, and a null is no code.
- A code can't be shown twice, so a `POST /passes` that repeats an idempotency key gets 409
  `already_done`, and issues nothing. If the reply was lost, issue another pass.
- A pass that a new one revokes is revoked in the name of whoever issued that. One that had already
  ended isn't revoked, so its attempts in flight can still make a device recognized, or forgive its
  failures.
- A fresh start goes by how things stand at the report. So it forgives failures that came after the
  pass accepted the attempt, and not attempts in flight that go on to fail. If those fill the score by
  themselves, the device stays restricted.
- A success with a revoked pass doesn't move a recognized device's `last_success_at`.
- A pass's record shows an IPv6 source as its /56. Its `succeeded` is false until a success is reported.

### The clock, the disk and memory
- Everybody goes by the machine's clock as it stands, however little it's set back. Then:
  - A restriction that has ended can be in force again, until the same time.
  - A failure that's dated in the future weighs 1, and doesn't fade until the clock catches up. If it's
    unreported, it's in flight until five minutes past its date, and can't be forgiven until then.
  - A pass that had expired can be live again, with the tries that it had left, unless the account has
    had a newer pass. Then it stays `expired`.
- A question gets 503 if the disk fails. Unknown devices get 507 once 60% of the memory limit is in
  use, and recognized devices and passes at 77%.
- `/healthz` counts a save that takes over 15 seconds as failed.
