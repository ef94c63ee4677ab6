# Notes

## Open questions
None.

## Rules that must always hold
1. Strangers can't shut me out: failures from unknown devices never lock out my recognized device.
2. Parallel tries gain nothing: an attempt counts from when it's allowed, reported or not.
3. The wait that I'm told is exact, even just after the clock is set back: unless new failures arrive,
   I'm refused until then, and no longer.
   If it says `"exact": false`, an attempt in flight may end it early by succeeding, but never late.
   It's the wait for signing in without a live pass.
4. A restriction is no wider than the trouble: without help from staff, one source alone can't close
   my account, and one account alone can't close my network.
5. Only a successful sign-in to my account makes a device recognized for it.
6. A lift forgives only failures that support was shown, and lets in nobody who they were told would
   still be shut out. Only support can do it, and it's on record.
7. A crash or a restart gives nobody more tries.
8. Once a device is forgotten, by itself or with all of my account's under every spelling, no earlier
   attempt makes it recognized.
9. Other people's successes on their recognized devices never shut me out.
10. No stranger without my code can use up my pass, or keep me out while it's live.
11. A pass gives five tries at most, even in parallel or across a crash, and only on its own account,
    with its code, while it's live.
12. Only support can issue or revoke a pass, and it's on record.
13. Once I've signed in with my pass, that device's earlier failures no longer keep me out.
14. A pass forgives nothing but the failures of the device that succeeded with it, and nothing once
    it's revoked.
15. Nobody can close my account to new devices with one account of their own, or from one /56 that I
    don't share. That's so long as applications report their attempts.

## Other rules
- A success takes back its own attempt. Without a pass, it forgives no earlier failure.
- A success with a pass forgives the failures that its device has when it's reported, even if they
  came, or the device became recognized, after the pass accepted the attempt.
- By rule 2, it leaves the device's attempts in flight counted, even if they go on to fail. So the
  device gets that many fewer tries, and stays restricted if they fill its score by themselves.
- An attempt that isn't reported within five minutes stays a failure. Only the application that asked
  can report it.
- Every question is a new attempt, even if it repeats an idempotency key. A report can be repeated.
- Applications share accounts, so that a second one gives a guesser no more tries. Those with
  different users have to put a prefix on their account names.
- An IPv6 /56 is one source. An IPv4 address inside a mapped, 6to4 or 64:ff9b::/96 address is that IPv4
  source.
- A restriction on a /64, from older data, refuses nobody. It's listed until it ends, and found by its
  /56. What a lift reopens or leaves closed is judged and shown by the /56.
- Accounts that differ only in case, outer spaces or how an accent is typed share their scores for
  unknown devices. A device is recognized only for the exact spelling that it signed in to.
- A recognized device that's restricted is refused. Without its secret, it's an unknown device.
- A wait that was stated for a device no longer applies once that device is recognized, forgotten or
  replaced, or succeeds with a pass, or the restriction is lifted. Someone else's allowed attempt
  counts as a new failure.
- By rule 3, a recognized device's wait and its restriction aren't `exact` while it has an attempt
  in flight whose success would forgive its failures.
- An account keeps 100 devices in all, over every spelling. Another replaces the one whose last
  success is oldest, but not one that's restricted, unless all 100 are.
- An account that has more, from older data, keeps them, and each new device may replace any one.
- When a device is replaced or forgotten, the failures in its own score are removed, and so are those
  that are reported later. Repeating their reports gets 404. Its unreported attempts are kept as usual.
- A device doesn't age. It stays recognized, and takes memory, until it's forgotten or replaced.
- Forgetting a device ends its restriction, and its attempts in flight can't make it recognized again.
- `DELETE /devices/ID` gets 404 just if the account has neither that device nor an attempt in flight
  that could make it recognized. One that's too late to report, or whose pass is revoked, couldn't.
- A request to forget all devices that doesn't get 204 may have forgotten some, and has to be sent
  again. It runs out of time, with 500, at about 90,000 devices, which only older data can have.
- `?account=` takes 256 bytes, and a few letters, such as İ, are longer in lower case. If that makes a
  restriction's account too long to send back, `why` has it as it was spelled.
- Staff must look before they lift, so a lift that quotes no `preview` gets 400.
- A preview doesn't expire, and any member of staff may quote it. A lift is recorded even if there's
  nothing left for it to forgive.
- A lift "lets in" a sign-in if that's allowed straight after it. One that stays closed, though for
  less time than was shown, doesn't stop the lift, and `effect` has its new time.
- A lift leaves attempts in flight counted, and the forgiven failures still count in their other
  scores. They're left out of `why` if that score is restricted again.
- So repeated lifts may let one source close an account. It takes three, and the preview doesn't
  warn of it.
- A restriction can only be looked up while it's in force. Attempts are removed after an hour, and
  successes after five minutes, or once 1,000 more have been reported. Repeating the report of one
  that's removed gets 404, and changes nothing. Lifts are kept for good.
- Applications and staff both go by the machine's clock as it stands, however little it's set back. So
  a restriction that has ended can be in force again, until the same time.
- If the clock is set back, no failure weighs more than 1, but none fades until the clock catches up
  with it. Unreported attempts that are dated in the future stay in flight until five minutes past
  their date, and can't be forgiven until then.
- An attempt that can't be saved isn't allowed. It gets 503 if the disk fails, and 507 if the disk or
  the memory is full. Unknown devices get 507 once 60% of the memory limit is in use. Recognized
  devices and passes go on to 77%, and then get it too.
- `/healthz` goes by a save of 16 KB that's made every 10 seconds, so it follows the disk even if no
  question has failed. A save that takes over 15 seconds counts as failed. Short memory doesn't.
- Only ASCII spaces and hyphens are ignored in a code, and O isn't read as 0, nor I as 1. An empty
  `pass` is an `unknown` code, and a null is no code.
- A code can't be shown twice, so a `POST /passes` that repeats an idempotency key gets 409
  `already_done`, and issues nothing. If the reply was lost, issue another pass.
- A pass that a new one revokes is revoked in the name of whoever issued that. One that had already
  ended isn't revoked, so its attempts in flight can still make a device recognized, or forgive its
  failures.
- A success with a pass makes a device recognized for the spelling in the attempt, and not the one in
  the pass. If the pass is revoked, it doesn't move a recognized device's `last_success_at` either.
- A pass's record shows an IPv6 source as its /56, or in older data its /64. Its `succeeded` is false
  until a success is reported.
- If the clock is set back to before a pass expired, it's live again with the tries that it had left,
  unless the account has had a newer pass. Then it stays `expired`.
