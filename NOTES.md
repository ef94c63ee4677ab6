# Notes

## Open questions
- **Is a wait exact while other attempts are in flight?** SPEC.md has unreported attempts count
  toward the limit, and has waits be exact unless failures arrive. Both can't hold if such an attempt
  then succeeds, short of keeping people waiting for no reason. So the wait ends early, and a refusal
  that could end this way says `"exact": false`. Its time is then the latest that the wait can end.
- **May staff lift without looking first?** Here they can't, since rule 6 needs to know what they saw.
  A lift has to quote its `preview`, so a tool that only sends a `reason` gets 400. While guesses keep
  arriving in that score, a preview only lasts until one of them is allowed, reported or fades out.
  Under steady guessing that's at most about 90 seconds for an account, and 40 for a source. A lift
  could instead forgive just the failures that were shown, and leave the later ones.
- **Should successful sign-ins be limited?** Here they aren't, and each takes memory for five minutes.
  With a limit of 90 MB, 93,000 of them on one account got everyone 507 for four minutes, recognized
  devices included. A limit for each account would stop that, but would refuse right passwords.
- **Should forgetting cover every spelling of an account?** Here it covers one. So if an application
  sends names as typed, a thief who signed in as "ANN" stays recognized after "ann" is reset. Covering
  them all would let "ANN" clear the devices of "ann" where those are two people.
- **May one source close an account once staff have lifted its restriction three times?** Here it
  may, since forgiven failures still count in their other scores, and the preview doesn't warn of it.
  Forgiving them there too would reopen more than the one restriction.
- **May staff forgive attempts that are dated in the future?** If the clock runs a day fast and is then
  corrected, restrictions from that time last a day. Unreported attempts count as in flight for as
  long, so a lift leaves them. Forgiving those would also let a clock that's set back give more tries.
- **Which limits?** SPEC.md gives no numbers. Those in README.md are ours.
- **Do applications share accounts?** Here they do, so that a second application gives a guesser no
  more tries. Applications with different users have to put a prefix on their account names.
- **Does a device stop being familiar with age?** SPEC.md doesn't say so, and here it doesn't. So
  devices only pile up, and about half a million fill the unknown devices' share of 90 MB. Those then
  get 507 until the limit is raised or devices are forgotten.

## Rules that must always hold
1. Strangers can't shut me out: failures from unknown devices never lock out my recognized device.
2. Parallel tries gain nothing: an attempt counts from when it's allowed, reported or not.
3. The wait that I'm told is exact: unless new failures arrive, I'm refused until then, and no longer.
4. A restriction is no wider than the trouble: without help from staff, one source alone can't close
   my account, and one account alone can't close my network.
5. Only a successful sign-in to my account makes a device recognized for it.
6. Lifting a restriction reopens just what support was shown, only support can do it, and it's
   on record.
7. A crash or a restart gives nobody more tries.

## Other rules
- A success takes back its own attempt, and forgives no earlier failure.
- An attempt that isn't reported within five minutes stays a failure. Only the application that asked
  can report it.
- Every question is a new attempt, even if it repeats an idempotency key. A report can be repeated.
- An IPv6 /64 is one source. An IPv4 address inside a mapped, NAT64 or 6to4 address is that IPv4 source.
- Accounts that differ only in case, outer spaces or how an accent is typed share their scores for
  unknown devices. A device is recognized only for the exact spelling that it signed in to.
- A recognized device that's restricted is refused. Without its secret, it's an unknown device.
- A wait that was stated for a device no longer applies once that device is recognized, forgotten or
  replaced, or the restriction is lifted. Someone else's allowed attempt counts as a new failure.
- An account keeps 100 devices. Another replaces the one whose last success is oldest, but not one
  that's restricted, unless all 100 are.
- Forgetting a device ends its restriction, and its attempts in flight can't make it recognized again.
- A lift leaves attempts in flight counted, and the forgiven failures still count in their other
  scores. They're left out of `why` if that score is restricted again.
- A restriction can only be looked up while it's in force. Attempts are removed after an hour, and
  successes after five minutes. Lifts are kept for good.
- If the clock is set back, no failure weighs more than 1, but none fades until the clock catches up
  with it.
- An attempt that can't be saved isn't allowed, and gets 507. Unknown devices get that once 60% of
  the memory limit is in use. Recognized devices go on to 77%, and then get it too.
