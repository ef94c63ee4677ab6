# Notes

## Open questions
- **Is a wait exact while other attempts are in flight?** SPEC.md has unreported attempts count
  toward the limit, and has waits be exact unless failures arrive. Both can't hold if such an attempt
  then succeeds, short of keeping people waiting for no reason. So the wait ends early, and a refusal
  that could end this way says `"exact": false`. Its time is then the latest that the wait can end.
- **Which limits?** SPEC.md gives no numbers. Those in README.md are ours.
- **Do applications share accounts?** Here they do, so that a second application gives a guesser no
  more tries. Applications with different users have to put a prefix on their account names.
- **Does a device stop being familiar with age?** SPEC.md doesn't say so, and here it doesn't.

## Rules that must always hold
1. Strangers can't shut me out: failures from unknown devices never lock out my recognized device.
2. Parallel tries gain nothing: an attempt counts from when it's allowed, reported or not.
3. The wait that I'm told is exact: unless new failures arrive, I'm refused until then, and no longer.
4. A restriction is no wider than the trouble: one source alone can't close my account, and one
   account alone can't close my network.
5. Only a successful sign-in to my account makes a device recognized for it.
6. Lifting a restriction reopens just what support was shown, only support can do it, and it's
   on record.
7. A crash or a restart gives nobody more tries.
