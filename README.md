# Fair Account Lockouts

An HTTP service that applications ask before each sign-in attempt. SPEC.md says what it's for.
