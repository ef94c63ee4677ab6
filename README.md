# Fair Account Lockouts

This is an HTTP service that slows down password guessing without letting a stranger shut an account's owner out.
Your application asks it before each sign-in attempt, and tells it the result afterward.
After too many failures, it restricts just the device, network or account that they point to, and says how long the wait is.
A stranger's failures never count against the devices that the owner has signed in from before.
Support staff can see why a restriction began, lift it, or give the owner a pass.

## Try it

Start it, with one token for an application and one for a member of staff. It saves its data in data/.

    stet build
    APP_TOKENS=shop:[REDACTED] STAFF_TOKENS=sam:[REDACTED] tmp/main

In another terminal, define the two calls that an application makes:

    APP='authorization: Bearer [REDACTED]'
    ask() { curl -s -w '\n' -H "$APP" 127.0.0.1:8080/attempts --json "$1"; }
    report() {
      ID=$(echo "$2" | grep -o '[0-9a-f]\{32\}')
      curl -s -w '%{http_code}\n' -H "$APP" -X PUT 127.0.0.1:8080/attempts/$ID/result --json '{"result":"'$1'"}'
    }

Ask whether Ann may try her password from her laptop, and report that it was right:

    LAPTOP='{"account":"ann","source":"192.0.2.1","device":"a-long-random-cookie"}'
    ANSWER=$(ask "$LAPTOP"); echo "$ANSWER"
    # {"allowed":true,"recognized":false,"attempt":"…","report_by":"…"}
    report success "$ANSWER"
    # 204

Now a stranger gets her password wrong five times. The sixth try is refused, with a wait of about 12 minutes:

    STRANGER='{"account":"ann","source":"203.0.113.9"}'
    for i in 1 2 3 4 5; do report failure "$(ask "$STRANGER")"; done
    # 204, five times
    ask "$STRANGER"
    # {"allowed":false,"recognized":false,"retry_at":"…","wait_ms":719900,"exact":true,
    #  "restrictions":[{"id":"…","kind":"account_and_source","account":"ann","source":"203.0.113.9",…}]}

Her laptop is recognized, and still gets in:

    ask "$LAPTOP"
    # {"allowed":true,"recognized":true,"attempt":"…","report_by":"…"}

## Where to read on

- [What's proved, and what's only tested](#whats-proved-and-whats-only-tested) goes through the rules that must always hold.
- [How it decides](#how-it-decides) has the scores and their limits.
- [For applications](#for-applications), [For support staff](#for-support-staff) and [Passes](#passes) describe the routes.
- [Running it](#running-it) covers settings, memory, what an attacker can still do, and upgrading.
- NOTES.md has the finer rules, and AGENTS.md says where things are in the code.

## How it decides

An attempt adds 1 to its scores as soon as it's allowed, and that fades evenly to 0 over an hour.
An attempt is refused if it would take one of its scores over the limit.

| Kind of score | Counts attempts from | Limit | Wait after a burst |
|-|-|-|-|
| `device` | one recognized device, on its account | 5 | 12 minutes |
| `account_and_source` | unknown devices at one source, on one account | 5 | 12 minutes |
| `account` | unknown devices anywhere, on one account | 20 | 3 minutes |
| `source` | unknown devices at one source, on any account | 50 | 72 seconds |

An attempt is *in flight* from when it's allowed until it's reported, or its five minutes are up.
Reporting a success takes back that attempt and no other, and makes the device *recognized* for that account. An account keeps 100 devices in all, over every spelling.
A *source* is an IPv4 address or an IPv6 /56.
Support can give the owner a [pass](#passes), whose attempts are never refused and count in no score.

## For applications

Ask with `POST /attempts`, and check the password only if `allowed` is true.

- `account` is up to 256 bytes. Send the same spelling for an account each time, and ask about accounts that don't exist too.
  Spellings that differ only in case, outer spaces or how an accent is typed are one account: they share their scores and passes, and forgetting the devices of one forgets those of all. So if "Ann" and "ann" are two people in your application, you have to send names that differ by more, such as user ids.
  Case goes by Unicode's general rules, so "weiß" and "weiss" are one account. It doesn't follow Turkish, so "YILDIZ" is one account with "yildiz", while "yıldız" has separate scores, devices and passes.
- `source` is the IPv4 or IPv6 address of whoever is signing in.
- `device` is optional: a random secret of 16 to 256 bytes that you keep on the device, as in a cookie.
- `pass` is optional: a code that support gave to whoever is signing in, of up to 64 bytes (see [Passes](#passes)).

The answer has status 200, whether or not it's `allowed`. After any other status, don't check the password.
The wait is for signing in without a live pass. `exact` is false while attempts in flight could succeed and end the wait sooner, by leaving its scores, by making this device recognized, or with a pass, by forgiving its failures. `restrictions` lists what refused it, narrowest first.

Report `success` or `failure` to `PUT /attempts/ID/result` within five minutes. A report can be repeated. It gets 204, or 409 if it's `too_late` or the attempt is `already_reported` with the other result.
Successes have no limit, but only the newest 1,000 are kept, so repeating the report of an older one gets 404 and changes nothing. The same goes for a recognized device's failure, once that device is replaced or forgotten.

### Forgetting devices

After a password reset, send `DELETE /devices?account=ann` to forget all of the account's devices. `DELETE /devices/ID?account=ann` forgets one. Both get 204, and staff may send them too.
They take any spelling, and cover every spelling of the account, attempts in flight included. So a device that isn't recognized yet can be forgotten by its id, if it has an attempt in flight that could make it recognized. If the account has neither that device nor such an attempt, the request gets 404.
When a device is forgotten or replaced, its restriction and its failures go with it, even those that are reported later.

Two mistakes get 204 and leave the devices recognized:
- A request that repeats an `idempotency-key` is taken as a retry, and forgets nothing more. Use a new key for each reset.
- A `+` in `?account=` is read as a space, so escape it as `%2B`.

## For support staff

Here staff look into the restriction from [the first example](#try-it), and lift it:

    STAFF='authorization: Bearer [REDACTED]'
    ID=$(curl -s -H "$STAFF" '127.0.0.1:8080/restrictions?account=ann' | grep -o '[0-9a-f]\{32\}')
    SHOWN=$(curl -s -H "$STAFF" 127.0.0.1:8080/restrictions/$ID); echo "$SHOWN"
    PREVIEW=$(echo "$SHOWN" | grep -o '"preview":"[0-9a-f]*"')
    curl -s -H "$STAFF" 127.0.0.1:8080/restrictions/$ID/lift --json '{"reason":"Ann called, ticket 12",'"$PREVIEW"'}'

| Route | What it does |
|-|-|
| `GET /restrictions` | Lists those in force, or with `?account=` or `?source=`, those that name one. A source is an IPv4 address, a `/56` as it's shown, or an address or `/64` within that |
| `GET /restrictions/ID` | Shows when it began and ends, the attempts behind it (`why`), and what a lift `reopens` and what `stays_closed` (`lifting`) |
| `POST /restrictions/ID/lift` | Forgives the failures that were shown, in that one score, and records who did it and why. It takes a `reason`, and the `preview` from `lifting` |
| `GET /lifts` | Lists past lifts, which are kept for good, newest first, or with `?account=` in any spelling, those whose restriction names it |
| `POST /passes` | Issues a pass. It takes an `account`, a `reason`, and optionally `minutes` (15, from 1 to 60) |
| `GET /passes` | Lists passes and their attempts, newest first, or with `?account=` in any spelling, that account's |
| `DELETE /passes/ID` | Revokes a pass of any status |
| `GET /devices?account=` | Lists an account's recognized devices, each with its `account` as it was spelled |

A lift forgives just the failures that its preview would have forgiven. Attempts that were in flight at the look, or came later, stay counted, and the reply's `effect` says what the lift really did. New guesses, reported failures and passing time never make a preview stale. A restriction that isn't in force gets 404. Otherwise a lift gets 409 `preview_changed`, does nothing, and says why, just when:
- the preview isn't one for this restriction;
- this restriction has been lifted since the look; or
- it would let in a sign-in that was shown as staying closed until a time that's still to come.

Then look again, and send the new `preview`. It's a few hundred hex digits for a small restriction, and up to 100 KB for a source.

A restriction shows its account in lower case. Restrictions, lifts and passes come in pages of `?limit=` (50, up to 200). Pass a page's `next` as `?from=`.

## Passes

A lift reopens an account to everybody, and a pass lets in one person. In the same terminal, strangers close Ann's account, staff issue her a pass, and she signs in on a new phone:

    for i in $(seq 20); do ask '{"account":"ann","source":"198.51.100.'$i'"}' > /dev/null; done
    PHONE='"account":"ann","source":"192.0.2.1","device":"the-new-phones-random-cookie"'
    ask "{$PHONE}"  # refused
    CODE=$(curl -s -H "$STAFF" 127.0.0.1:8080/passes \
      --json '{"account":"ann","reason":"Ann called, ticket 13"}' | grep -o '"code":"[0-9A-Z]*"' | cut -d'"' -f4)
    report success "$(ask "{$PHONE,\"pass\":\"$CODE\"}")"
    ask "{$PHONE}"  # allowed and recognized
    curl -s -H "$STAFF" '127.0.0.1:8080/passes?account=ann'  # used

Issuing gets 201, with the record as `pass`, and a `code` of 12 digits and capitals to read over the phone. Only that reply has the code. Case, spaces and hyphens don't matter when it's sent back.
A pass covers every spelling of its account, and a new one revokes the account's live one.

With the live pass's code, an attempt is allowed whatever is restricted, and the answer has `"pass":"accepted"`. It takes one of five tries for good, and is reported as usual. A success ends the pass, and makes the device recognized.
With any other code, the attempt is decided and counted as if it had none, and the answer's `pass` is that pass's `status`, or `unknown` if the account has no pass with that code.

If the device is already recognized when the success is reported, it gets a fresh start: the failures in its own score are forgiven, so its restriction ends and it has its five tries again. They're left out of `why` from then on. Its attempts that are still in flight stay counted, and take up some of those tries.
That's just for that device and the attempt's spelling, and it isn't listed as a lift. It happens even if the pass has expired, been spent or been used since it accepted the attempt, but not if the pass has been revoked or the device forgotten since. Issuing a pass, failing with one, or repeating the report forgives nothing.

| `status`, the first that's true | When |
|-|-|
| `revoked` | Staff revoked it, as `revoked_by` and `revoked_at` show. Its attempts in flight can be reported, but make no device recognized and forgive nothing |
| `used` | One of its attempts succeeded |
| `spent` | Five were allowed |
| `expired` | From `expires_at` on |
| `live` | Otherwise, even if the account's devices have been forgotten |

Revoking a pass doesn't forget a device that it has already made recognized, or bring back failures that it has forgiven. If staff were tricked, they should also send `DELETE /devices/ID?account=` with the `device` from the pass's `attempts`.
Passes are kept for good.

## What's proved, and what's only tested

The numbers are those of the rules in NOTES.md. What's proved *of every route* is about the saved data (src/rules/). It covers background jobs and routes that are added later, and it's checked again at each change. The other proofs are of the functions that decide.

Two more terms are used below:
- An attempt is *disowned* once its device is forgotten or its pass is revoked. It can still be reported.
- A score *has room* if one more attempt wouldn't take it over its limit.

These gaps apply to all the rules:
- That the routes give the deciding functions the right caller, sign-in and time is only tested. The proofs take the store's word for saving rows, and say nothing of a call that panics.
- "Allowed" means that the service decides to allow it. If memory or the disk is too full to save that, the answer is 507, even for a recognized device or a live pass. An [attacker](#what-an-attacker-can-still-do) can bring that about.
- Which [spellings](#for-applications) are one account is left to the library's `unicode.name_key`.

**1. Strangers can't shut me out**
- Proved of every route: an unknown device's attempt adds nothing to a recognized device's score. Allowing or reporting an attempt removes no device, except that a success may replace one on an account that has 100 over all its spellings.
- Proved: an unknown device's attempt and its failure never change whether a recognized device is allowed. The memory limit for strangers never turns a recognized device away. Only the two `DELETE /devices` routes reach the function that forgets devices, and it removes none but those that were named.
- Only tested: which device is replaced, and that the store still has room for recognized devices once strangers have filled their share (slow/full_memory.py).

**2. Parallel tries gain nothing**
- Proved of every route: an attempt is added to each of its scores as it's allowed, or else takes one of a pass's tries. A score only grows when it has room, and by one attempt at a time. An attempt stays in a score until it fades out or succeeds, that score is lifted, or that score's device is removed or succeeds with a pass. Neither a lift nor a pass forgives one in flight. Its result is recorded only in time, and never changed.
- Proved: an attempt without a live pass is allowed just when all its scores have room, unless its device is unknown and memory is short. A refusal changes nothing. A score that has room holds fewer than twice its limit from the last half hour.
- Only tested: that an unknown device has all three scores, the limits, that fading is even, how names and addresses are grouped, and races.

**3. The wait is exact**
- Proved, of the response that's sent: if nothing else changes, the sign-in is refused without a live pass until `retry_at`, and its scores have room from then on. `wait_ms` is the time from the decision until then. `exact` is false just if the success of attempts in flight could end the wait sooner: by leaving its scores, making the device recognized, or forgiving its failures. The response lists each restriction behind it and no other, with the right `ends_at` and `exact`.
- Proved: reporting a failure changes no score. A success takes back its own attempt. The only other scores that it can change are that of a device that it replaces, and with a pass, its own device's. Removing old attempts changes no wait. A score has room again within an hour, unless the clock was set back.
- Only tested: that decisions, waits and what staff are shown all go by the machine's clock, however it's set back (src/tests/clock.tests).
- Only tested: that no report, and no success on another device, changes a wait that was called `exact` (src/tests/waits.tests). A new device's success does if all of the account's 100 devices are restricted, since it then replaces one. It may with fewer restricted, if older data has over 100.

**4. A restriction is no wider than the trouble**
- Proved (src/claims/narrowness.stet): an account that has only ever been tried from one source is never closed as a whole, and nor is a source that has only ever tried one account. Attempts by a pass may come from anywhere. That's so long as staff have lifted nothing, and the clock isn't set back. Also, a score refuses nobody until it holds as many attempts as its limit.
- Not covered by that proof: an account whose owner also signs in from somewhere else, or a source that other people share.
- Only tested: that three sources can't close an account, nor nine accounts a source.

**5. Only a success makes a device recognized**
- Proved of every route: a device is added only as a success is recorded for it on that very account, and not if the attempt is disowned.
- Only tested: how a device's id is made from its secret.

**6. A lift forgives only what was shown**
- Proved of every route: a lift forgives nothing unless it's recorded for that very score, and it never forgives an attempt in flight. The record has its maker's name and the time, and is never altered or removed.
- Proved: a lift forgives just the failures that counted and weren't in flight when staff looked, in that score alone, and leaves it as many `tries` as it says. Straight after it, every sign-in that was shown as staying closed until later is still refused.
- Proved: a lift is refused, and changes nothing, just if it would let one of those in, the restriction isn't in force, the preview isn't one of that restriction, or its count of lifts has changed since. The routes for restrictions and lifts are for staff only.
- Checked at run time, on every change: only staff can record a lift.
- Only tested: that each lift adds to that count, that guesses, reported failures and time never make a preview stale, what's in `reopens`, `stays_closed` and `why`, the lists, and who else may call what.

**7. A crash gives nobody more tries**
- Only tested: shutdowns, kills, power losses and a failing disk in simulation, and a kill of the built server.

**8. Forgotten devices stay forgotten**
- Proved: forgetting leaves none of the named devices under any spelling, and disowns every unreported attempt from them. By rule 5, those can't bring a device back.
- Proved: a request to forget one device is refused, and changes nothing, just if the account has neither that device nor an attempt in flight that could make it recognized. Either way, it has neither afterward.
- Only tested: that it disowns no other attempts, and that it finishes on an account with thousands of devices.

**9. Other people's successes on their recognized devices don't shut me out**
- Proved of every route: each success removes the one from 1,000 successes earlier, so they don't pile up. No other attempt is removed before its time, unless it counted just for a recognized device and no longer does.
- Only tested: that a recognized device's successes leave nothing else behind, and that 200,000 of them get nobody 507 at 90 MB (slow/many_successes.py).
- Not covered: successes from new devices, on many accounts. Enough of those get every unknown device 507 (see [Running it](#running-it)).

**10. No stranger can use up my pass, or keep me out**
- Proved: an attempt with the code of its account's live pass is allowed, whatever is restricted and even if unknown devices have used their share of memory. It changes no score. An attempt changes no pass unless it has that pass's code, on its account, while it's live. A report changes a pass only by noting the success of one of its own attempts.
- Proved of every route: only a pass's own attempts use its tries. Its account, code and expiry never change.
- Only tested: that codes are random, how a typed one is tidied and hashed, that none reaches the data or the log, and that the store has room for passes once strangers have filled their share (slow/full_memory.py).

**11. A pass gives five tries at most**
- Proved of every route: a pass accepts an attempt only on its own account, while it's live, and that takes a try at once. A try is never given back. A success ends its pass, and revoking a pass disowns its attempts.
- Proved: a pass is live just if it's the account's newest, unrevoked and unexpired, with fewer than five tries and no success. The answer says `accepted` just if the attempt has such a pass's code, and with any other code it's decided and counted as usual. A new pass expires after the minutes that were asked for, or 15.
- Only tested: races and crashes, that a new pass revokes the live one, that revoking disowns no other attempts, and which status an ended pass shows.

**12. Only support can issue or revoke a pass**
- Proved of every route: a pass is issued and revoked in the name of whoever did it, with the time. That's never altered, and no pass is removed.
- Proved: the `/passes` routes are for staff only.
- Checked at run time, on every change: only staff can issue or revoke a pass.
- Only tested: the list, and what it shows of each pass.

**13. After I sign in with my pass, that device's failures don't keep me out**
- Proved of every route: a success with a pass leaves nothing in that device's own score but attempts in flight, unless the attempt is disowned.
- Proved: if a pass accepts a recognized device's attempt, and the next thing to happen is its success, the device is then allowed without a pass, so long as its score had no attempt in flight.
- Not covered: a sign-in that sends no `device`. Its pass lets it in once, and its earlier failures still count.
- Only tested: that nothing else disowns an attempt, what staff are shown afterward, races and crashes.

**14. A pass forgives nothing else**
- Proved of every route: a pass forgives failures only when one of its attempts is first reported as a success, only in that device's own score, and not if the attempt is disowned.
- Proved: if a pass accepts an attempt and is then revoked, reporting the success changes no score. A repeated report changes nothing.
- Only tested: that each spelling gives a device another id, and so another score.

**15. One account of their own, or one /56, can't close mine to new devices**
- Proved of every route: a new device on an account that already has 100, over all its spellings, only takes another's place.
- Proved: any two addresses in one /56 are one source, unless one of them wraps an IPv4 address. So rule 4's proof covers a /56.
- Only tested: that a device's failures go when it does, so that one account's reported sign-ins don't pile up (src/tests/one_account.tests), and that floods of them get nobody 507 at 90 MB (slow/one_account.py). Also that different /56s are different sources, and that older data opens (src/tests/upgrade.tests).
- Not covered: [many accounts, unreported attempts and larger networks](#what-an-attacker-can-still-do).

That `/healthz` follows the disk is only tested (src/routes/health.tests, test/bad_disk.py), and no test has a disk that hangs.

It's also checked at run time that an attempt which succeeds or is removed is left in no score.

src/tests/routes.tests compares the server's answers, what staff are shown and what their lifts do with a plain model (src/tests/plain.tests). Its steps include restarts, second spellings, late reports, forgetting one device, passes and their fresh starts, and guesses and other lifts between a look and its lift.
src/tests/secrets.tests tests that no reply to another application depends on a device's secret, or on the reason for a lift or a pass. That isn't proved, and it leaves out how long a reply takes.

These run every check:

    stet prove --thorough && stet test --thorough --scripts
    stet build && PROGRAM=$PWD/tmp/main PORT=8090 slow/full_memory.py
    PROGRAM=$PWD/tmp/main PORT=8090 slow/many_successes.py
    PROGRAM=$PWD/tmp/main PORT=8090 slow/one_account.py

## Running it

`APP_TOKENS` and `STAFF_TOKENS` are lists of `name:token`, separated by commas. Use random tokens, and a different one for each caller. It refuses to start if a token is in both.
It listens on `HOST` and `PORT` (127.0.0.1:8080), answers to the names in `HOSTS`, and saves in `DATA` (data/).
Its memory limit is `STET_MEMORY`, or the machine's. It warns at startup if that's too small.
Give `DATA` twelve times that much disk, and keep the log elsewhere, as it has a line for every question. If strangers could fill that disk, recognized devices would get 507 too.
It speaks plain HTTP, so put TLS in front of it.

`GET /healthz` needs no token. It gets 503 within 30 seconds of the disk filling, failing or hanging, or of the data's folder going, and 200 within 30 seconds of that being mended. To find out, the service saves 16 KB every 10 seconds, even when it's idle. Short memory leaves it at 200.

Devices don't age, so allow memory for all of them. With `STET_MEMORY=90M` and nothing else stored, about this many fit before unknown devices get 507. Scale that to your limit, and leave room for an hour's failures.

| Account names of | In lower case | With capitals, outer spaces or separately typed accents |
|-|-|-|
| 20 bytes | 880,000 | 300,000 |
| 256 bytes | 135,000 | 48,000 |

Devices in the last column have an index, which is built at each start.

### What an attacker can still do

One account whose attempts are reported promptly can't fill the memory, and nor can one source's failures. These figures are for 90 MB and the largest names:

- **With many accounts,** someone can keep 100 devices on each, and fail from all of them. The failures of about 40 accounts get every unknown device 507 for up to an hour. The devices of about 800 do that by themselves, until they're forgotten.
- **With unreported attempts,** one account is enough. Even if its device is replaced, each is kept until it's reported, or else for an hour. About 30,000 at once get every unknown device 507. So report every attempt promptly, including one that's abandoned partway.
- **Either can go on to shut out recognized devices and live passes,** because the attacker's own recognized devices may use the memory that's kept for those. Those then get 507 too, until the attempts are removed. A few hundred accounts are enough.
- **With a larger network,** someone has many sources. An IPv6 /48 is 256, and four can close an account to new devices.

Unrelated people may share a source, as on mobile networks, or behind Teredo or a NAT64 prefix other than 64:ff9b::/96. Their failures then count together, and can close that source to all of their new devices.

### Upgrading

Older data opens as it is. Take a backup first, since a build from before `/healthz` watched the disk won't open it again.

- If it's from a build that counted each /64 as a source, an IPv6 source starts afresh once. Its old restrictions refuse nobody, but are listed until they end, and its failures still count against the account. Past lifts and passes show the /64.
- An account that has over 100 devices keeps them, and each new one replaces one.
- If it's from a build that didn't forget other spellings, check it against the table's last column above.
