# Fair Account Lockouts

An HTTP service that applications ask before each sign-in attempt, and tell the result afterward.
After failures it closes the narrowest door that fits, and the owner's familiar devices keep a door of their own.

| Kind of score | Counts attempts from | Limit | Wait after a burst |
|-|-|-|-|
| `device` | one recognized device, on its account | 5 | 12 minutes |
| `account_and_source` | unknown devices at one source, on one account | 5 | 12 minutes |
| `account` | unknown devices anywhere, on one account | 20 | 3 minutes |
| `source` | unknown devices at one source, on any account | 50 | 72 seconds |

An attempt adds 1 to its scores as soon as it's allowed, and that fades evenly to 0 over an hour.
Reporting a success takes it back, and makes the device recognized for that account.
An attempt is refused if it would take one of its scores over the limit.

## Running it

    stet build
    APP_TOKENS=shop:[REDACTED] STAFF_TOKENS=sam:[REDACTED] tmp/main

Both settings are lists of `name:token`, separated by commas. Use random tokens, and a different one for each caller.
It listens on `HOST` and `PORT` (127.0.0.1:8080), answers to the names in `HOSTS`, and saves in `DATA` (data/).
Its memory limit is `STET_MEMORY`, or the machine's. It warns at startup if that's too small.
It speaks plain HTTP, so put TLS in front of it.

## For applications

Ask, check the password only if `allowed` is true, and report `success` or `failure` within five minutes:

    APP='authorization: Bearer [REDACTED]'
    ID=$(curl -s -H "$APP" 127.0.0.1:8080/attempts \
      --json '{"account":"ann","source":"192.0.2.1","device":"a-long-random-cookie"}' | grep -o '[0-9a-f]\{32\}')
    curl -s -H "$APP" -X PUT 127.0.0.1:8080/attempts/$ID/result --json '{"result":"success"}'

- `account` is up to 256 bytes. Send the same spelling for an account each time, and ask about accounts that don't exist too.
- `source` is the IPv4 or IPv6 address of whoever is signing in.
- `device` is optional: a random secret of 16 to 256 bytes that you keep on the device, as in a cookie.

Either answer has status 200. After any other status, don't check the password.

    {"allowed":true,"recognized":false,"attempt":"…","report_by":"…"}
    {"allowed":false,"recognized":false,"retry_at":"…","wait_ms":719950,"exact":true,"restrictions":[…]}

`exact` is false while attempts in flight could succeed and end the wait sooner. `restrictions` lists what refused it, narrowest first.
A report gets 204, or 409 if it's `too_late` or the attempt is `already_reported` with the other result.

## For support staff

Here a stranger is restricted, and staff look into it and lift it:

    for i in 1 2 3 4 5; do
      ID=$(curl -s -H "$APP" 127.0.0.1:8080/attempts --json '{"account":"ann","source":"203.0.113.9"}' | grep -o '[0-9a-f]\{32\}')
      curl -s -H "$APP" -X PUT 127.0.0.1:8080/attempts/$ID/result --json '{"result":"failure"}'
    done
    STAFF='authorization: Bearer [REDACTED]'
    ID=$(curl -s -H "$STAFF" '127.0.0.1:8080/restrictions?account=ann' | grep -o '[0-9a-f]\{32\}')
    SHOWN=$(curl -s -H "$STAFF" 127.0.0.1:8080/restrictions/$ID); echo "$SHOWN"
    PREVIEW=$(echo "$SHOWN" | grep -o '"preview":"[0-9a-f]*"')
    curl -s -H "$STAFF" 127.0.0.1:8080/restrictions/$ID/lift --json '{"reason":"Ann called, ticket 12",'"$PREVIEW"'}'

| Route | What it does |
|-|-|
| `GET /restrictions` | Lists those in force, or with `?account=` or `?source=`, those that name one |
| `GET /restrictions/ID` | Shows when it began and ends, the attempts behind it (`why`), and what a lift `reopens` and what `stays_closed` (`lifting`) |
| `POST /restrictions/ID/lift` | Forgives the failures in that one score, and records who did it and why. It takes a `reason`, and the `preview` from `lifting` |
| `GET /lifts` | Lists past lifts, newest first |
| `GET /devices?account=` | Lists an account's recognized devices |
| `DELETE /devices?account=`, `DELETE /devices/ID?account=` | Forgets all of them, or one. Applications may call these too, as after a password reset |

A lift gets 409 `preview_changed`, and does nothing, if it would now forgive other failures, give another number of `tries` or reopen other sign-ins than were shown. Look again, and send the new `preview`.

Restrictions and lifts come in pages of `?limit=` (50, up to 200). Pass a page's `next` as `?from=`. `GET /healthz` needs no token.

## What's proved, and what isn't

Proved, of the functions that decide (src/lockout.stet and src/score.stet):
- An unknown device's attempt and its failure never change whether a recognized device is allowed.
- An attempt is allowed just when all its scores have room. It's then added to each of them, and a refusal changes nothing.
- If nothing else changes, a sign-in is refused at every moment before the time that's worked out for it, and allowed from then on. Reporting a failure changes no score.
- A score refuses nobody until it holds as many attempts as its limit. One that has room holds fewer than twice that many from the last half hour.
- A score has room again within an hour, unless the clock was set back.

Proved of every route and job (src/state.stet):
- A score only grows when it has room, and by one attempt at a time.
- An attempt's result is recorded only in time, and never changed.

Checked at run time, on every change: a new attempt is counted in each of its scores, only a device's own success makes it recognized, and a lift's record is written by staff and never altered.

Only tested: which scores a sign-in belongs to, the limits and the rate of fading, that the routes pass on what was decided, the `exact` flag, that one source can't close an account nor one account a source, what staff are shown and what a lift does, who may call what, how names and addresses are grouped, that tidying old attempts changes no answer, and races and crashes.
slow/full_memory.py tests that recognized devices still get in when strangers have filled the memory.
