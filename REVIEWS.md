# Reviews

## 2027-01-07, second review, at 1bcc02f

I found no new bug. The code is as it was for the review below, so its bug and its questions are still
open. I looked where it didn't: long runs, a failing disk, the data's folder, and the lists.

### For the owner to decide

I saw each of these, and the worst is first.

1. **Should one home connection, with no account, be able to shut every account to unknown devices?**
   NOTES.md counts each IPv6 /64 as a source, and a home is often given a /56, which has 256. With
   `STET_MEMORY=90M`, one /56 failed as often as it was allowed, on made-up accounts of 8 hex digits
   and 62 of U+1D160, which triples in size as a key. After 15,300 failures, in under 12 minutes, about
   nine in ten sign-ins on another account from another network got 507. That lasted until I stopped,
   8 minutes later. Staff saw no restriction on that account or network, and there's no wait to tell
   the user. Recognized devices still got in. Short names took 157,000 failures to do the same.
   Four of those /64s also close any one account, which rule 4 says that one source can't.
2. **Should `/healthz` say `ok` while nobody can sign in?** With the disk full, every question got 507,
   even one that would be refused, and so did a report, forgetting and revoking. With a failing disk,
   they got 503, where NOTES.md says 507. A minute later `/healthz` still got 200 (both in scenes).
   The built server did the same once its data's folder was removed. A monitor that only asks
   `/healthz` would notice none of these.
3. **Should a repeated idempotency key skip forgetting?** Send `DELETE /devices?account=fay` with the
   key `reset-fay`, let a device succeed, and send it again. It got 204, and the device stayed
   recognized. That's right for a retry, but an application that makes its key from the account would
   leave a thief in after a second reset that day. NOTES.md says what keys do for questions and
   passes, but not here.
4. **Should `DELETE /devices/ID` stop a device that isn't recognized yet?** A pass's record showed a new
   device's attempt in flight. Forgetting that id got 404, its success was then reported, and it was
   recognized. README.md says that these routes cover attempts in flight. Revoking the pass is the way
   to stop it, but issuing a new pass isn't always: a thief spent one with five attempts at once, staff
   issued another, and all five devices were then recognized, as NOTES.md allows.
5. **Should "weiß" and "weiss" be one account?** README.md says that names go together if they differ
   only in case, spaces or accents, so an application may think that these are safe as two people.
   `GET /devices?account=weiss` listed the device of "weiß", and a pass for "weiss" was accepted on it.

Also seen, and unlikely to hurt: a clock that runs two hours fast for a minute forgives the failures
that it finds, so a 12-minute wait ends early; `DELETE /devices?account=ann&id=…` ignores the `id`, and
forgets them all; an unescaped `+` in `?account=` is a space, so that gets 204 and forgets nothing; and
a Teredo address counts as its server's /64.

### What I tried, and found right

- A real 75-minute attack at 90 MB, with memory full for over an hour, and the largest names taking the
  place of those that faded. All 15,000 sign-ins from recognized devices and 75 passes got in.
- A million failures in two minutes, at 2 GB. An hour later they were removed as fast as they had come,
  memory went from 327 MB to 27 MB, and no sign-in took over about 10 ms. Listing restrictions
  among 200,000 scores that had reopened took 0.1 s.
- A kill and a shutdown with memory at its last limit. It started again in under a second, and staff
  could look, lift, issue and forget.
- README.md's table of devices, with random names (within 2%), and its twelve times the disk (eight at most).
- 150 random attacks, each with up to three lifts: every sign-in in `reopens` was then allowed, and
  every one in `stays_closed` was refused until the time, and by the restrictions, that were shown.
- Thirty password resets while eight callers signed in under random spellings. None of the 27,000
  devices whose attempts came before a reset outlasted it.
- Paging through restrictions while lifting them, and through passes while issuing more.
- 2,000 connections of refused guesses, during which the owner got in within 0.25 s, and 3,000 bad
  tokens from the application's address.
- The data's folder behind a link, and its files removed or replaced while in use, when nothing more
  was allowed. If the whole folder is swapped, a few more attempts are first allowed and left out of
  the new one. Work went on once a full or failing disk was mended.
- Every Unicode character, alone and beside accents: an account's name, as staff are shown it, is a
  spelling of that same account. Malformed token settings, odd paths and queries, and a code sent in
  the wrong place, which never reached the log.

## 2027-01-07, at 73e875c

One small bug, which needs the clock to be set back. The fresh start with a pass did what its ticket
and NOTES.md say in every case that I tried.

### Bug

**1. After the clock is set back by up to a minute, an "exact" wait is too short, and staff are shown
things that have ended.** Seen in scenes that run the real `main`, with `move_clock`.

- Input: fail five times on ann from 192.0.2.1. Set the clock back 45 s, as a time sync might. Ask
  again, wait for the `wait_ms` in that answer, and ask once more.
- Right answer: allowed. By rule 3, I'm refused until the time that I was told, and no longer. The
  wait was stated after the clock moved, and no failure came since. A step of 90 s gets this right.
- What it did: it said `"wait_ms":719962,"exact":true`, and after that long it refused again, with
  `"wait_ms":44984`. A step of 1 s left 984 ms. `retry_at` was right both times.
- Also: let a pass expire, make any attempt, and set the clock back 45 s, to before its expiry.
  NOTES.md says that it's live again. `GET /passes` said `live`, but an attempt with its code got
  `"pass":"expired"`. In the same way, `GET /restrictions` listed a restriction while the sign-in that
  it names was allowed. Staff and applications should be told the same thing.

### For the owner to decide

README.md or NOTES.md names each of these gaps, or did in part. I saw each one, and the worst is first.

1. **Should one user's recognized devices be able to shut out everybody else's, and live passes?**
   Rule 10 says that no stranger can keep me out while my pass is live, but a later line of NOTES.md
   lets passes get 507. With `STET_MEMORY=90M`, Mallory signed in 20,000 times with new cookies, under
   200 spellings of her own account. Unknown devices then failed 115,000 times from one IPv6 /48, and
   her devices failed 65,000 times. That took about three minutes. Ann's recognized laptop got 507,
   and so did the code of Cy's live pass. Both got in 15 s later, and at most 600 or so more failures shut
   them out again, four times over. Reports, forgetting and revoking kept working. She needs many
   accounts, or an application that sends names as typed.
2. **Should one user be able to close every account to new devices?** The 100 devices are for each
   spelling, and never age. 157,000 successes under spellings of one 256-byte name got unknown devices
   507 at 90 MB. Staff can't list such an account either: `GET /devices` has no pages, and got 507 at
   140,000 devices. `DELETE /devices` did clear it.
3. **Should Turkish spellings be one account?** README.md says that spellings which differ only in case
   go together, but "YILDIZ" and "yıldız" don't, nor "IŞIK" and "Işık", nor "İPEK" and "ipek". After
   `DELETE /devices?account=yıldız`, a device on "YILDIZ" was still recognized. One source got 20 tries
   at those spellings, and a pass for "IŞIK" was `unknown` on "Işık".
4. **Should a pass be used up when it leaves its owner shut out?** Each of these succeeded with a pass,
   and was then refused for 12 minutes, which is the complaint in the ticket:
   - a laptop whose five failures were reported just after the success;
   - a laptop whose application forgot the account's devices, as for the password reset, between the
     attempt and its report, when the account also had five unknown failures from that source;
   - a browser that sends no `device`.
5. **Should other NAT64 prefixes be unwrapped?** NOTES.md says that an IPv4 address inside a NAT64 one
   is that source, but that's only so for 64:ff9b::/96. Behind the local-use prefix 64:ff9b:1::/96, one
   failure each from 50 IPv4 addresses closed the source `64:ff9b:1::/64` to another.
6. **Should staff be able to end a restriction that's dated in the future?** Five unreported attempts
   while the clock ran a day fast kept a laptop out for a day once it was put right. A success with a
   pass changed nothing, and a lift offered 0 tries.
7. **Should a preview warn that a lift lets one source close the account?** After three lifts of its
   restriction, one source's next five failures closed the account to all unknown devices.

Also seen, and unlikely to hurt: a pass is live again if the clock goes back over a minute to before
its expiry; a 101st device ends an "exact" wait if all 100 are restricted; and a source's `summary`
counts each spelling as an account, so it said "20 accounts" where the preview had 10.

### What I tried, and found right

- Odd accounts (NUL, controls, lone accents, names that triple in size as keys), addresses, codes,
  cursors, previews and malformed JSON, through asking, searching, lifting and forgetting.
- Staff's routes, and the others, as a stranger, an application and staff. Another application's
  report, a reused idempotency key, and eight lifts or 64 passes at once.
- Fifteen kills under load: no score or pass gave a sixth try. A journal that was cut short, emptied
  or had a bit flipped stopped it from starting. A second server on the same data was refused.
- Data from the build before passes (eac415b), with an attempt in flight, and README.md's examples.
- The last millisecond of a wait, and of a report by a pass.
- Memory filled with failures, then a real hour's wait, with and without a restart: it came back, and
  unknown devices were allowed again. Filling it with 99,000 attempts in flight, and then failing
  them all, turned no recognized device or pass away.
