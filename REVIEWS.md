# Reviews

## 2027-01-07, at 73e875c

One small bug, which needs the clock to be set back. The fresh start with a pass did what its ticket
and NOTES.md say in every case that I tried.

### Bug

**1. After the clock is set back by up to a minute, an "exact" wait is too short, and staff are shown
things that have ended.** Seen in scenes that run the real `main`, with `move_clock`.

- Input: fail five times on ann from 192.0.2.1. Set the clock back 45 s, as a time sync might. Ask
  again, wait for the `wait_ms` in that answer, and ask once more.
- Right answer: allowed. By rule 3, I'm refused until the time that I was told, and no longer. The
  wait was stated after the clock moved, and no failure came since. A step of 90 s gets this right.
- What it did: it said `"wait_ms":719962,"exact":true`, and after that long it refused again, with
  `"wait_ms":44984`. A step of 1 s left 984 ms. `retry_at` was right both times.
- Also: let a pass expire, make any attempt, and set the clock back 45 s, to before its expiry.
  NOTES.md says that it's live again. `GET /passes` said `live`, but an attempt with its code got
  `"pass":"expired"`. In the same way, `GET /restrictions` listed a restriction while the sign-in that
  it names was allowed. Staff and applications should be told the same thing.

### For the owner to decide

README.md or NOTES.md names each of these gaps, or did in part. I saw each one, and the worst is first.

1. **Should one user's recognized devices be able to shut out everybody else's, and live passes?**
   Rule 10 says that no stranger can keep me out while my pass is live, but a later line of NOTES.md
   lets passes get 507. With `STET_MEMORY=90M`, Mallory signed in 20,000 times with new cookies, under
   200 spellings of her own account. Unknown devices then failed 115,000 times from one IPv6 /48, and
   her devices failed 65,000 times. That took about three minutes. Ann's recognized laptop got 507,
   and so did the code of Cy's live pass. Both got in 15 s later, and at most 600 or so more failures shut
   them out again, four times over. Reports, forgetting and revoking kept working. She needs many
   accounts, or an application that sends names as typed.
2. **Should one user be able to close every account to new devices?** The 100 devices are for each
   spelling, and never age. 157,000 successes under spellings of one 256-byte name got unknown devices
   507 at 90 MB. Staff can't list such an account either: `GET /devices` has no pages, and got 507 at
   140,000 devices. `DELETE /devices` did clear it.
3. **Should Turkish spellings be one account?** README.md says that spellings which differ only in case
   go together, but "YILDIZ" and "yıldız" don't, nor "IŞIK" and "Işık", nor "İPEK" and "ipek". After
   `DELETE /devices?account=yıldız`, a device on "YILDIZ" was still recognized. One source got 20 tries
   at those spellings, and a pass for "IŞIK" was `unknown` on "Işık".
4. **Should a pass be used up when it leaves its owner shut out?** Each of these succeeded with a pass,
   and was then refused for 12 minutes, which is the complaint in the ticket:
   - a laptop whose five failures were reported just after the success;
   - a laptop whose application forgot the account's devices, as for the password reset, between the
     attempt and its report, when the account also had five unknown failures from that source;
   - a browser that sends no `device`.
5. **Should other NAT64 prefixes be unwrapped?** NOTES.md says that an IPv4 address inside a NAT64 one
   is that source, but that's only so for 64:ff9b::/96. Behind the local-use prefix 64:ff9b:1::/96, one
   failure each from 50 IPv4 addresses closed the source `64:ff9b:1::/64` to another.
6. **Should staff be able to end a restriction that's dated in the future?** Five unreported attempts
   while the clock ran a day fast kept a laptop out for a day once it was put right. A success with a
   pass changed nothing, and a lift offered 0 tries.
7. **Should a preview warn that a lift lets one source close the account?** After three lifts of its
   restriction, one source's next five failures closed the account to all unknown devices.

Also seen, and unlikely to hurt: a pass is live again if the clock goes back over a minute to before
its expiry; a 101st device ends an "exact" wait if all 100 are restricted; and a source's `summary`
counts each spelling as an account, so it said "20 accounts" where the preview had 10.

### What I tried, and found right

- Odd accounts (NUL, controls, lone accents, names that triple in size as keys), addresses, codes,
  cursors, previews and malformed JSON, through asking, searching, lifting and forgetting.
- Staff's routes, and the others, as a stranger, an application and staff. Another application's
  report, a reused idempotency key, and eight lifts or 64 passes at once.
- Fifteen kills under load: no score or pass gave a sixth try. A journal that was cut short, emptied
  or had a bit flipped stopped it from starting. A second server on the same data was refused.
- Data from the build before passes (eac415b), with an attempt in flight, and README.md's examples.
- The last millisecond of a wait, and of a report by a pass.
- Memory filled with failures, then a real hour's wait, with and without a restart: it came back, and
  unknown devices were allowed again. Filling it with 99,000 attempts in flight, and then failing
  them all, turned no recognized device or pass away.
