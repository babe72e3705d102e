# Reviews

## 2027-01-07, at 78e2892

One bug was found. No case gave a delay that breaks SPEC.md's rules, and none caused a panic.

### Bug: an instrument that hangs up after each reply loses tries, and is probed 60 times slower

The adapter sends one whole HTTP/1.1 reply with a `Content-Length`, and then closes the connection,
without a `Connection: close` header. README.md's "What an instrument has to do" doesn't rule that
out. Each case was also run with that header added, and then went right.

- **A good instrument gets no delay.** A rig has `a` and `b` on that adapter, and 10 probes. `a`
  always answers. `b` answers 503 with `Retry-After: 1` twice and then gives its reading, over and
  over.
  - Right answer: both are `aligned`, since README.md gives an instrument that's rearming three
    tries.
  - What it did: in two runs of three, `b` was `unmeasured` with `bad_reply`. It had received only
    two requests for its last pulse. Whether it happens depends on timing.
- **Minutes where seconds would do.** A rig has 40 instruments on that adapter, and 50 probes. All
  answer at once.
  - Right answer: a few seconds. With the header it takes 1.6 s.
  - What it did: 102 s. If the adapter closes 1 ms after its reply, it's 157 s against 3.8 s. The
    results were right.

### Gaps for the owner to decide

Each was seen in the built program. README.md or NOTES.md names all but the last, at least in part.
The rig is the ticket's, where calibration 1 gives the scope 9 ticks and the counter 4.

1. **Retrying an old failure spoils a rig that's lined up** (the open question in NOTES.md).
   Application 1 fails at the scope. Calibration 2, with the pulser at 5650, is then applied, so the
   scope holds 14 and the counter 9. Retrying 1 ends `applied`, and shows the counter as `set` with
   4. But the counter still holds 9, and the scope now holds 9 too, which leaves it 550 ps early.
   Only `in-force`, which is false, gives that away. Should such a retry be refused?
2. **A delay that timed out can land after a newer one.** The scope takes 7 s over its first `PUT`
   of 9, and answers the second try at once. Calibration 2 is then applied, and it confirms 14. Two
   seconds later it holds 9, while `in-force` has calibration 2 and `within_tick` true.
3. **One machine under two names is two instruments.** With `localhost` and `127.0.0.1` both in
   `INSTRUMENT_ORIGINS`, another rig set the scope to 0, and this rig's calibration stayed in force.
4. **A second, late reply is taken for another instrument's reading.** An instrument that never
   answered was `aligned` at its neighbor's 4200, with no warning.
5. **A skipped instrument keeps its old delay.** The scope is set to 9, and is unstable in the next
   calibration. Once that's applied, `in-force` lists it in `without_delay`, but it still holds 9.
6. **A waiting application sends to an instrument that has left the rig.** The scope was taken out
   of the rig while the application waited, and was still sent its 9.
7. **An adapter that serves one connection at a time can't be shared by two rigs.** While one rig
   had a 20 s session on its `/a`, another rig's healthy instrument at `/b` was `unreachable`.
8. **A data file that's cut short after a crash loses calibrations, and their numbers are used
   again.** After 20 calibrations and a `kill -9`, `data/state.1` was cut in half, as by a bad copy.
   The service started with 5, logged only that it had removed 101 bytes, and gave the next one
   number 6. After a clean stop, it refuses to start on such a file.

### What else was tried, and held

- About 6,400 calibrations, applications and retries on four rigs that share endpoints under several
  spellings, from up to 8 callers at once, with cancels, failing instruments and 130 restarts. No
  endpoint had two requests at once, and no ended report changed. Whenever `in-force` was true, the
  fake hardware held those delays, and `skew_ps` was right.
- 60 kinds of reply to a pulse and to a delay, such as huge numbers, bodies at the 64 KiB limit,
  HTTP/1.0, chunks and redirects, and the edges of `Retry-After`. A reply that isn't HTTP counts as
  no answer, so it gets three tries and `unreachable`.
- Odd names in spreadsheets, 40 odd endpoints or pairs of them, bad queries and bodies, a repeated
  `idempotency-key` across a restart, a request from another site, and a proxy in the environment.
- Writes that fail during a retry, full memory, and a second process on the same data.
- The largest rig (14 s), 256 origins, 100 rigs in line for the same instruments, and a 58 MB history
  (0.5 s).

### What's called proved

These slips were made in a scratch copy, and all 95 claims were still proved. The committed code has
none of them. README.md now says that these parts are only tested.

- An application that isn't a retry saves its failed instruments as `set`.
- An application's report swaps `applied` and `failed`.
- Every request goes out with the wrong body, and a delay's reply isn't read.
- Applications aren't counted in the order of requests.
- An application after a rig's first isn't counted as pending.

## 2027-01-07, at d9e5a63

This one looked where the review above didn't. The code hasn't changed since, so its bug and gaps
are still open. Two more bugs were found, and the second is small. No case lost data or caused a
panic.

The rig is the ticket's without `loose`: a tick of 100, `scope` at 4200, `counter` at 4700 and
`pulser` at 5150. Here it has 10 probes.

### Bug 1: a request that times out after the reply's headers isn't tried again

The adapter sends `200` and its headers at once, and the body when the instrument has answered. The
pulser takes 6 s over its first pulse, and answers every other at once.

- Right answer: that pulse is tried again, and the three are `aligned` with 9, 4 and 0 ticks.
  NOTES.md says "A pulse that times out is tried again at once". That's what happens if the adapter
  holds its headers back for those 6 s too.
- What it did: the pulser got one request, and was `unmeasured` with `bad_reply`. The scope and the
  counter got 5 and 0 ticks. That was so in all four runs, with a `Content-Length` or with chunks.
- A delay goes the same way. The pulser got one `PUT`, and the application was `failed` with
  `bad_reply`. With the headers held back, it got two, and the application was `applied`.

### Bug 2: just after a restart, a job that was cut off is still pending

Run the ticket's case 6, and make the next request as soon as `/healthz` answers 200, as a script
would. Each request below was tried after 10 restarts, and went wrong every time.

| Request | Right answer | What it did |
|-|-|-|
| Show application 2 | `interrupted`, as case 6 says | `pending` |
| Apply calibration 1 | 202, as case 6 says | 409 `rig_busy` |
| Cancel application 2 | 409 `not_pending`, since the restart ended it | 200, and it stays `canceled` |

The first two come right after about 0.1 s. A calibration that was cut off keeps its rig busy in the
same way, for 0.3 s if 2,000 were pending.

### Gaps for the owner to decide

Each was seen in the built program. README.md or NOTES.md names the first six, at least in part.

1. **A delay that a crash cut off can land after a newer one.** The scope takes 2 s over its 9, and
   the service is killed and started again. Calibration 2 is applied, and the scope confirms 14. It
   then holds 9, while `in-force` has `within_tick` true. Unlike gap 2 above, nothing timed out.
2. **A canceled application doesn't say what it changed.** The scope and the counter took their
   delays, and the pulser was sent none. The report lists no instruments, and it can't be retried.
3. **Dead instruments hold up unrelated rigs.** Four rigs had 8 instruments each that never answer.
   A fifth, which shared nothing with them, waited two minutes. That grows by 15 s an instrument.
4. **Anyone can have the service call any path on an instrument.** A rig with the endpoint
   `/admin/factory-reset?confirm=1` at a listed origin was accepted, and that path got a `POST`.
5. **A comparison doesn't show that an endpoint changed.** With the scope's and the counter's
   swapped, the scope seems to have drifted by 500 ps.
6. **A tolerance above the tick hides real skew.** With a tolerance of 1000, the scope reads 4000 and
   4900 in turn. Every pulse is 450 ps off, while `in-force` has a `skew_ps` of 0.
7. **Some replies that hold a good reading are a `bad_reply`,** so the instrument gets no delay:
   - One from Python's `http.server` over HTTPS with no `Content-Length`. Over HTTP it's accepted.
   - One whose other fields, which README.md says are ignored, have `NaN` or a Latin-1 `°`.
   - One on a kept connection, when each reply is followed 2 ms later by a stray line ending.
8. **A spreadsheet can have a `'` in the middle of a name or an endpoint.** `ch1,+5V` is written as
   `ch1,'+5V`, so it no longer matches the rig. NOTES.md only speaks of a `'` before a name.

### What else was tried, and held

- Data from four earlier builds, each stopped while busy, upgraded directly and through each in
  turn. Reports and sheets were the same byte for byte, and an old failure could be retried. The
  build before retries refuses the newer data.
- 350 stops by SIGTERM or SIGINT with work pending. No healthy instrument was blamed for one.
- The data folder reached through a link, which works. If it's moved, deleted or replaced while in
  use, writes get 503 and none is acknowledged, though `/healthz` still answers 200.
- 140 calibrations of the largest rig (a restart takes 1 s), 20,000 calibrations and applications
  of one rig read back by pages, and a history on each side of its limit (107 MB, and then 507).
- Four rigs on 256 origins with only 256 file descriptors and a flood of idle callers, 100,000
  connections in one session, single-client adapters, IPv6 and HTTPS.
- 35 more kinds of reply, 47 odd names in a sheet, odd dates, cursors from another list, long
  endpoints that differ in their last byte, and one `idempotency-key` from 8 callers at once.
