# Reviews

## 2027-01-07, at 78e2892

One bug was found. No case gave a delay that breaks SPEC.md's rules, and none caused a panic.

### Bug: an instrument that hangs up after each reply loses tries, and is probed 60 times slower

The adapter sends one whole HTTP/1.1 reply with a `Content-Length`, and then closes the connection,
without a `Connection: close` header. README.md's "What an instrument has to do" doesn't rule that
out. Each case was also run with that header added, and then went right.

- **A good instrument gets no delay.** A rig has `a` and `b` on that adapter, and 10 probes. `a`
  always answers. `b` answers 503 with `Retry-After: 1` twice and then gives its reading, over and
  over.
  - Right answer: both are `aligned`, since README.md gives an instrument that's rearming three
    tries.
  - What it did: in two runs of three, `b` was `unmeasured` with `bad_reply`. It had received only
    two requests for its last pulse. Whether it happens depends on timing.
- **Minutes where seconds would do.** A rig has 40 instruments on that adapter, and 50 probes. All
  answer at once.
  - Right answer: a few seconds. With the header it takes 1.6 s.
  - What it did: 102 s. If the adapter closes 1 ms after its reply, it's 157 s against 3.8 s. The
    results were right.

### Gaps for the owner to decide

Each was seen in the built program. README.md or NOTES.md names all but the last, at least in part.
The rig is the ticket's, where calibration 1 gives the scope 9 ticks and the counter 4.

1. **Retrying an old failure spoils a rig that's lined up** (the open question in NOTES.md).
   Application 1 fails at the scope. Calibration 2, with the pulser at 5650, is then applied, so the
   scope holds 14 and the counter 9. Retrying 1 ends `applied`, and shows the counter as `set` with
   4. But the counter still holds 9, and the scope now holds 9 too, which leaves it 550 ps early.
   Only `in-force`, which is false, gives that away. Should such a retry be refused?
2. **A delay that timed out can land after a newer one.** The scope takes 7 s over its first `PUT`
   of 9, and answers the second try at once. Calibration 2 is then applied, and it confirms 14. Two
   seconds later it holds 9, while `in-force` has calibration 2 and `within_tick` true.
3. **One machine under two names is two instruments.** With `localhost` and `127.0.0.1` both in
   `INSTRUMENT_ORIGINS`, another rig set the scope to 0, and this rig's calibration stayed in force.
4. **A second, late reply is taken for another instrument's reading.** An instrument that never
   answered was `aligned` at its neighbor's 4200, with no warning.
5. **A skipped instrument keeps its old delay.** The scope is set to 9, and is unstable in the next
   calibration. Once that's applied, `in-force` lists it in `without_delay`, but it still holds 9.
6. **A waiting application sends to an instrument that has left the rig.** The scope was taken out
   of the rig while the application waited, and was still sent its 9.
7. **An adapter that serves one connection at a time can't be shared by two rigs.** While one rig
   had a 20 s session on its `/a`, another rig's healthy instrument at `/b` was `unreachable`.
8. **A data file that's cut short after a crash loses calibrations, and their numbers are used
   again.** After 20 calibrations and a `kill -9`, `data/state.1` was cut in half, as by a bad copy.
   The service started with 5, logged only that it had removed 101 bytes, and gave the next one
   number 6. After a clean stop, it refuses to start on such a file.

### What else was tried, and held

- About 6,400 calibrations, applications and retries on four rigs that share endpoints under several
  spellings, from up to 8 callers at once, with cancels, failing instruments and 130 restarts. No
  endpoint had two requests at once, and no ended report changed. Whenever `in-force` was true, the
  fake hardware held those delays, and `skew_ps` was right.
- 60 kinds of reply to a pulse and to a delay, such as huge numbers, bodies at the 64 KiB limit,
  HTTP/1.0, chunks and redirects, and the edges of `Retry-After`. A reply that isn't HTTP counts as
  no answer, so it gets three tries and `unreachable`.
- Odd names in spreadsheets, 40 odd endpoints or pairs of them, bad queries and bodies, a repeated
  `idempotency-key` across a restart, a request from another site, and a proxy in the environment.
- Writes that fail during a retry, full memory, and a second process on the same data.
- The largest rig (14 s), 256 origins, 100 rigs in line for the same instruments, and a 58 MB history
  (0.5 s).

### What's called proved

These slips were made in a scratch copy, and all 95 claims were still proved. The committed code has
none of them. README.md now says that these parts are only tested.

- An application that isn't a retry saves its failed instruments as `set`.
- An application's report swaps `applied` and `failed`.
- Every request goes out with the wrong body, and a delay's reply isn't read.
- Applications aren't counted in the order of requests.
- An application after a rig's first isn't counted as pending.
