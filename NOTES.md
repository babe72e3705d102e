# Notes

A *job* is a calibration or an application, and a retry is an application. A *request* to an instrument is a pulse or a delay.

## Open questions
None.

## Rules that must always hold
1. Every delay is a whole number of ticks, and none is negative.
2. The instrument whose trigger arrives last gets a delay of zero, and the largest delay is as small as any valid choice allows.
3. With the delays applied, any two instruments see the trigger less than one tick apart.
4. An instrument whose probes disagree by more than the tolerance is reported as unstable and gets no delay. It has no effect on the others' delays.
5. A calibration uses the rig as it was when it was asked for, and its delays come from that setup and its own readings.
6. A job that has ended, by canceling too, never changes, even if it's retried. So it always matches the test report that it was attached to.
7. No rig or job can be deleted. A rig's calibrations are numbered from 1 with no gap, and so, separately, are its applications.
8. Every job ends. None waits forever for its turn.
9. Requests go only to the places that the operator has listed, and no rig or endpoint is ever used by two jobs at once.
10. An instrument is only ever sent its own delay from the calibration applied.
11. A calibration is shown as in force only if every aligned instrument confirmed its delay, and the service has sent none of them another since.
12. A retry that ends `applied` has had its delay confirmed by every instrument that had failed. One that would carry over a delay which is no longer held sends nothing.
13. A reading or a read-back comes only from the first reply to that very request, and hanging up after a whole reply never costs an instrument a try.

## Other rules

### Rigs
- A rig's name is 1 to 64 ASCII letters, digits, `-` or `_`. An instrument's name is up to 100 bytes and its endpoint up to 500, and neither may be written twice in one rig.
- A tick is from 1 ps to one second. A tolerance is from 0 to one second, and may be larger than the tick.
- An endpoint is refused if the HTTP client wouldn't send to it, as when its path has `..` or `%00`. In a rig that was saved with one, that instrument is `unreachable`.
- Two endpoints are the same if they differ only in the case of the scheme or host, a default port, the way an IP address or an escape is written, a fragment, an empty path or query, or the order of differently named query parameters. Only URLs are compared, so `localhost` and `127.0.0.1` pass as different instruments. List each machine under one name in `INSTRUMENT_ORIGINS`.
- An early version could save a rig, and its calibrations, with one endpoint in two spellings. They can still be read. A request to calibrate that rig before it's defined again, or to apply such a calibration, gets 409 (`repeated_endpoint`), after the other refusals.

### Requests to instruments
- A rig gets one request at a time, and in a calibration its instruments take turns.
- **Tries.** A 429, 502, 503 or 504 gets three tries in all, as no answer does. After those, or after any other bad reply, that instrument gets no more requests in this job. If a 429 or 503 has a `Retry-After` of 0 to 10 whole seconds, the next try, if there is one, waits at least that long, and the rig gets no other request meanwhile. A larger whole number ends the tries at once, with `bad_reply`. Any other form is ignored, such as a date, a fraction, a sign or the header twice. If this machine has no port or file descriptor left, a request waits for up to two minutes before that costs it a try.
- The service closes a connection once it has a whole reply. A 2xx whose headers are cut off or can't be read counts as no answer, and so does a reply that isn't HTTP. One with garbled chunks is a `bad_reply`. A body with no length ends when the adapter hangs up, so one that's cut short in that way is a `bad_reply`, as is any such body over HTTPS if TLS isn't closed first.
- A whole number that an instrument reads back is a mismatch however large it is, and even if it's negative. A fraction is a `bad_reply`.

### Jobs
- A call that repeats an `idempotency-key` header gets the first reply, and starts no second job. A key lasts for a day.
- A job stays `pending`, and sends nothing, until every earlier one that shares an endpoint with it has ended, even one that's itself waiting. The setups are compared as they were when asked for. An application or a retry waits for every endpoint of its calibration, even those that it sends nothing to.
- A job that's waiting takes none of the four places, and a free place goes to the earliest that can use it. Its turn has no time limit.
- A job can be canceled while it's running or waiting. It keeps its number and none of its readings or outcomes, and is otherwise shown as an interrupted one is. Its rig accepts a new job at once.
- After the reply to a cancel, that job doesn't even start another try. A request is under way from when the service starts to connect. Until that's answered or times out, the job keeps its place, its rig and its endpoints.
- A job that's stopped, as when memory is short, keeps its turn for 5 more seconds, since it may have left a request under way.
- A job that a restart interrupts keeps none of its readings or outcomes. It isn't resumed, since the rig may be in a real run by then.
- **A full disk.** A job stays `pending` until its result can be saved, and those that wait for it go on waiting. An application sends nothing until the start of its turn can be saved, so what was in force stays so. A cancel that can't be saved gets 507, and stops nothing. The service still starts, and the jobs that the restart cut off show as `pending` until up to 10 seconds after there's room. One can be canceled in those seconds.

### Calibrations
- A calibration is `done` even if some or all of its instruments get no delay.
- Readings that disagree make an instrument unstable even if it then stops answering. Its `fault` is shown too.
- A comparison matches instruments by name, so swapping two endpoints shows up as drift.
- In a spreadsheet, a missing delay is a blank cell, and a calibration that isn't done is one row with no instrument. A name that could be taken for a formula or a date, such as `=1+1`, `3-4` or `OCT1`, has a `'` before it. Only English months are known.
- A history of more than about 100 MB gets 507, and has to be downloaded a period at a time.

### Applications
- A calibration fits even if the rig's tolerance, its probes or the spelling of an endpoint has changed. One that's in force and stops fitting is shown again when it fits again.
- An application sends to the endpoints as its calibration spelled them, even if the rig has been defined again since it was asked for.
- An application that's pending, canceled, interrupted or outdated has an empty list of `instruments`, even if it had set some. So one that is still in its turn, or was cut off in it, makes a retry outdated even if it had the same delay to send.
