# Notes

## Open questions
None.

## Rules that must always hold
1. Every delay is a whole number of ticks, and none is negative.
2. The instrument whose trigger arrives last gets a delay of zero, and the largest delay is as small as any valid choice allows.
3. With the delays applied, any two instruments see the trigger less than one tick apart.
4. An instrument whose probes disagree by more than the tolerance is reported as unstable and gets no delay. It has no effect on the others' delays.
5. A calibration that has ended, by canceling too, never changes or disappears, so it always matches the test report that it was attached to.
6. Probes and delays go only to the places that the operator has listed, and one rig, or one endpoint, is never probed for two calibrations at once.
7. A calibration uses the rig as it was when it was asked for, and its delays come from that setup and its own readings. Neither a rig nor a calibration can be deleted, and a rig's calibrations are numbered from 1 with no gap.
8. Every calibration and application ends. None waits forever for its turn.
9. A calibration is shown as in force only if every aligned instrument confirmed its delay, and the service has sent none of them another since.
10. An instrument is only ever sent its own delay from the calibration applied, and never while another application or calibration is using its rig or endpoint.
11. An application that has ended never changes or disappears. A rig's applications are numbered from 1 with no gap, apart from its calibrations.
12. A retry that ends `applied` has had its delay confirmed by every instrument that had failed.
13. Retrying an application never changes its report.
14. A retry that would carry over a delay which is no longer held sends nothing.
15. A reading or a read-back comes only from the first reply to that very request.
16. Hanging up after a whole reply never costs an instrument a try.

## Other rules
- Instruments speak the probe protocol in README.md, through an adapter if they need one. There are no accounts.
- An instrument that's unstable or unmeasured gets no delay, not even zero, even if it arrives last. The others are aligned among themselves, and the last of them gets zero. The calibration is still `done`.
- It's the mean arrivals that line up. Single pulses can be further apart than a tick, and a tolerance may be larger than the tick.
- Readings that disagree make an instrument unstable even if it then stops answering. Its `fault` is shown too.
- A mean that ends in half a picosecond is rounded up.
- A rig gets one pulse at a time, and its instruments take turns.
- Each try of a pulse has a new connection, which the service closes once it has a whole reply. If this machine has no port or file descriptor left for one, the pulse waits for up to two minutes before that costs it a try.
- A pulse that gets no answer, or a 429, 502, 503 or 504, is tried three times in all. After that, or after any other bad reply, that instrument gets no more pulses in this calibration. Redirects aren't followed.
- A 2xx whose headers are cut off or can't be read counts as no answer too. One with garbled chunks is a `bad_reply`. A body with no length ends when the adapter hangs up, so one that's cut short in that way is a `bad_reply`, as is any such body over HTTPS if TLS isn't closed first.
- If a 429 or 503 has a `Retry-After` of 0 to 10 whole seconds, that pulse's next try waits at least that long, and the rig gets no other pulse meanwhile. A larger whole number ends the tries at once, with `bad_reply`. Any other form is ignored, such as a date, a fraction, a sign or the header twice. There's no wait after a third try.
- A pulse that times out is tried again at once, and a session has no time limit.
- A calibration stays `pending`, and fires nothing, until every one asked for earlier that shares an endpoint with it has ended, even one that's itself waiting. The setups are compared as they were when asked for.
- Four calibrations or applications run at once, and the others wait as `pending`. One that's waiting takes no place. A free place goes to the earliest that can use it.
- A pending calibration can be canceled, whether it's being probed or waiting. It keeps its number and none of its readings, and is otherwise shown as an interrupted one is. Its rig accepts a new calibration at once.
- After the reply to a cancel, that calibration starts no pulse, not even another try. A pulse that's under way is answered or times out before that rig, or one that shares an endpoint with it, gets another. Until then it keeps its place. A pulse is under way from when the service starts to connect.
- A session that's stopped, as when memory is short, keeps its turn for 5 more seconds, since it may have left a pulse under way.
- A restart interrupts every pending calibration before the service answers any request, and keeps none of its readings. It isn't resumed, since the rig may be in a real run by then. A restart doesn't wait for a pulse or a delay that it cut off.
- If the disk is too full to save that, the service starts anyway, and those calibrations show as `pending` until up to 10 seconds after there's room. One can be canceled in those seconds.
- If the disk is full, a calibration stays `pending` until its result can be saved, and those that wait for it go on waiting. A cancel that can't be saved gets 507, and stops nothing.
- A request that repeats an `idempotency-key` header gets the first reply, and starts no second calibration or application. A key lasts for a day.
- The rules above for tries, waits, turns, cancels, restarts and a full disk hold for an application too, with a delay in place of a pulse. The two kinds share one line, and a rig with either pending refuses both.
- An application takes its turn with every endpoint of its calibration, even those that it skips. It sends to them as the calibration spelled them, even if the rig has been defined again since the request.
- An application's turn begins once that has been saved, and it sends nothing before then. So while the disk is full, it waits, and what was in force stays so.
- A retry takes its turn with every endpoint of its calibration too, but takes another rig's calibration out of force only through those that it sends to.
- An application that's still in its turn, or was canceled or interrupted in it, shows no instrument as `set`. So it makes a retry outdated even if it had the same delay to send.
- An outdated retry that an earlier version ran keeps its report, and isn't in force.
- A calibration that lists one endpoint under two names, which only an early version could save, can't be applied. It gets 409 (`repeated_endpoint`), after the other refusals.
- A calibration fits even if the rig's tolerance, its probes or the spelling of an endpoint has changed. One that's in force is hidden while it doesn't fit, and is shown again when it does.
- A whole number that an instrument reads back is a mismatch however large it is, and even if it's negative. A fraction is a `bad_reply`.
- An application that's pending, canceled, interrupted or outdated has an empty list of `instruments`, even if it had set some.
- A rig's name is 1 to 64 ASCII letters, digits, `-` or `_`. An instrument's name is up to 100 bytes and its endpoint up to 500, and neither may be written twice in one rig.
- An endpoint is refused if the HTTP client wouldn't send to it, as when its path has `..` or `%00`. In a rig that was saved with one, that instrument is `unreachable`.
- Endpoints are compared by URL alone, so `localhost` and `127.0.0.1` pass as different instruments. List each machine under one name in `INSTRUMENT_ORIGINS`.
- Two endpoints are the same if they differ only in the case of the scheme or host, a default port, the way an IP address or an escape is written, a fragment, an empty path or query, or the order of differently named query parameters. A rig that was saved with such a pair can still be read, but a request to calibrate it gets 409 (`repeated_endpoint`) until it's defined again.
- A tick is from 1 ps to one second, and a tolerance from 0 to one second.
- A comparison matches instruments by name, so swapping two endpoints shows up as drift.
- All history stays in memory, with every reading.
- In a spreadsheet, a missing delay is a blank cell, and a calibration that isn't done is one row with no instrument. A name that could be taken for a formula or a date, such as `=1+1`, `3-4` or `OCT1`, has a `'` before it. Only English months are known.
- A history of more than about 100 MB gets 507, and has to be downloaded a period at a time.
