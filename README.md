# Instrument trigger skew compensator

An HTTP service that probes a rig's instruments to measure their cable skew, computes the trigger delay for each one, and programs it in. It keeps every calibration, so that you can compare them, download them as spreadsheets and see which is in force. Times are in whole picoseconds.

## Try it

Build the service and some fake instruments, and start both:

    stet build
    stet build src/fake_instruments/main.stet
    tmp/fake_instruments &
    INSTRUMENT_ORIGINS=http://127.0.0.1:5025 tmp/main &

Define a rig, calibrate it, and read the results:

    curl -X PUT 127.0.0.1:8080/rigs/bench --json '{
      "tick_ps": 100, "tolerance_ps": 20, "probes": 10,
      "instruments": [
        {"name": "scope",  "endpoint": "http://127.0.0.1:5025/probe?arrival_ps=4200&jitter_ps=5"},
        {"name": "pulser", "endpoint": "http://127.0.0.1:5025/probe?arrival_ps=5150&jitter_ps=5"},
        {"name": "loose",  "endpoint": "http://127.0.0.1:5025/probe?arrival_ps=7000&jitter_ps=400"}
      ]}'
    curl -X POST 127.0.0.1:8080/rigs/bench/calibrations
    sleep 1
    curl 127.0.0.1:8080/rigs/bench/calibrations/1
    curl 127.0.0.1:8080/rigs/bench/history.csv

The pulser arrives last of the stable two, so its delay is 0, and the scope's is 9 ticks. The third is unstable, and has none. Now send the instruments those delays:

    curl -X POST 127.0.0.1:8080/rigs/bench/calibrations/1/apply
    sleep 1
    curl 127.0.0.1:8080/rigs/bench/applications/1
    curl 127.0.0.1:8080/rigs/bench/in-force

| Setting | What it's for |
|-|-|
| `INSTRUMENT_ORIGINS` | Required. The places that may be sent pulses and delays, as in `http://10.0.0.5:5025,http://10.0.0.6:5025` |
| `HOST`, `PORT` | Where to listen, by default 127.0.0.1 and 8080 |
| `HOSTS` | The names that other machines call the service by |
| `DATA` | The folder for its data, by default `data` |

There are no accounts, so **anyone who can reach the service can use all of it.**

## Routes

| Route | What it does |
|-|-|
| `PUT /rigs/:name` | Creates or replaces a rig. It has up to 256 instruments, and each gets from 2 to 1,000 `probes`, or 10 by default |
| `GET /rigs`, `GET /rigs/:name` | Lists the rigs, or shows one |
| `POST /rigs/:name/calibrations` | Starts a calibration in the background. It answers 202 with its `number`, or 409 while the rig has a calibration or an application pending |
| `POST /rigs/:name/calibrations/:number/cancel` | Ends one that's pending, and answers with its report. It starts no pulse after that. One that's done or interrupted gets 409 |
| `GET /rigs/:name/calibrations/:number` | Shows one, with each instrument's readings and delay |
| `GET /rigs/:name/calibrations` | Lists them, newest first, each with its largest delay and the instruments that got none |
| `GET /rigs/:name/comparison?from=1&to=2` | Shows how each instrument's arrival and delay changed between two that are done |
| `GET /rigs/:name/calibrations/:number/sheet.csv` | Downloads one that's done |
| `GET /rigs/:name/history.csv` | Downloads them all, or with `?from=2027-01-01&to=2027-01-31`, those asked for on those days in UTC |
| `POST /rigs/:name/calibrations/:number/apply` | Starts an *application* in the background, which sends that calibration's delays. It answers 202 with its report |
| `POST /rigs/:name/applications/:number/retry` | Starts a new application of a failed one's calibration, which sends only to the instruments that failed. It answers 202 with its report |
| `POST /rigs/:name/applications/:number/cancel` | Ends one that's pending, as for a calibration. Delays that it has sent stay set |
| `GET /rigs/:name/applications/:number` | Shows one, with what came of each instrument's delay |
| `GET /rigs/:name/applications` | Lists them, newest first, without instruments |
| `GET /rigs/:name/in-force` | Says which calibration the rig runs on, and whether it still lines up |
| `GET /healthz` | Says whether the service is ready. Whatever a restart cut off is `interrupted` by then, unless the disk is too full to save that |

A list takes a `limit` of up to 200. If there's more, pass its `next` back as `cursor`.

Four calibrations or applications run at once. Those that list the same endpoint take turns, in the order that they were asked for.

A calibration's `status` is `pending`, `done`, `canceled` or, if the service stopped first or ran out of memory, `interrupted`. Once it's done, each instrument has a `status` too:

- `aligned`: it has an `arrival_ps`, which is the mean of its readings, and a delay in `delay_ticks` and `delay_ps`.
- `unstable`: two of its readings differ by more than `tolerance_ps`. It has no delay.
- `unmeasured`: a probe got no reading, and `fault` is `unreachable` or `bad_reply`. It has no delay.

## Applying delays

A calibration *fits* while the rig has the same tick, and the same names at the same endpoints, in any order. Any that fits may be applied, however old. Otherwise the reply is the first that holds of 404, and 409 with `not_done`, `no_delays` (nothing is aligned), `setup_changed` or `rig_busy`.

The aligned instruments get their delays one at a time, in the calibration's order. An application's `status` is `pending`, and then `applied` if no instrument failed, or else `failed`. It may be `canceled` or `interrupted` instead, and a retry may be `outdated`. Once it's applied or failed, each instrument has a `status` too:

- `set`: it answered with the count that it was sent.
- `failed`: `fault` is `unreachable`, `bad_reply` or `mismatch`. A mismatch shows the other count in `read_back_ticks`, and isn't tried again. The rest still get their delays, and nothing is undone.
- `skipped`: it has no delay, and was sent nothing.

A calibration comes into force when its application ends as `applied`. That's over for good once another application begins its turn, if it's of this rig or has a delay to send to an endpoint that this one shows as set, however that one ends. `in-force` answers `{"in_force": false}` if none is in force or it doesn't fit now, and otherwise:

    {"in_force": true, "calibration": 1, "application": 1, "without_delay": ["loose"],
     "checked_by": 2, "skew_ps": 50, "within_tick": true}

`checked_by` is the rig's newest done calibration that fits. `skew_ps` is how far apart its arrivals are with the delays in force added, among the instruments that were set, and `within_tick` says whether that's less than a tick. Both are left out if one of those instruments isn't aligned there.

## Retrying

Any application that's `failed` may be retried, even if it's itself a retry. Otherwise the reply is the first that holds of 404, and 409 with `not_failed`, `setup_changed`, `rig_busy` or `outdated`.

A retry sends their delays to the instruments that failed in that application, and shows what came of each this time. Those that were `set` or `skipped` are shown as they were there, and are sent nothing. Its report and its entry in the list have `retry_of`, the number of the application retried. In all else it's an application like any other.

A retry is *outdated* if an instrument that it would carry over as `set` no longer holds that delay. An instrument holds it if the last application to begin its turn with a delay for it, of any rig, shows it as `set` with the same count and tick. The 409 names the first that doesn't, in the calibration's order, and the cure is to apply a calibration.

A retry that's accepted, but is outdated when its turn comes, ends with the status `outdated`. It sends nothing and takes nothing out of force, and is otherwise like an interrupted one.

## What an instrument has to do

Each probe is a `POST` with no body to the instrument's `endpoint`. The endpoint has the trigger source fire one pulse, and answers within 5 seconds with when the instrument saw it, counted from the firing:

    {"arrival_ps": 4200}

That has to be a whole number, within one second of zero, and may be written as `4.2E+03`. Other fields are ignored, but the reply's body may be at most 64 KiB. A 2xx reply that isn't whole within the 5 seconds, or that breaks off, counts as no answer. A pulse with no answer is tried three times in all, and the instrument is then `unreachable`.

An instrument that needs time to rearm can answer 429 or 503 with a `Retry-After` of up to 10 whole seconds. The pulse is then tried again after that long, for three tries in all.

Each request comes on a new connection. Whatever follows a whole reply is ignored, and the adapter may hang up then, with or without `Connection: close`.

A delay is a `PUT` to the same endpoint, with `{"delay_ticks": 9, "tick_ps": 100}`. The instrument answers with the count that its hardware now holds, as in `{"delay_ticks": 9}`. The time limit, the tries and the ways to write a number are as for a pulse. A probe's reading must never include the delay.

## Limits

- **Delays that change unseen.** The service can't see a delay that's changed by hand, lost at power-off, or set late by a request that timed out or was cut off. A restart doesn't wait for such a request. So "in force" says what the instruments last confirmed, and calibrating again checks only the cables.
- **Skipped instruments.** A skipped instrument keeps whatever delay it had, even though `in-force` lists it in `without_delay`.
- **A data file that's cut short.** After a crash, the service accepts a data file that has been cut short, as by a bad copy. The calibrations in the missing part are lost, and their numbers are used again.
- **Any path can be called.** Any caller can define a rig, and so can have the service call any path at a listed origin, even one that resets an instrument.
- **Instruments that never answer.** Four rigs with such instruments take all four places, and hold up all other rigs by 15 seconds an instrument.
- **Strict replies.** A reply has to be strict JSON in UTF-8, even in the fields that are ignored. One with `NaN` or a Latin-1 `°` is a `bad_reply`.
- **Marks in spreadsheets.** A spreadsheet may put a `'` inside a name or an endpoint, and not just before it. For example, `ch1,+5V` is written as `ch1,'+5V`.
- **Memory.** All history stays in memory, which is over 2 MB for a calibration of the largest rig. When memory is nearly full, requests that add data get 507, other requests may fail, and a session may end as `interrupted`, until you raise `STET_MEMORY` and restart.
- **Ports.** If an adapter leaves the closing to the service, each request holds one of this machine's ports for a minute. Tens of thousands in that time can use them up, and the session then waits for more. Over IPv6 that can't be told from an instrument that's `unreachable`.
- **A slow instrument.** A pulse that times out is tried again at once, so a slow instrument may still have it in hand when the next one comes. The same goes for a pulse that a restart cuts off.

## What's proved

These are about calls that return, and assume that Stet's libraries work as they say.

**The delays** (src/skew.stet). For any readings, tick and tolerance:

- An instrument is unstable exactly when two of its readings differ by more than the tolerance, and then has no delay. Every other instrument that has readings and no fault gets one.
- An instrument with no delay has no effect on the others' delays.
- An arrival is the mean of that instrument's readings, to the nearest picosecond, with a half rounded up.
- Every delay is a whole number of ticks, and none is negative.
- Of the instruments that get a delay, the last to arrive gets zero.
- With the delays applied, any two of their arrivals are less than one tick apart. Those are means, so single pulses may be further apart.
- No valid choice gives any instrument a smaller delay, so none has a smaller largest delay.

**What's saved** (src/state.stet). For every route and worker:

- A calibration that's saved as done has an entry for each instrument of its setup, in order, with a reading for every probe or else a fault. Its results are just what the computation above makes of those readings, with that setup's tick and tolerance.
- A calibration starts as pending, with its rig's setup at that time. Its setup and the time of its request never change, and once it has ended nothing in it does.
- No rig or calibration is removed, and a rig's next number is never one that's in use.
- A rig has at most one calibration pending, and neither a calibration nor an application starts while it has either pending.
- No calibration or application starts if it lists one endpoint twice.
- An application starts as pending, for a calibration that has a delay and fits the rig.
- No application is removed, and a rig's next application number is never one that's in use.
- An application's calibration, `retry_of` and time of request never change, and once it has ended nothing in it does.
- An application that's saved as applied or failed has an outcome for each instrument, and just those with no delay are skipped.
- A retry is of a failed application, and has that one's calibration. If it's saved as applied or failed, the instruments that hadn't failed have the outcomes that they had there.

Nothing is refused without a reason:

- A calibration is refused only if its rig is missing, is busy or lists an endpoint twice.
- An application or a retry is refused only for a reason under "Applying delays" or "Retrying", or for an endpoint that's listed twice.
- A cancel is refused only if there's nothing with that number, or it has ended in another way. Otherwise it's left canceled.

These rules, and those for what's in force, rely on four things that are only tested: whether a calibration fits, whether two spellings are one endpoint, finding what a rig has pending, and keeping requests in the order that they were made. Rows that an earlier version saved aren't checked again.

**What's shown** (src/calibration_report.stet). The report of a calibration that was saved in that way has each instrument once, with its own name, endpoint and readings. The statuses, arrivals and delays in it keep the rules above, and `largest_delay_ps` is the largest of those delays. A calibration that isn't done shows no instruments. The proof stops at the report's fields, before they're written as JSON or CSV or compared. An application's report, including its `status`, is only tested.

**What's in force** (src/in_force.stet, src/state_applications.stet).

- When an application's turn is recorded, it takes over its rig and each endpoint that it has a delay to send to, and nothing else.
- A request for a retry that's outdated is refused.
- A pending application goes ahead at its turn exactly when it isn't an outdated retry. One that's outdated ends there, and takes nothing over.
- An application that has ended takes nothing over, and never gets back what was taken from it.
- A calibration is shown as in force exactly when it fits, its application is saved as applied, and nothing has been taken from that application.
- A retry has to meet one more condition, for each aligned instrument. The last application to take that instrument over set it to the same count and tick, and wasn't asked for after the retry.

It's only tested that the turn is recorded before anything is sent, that an application which has ended by then sends nothing, and that a retry which is out of force stays out.

**Taking turns** (src/turns.stet). The line has each calibration and application that's waiting or running, with the rig and endpoints that it needs. For any such line:

- No two that have started need the same rig or endpoint.
- None starts while one ahead of it needs the same, even if that one is waiting too.
- When a place asks for one, it gets one unless all that are waiting are held up in that way. The one at the front is never held up.
- Withdrawing a canceled one removes none that has started.

Working out what each needs, keeping the line in step with what's saved, and sending only during a turn are only tested.

**Probing** (src/lab.stet). A session that finishes has an entry for each instrument, with every reading or else a fault. A pulse or a delay is handed to the HTTP client with the operator's list of origins, and with redirects turned off.

**Sending delays** (src/lab.stet, src/state_applications.stet).

- An application's list of delays pairs each instrument's endpoint with its own delay from the calibration. A retry's list has a delay just for those that had failed.
- A session asks for an endpoint to be sent only the delay that its list has for it.
- A session counts an instrument as set only if the count that it read back is that delay.
- A retry is saved as applied only if the outcomes that are handed in show every instrument that had failed as set.

The steps between those are only tested: giving the session its list and tick, putting the delay in the request, reading the count from the reply, and saving the outcomes that the session found. So **it's tested, and not proved, that `applied` means every aligned instrument confirmed its delay.**

## What's only tested or checked at run time

- **Tested:**
  - That an instrument which answers gets its readings, that they're what it sent, and that they're saved. The proofs alone would let every instrument be unmeasured, or every calibration be interrupted.
  - That every aligned instrument is sent its delay, or in a retry every one that had failed, in order, and which fault a failed one gets.
  - That the report of an application is the same, byte for byte, after it's retried, and which instrument an `outdated` refusal names.
  - `checked_by`, `skew_ps`, `within_tick` and `without_delay`, against a plain model.
  - Which replies get a pulse or a delay tried again, how often, and after what wait.
  - That only the first reply to a request counts, and that hanging up after it costs no try.
  - That an endpoint which is accepted gets its pulses, and that a session leaves no connection open.
  - That two spellings of one endpoint are found. NOTES.md says which ones can't be.
  - That the next pulse or delay to a rig or an endpoint waits until the last is answered or has timed out, and that rigs take their turns in the order asked, four at a time.
  - That a canceled calibration or application sends nothing new after the reply.
  - That every calibration and application ends, even after a crash, a power loss, a full disk, a lost reply or a session that's stopped.
  - That none is still pending when the service first answers after a restart.
  - The routes, their JSON, a report's other fields, comparisons and spreadsheets. A script runs the largest rig through the built program.
- **Checked at run time, and tested:** that pulses and delays go only to `INSTRUMENT_ORIGINS`.
- **Checked at run time:** that the readings or outcomes which a worker hands in fit the stored setup. If they didn't, the calibration or application would end as `interrupted`.
