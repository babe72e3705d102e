# Instrument trigger skew compensator

A test lab wires several instruments to one trigger source, through cables of different lengths, so each instrument sees the trigger at a slightly different time. This HTTP service measures those times, works out the delay that each instrument needs for all of them to line up, and sends it that delay. It keeps every measurement, so that you can compare them over weeks and download them as spreadsheets.

This page uses a few words throughout:

- A *rig* is a set of instruments on one trigger source. Each instrument is reached at a URL, which is its *endpoint*.
- A *tick* is the step that the delay hardware counts in. All times are in whole picoseconds.
- A *calibration* fires probe pulses through a rig and computes its delays.
- An *application* sends one calibration's delays to the instruments. That calibration is then *in force*.
- A *job* is a calibration or an application. Jobs run in the background.

## Try it

You need `stet` and `curl`, and ports 8080 and 5025 have to be free. Run all of these in one shell, from the top of the project.

Build the service and some fake instruments, and start both. This keeps the data in a temporary folder, so the example starts afresh each time.

```sh
stet build
stet build src/fake_instruments/main.stet
data=$(mktemp -d)
tmp/fake_instruments > "$data.log" 2>&1 & instruments=$!
DATA=$data INSTRUMENT_ORIGINS=http://127.0.0.1:5025 tmp/main >> "$data.log" 2>&1 & service=$!
sleep 2
```

Define a rig of three instruments, and calibrate it. A fake instrument's URL says when it sees the trigger, and the third has a loose cable.

```sh
curl -sS -o /dev/null -w '%{http_code}\n' -X PUT 127.0.0.1:8080/rigs/bench --json '{
  "tick_ps": 100, "tolerance_ps": 20, "probes": 10,
  "instruments": [
    {"name": "scope",  "endpoint": "http://127.0.0.1:5025/probe?arrival_ps=4200"},
    {"name": "pulser", "endpoint": "http://127.0.0.1:5025/probe?arrival_ps=5150"},
    {"name": "loose",  "endpoint": "http://127.0.0.1:5025/probe?arrival_ps=7000&jitter_ps=400"}
  ]}'
curl -sS -o /dev/null -w '%{http_code}\n' -X POST 127.0.0.1:8080/rigs/bench/calibrations
sleep 1
curl -sS 127.0.0.1:8080/rigs/bench/calibrations/1/sheet.csv | cut -d, -f9,11,13,15
```

That prints the two statuses, and four columns of the calibration's spreadsheet:

```text
201
202
instrument,status,arrival_ps,delay_ticks
"scope","aligned","4200","9"
"pulser","aligned","5150","0"
"loose","unstable","",""
```

The pulser arrives last of the stable two, so its delay is 0. The scope is 950 ps earlier, so it gets 9 ticks. The third instrument's readings disagree by more than the tolerance, so it gets no delay. Now send the instruments those delays, and ask what's in force:

```sh
curl -sS -o /dev/null -w '%{http_code}\n' -X POST 127.0.0.1:8080/rigs/bench/calibrations/1/apply
sleep 1
curl -sS -w '\n' 127.0.0.1:8080/rigs/bench/in-force
```

The answer says that the scope and the pulser are now 50 ps apart, which is less than a tick:

```text
202
{"in_force":true,"calibration":1,"application":1,"without_delay":["loose"],"checked_by":1,"skew_ps":50,"within_tick":true}
```

To finish, stop both programs and remove the example's data and log:

```sh
kill $service $instruments
wait $service $instruments
rm -r "$data" "$data.log"
```

## Settings

The service reads these environment variables.

| Setting | What it's for |
|-|-|
| `INSTRUMENT_ORIGINS` | Required. The places that may be sent pulses and delays, as in `http://10.0.0.5:5025,http://10.0.0.6:5025` |
| `HOST`, `PORT` | Where to listen, by default 127.0.0.1 and 8080 |
| `HOSTS` | The names that other machines call the service by |
| `DATA` | The folder for its data, by default `data` |

There are no accounts, so **anyone who can reach the service can use all of it.**

## Routes

| Route | What it does |
|-|-|
| `PUT /rigs/:name` | Creates or replaces a rig. It has up to 256 instruments, and each gets from 2 to 1,000 `probes`, or 10 by default |
| `GET /rigs`, `GET /rigs/:name` | Lists the rigs, or shows one |
| `POST /rigs/:name/calibrations` | Starts a calibration in the background. It answers 202 with its `number`, or 409 while the rig has a calibration or an application pending |
| `POST /rigs/:name/calibrations/:number/cancel` | Ends one that's pending, and answers with its report. It starts no pulse after that. One that's done or interrupted gets 409 |
| `GET /rigs/:name/calibrations/:number` | Shows one, with each instrument's readings and delay |
| `GET /rigs/:name/calibrations` | Lists them, newest first, each with its largest delay and the instruments that got none |
| `GET /rigs/:name/comparison?from=1&to=2` | Shows how each instrument's arrival and delay changed between two that are done |
| `GET /rigs/:name/calibrations/:number/sheet.csv` | Downloads one that's done |
| `GET /rigs/:name/history.csv` | Downloads them all, or with `?from=2027-01-01&to=2027-01-31`, those asked for on those days in UTC |
| `POST /rigs/:name/calibrations/:number/apply` | Starts an application in the background, which sends that calibration's delays. It answers 202 with its report |
| `POST /rigs/:name/applications/:number/retry` | Starts a new application of a failed one's calibration, which sends only to the instruments that failed. It answers 202 with its report |
| `POST /rigs/:name/applications/:number/cancel` | Ends one that's pending, as for a calibration. Delays that it has sent stay set |
| `GET /rigs/:name/applications/:number` | Shows one, with what came of each instrument's delay |
| `GET /rigs/:name/applications` | Lists them, newest first, without instruments |
| `GET /rigs/:name/in-force` | Says which calibration the rig runs on, and whether it still lines up |
| `GET /healthz` | Says whether the service is ready. Whatever a restart cut off is `interrupted` by then, unless the disk is too full to save that |

A list takes a `limit` of up to 200. If there's more, pass its `next` back as `cursor`.

The service has four places, so four jobs run at once. Those that list the same endpoint take turns, in the order that they were asked for.

A calibration's `status` is `pending`, `done`, `canceled` or, if the service stopped first or ran out of memory, `interrupted`. Once it's done, each instrument has a `status` too:

- `aligned`: it has an `arrival_ps`, which is the mean of its readings, and a delay in `delay_ticks` and `delay_ps`.
- `unstable`: two of its readings differ by more than `tolerance_ps`. It has no delay.
- `unmeasured`: a probe got no reading, and `fault` is `unreachable` or `bad_reply`. It has no delay.

The instruments that are `aligned` are lined up among themselves, even if one of the others arrives later.

## Applying delays

A calibration *fits* while the rig has the same tick, and the same names at the same endpoints, in any order. Any that fits may be applied, however old. Otherwise the reply is the first that holds of 404, and 409 with `not_done`, `no_delays` (nothing is aligned), `setup_changed` or `rig_busy`.

The aligned instruments get their delays one at a time, in the calibration's order. An application's `status` is `pending`, and then `applied` if no instrument failed, or else `failed`. It may be `canceled` or `interrupted` instead, and a retry may be `outdated`. Once it's applied or failed, each instrument has a `status` too:

- `set`: it answered with the count that it was sent.
- `failed`: `fault` is `unreachable`, `bad_reply` or `mismatch`. A mismatch shows the other count in `read_back_ticks`, and isn't tried again. The rest still get their delays, and nothing is undone.
- `skipped`: it has no delay, and was sent nothing.

A calibration comes into force when its application ends as `applied`. That's over for good once another application begins its turn, if it's of this rig or has a delay to send to an endpoint that this one shows as set, however that one ends. `in-force` answers `{"in_force": false}` if none is in force or it doesn't fit now, and otherwise:

    {"in_force": true, "calibration": 1, "application": 1, "without_delay": ["loose"],
     "checked_by": 2, "skew_ps": 50, "within_tick": true}

`checked_by` is the rig's newest done calibration that fits. `skew_ps` is how far apart its arrivals are with the delays in force added, among the instruments that were set, and `within_tick` says whether that's less than a tick. Both are left out if one of those instruments isn't aligned there.

## Retrying

Any application that's `failed` may be retried, even if it's itself a retry. Otherwise the reply is the first that holds of 404, and 409 with `not_failed`, `setup_changed`, `rig_busy` or `outdated`.

A retry sends their delays to the instruments that failed in that application, and shows what came of each this time. Those that were `set` or `skipped` are shown as they were there, and are sent nothing. Its report and its entry in the list have `retry_of`, the number of the application retried. In all else it's an application like any other.

A retry is *outdated* if an instrument that it would carry over as `set` no longer holds that delay. An instrument holds it if the last application to begin its turn with a delay for it, of any rig, shows it as `set` with the same count and tick. The 409 names the first that doesn't, in the calibration's order, and the cure is to apply a calibration.

A retry that's accepted, but is outdated when its turn comes, ends with the status `outdated`. It sends nothing and takes nothing out of force, and is otherwise like an interrupted one.

## What an instrument has to do

Each probe is a `POST` with no body to the instrument's `endpoint`. The endpoint has the trigger source fire one pulse, and answers within 5 seconds with when the instrument saw it, counted from the firing:

    {"arrival_ps": 4200}

That has to be a whole number, within one second of zero, and may be written as `4.2E+03`. Other fields are ignored, but the reply's body may be at most 64 KiB. A 2xx reply that isn't whole within the 5 seconds, or that breaks off, counts as no answer. A pulse with no answer is tried three times in all, and the instrument is then `unreachable`.

An instrument that needs time to rearm can answer 429 or 503 with a `Retry-After` of up to 10 whole seconds. The pulse is then tried again after that long, for three tries in all.

Each request comes on a new connection, and redirects aren't followed. Whatever follows a whole reply is ignored, and the adapter may hang up then, with or without `Connection: close`.

A delay is a `PUT` to the same endpoint, with `{"delay_ticks": 9, "tick_ps": 100}`. The instrument answers with the count that its hardware now holds, as in `{"delay_ticks": 9}`. The time limit, the tries and the ways to write a number are as for a pulse. A probe's reading must never include the delay.

## Limits

- **Delays that change unseen.** The service can't see a delay that's changed by hand, lost at power-off, or set late by a request that timed out or was cut off. A restart doesn't wait for such a request. So "in force" says what the instruments last confirmed, and calibrating again checks only the cables.
- **Skipped instruments.** A skipped instrument keeps whatever delay it had, even though `in-force` lists it in `without_delay`.
- **A data file that's cut short.** After a crash, the service accepts a data file that has been cut short, as by a bad copy. The calibrations in the missing part are lost, and their numbers are used again.
- **Any path can be called.** Any caller can define a rig, and so can have the service call any path at a listed origin, even one that resets an instrument.
- **Instruments that never answer.** Four rigs with such instruments take all four places, and hold up all other rigs by 15 seconds an instrument.
- **Strict replies.** A reply has to be strict JSON in UTF-8, even in the fields that are ignored. One with `NaN` or a Latin-1 `°` is a `bad_reply`.
- **Marks in spreadsheets.** A spreadsheet may put a `'` inside a name or an endpoint, and not just before it. For example, `ch1,+5V` is written as `ch1,'+5V`.
- **Memory.** All history stays in memory, which is over 2 MB for a calibration of the largest rig. When memory is nearly full, requests that add data get 507, other requests may fail, and a job may end as `interrupted`, until you raise `STET_MEMORY` and restart.
- **Ports.** If an adapter leaves the closing to the service, each request holds one of this machine's ports for a minute. Tens of thousands in that time can use them up, and the job then waits for more. Over IPv6 that can't be told from an instrument that's `unreachable`.
- **A slow instrument.** A pulse that times out is tried again at once, so a slow instrument may still have it in hand when the next one comes. The same goes for a pulse that a restart cuts off.

## What's proved and what's only tested

*Proved* means that `stet prove` shows it for every input. The proofs are about calls that return, assume that Stet's libraries work as they say, and don't cover rows that an earlier version saved. *Only tested* means that `stet test --scripts` tries it on examples, generated inputs or simulated faults.

Under each rule below, one line says which part is proved, and one says which is only tested. The numbers are those of the rules in NOTES.md.

### The delays

The proofs are in src/skew.stet and src/calibration_report.stet.

**Delays are whole ticks, as small as they can be, and line the instruments up (1, 2, 3).**
- Proved: No delay is negative, and each is a whole number of ticks. Of the instruments that get one, the last to arrive gets zero, and no valid choice gives any a smaller delay. With the delays applied, any two of their arrivals are less than one tick apart. An arrival is the mean of that instrument's readings, to the nearest picosecond with a half rounded up, so single pulses may be further apart.
- Only tested: The readings are what the instruments sent.

**An unstable instrument gets no delay (4).**
- Proved: An instrument is unstable exactly when two of its readings differ by more than the tolerance, and then has no delay. Every other that has readings and no fault gets one. An instrument with no delay has no effect on the others' delays.
- Only tested: An instrument that answers gets its readings, and they're saved. The proofs alone would let every instrument be unmeasured, or every calibration be interrupted.

**A calibration's report shows what was computed.**
- Proved: It has each instrument once, with its own name, endpoint and readings. Its statuses, arrivals and delays keep the rules above, and `largest_delay_ps` is the largest of those delays. A calibration that isn't done shows no instruments.
- Only tested: Its other fields are right, and so are the JSON, the spreadsheets and the comparisons that are made from it.

### What's saved

The proofs are in src/state_rules.stet, where they cover every route and worker, and in src/state_calibrations.stet and src/state_applications.stet.

**A calibration's delays come from its own setup and readings (5).**
- Proved: It starts as pending, with its rig's setup at that time. Once it's done, it has an entry for each instrument of that setup, in order, with a reading for every probe or else a fault. Its results are just what the computation above makes of those readings, with that setup's tick and tolerance. Probing that runs to its end gives entries of that form.
- Only tested: The worker probes that setup and hands in what it found. The form of what it hands in is also checked at run time, and a wrong one would leave the calibration `interrupted`.

**A job that has ended never changes (6).**
- Proved: Nothing that's saved of it changes once it has ended. Even before then, its time of request never changes, nor does a calibration's setup, or an application's calibration or `retry_of`.
- Only tested: An application's report shows what's saved, including its `status`, and is the same byte for byte after it's retried.

**Nothing is deleted, and numbers have no gap (7).**
- Proved: No rig or job is removed, and a rig's next number for either kind of job is never one that's in use.
- Only tested: What was saved is still there after a crash or a power loss. "Limits" has an exception.

**A job starts or is canceled just when it may be.**
- Proved: A calibration is refused exactly when its rig is missing, has a job pending or lists an endpoint twice. An application or a retry is refused exactly when one of the reasons under "Applying delays" or "Retrying" holds, or an endpoint is listed twice. So an application starts as pending, for a calibration that has a delay and fits the rig, and a rig never has two jobs pending. A cancel is refused only if there's no such job or it has ended in another way, and otherwise leaves it canceled.
- Only tested: The service decides rightly whether a calibration fits, whether two spellings are one endpoint, and what a rig has pending. The routes pass those decisions on with the right code and message, and an `outdated` one names the right instrument. A canceled job sends nothing new after the reply.

### Taking turns

The proofs are in src/turns.stet. They're about the line, which lists each job that's waiting or running with the rig and endpoints that it needs.

**Every job ends (8).**
- Proved: A free place that asks the line for a job gets one, unless every job that's waiting needs something that one ahead of it needs. The one at the front is never held up.
- Only tested: Every job does end, even after a crash, a power loss, a full disk, a lost reply or a worker that's stopped. None is still pending when the service first answers after a restart, if the disk has room.

**No rig or endpoint is used by two jobs at once (9).**
- Proved: No two jobs that have started need the same rig or endpoint. None starts while one ahead of it needs the same, even if that one is waiting too. Withdrawing a canceled job removes none that has started.
- Only tested: Each job's needs are worked out rightly, and the line keeps in step with what's saved. Jobs take their turns in the order asked, four at a time, and send only during their turns. The next pulse or delay to a rig or an endpoint waits until the last is answered or has timed out.

### Pulses and delays

The proofs are in src/lab.stet, src/lab_tries.stet and src/state_sending.stet.

**They go only to the places that the operator has listed (9).**
- Proved: Each is handed to the HTTP client with the operator's list of origins, and with redirects turned off.
- Only tested: The client keeps to that list, which it checks at run time. An endpoint that's accepted does get its pulses.

**An instrument is sent only its own delay (10).**
- Proved: An application's list of delays pairs each instrument's endpoint with its own delay from the calibration, and a retry's list has a delay just for those that had failed. The code that sends a list asks for an endpoint to be sent only the delay that the list has for it.
- Only tested: That code is given the right list and tick, and the delay ends up in the request. Every instrument that has a delay in the list is sent it, in order.

**Only the first reply counts, and hanging up after it costs no try (13).**
- Proved: None of this is proved.
- Only tested: Both rules hold, and a job leaves no connection open. A pulse or a delay is tried again after just those replies, and those waits, that this page and NOTES.md give.

### Applications and what's in force

The proofs are in src/state_applications.stet, src/state_held.stet, src/state_rules.stet, src/in_force.stet and src/lab.stet. src/specs.stet defines their terms. All of them rely on the tested answers to whether a calibration fits, whether two spellings are one endpoint, and which job was asked for first.

**`applied` means that every aligned instrument confirmed its delay (11, 12).**
- Proved: An instrument is counted as set only if the count that it read back is the one in its list of delays. An application that's saved as applied or failed has an outcome for each instrument, and just those with no delay are skipped. A retry is saved as applied only if the outcomes that are handed in show every instrument that had failed as set.
- Only tested: **The rule as a whole is only tested,** since so are reading the count from the reply and saving the outcomes that were found. So is which fault a failed instrument gets. The form of the outcomes is also checked at run time, and a wrong one would leave the application `interrupted`.

**A retry carries over only what's still held (12).**
- Proved: A retry is of a failed application, and has that one's calibration. If it's saved as applied or failed, the instruments that hadn't failed have the outcomes that they had there. A request for one that's outdated is refused. A pending application goes ahead at its turn exactly when it isn't an outdated retry, and one that's outdated ends there and takes nothing over.
- Only tested: An application that has ended by its turn, as an outdated retry has, sends nothing.

**A calibration is in force only until the service sends another delay (11).**
- Proved: When an application's turn is recorded, it takes over its rig and each endpoint that it has a delay to send to, and nothing else. One that has ended takes nothing over, and never gets back what was taken from it. A calibration is shown as in force exactly when it fits, its application is saved as applied, and nothing has been taken from that application. A retry has to meet one more condition for each aligned instrument: the last application to take that instrument over set it to the same count and tick, and wasn't asked for after the retry.
- Only tested: The turn is recorded before anything is sent. A retry that's out of force stays out, as does an outdated one that an earlier version ran. `checked_by`, `skew_ps`, `within_tick` and `without_delay` agree with a plain model.

Everything else is only tested, including the routes, their JSON and the other rules in NOTES.md. A script also runs the largest rig through the built program.
