// Runs the pending calibrations in the background, a few at a time.
import backoff
import settings
import system
import tasks
import server/rules
import server/work_queue
import ./calibration { CalibrationId }
import ./probe { Lab }
import ./rig { Rig }
import ./skew { Probed }
import ./state { database }
import ./turns { Line }

const pending_changed = tasks.Notify.new()
const turn_finished = tasks.Notify.new()

shared port Sessions = work_queue.Queue<CalibrationId, ()>
shared port Turns = Line { join, start_next, withdraw, finish }

// Runs until it's canceled. `leftovers` are the calibrations that an earlier process left pending.
// They aren't resumed, since by now the rig may be in a real run, which pulses would spoil.
pub fn run(leftovers: [CalibrationId]) {
  for id in leftovers { end(id, none) }

  // The queue needs no limit, since a calibration only enters it when it has a place.
  with Sessions = work_queue.new(system.no_limit), Turns = Line() {
    _ = tasks.all(
      feed_line,
      () => tasks.each_index(turns.places, _ => work_queue.worker(Sessions, take_turn)),
    )
  }
}

// Puts each calibration in line once it has been saved, and queues it when its turn comes. If the
// route did this, a request that was cut off after its save would leave the rig pending, and a
// repeated request would be queued twice.
fn feed_line() {
  var seen = Set<CalibrationId>()
  loop {
    pending = database.state().pending_ids()
    for id in pending {
      if seen.has(id) { continue }
      Turns.join(id, turns.needs_of(id.0, setup_of(id)))
      if not tasks.yield_now() { return }
    }

    still_pending = Set.of(pending)
    for id in seen.difference(still_pending) { Turns.withdraw(id) }
    seen = still_pending
    pending_changed.wake_all()
    news = database.watch(state => state.pending_ids() != pending)

    // Nothing may wait between these two lines, or a turn could finish unnoticed.
    while Turns.start_next() is some(id) { work_queue.add(Sessions, id) }
    _ = tasks.cancel_on_wake(turn_finished, () => news.key.wait_until(test: () => news.is_due()))
    if tasks.is_canceled() { return }
  }
}

fn setup_of(id: CalibrationId) -> Rig {
  database.state().calibrations.get(id)?.setup else panic("no calibration is ever removed")
}

fn take_turn(id: CalibrationId) {
  run_session(id)
  Turns.finish(id)
  turn_finished.wake_all()
}

fn run_session(id: CalibrationId) {
  // Even a session that panics has to end, or its rig would stay busy.
  has_ended = tasks.isolated(() => measure(id)) catch stop {
    Log.line("calibration {id.1} of {id.0} was stopped: {stop}")
    false
  }

  if not has_ended and not tasks.is_canceled() { end(id, none) }
}

// Probes the rig and saves the results, unless the calibration is canceled. Returns false if this
// task is canceled first.
fn measure(id: CalibrationId) -> Bool {
  lab = settings.Given<Lab>.get()
  if lab.probe(setup_of(id), time => stays_pending(id, time)) is some(probed) { end(id, probed) }
  not tasks.is_canceled()
}

// Waits for that long and returns true, or returns false as soon as the calibration has ended. It
// asks the store itself, since a cancel's reply may be sent before `feed_line` hears of it.
fn stays_pending(id: CalibrationId, time: Duration) -> Bool {
  if time > 0s {
    _ = pending_changed.wait_until(time, () => not database.state().is_pending(id))
  }

  database.state().is_pending(id) and not tasks.is_canceled()
}

// Saves a calibration as done, or as interrupted if `probed` is none. If the disk is full, this
// waits until there's room.
fn end(id: CalibrationId, probed: List<Probed>?) {
  now = Clock.now()
  backoff.retry_any_failure(
    () => database.change(rules.no_caller(), (state, _) => state.end_calibration(id, probed, now)),
    max_attempts: system.no_limit,
    max_delay: 10s,
  )
}
