// Runs the pending calibrations in the background, a few at a time.
import backoff
import settings
import system
import tasks
import server/rules
import server/work_queue
import ./calibration { CalibrationId }
import ./probe { Lab }
import ./rig { Rig }
import ./skew { Probed }
import ./state { database }

const worker_count = 4

shared port Sessions = work_queue.Queue<CalibrationId, ()>

// Runs until it's canceled. `leftovers` are the calibrations that an earlier process left pending.
// They aren't resumed, since by now the rig may be in a real run, which pulses would spoil.
pub fn run(leftovers: [CalibrationId]) {
  for id in leftovers { end(id, none) }

  // The queue needs no limit, since it has at most one job for each rig.
  with Sessions = work_queue.new(system.no_limit) {
    _ = tasks.all(
      feed_queue,
      () => tasks.each_index(worker_count, _ => work_queue.worker(Sessions, run_session)),
    )
  }
}

// Queues each calibration once it has been saved. If the route did this, a request that was cut off
// after its save would leave the rig pending, and a repeated request would be queued twice.
fn feed_queue() {
  var queued = Set<CalibrationId>()
  loop {
    pending = database.state().pending_ids()
    for id in pending {
      if not queued.has(id) { work_queue.add(Sessions, id) }
    }

    queued = Set.of(pending)
    news = database.watch(state => state.pending_ids() != pending)
    if not news.key.wait_until(test: () => news.is_due()) { return }
  }
}

fn run_session(id: CalibrationId) {
  calibration = database.state().calibrations.get(id) else panic("no calibration is ever removed")

  // Even a session that panics has to end, or its rig would stay busy.
  is_done = tasks.isolated(() => measure(id, calibration.setup)) catch stop {
    Log.line("calibration {id.1} of {id.0} was stopped: {stop}")
    false
  }

  if not is_done and not tasks.is_canceled() { end(id, none) }
}

// Probes the rig and saves the results, or returns false if it's canceled first.
fn measure(id: CalibrationId, setup: Rig) -> Bool {
  probed = settings.Given<Lab>.get().probe(setup) else return false
  end(id, probed)
  true
}

// Saves a calibration as done, or as interrupted if `probed` is none. If the disk is full, this
// waits until there's room.
fn end(id: CalibrationId, probed: List<Probed>?) {
  now = Clock.now()
  backoff.retry_any_failure(
    () => database.change(rules.no_caller(), (state, _) => state.end_calibration(id, probed, now)),
    max_attempts: system.no_limit,
    max_delay: 10s,
  )
}
