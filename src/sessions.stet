// Runs the pending calibrations in the background, a few at a time.
import backoff
import settings
import system
import tasks
import server/rules
import server/work_queue
import ./calibration { CalibrationId }
import ./probe { Lab }
import ./rig { Rig }
import ./skew { Probed }
import ./state { database }
import ./turns { Line }

const places = 4

const pending_changed = tasks.Notify.new()
const may_start = tasks.Notify.new()

shared port Sessions = work_queue.Queue<CalibrationId, Bool>
shared port Turns = Line { join, start_next, withdraw, finish }

// Runs until it's canceled. `leftovers` are the calibrations that an earlier process left pending.
// They aren't resumed, since by now the rig may be in a real run, which pulses would spoil.
pub fn run(leftovers: [CalibrationId]) {
  for id in leftovers { end(id, none) }

  // The queue needs no limit, since it has at most one job for each place.
  with Sessions = work_queue.new(system.no_limit), Turns = Line() {
    _ = tasks.all(
      feed_line,
      () => tasks.each_index(places, _ => take_turns()),
      () => tasks.each_index(places, _ => work_queue.worker(Sessions, measure)),
    )
  }
}

// Puts each calibration in line once it has been saved. If the route did this, a request that was
// cut off after its save would leave the rig pending, and a repeated request would be added twice.
fn feed_line() {
  var seen = Set<CalibrationId>()
  loop {
    pending = database.state().pending_ids()
    for id in pending {
      if seen.has(id) { continue }
      Turns.join(id, turns.needs_of(id.0, setup_of(id)))
      if not tasks.yield_now() { return }
    }

    still_pending = Set.of(pending)
    for id in seen.difference(still_pending) { Turns.withdraw(id) }
    seen = still_pending
    pending_changed.wake_all()
    may_start.wake_one()
    news = database.watch(state => state.pending_ids() != pending)
    if not news.key.wait_until(test: () => news.is_due()) { return }
  }
}

fn setup_of(id: CalibrationId) -> Rig {
  database.state().calibrations.get(id)?.setup else panic("no calibration is ever removed")
}

// Acts as one of the places, until it's canceled. Only the session is a job of the queue, since a
// job can be stopped at any point, and whatever becomes of it the turn has to be passed on.
fn take_turns() {
  while may_start.wait_for_item(() => Turns.start_next()) is :ok(id) {
    may_start.wake_one()  // Another may be able to start too.
    run_session(id)
    Turns.finish(id)
  }
}

fn run_session(id: CalibrationId) {
  // Even a session that panics has to end, or its rig would stay busy.
  has_ended = work_queue.call(Sessions, id) catch stop {
    Log.line("calibration {id.1} of {id.0} was stopped: {stop}")
    false
  }

  if has_ended or tasks.is_canceled() { return }
  end(id, none)
  _ = tasks.sleep(probe.answer_limit)  // It may have left a pulse under way.
}

// Probes the rig and saves the results, unless the calibration is canceled. Returns false if this
// task is canceled first.
fn measure(id: CalibrationId) -> Bool {
  lab = settings.Given<Lab>.get()
  if lab.probe(setup_of(id), time => stays_pending(id, time)) is some(probed) { end(id, probed) }
  not tasks.is_canceled()
}

// Waits for that long and returns true, or returns false as soon as the calibration has ended. It
// asks the store itself, since a cancel's reply may be sent before `feed_line` hears of it.
fn stays_pending(id: CalibrationId, time: Duration) -> Bool {
  if time > 0s {
    _ = pending_changed.wait_until(time, () => not database.state().is_pending(id))
  }

  database.state().is_pending(id) and not tasks.is_canceled()
}

// Saves a calibration as done, or as interrupted if `probed` is none. If the disk is full, this
// waits until there's room.
fn end(id: CalibrationId, probed: List<Probed>?) {
  now = Clock.now()
  backoff.retry_any_failure(
    () => database.change(rules.no_caller(), (state, _) => state.end_calibration(id, probed, now)),
    max_attempts: system.no_limit,
    max_delay: 10s,
  )
}
