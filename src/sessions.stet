// Runs the pending calibrations and applications in the background, a few at a time.
import backoff
import client
import settings
import system
import tasks
import server/rules
import server/saved_state
import server/work_queue
import ./application { ApplicationId }
import ./calibration { CalibrationId }
import ./job { Job }
import ./lab { Lab, answer_limit }
import ./state { State, database }
import ./turns { Line }

const places = 4

const pending_changed = tasks.Notify.new()
const may_start = tasks.Notify.new()

shared port Sessions = work_queue.Queue<Job, Bool>
shared port Turns = Line { join, start_next, withdraw, finish }

// Ends the jobs that an earlier process left pending. They aren't resumed, since by now the rig may
// be in a real run, which pulses or new delays would spoil.
//
// Call this before serving, so that no request finds one pending. It doesn't wait for room on a
// full disk, but returns those that it couldn't save.
pub fn interrupt_leftovers() -> List<Job> {
  leftovers = database.state().pending_jobs()
  for i, job in leftovers {
    database.change(
      rules.no_caller(),
      (state, tx) => end_as_interrupted(edit state, edit tx, job),
    ) catch _ {
      return leftovers[i..]
    }
  }

  []
}

// Runs until it's canceled. `leftovers` are the jobs that `interrupt_leftovers` returned.
pub fn run(leftovers: [Job]) {
  for job in leftovers { interrupt(job) }

  // The queue needs no limit, since it has at most one job for each place.
  with Sessions = work_queue.new(system.no_limit), Turns = Line(), Http = client.new_pool() {
    _ = tasks.all(
      feed_line,
      () => tasks.each_index(places, _ => take_turns()),
      () => tasks.each_index(places, _ => work_queue.worker(Sessions, carry_out)),
    )
  }
}

// Puts each job in line once it has been saved. If the route did this, a request that was cut off
// after its save would leave the rig pending, and a repeated request would be added twice.
fn feed_line() {
  var seen = Set<Job>()
  loop {
    pending = database.state().pending_jobs()
    for job in pending {
      if seen.has(job) { continue }
      Turns.join(job, turns.needs_of(job.rig(), database.state().setup_of(job)))
      if not tasks.yield_now() { return }
    }

    still_pending = Set.of(pending)
    for job in seen.difference(still_pending) { Turns.withdraw(job) }
    seen = still_pending
    pending_changed.wake_all()
    may_start.wake_one()
    news = database.watch(state => state.pending_jobs() != pending)
    if not news.key.wait_until(test: () => news.is_due()) { return }
  }
}

// Acts as one of the places, until it's canceled. Only the session goes through the queue, since it
// can be stopped at any point there, and whatever becomes of it the turn has to be passed on.
fn take_turns() {
  while may_start.wait_for_item(() => Turns.start_next()) is :ok(job) {
    may_start.wake_one()  // Another may be able to start too.
    run_session(job)
    Turns.finish(job)
  }
}

fn run_session(job: Job) {
  // Even a session that panics has to end, or its rig would stay busy.
  has_ended = work_queue.call(Sessions, job) catch stop {
    match job {
      :calibration(id) => Log.line("calibration {id.1} of {id.0} was stopped: {stop}")
      :application(id) => Log.line("application {id.1} of {id.0} was stopped: {stop}")
    }

    false
  }

  if has_ended or tasks.is_canceled() { return }
  interrupt(job)
  _ = tasks.sleep(answer_limit)  // It may have left a request under way.
}

// Does the job and saves the results, unless the job is canceled. Returns false if this task is
// canceled first.
fn carry_out(job: Job) -> Bool {
  match job {
    :calibration(id) => measure(id)
    :application(id) => apply(id)
  }

  not tasks.is_canceled()
}

fn measure(id: CalibrationId) {
  lab = settings.Given<Lab>.get()
  job = Job.calibration(id)
  setup = database.state().setup_of(job)
  probed = lab.probe(setup, time => stays_pending(job, time)) else return
  now = Clock.now()
  save((state, _) => state.end_calibration(id, probed, now))
}

fn apply(id: ApplicationId) {
  lab = settings.Given<Lab>.get()
  job = Job.application(id)
  save((state, _) => state.begin_turn(id))
  if not database.state().is_pending(job) { return }  // It was outdated, or has been canceled.
  outcomes = lab.program(
    database.state().delays_to_send(id),
    database.state().tick_for(id),
    time => stays_pending(job, time),
  ) else return
  now = Clock.now()
  save((state, _) => state.end_application(id, outcomes, now))
}

fn interrupt(job: Job) {
  save((state, tx) => end_as_interrupted(edit state, edit tx, job))
}

fn end_as_interrupted(edit state: State, edit tx: saved_state.Tx, job: Job) {
  tx.allow_when_full()  // Otherwise a cancel could be saved where this can't.
  match job {
    :calibration(id) => state.end_calibration(id, none, tx.now)
    :application(id) => state.end_application(id, none, tx.now)
  }
}

// Waits for that long and returns true, or returns false as soon as the job has ended. It asks the
// store itself, since a cancel's reply may be sent before `feed_line` hears of it.
fn stays_pending(job: Job, time: Duration) -> Bool {
  if time > 0s {
    _ = pending_changed.wait_until(time, () => not database.state().is_pending(job))
  }

  database.state().is_pending(job) and not tasks.is_canceled()
}

// Makes a change that's safe to repeat. If the disk is full, this waits until there's room.
inline fn save(change: saved_state.Edit<State, ()>) {
  backoff.retry_any_failure(
    () => database.change(rules.no_caller(), change),
    max_attempts: system.no_limit,
    max_delay: 10s,
  )
}
