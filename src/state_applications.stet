// The changes that applications make to the stored data, and their rules.
part of state

pub data ApplicationIndexes { pub pending: store.Index<Text>, pub pending_order: store.Index<Int> }

ApplicationIndexes is store.Indexes<ApplicationId, Application> {
  fn add_keys(edit self, id: ApplicationId, application: Application) {
    if application.progress is not :pending { return }
    @pending.add_unique(id.0)
    @pending_order.add(application.sequence)
  }
}

// Returns the calibration that an application applies.
pub fn State.calibration_for(self, id: ApplicationId) -> Calibration {
  @calibration((id.0, @application(id).calibration))
}

// Looks at that calibration without copying it, since it may have megabytes of readings.
inline fn State.read_calibration_for<R: Owned>(
  self,
  id: ApplicationId,
  look: fn(Calibration) -> R,
) -> R {
  @calibrations.read((id.0, @application(id).calibration), look)
    else panic("no calibration is ever removed")
}

pub fn State.tick_for(self, id: ApplicationId) -> Tick {
  @read_calibration_for(id, calibration => calibration.setup.tick_ps)
}

// Returns an entry for each instrument of that calibration, whether or not it's sent its delay.
fn State.delays_for(self, id: ApplicationId) -> List<Delay> {
  @read_calibration_for(id, calibration => calibration.delays())
}

// Returns the failed application that this one retries, or none if this isn't a retry.
fn State.application_to_retry(self, id: ApplicationId) -> Application? {
  @application((id.0, try @application(id).retry_of))
}

// Returns what an application sends, with an entry for each instrument of its calibration.
pub fn State.delays_to_send(self, id: ApplicationId) -> List<Delay> {
  // Each gets its own delay, and in a retry just those that had failed get any.
  claim @applications.row(id) is some(application)
    and @calibrations.row((id.0, application.calibration)) is some(calibration)
    and result.size == calibration.findings().size
    and every i, delay in result {
      i < calibration.setup.instruments.size
        and delay.endpoint == calibration.setup.instruments[i].endpoint
        and delay.ticks
          == if application.retry_of is none or specs.had_failed(self, id, i) {
            calibration.findings()[i].alignment()?.delay_ticks
          } else {
            none
          }
    }

  delays = @delays_for(id)
  retried = @application_to_retry(id) else return delays
  only_failed(delays, retried.outcomes())
}

fn State.check_may_apply(self, id: CalibrationId) {
  claim succeeds == specs.may_apply(self, id)

  setup = @rigs.get(id.0) else fail Refusal.no_such_rig
  calibration = @calibrations.get(id) else fail Refusal.no_such_calibration
  if calibration.progress is not :done(_) { fail Refusal.not_done }
  if not calibration.has_delays() { fail Refusal.no_delays }
  if not calibration.fits(setup) { fail Refusal.setup_changed }
  if @is_busy(id.0) { fail Refusal.rig_busy }

  // An early version could save one, and that instrument would be sent the other name's delay.
  if endpoint.find_repeat(calibration.setup.instruments) is not none {
    fail Refusal.repeated_endpoint
  }
}

fn State.add_application(edit self, id: CalibrationId, now: Moment, retry_of: Int?) -> Int {
  number = @applications.count_under(id.0) + 1
  sequence = @next_sequence()
  application = Application { requested_at: now, calibration: id.1, sequence, retry_of }
  @applications.insert((id.0, number), application)
  number
}

// Adds a pending application of the calibration, and returns its number.
pub fn State.begin_application(edit self, id: CalibrationId, now: Moment) -> Int {
  claim succeeds == specs.may_apply(old self, id)
  claim if succeeds {
    @applications.row((id.0, result)) is some(added)
      and added.progress is :pending
      and added.calibration == id.1
      and added.retry_of is none
  }

  @check_may_apply(id)
  @add_application(id, now, retry_of: none)
}

// Adds a pending retry of a failed application, and returns its number.
pub fn State.begin_retry(edit self, failed_id: ApplicationId, now: Moment) -> Int {
  // A request is refused only for one of these reasons.
  claim succeeds
    == ((old @applications).row(failed_id) is some(was)
      and was.progress is :finished(ending)
      and (any outcome in ending.outcomes { outcome is :failed(_) })
      and specs.may_apply(old self, (failed_id.0, was.calibration))
      and not specs.retry_would_be_outdated(old self, failed_id))
  claim if succeeds {
    (old @applications).row(failed_id) is some(was)
      and @applications.row((failed_id.0, result)) is some(added)
      and added.progress is :pending
      and added.calibration == was.calibration
      and added.retry_of == failed_id.1
  }

  failed = @applications.get(failed_id) else fail Refusal.no_such_application
  if not failed.is_failed() { fail Refusal.not_failed }
  @check_may_apply((failed_id.0, failed.calibration))
  if @first_lost_from(failed_id) is some(name) { fail Refusal.outdated(name) }
  @add_application((failed_id.0, failed.calibration), now, retry_of: failed_id.1)
}

// Returns what an application takes over: its rig, and each endpoint that it has a delay to send
// to.
fn State.taken_over(self, id: ApplicationId) -> List<Need> {
  claim every need: Need { result.has(need) == specs.takes_over(self, id, need) }

  sent = @delays_to_send(id).filter(delay => delay.ticks is not none)
  [turns.rig_need(id.0)] + sent.map(delay => turns.endpoint_need(delay.endpoint))
}

// Records that an application's turn has begun, which takes any that it replaces out of force, or
// else ends it as outdated. This has to be saved before it sends anything. Does nothing if it has
// ended, and is safe to repeat.
pub fn State.begin_turn(edit self, id: ApplicationId) {
  // It goes ahead unless it's outdated.
  claim (@applications.row(id)?.progress == :pending)
    == ((old @applications).row(id)?.progress == :pending
      and not specs.is_outdated_retry(old self, id))
  claim every need: Need {
    if @applications.row(id)?.progress == :pending and specs.takes_over(self, id, need) {
      @last_begun.row(need) == id
    } else {
      @last_begun.row(need) == (old @last_begun).row(need)
    }
  }

  var application = @application(id)
  if application.progress is not :pending { return }
  if application.retry_of is some(number) and @first_lost_from((id.0, number)) is not none {
    application.progress = :outdated
    @applications.put(id, application)
    return
  }

  for need in @taken_over(id) { @last_begun.put(need, id) }
}

// Returns the number of the rig's application that was applied, and that no other has replaced. Its
// calibration is in force while it fits.
pub fn State.standing_application(self, rig: Str) -> Int? {
  claim if result is some(number) { specs.stands(self, (rig, number)) }
  claim every number: Int {
    if specs.stands(self, (rig, number)) { result == number }
  }

  (_, number) = try @last_begun.get(turns.rig_need(rig))
  id: ApplicationId = (rig, number)
  application = @application(id)
  if not application.is_applied() { return none }
  if not @taken_over(id).all(need => @last_begun.get(need) == id) { return none }
  if application.retry_of is none or @all_hold_since(id) { number } else { none }
}

// A delay as an instrument knows it, whichever rig or calibration it came from.
data Programmed { endpoint: Need, ticks: Int, tick_ps: Int }

fn programmed(delay: Delay, tick_ps: Int) -> Programmed? {
  Programmed { ticks: try delay.ticks, endpoint: turns.endpoint_need(delay.endpoint), tick_ps }
}

// Returns the delays that an application sent and had confirmed, where no other has begun since.
fn State.still_held_from(self, id: ApplicationId) -> List<Programmed> {
  claim every delay: Programmed {
    result.has(delay)
      == (@last_begun.row(delay.endpoint) == id
        and specs.confirmed(self, id, delay.endpoint, delay.ticks, delay.tick_ps))
  }

  application = @application(id)
  delays = @delays_to_send(id)
  tick_ps = @tick_for(id)
  var held = List<Programmed>()
  for i, outcome in application.outcomes() {
    if outcome is not :set { continue }
    sent = programmed(delays[i], tick_ps) else continue
    if @last_begun.get(sent.endpoint) == id { held.push(sent) }
  }

  held
}

// Returns the position of the first that has a delay, and whose instrument doesn't hold it.
fn State.first_not_held(self, delays: [Delay], tick_ps: Int) -> Int? {
  claim if result is some(at) {
    0 <= at < delays.size and not specs.holds_if_listed(self, delays[at], tick_ps)
  }

  claim every i in 0..(result else delays.size) { specs.holds_if_listed(self, delays[i], tick_ps) }

  // Most come from one sender, so all of a sender's are worked out at once.
  var held = Set<Programmed>()
  for at, delay in delays {
    invariant every known in held {
      specs.holds(self, known.endpoint, known.ticks, known.tick_ps)
    }

    wanted = programmed(delay, tick_ps) else continue
    if held.has(wanted) { continue }
    last = @last_begun.get(wanted.endpoint) else return at
    held.extend(@still_held_from(last))
    if not held.has(wanted) { return at }
  }

  none
}

// Whether every aligned instrument still holds its delay, from this application or from one that
// was asked for earlier. A later one ends it for good, even by sending the same delay.
fn State.all_hold_since(self, id: ApplicationId) -> Bool {
  claim result == specs.all_hold_since(self, id)

  application = @application(id)
  delays = @delays_for(id)
  @first_not_held(delays, @tick_for(id)) is none and delays.all(delay => {
    if delay.ticks is none { return true }
    last = @last_begun.get(turns.endpoint_need(delay.endpoint)) else return false
    @applications.read(last, sender => sender.sequence <= application.sequence) == true
  })
}

// Returns the name of the first instrument that's shown as set in the failed application, and no
// longer holds that delay.
fn State.first_lost_from(self, failed_id: ApplicationId) -> Text? {
  claim (result is not none) == specs.retry_would_be_outdated(self, failed_id)

  failed = @application(failed_id)
  delays = @delays_for(failed_id)
  at = try @first_not_held(only_set(delays, failed.outcomes()), @tick_for(failed_id))
  delays[at].name
}

// Ends an application with the outcomes of its `delays_to_send`, or as interrupted if there are
// none. As with `end_calibration`, it's safe to repeat.
pub fn State.end_application(edit self, id: ApplicationId, outcomes: List<Outcome>?, now: Moment) {
  // A retry ends as applied only if every aligned instrument that had failed was set this time.
  claim if (old @applications).row(id)?.progress == :pending
      and @applications.row(id) is some(ended)
      and ended.is_applied()
      and @calibrations.row((id.0, ended.calibration)) is some(calibration) {
    outcomes is some(sent) and every i, finding in calibration.findings() {
      if finding.outcome is :aligned(_) and specs.had_failed(old self, id, i) {
        sent.get(i) is some(:set)
      }
    }
  }

  var application = @application(id)
  if application.progress is not :pending { return }
  application.progress = match outcomes {
    some(sent) => {
      all = @application_to_retry(id).map(retried => after_retry(retried.outcomes(), sent))
        else sent
      :finished(ending(@calibration_for(id), all, now))
    }
    none => :interrupted
  }

  @applications.put(id, application)
}

// Ends a pending application as canceled. Does nothing to one that's canceled already.
pub fn State.cancel_application(edit self, id: ApplicationId) {
  claim succeeds == ((old @applications).row(id)?.progress is some(:pending | :canceled))
  claim if succeeds { @applications.row(id)?.progress == :canceled }

  var application = @applications.get(id) else fail CancelRefusal.no_such_job
  match application.progress {
    :pending => {
      application.progress = :canceled
      @applications.put(id, application)
    }
    :canceled => {}
    :finished(_) | :interrupted | :outdated => fail CancelRefusal.not_pending
  }
}

fn ending(calibration: Calibration, outcomes: [Outcome], now: Moment) -> Ending {
  require are_outcomes_of(calibration.delays(), outcomes)

  Ending { finished_at: now, outcomes }
}

inline fn application_rules(before: State, after: State, edit tx: Tx) {
  State { rigs, calibrations, applications, last_begun } = after

  rows_stay = applications.all_changes(before.applications, (_, _, row) => row is not none)
  kept_rows = tx.keeps_rule("an application is never removed", rows_stay)
  proved require kept_rows

  only_pending = applications.all_old_rows(before.applications, row => row.progress is :pending)
  kept_history = tx.keeps_rule("an application that has ended never changes", only_pending)
  proved require kept_history

  same_request = applications.all_changes(before.applications, (_, was, now) => {
    (some(old_row), some(row)) = (was, now) else return true
    row.calibration == old_row.calibration
      and row.requested_at == old_row.requested_at
      and row.retry_of == old_row.retry_of
  })

  kept_request = tx.keeps_rule("an application keeps what was asked for", same_request)
  proved require kept_request

  starts_fitting = applications.all_changes(before.applications, (id, was, now) => {
    (none, some(row)) = (was, now) else return true
    calibration = calibrations.get((id.0, row.calibration)) else return false
    rig = rigs.get(id.0) else return false
    row.progress is :pending
      and calibration.has_delays()
      and calibration.fits(rig)
      and endpoint.find_repeat(calibration.setup.instruments) is none
  })

  kept_start = tx.keeps_rule("an application starts pending, with delays that fit", starts_fitting)
  proved require kept_start

  retries_failed = applications.all_changes(before.applications, (id, was, now) => {
    (none, some(row)) = (was, now) else return true
    number = row.retry_of else return true
    retried = applications.get((id.0, number)) else return false
    retried.is_failed() and retried.calibration == row.calibration
  })

  kept_retries =
    tx.keeps_rule("a retry is of a failed application, with its calibration", retries_failed)
  proved require kept_retries

  right_outcomes = applications.all_changes(before.applications, (id, _, now) => {
    row = now else return true
    :finished(ending) = row.progress else return true
    calibration = calibrations.get((id.0, row.calibration)) else return false
    are_outcomes_of(calibration.delays(), ending.outcomes)
  })

  kept_outcomes = tx.keeps_rule("just the instruments with no delay are skipped", right_outcomes)
  proved require kept_outcomes

  carried_over = applications.all_changes(before.applications, (id, _, now) => {
    row = now else return true
    (some(number), :finished(ending)) = (row.retry_of, row.progress) else return true
    retried = before.applications.get((id.0, number)) else return false
    earlier = retried.outcomes()
    earlier.size == ending.outcomes.size and every i in 0..earlier.size {
      earlier[i] is :failed(_) or ending.outcomes[i] == earlier[i]
    }
  })

  kept_others = tx.keeps_rule("a retry shows those that hadn't failed as they were", carried_over)
  proved require kept_others

  no_gap = applications.all_changes(before.applications, (id, was, _) => {
    was is not none or 1 <= id.1 <= applications.count_under(id.0)
  })

  kept_numbers = tx.keeps_rule("a rig's applications are numbered from 1, with no gap", no_gap)
  proved require kept_numbers

  one_pending = applications.all_changes(before.applications, (id, was, _) => {
    was is not none or after.pending_count(id.0) <= 1
  })
    and calibrations.all_changes(before.calibrations, (id, was, _) => {
      was is not none or after.pending_count(id.0) <= 1
    })

  kept_one_pending = tx.keeps_rule("nothing starts on a rig that's busy", one_pending)
  proved require kept_one_pending

  // An application that has ended is never pending again, so what it loses is lost for good.
  to_pending = last_begun.all_changes(before.last_begun, (_, _, now) => {
    now is some(id) and applications.get(id)?.progress == :pending
  })

  kept_takeovers = tx.keeps_rule("only a pending application takes anything over", to_pending)
  proved require kept_takeovers
}
