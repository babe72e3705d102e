// How an application is asked for, begins its turn and ends.
part of state

pub data ApplicationIndexes { pub pending: store.Index<Text>, pub pending_order: store.Index<Int> }

ApplicationIndexes is store.Indexes<ApplicationId, Application> {
  fn add_keys(edit self, id: ApplicationId, application: Application) {
    if application.progress is not :pending { return }
    @pending.add_unique(id.0)
    @pending_order.add(application.sequence)
  }
}

fn State.check_may_apply(self, id: CalibrationId) {
  claim succeeds == specs.may_apply(self, id)

  setup = @rigs.get(id.0) else fail Refusal.no_such_rig
  calibration = @calibrations.get(id) else fail Refusal.no_such_calibration
  if calibration.progress is not :done(_) { fail Refusal.not_done }
  if not calibration.has_delays() { fail Refusal.no_delays }
  if not calibration.fits(setup) { fail Refusal.setup_changed }
  if @is_busy(id.0) { fail Refusal.rig_busy }

  // An early version could save one, and that instrument would be sent the other name's delay.
  if endpoint.find_repeat(calibration.setup.instruments) is not none {
    fail Refusal.repeated_endpoint
  }
}

fn State.add_application(edit self, id: CalibrationId, now: Moment, retry_of: Int?) -> Int {
  number = @applications.count_under(id.0) + 1
  sequence = @next_sequence()
  application = Application { requested_at: now, calibration: id.1, sequence, retry_of }
  @applications.insert((id.0, number), application)
  number
}

// Adds a pending application of the calibration, and returns its number.
pub fn State.begin_application(edit self, id: CalibrationId, now: Moment) -> Int {
  claim succeeds == specs.may_apply(old self, id)
  claim if succeeds {
    @applications.row((id.0, result)) is some(added)
      and added.progress is :pending
      and added.calibration == id.1
      and added.retry_of is none
  }

  @check_may_apply(id)
  @add_application(id, now, retry_of: none)
}

// Adds a pending retry of a failed application, and returns its number.
pub fn State.begin_retry(edit self, failed_id: ApplicationId, now: Moment) -> Int {
  // A request is refused only for one of these reasons.
  claim succeeds
    == ((old @applications).row(failed_id) is some(was)
      and was.progress is :finished(ending)
      and (any outcome in ending.outcomes { outcome is :failed(_) })
      and specs.may_apply(old self, (failed_id.0, was.calibration))
      and not specs.retry_would_be_outdated(old self, failed_id))
  claim if succeeds {
    (old @applications).row(failed_id) is some(was)
      and @applications.row((failed_id.0, result)) is some(added)
      and added.progress is :pending
      and added.calibration == was.calibration
      and added.retry_of == failed_id.1
  }

  failed = @applications.get(failed_id) else fail Refusal.no_such_application
  if not failed.is_failed() { fail Refusal.not_failed }
  @check_may_apply((failed_id.0, failed.calibration))
  if @first_lost_from(failed_id) is some(name) { fail Refusal.outdated(name) }
  @add_application((failed_id.0, failed.calibration), now, retry_of: failed_id.1)
}

// Records that an application's turn has begun, which takes any that it replaces out of force, or
// else ends it as outdated. This has to be saved before it sends anything. Does nothing if it has
// ended, and is safe to repeat.
pub fn State.begin_turn(edit self, id: ApplicationId) {
  // It goes ahead unless it's outdated.
  claim (@applications.row(id)?.progress == :pending)
    == ((old @applications).row(id)?.progress == :pending
      and not specs.is_outdated_retry(old self, id))
  claim every need: Need {
    if @applications.row(id)?.progress == :pending and specs.takes_over(self, id, need) {
      @last_begun.row(need) == id
    } else {
      @last_begun.row(need) == (old @last_begun).row(need)
    }
  }

  var application = @application(id)
  if application.progress is not :pending { return }
  if application.retry_of is some(number) and @first_lost_from((id.0, number)) is not none {
    application.progress = :outdated
    @applications.put(id, application)
    return
  }

  for need in @taken_over(id) { @last_begun.put(need, id) }
}

// Ends an application with the outcomes of its `delays_to_send`, or as interrupted if there are
// none. As with `end_calibration`, it's safe to repeat.
pub fn State.end_application(edit self, id: ApplicationId, outcomes: List<Outcome>?, now: Moment) {
  // A retry ends as applied only if every aligned instrument that had failed was set this time.
  claim if (old @applications).row(id)?.progress == :pending
      and @applications.row(id) is some(ended)
      and ended.is_applied()
      and @calibrations.row((id.0, ended.calibration)) is some(calibration) {
    outcomes is some(sent) and every i, finding in calibration.findings() {
      if finding.outcome is :aligned(_) and specs.had_failed(old self, id, i) {
        sent.get(i) is some(:set)
      }
    }
  }

  var application = @application(id)
  if application.progress is not :pending { return }
  application.progress = match outcomes {
    some(sent) => {
      all = @application_to_retry(id).map(retried => after_retry(retried.outcomes(), sent))
        else sent
      :finished(ending(@calibration_for(id), all, now))
    }
    none => :interrupted
  }

  @applications.put(id, application)
}

// Ends a pending application as canceled. Does nothing to one that's canceled already.
pub fn State.cancel_application(edit self, id: ApplicationId) {
  claim succeeds == ((old @applications).row(id)?.progress is some(:pending | :canceled))
  claim if succeeds { @applications.row(id)?.progress == :canceled }

  var application = @applications.get(id) else fail Refusal.no_such_application
  match application.progress {
    :pending => {
      application.progress = :canceled
      @applications.put(id, application)
    }
    :canceled => {}
    :finished(_) | :interrupted | :outdated => fail Refusal.application_ended
  }
}

fn ending(calibration: Calibration, outcomes: [Outcome], now: Moment) -> Ending {
  require are_outcomes_of(calibration.delays(), outcomes)

  Ending { finished_at: now, outcomes }
}
