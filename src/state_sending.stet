// What an application sends, and to which endpoints.
part of state

// Returns the calibration that an application applies.
pub fn State.calibration_for(self, id: ApplicationId) -> Calibration {
  @calibration((id.0, @application(id).calibration))
}

// Looks at that calibration without copying it, since it may have megabytes of readings.
inline fn State.read_calibration_for<R: Owned>(
  self,
  id: ApplicationId,
  look: fn(Calibration) -> R,
) -> R {
  @calibrations.read((id.0, @application(id).calibration), look)
    else panic("no calibration is ever removed")
}

pub fn State.tick_for(self, id: ApplicationId) -> Tick {
  @read_calibration_for(id, calibration => calibration.setup.tick_ps)
}

// Returns an entry for each instrument of that calibration, whether or not it's sent its delay.
fn State.delays_for(self, id: ApplicationId) -> List<Delay> {
  @read_calibration_for(id, calibration => calibration.delays())
}

// Returns the failed application that this one retries, or none if this isn't a retry.
fn State.application_to_retry(self, id: ApplicationId) -> Application? {
  @application((id.0, try @application(id).retry_of))
}

// Returns what an application sends, with an entry for each instrument of its calibration.
pub fn State.delays_to_send(self, id: ApplicationId) -> List<Delay> {
  // Each gets its own delay, and in a retry just those that had failed get any.
  claim @applications.row(id) is some(application)
    and @calibrations.row((id.0, application.calibration)) is some(calibration)
    and result.size == calibration.findings().size
    and every i, delay in result {
      i < calibration.setup.instruments.size
        and delay.endpoint == calibration.setup.instruments[i].endpoint
        and delay.ticks
          == if application.retry_of is none or specs.had_failed(self, id, i) {
            calibration.findings()[i].alignment()?.delay_ticks
          } else {
            none
          }
    }

  delays = @delays_for(id)
  retried = @application_to_retry(id) else return delays
  only_failed(delays, retried.outcomes())
}

// Returns what an application takes over: its rig, and each endpoint that it has a delay to send
// to.
fn State.taken_over(self, id: ApplicationId) -> List<Need> {
  claim every need: Need { result.has(need) == specs.takes_over(self, id, need) }

  sent = @delays_to_send(id).filter(delay => delay.ticks is not none)
  [turns.rig_need(id.0)] + sent.map(delay => turns.endpoint_need(delay.endpoint))
}
