// The terms that claims about the stored data are written in. None of this is built or run.
//
// Each is worked out from the rows in the plainest way, and the code that it checks finds its own
// answer. Don't merge the two, however alike they look, or one slip would change both.
//
// An `endpoint` here is a `turns.endpoint_need`, so it's the same however the URL is spelled.
import ./application { ApplicationId, Delay }
import ./calibration { CalibrationId }
import ./endpoint { find_repeat }
import ./state { State }
import ./turns { Need }

// While this holds, the number that a new calibration or application gets is free. `State.rules`
// has every change keep it true.
pub spec fn has_no_number_past_count(state: State) -> Bool {
  every id: CalibrationId {
    if state.calibrations.row(id) is not none {
      1 <= id.1 <= state.calibrations.count_in(:under(id.0))
    }
  }
    and every id: ApplicationId {
      if state.applications.row(id) is not none {
        1 <= id.1 <= state.applications.count_in(:under(id.0))
      }
    }
}

pub spec fn may_apply(state: State, id: CalibrationId) -> Bool {
  state.rigs.row(id.0) is some(setup)
    and state.calibrations.row(id) is some(calibration)
    and calibration.has_delays()
    and calibration.fits(setup)
    and state.calibrations.count_by(it => it.pending, id.0) == 0
    and state.applications.count_by(it => it.pending, id.0) == 0
    and find_repeat(calibration.setup.instruments) is none
}

// What an application sends

// Whether this is a retry, and the instrument at that position failed in what it retries.
pub spec fn had_failed(state: State, retry_id: ApplicationId, at: Int) -> Bool {
  state.applications.row(retry_id)?.retry_of is some(number)
    and state.applications.row((retry_id.0, number)) is some(failed)
    and failed.outcomes().get(at) is some(:failed(_))
}

// Whether that's the application's rig, or an endpoint that it has a delay to send to.
pub spec fn takes_over(state: State, id: ApplicationId, need: Need) -> Bool {
  application = state.applications.row(id) else return false
  calibration = state.calibrations.row((id.0, application.calibration)) else return false
  need == turns.rig_need(id.0) or any i in 0..calibration.findings().size {
    calibration.findings()[i].outcome is :aligned(_)
      and (application.retry_of is none or had_failed(state, id, i))
      and i < calibration.setup.instruments.size
      and need == turns.endpoint_need(calibration.setup.instruments[i].endpoint)
  }
}

// What one instrument holds

// Whether the application itself sent that delay to that endpoint, and shows it as set.
pub spec fn confirmed(
  state: State,
  id: ApplicationId,
  endpoint: Need,
  ticks: Int,
  tick_ps: Int,
) -> Bool {
  application = state.applications.row(id) else return false
  calibration = state.calibrations.row((id.0, application.calibration)) else return false
  calibration.setup.tick_ps == tick_ps and any i in 0..application.outcomes().size {
    application.outcomes()[i] is :set
      and (application.retry_of is none or had_failed(state, id, i))
      and i < calibration.findings().size
      and calibration.findings()[i].outcome is :aligned(alignment)
      and alignment.delay_ticks == ticks
      and i < calibration.setup.instruments.size
      and endpoint == turns.endpoint_need(calibration.setup.instruments[i].endpoint)
  }
}

// Whether the last application to begin with a delay for that endpoint had this one confirmed. This
// is the only definition of holding a delay, and the ones below build on it.
pub spec fn holds(state: State, endpoint: Need, ticks: Int, tick_ps: Int) -> Bool {
  state.last_begun.row(endpoint) is some(last) and confirmed(state, last, endpoint, ticks, tick_ps)
}

// The same for an entry in a list of delays. One that has no count passes.
pub spec fn holds_if_listed(state: State, delay: Delay, tick_ps: Int) -> Bool {
  ticks = delay.ticks else return true
  holds(state, turns.endpoint_need(delay.endpoint), ticks, tick_ps)
}

// When a retry is outdated

// Whether an instrument that's shown as set in the failed application no longer holds that delay.
pub spec fn retry_would_be_outdated(state: State, failed_id: ApplicationId) -> Bool {
  failed = state.applications.row(failed_id) else return false
  calibration = state.calibrations.row((failed_id.0, failed.calibration)) else return false
  any i in 0..failed.outcomes().size {
    failed.outcomes()[i] is :set
      and i < calibration.findings().size
      and i < calibration.setup.instruments.size
      and calibration.findings()[i].outcome is :aligned(alignment)
      and not holds(
        state,
        turns.endpoint_need(calibration.setup.instruments[i].endpoint),
        alignment.delay_ticks,
        calibration.setup.tick_ps,
      )
  }
}

// The same question, asked of the retry once it has been added.
pub spec fn is_outdated_retry(state: State, retry_id: ApplicationId) -> Bool {
  state.applications.row(retry_id)?.retry_of is some(number)
    and retry_would_be_outdated(state, (retry_id.0, number))
}

// What's in force

// Whether no instrument failed in the application, and it's still the last to have begun with its
// rig or with a delay for any endpoint that it sent to. A retry also needs the instruments that it
// left alone to have kept their delays.
pub spec fn stands(state: State, id: ApplicationId) -> Bool {
  state.applications.row(id) is some(application)
    and application.progress is :finished(ending)
    and (every outcome in ending.outcomes { outcome is :set | :skipped })
    and state.calibrations.row((id.0, application.calibration)) is not none
    and (application.retry_of is none or all_hold_since(state, id))
    and every need: Need {
      if takes_over(state, id, need) { state.last_begun.row(need) == id }
    }
}

// Whether every aligned instrument holds its delay from the application's calibration, and got it
// from this application or from one that was asked for earlier.
pub spec fn all_hold_since(state: State, id: ApplicationId) -> Bool {
  application = state.applications.row(id) else return false
  calibration = state.calibrations.row((id.0, application.calibration)) else return false
  every i in 0..calibration.findings().size {
    if calibration.findings()[i].outcome is :aligned(alignment) {
      i < calibration.setup.instruments.size
        and holds_since(
          state,
          turns.endpoint_need(calibration.setup.instruments[i].endpoint),
          alignment.delay_ticks,
          calibration.setup.tick_ps,
          application.sequence,
        )
    }
  }
}

// Whether it holds that delay, and the application that sent it comes no later than `sequence` in
// the order of requests.
pub spec fn holds_since(
  state: State,
  endpoint: Need,
  ticks: Int,
  tick_ps: Int,
  sequence: Int,
) -> Bool {
  holds(state, endpoint, ticks, tick_ps)
    and state.last_begun.row(endpoint) is some(last)
    and state.applications.row(last) is some(sender)
    and sender.sequence <= sequence
}

// Whether the application's calibration fits its rig as that's defined now.
pub spec fn fits_now(state: State, id: ApplicationId) -> Bool {
  state.applications.row(id) is some(application)
    and state.calibrations.row((id.0, application.calibration)) is some(calibration)
    and state.rigs.row(id.0) is some(setup)
    and calibration.fits(setup)
}
