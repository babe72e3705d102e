// An application as an engineer sees it.
import format { Flat }
import json { Json }
import ./application { Application, ApplicationId, Delay, Outcome }
import ./calibration { Calibration }

pub type Status = pending | applied | failed | interrupted | canceled | outdated

pub data Summary is Json {
  rig: Text,
  number: Int,
  calibration: Int,
  retry_of: Int?,
  status: Status,
  requested_at: Moment,
  finished_at: Moment?,
}

// It has no instruments unless it's applied or failed.
pub data Report is Json { summary: Flat<Summary>, instruments: List<InstrumentReport> }

pub type InstrumentStatus = set | failed | skipped
pub type FaultName = unreachable | bad_reply | mismatch

pub data InstrumentReport is Json {
  name: Text,
  delay_ticks: Int?,
  status: InstrumentStatus,
  fault: FaultName?,
  read_back_ticks: json.Number?,
}

fn instrument_report(delay: Delay, outcome: Outcome) -> InstrumentReport {
  InstrumentReport {
    name: delay.name,
    delay_ticks: delay.ticks,
    status: match outcome {
      :set => :set
      :failed(_) => :failed
      :skipped => :skipped
    },
    fault: match outcome {
      :failed(:unreachable) => :unreachable
      :failed(:bad_reply) => :bad_reply
      :failed(:mismatch(_)) => :mismatch
      :set | :skipped => none
    },
    read_back_ticks: if outcome is :failed(:mismatch(count)) { count } else { none },
  }
}

pub fn summary(id: ApplicationId, application: Application) -> Summary {
  Summary {
    rig: id.0,
    number: id.1,
    calibration: application.calibration,
    retry_of: application.retry_of,
    status: match application.progress {
      :pending => :pending
      :finished(_) => if application.is_applied() { :applied } else { :failed }
      :interrupted => :interrupted
      :canceled => :canceled
      :outdated => :outdated
    },
    requested_at: application.requested_at,
    finished_at: if application.progress is :finished(ending) { ending.finished_at } else { none },
  }
}

// `calibration` is the one that it applies.
pub fn report(id: ApplicationId, application: Application, calibration: Calibration) -> Report {
  delays = calibration.delays()
  outcomes = application.outcomes()
  Report {
    summary: Flat(summary(id, application)),
    instruments: List.filled_by(outcomes.size, i => instrument_report(delays[i], outcomes[i])),
  }
}
