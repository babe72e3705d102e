// The rules that every change to the stored data has to pass.
part of state

pub State is saved_state.Stored {
  fn rules(before: State, after: State, edit tx: Tx) {
    // A new table won't compile until it's listed here.
    State { rigs: _, calibrations: _, applications: _, last_begun: _ } = after

    rig_rules(before, after, edit tx)
    calibration_rules(before, after, edit tx)
    application_rules(before, after, edit tx)
    job_rules(before, after, edit tx)

    // Without a `proved require` of its own, this function's rules would have to hold for any two
    // states, and not just for the changes that the program makes.
    if not tx.skips_proof {
      proved require if specs.has_no_number_past_count(before) {
        specs.has_no_number_past_count(after)
      }
    }
  }
}

inline fn rig_rules(before: State, after: State, edit tx: Tx) {
  State { rigs, .. } = after

  rigs_stay = rigs.all_changes(before.rigs, (_, _, rig) => rig is not none)
  kept_rigs = tx.keeps_rule("a rig is never removed", rigs_stay)
  proved require kept_rigs
}

inline fn calibration_rules(before: State, after: State, edit tx: Tx) {
  State { rigs, calibrations, .. } = after

  rows_stay = calibrations.all_changes(before.calibrations, (_, _, row) => row is not none)
  kept_rows = tx.keeps_rule("a calibration is never removed", rows_stay)
  proved require kept_rows

  only_pending = calibrations.all_old_rows(before.calibrations, row => row.progress is :pending)
  kept_history = tx.keeps_rule("a calibration that has ended never changes", only_pending)
  proved require kept_history

  same_request = calibrations.all_changes(before.calibrations, (_, was, now) => {
    (some(old_row), some(row)) = (was, now) else return true
    row.setup == old_row.setup and row.requested_at == old_row.requested_at
  })

  kept_request = tx.keeps_rule("a calibration keeps its setup and its date", same_request)
  proved require kept_request

  starts_from_rig = calibrations.all_changes(before.calibrations, (id, was, now) => {
    (none, some(row)) = (was, now) else return true
    row.progress is :pending and rigs.get(id.0) == row.setup
  })

  kept_start = tx.keeps_rule("a calibration starts pending, with its rig's setup", starts_from_rig)
  proved require kept_start

  no_repeats = calibrations.all_changes(before.calibrations, (_, was, now) => {
    (none, some(row)) = (was, now) else return true
    endpoint.find_repeat(row.setup.instruments) is none
  })

  kept_endpoints = tx.keeps_rule("a new calibration has no endpoint twice", no_repeats)
  proved require kept_endpoints

  right_findings = calibrations.all_changes(before.calibrations, (_, _, now) => {
    row = now else return true
    row.has_right_findings()
  })

  kept_findings = tx.keeps_rule("findings are computed from their own setup", right_findings)
  proved require kept_findings

  // The next number is a count of the rig's rows, so a gap would make it one that's in use.
  no_gap = calibrations.all_changes(before.calibrations, (id, was, _) => {
    was is not none or 1 <= id.1 <= calibrations.count_under(id.0)
  })

  kept_numbers = tx.keeps_rule("a rig's calibrations are numbered from 1, with no gap", no_gap)
  proved require kept_numbers
}

inline fn application_rules(before: State, after: State, edit tx: Tx) {
  State { rigs, calibrations, applications, last_begun } = after

  rows_stay = applications.all_changes(before.applications, (_, _, row) => row is not none)
  kept_rows = tx.keeps_rule("an application is never removed", rows_stay)
  proved require kept_rows

  only_pending = applications.all_old_rows(before.applications, row => row.progress is :pending)
  kept_history = tx.keeps_rule("an application that has ended never changes", only_pending)
  proved require kept_history

  same_request = applications.all_changes(before.applications, (_, was, now) => {
    (some(old_row), some(row)) = (was, now) else return true
    row.calibration == old_row.calibration
      and row.requested_at == old_row.requested_at
      and row.retry_of == old_row.retry_of
  })

  kept_request = tx.keeps_rule("an application keeps what was asked for", same_request)
  proved require kept_request

  starts_fitting = applications.all_changes(before.applications, (id, was, now) => {
    (none, some(row)) = (was, now) else return true
    calibration = calibrations.get((id.0, row.calibration)) else return false
    rig = rigs.get(id.0) else return false
    row.progress is :pending
      and calibration.has_delays()
      and calibration.fits(rig)
      and endpoint.find_repeat(calibration.setup.instruments) is none
  })

  kept_start = tx.keeps_rule("an application starts pending, with delays that fit", starts_fitting)
  proved require kept_start

  retries_failed = applications.all_changes(before.applications, (id, was, now) => {
    (none, some(row)) = (was, now) else return true
    number = row.retry_of else return true
    retried = applications.get((id.0, number)) else return false
    retried.is_failed() and retried.calibration == row.calibration
  })

  kept_retries =
    tx.keeps_rule("a retry is of a failed application, with its calibration", retries_failed)
  proved require kept_retries

  right_outcomes = applications.all_changes(before.applications, (id, _, now) => {
    row = now else return true
    :finished(ending) = row.progress else return true
    calibration = calibrations.get((id.0, row.calibration)) else return false
    are_outcomes_of(calibration.delays(), ending.outcomes)
  })

  kept_outcomes = tx.keeps_rule("just the instruments with no delay are skipped", right_outcomes)
  proved require kept_outcomes

  carried_over = applications.all_changes(before.applications, (id, _, now) => {
    row = now else return true
    (some(number), :finished(ending)) = (row.retry_of, row.progress) else return true
    retried = before.applications.get((id.0, number)) else return false
    earlier = retried.outcomes()
    earlier.size == ending.outcomes.size and every i in 0..earlier.size {
      earlier[i] is :failed(_) or ending.outcomes[i] == earlier[i]
    }
  })

  kept_others = tx.keeps_rule("a retry shows those that hadn't failed as they were", carried_over)
  proved require kept_others

  no_gap = applications.all_changes(before.applications, (id, was, _) => {
    was is not none or 1 <= id.1 <= applications.count_under(id.0)
  })

  kept_numbers = tx.keeps_rule("a rig's applications are numbered from 1, with no gap", no_gap)
  proved require kept_numbers

  // An application that has ended is never pending again, so what it loses is lost for good.
  to_pending = last_begun.all_changes(before.last_begun, (_, _, now) => {
    now is some(id) and applications.get(id)?.progress == :pending
  })

  kept_takeovers = tx.keeps_rule("only a pending application takes anything over", to_pending)
  proved require kept_takeovers
}

// These are about both kinds of job.
inline fn job_rules(before: State, after: State, edit tx: Tx) {
  State { calibrations, applications, .. } = after

  one_pending = calibrations.all_changes(before.calibrations, (id, _, now) => {
    now?.progress != :pending or after.pending_count(id.0) <= 1
  })
    and applications.all_changes(before.applications, (id, _, now) => {
      now?.progress != :pending or after.pending_count(id.0) <= 1
    })

  kept_one_pending = tx.keeps_rule("a rig has at most one job pending", one_pending)
  proved require kept_one_pending
}

pub proof fn a_new_store_has_no_number_past_count() {
  claim specs.has_no_number_past_count(State {})
}
