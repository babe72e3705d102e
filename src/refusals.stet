// What a caller is told when the stored data rules a request out.
import error
import json { Json }
import server/http { Request, Response }
import ./state { Refusal }

// The body that `http.coded_errors` sends.
data Refused is Json { error: Text, message: Text }

// A change to the store that returns this is discarded, as if it had failed. The header is the one
// that the server gives a failure.
pub fn refuse(request: Request, refusal: Refusal) -> Response {
  explain(request, refusal).header("cache-control", "no-store")
}

fn explain(request: Request, refusal: Refusal) -> Response {
  failure = match refusal {
    :no_such_rig | :no_such_calibration | :no_such_application => error.not_found()
    :calibration_ended => error.conflict("the calibration has already ended", code: "not_pending")
    :application_ended => error.conflict("the application has already ended", code: "not_pending")
    :not_failed => error.conflict("only a failed application can be retried", code: "not_failed")
    :not_done =>
      error.conflict("the calibration is pending, interrupted or canceled", code: "not_done")
    :no_delays => error.conflict("the calibration aligned no instrument", code: "no_delays")
    :setup_changed => error.conflict(
      "the rig's tick or instruments aren't those of the calibration",
      code: "setup_changed",
    )
    :rig_busy =>
      error.conflict("the rig has a calibration or an application pending", code: "rig_busy")
    :repeated_endpoint => error.conflict(
      "two of the rig's endpoints reach the same place, so define it again",
      code: "repeated_endpoint",
    )
    :outdated(name) => {
      // An `error.Error` can't have an instrument's name in its message.
      message = "{name} no longer holds its delay, so apply a calibration instead"
      return http.json(409, json.encode(Refused { error: "outdated", message }))
    }
  }

  http.coded_errors(request, failure)
}
