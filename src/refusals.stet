// What a caller is told when the stored data rules a request out.
import error
import json { Json }
import server/http
import ./state { Refusal }

pub fn explain(refusal: Refusal) -> error.Error {
  match refusal {
    :no_such_rig | :no_such_calibration | :no_such_application => error.not_found()
    :not_failed => error.conflict("only a failed application can be retried", code: "not_failed")
    :not_done =>
      error.conflict("the calibration is pending, interrupted or canceled", code: "not_done")
    :no_delays => error.conflict("the calibration aligned no instrument", code: "no_delays")
    :setup_changed => error.conflict(
      "the rig's tick or instruments aren't those of the calibration",
      code: "setup_changed",
    )
    :rig_busy =>
      error.conflict("the rig has a calibration or an application pending", code: "rig_busy")
    :repeated_endpoint => error.conflict(
      "two of the rig's endpoints reach the same place, so define it again",
      code: "repeated_endpoint",
    )
    :outdated(name) => error.with_sentence(
      error.conflict(code: "outdated"),
      `{name} no longer holds its delay, so apply a calibration instead`,
      [("name", name)],
    )
  }
}

data Refused is Json { error: Text, message: Text }

// Makes the response for any failure. An error's own message can't hold an instrument's name.
pub fn respond(request: http.Request, failure: error.Error) -> http.Response {
  if failure.client_code() == "outdated" and failure.sentence() is some((sentence, [(_, name)])) {
    message = sentence.replace(`{name}`, name)
    return http.json(409, json.encode(Refused { error: "outdated", message }))
  }

  http.coded_errors(request, failure)
}
