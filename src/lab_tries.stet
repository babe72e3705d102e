// Sends one pulse or delay, and decides when to try it again. Neither does any harm if it's
// repeated. These are the rules for tries:
//
// - No answer, or a busy status, gets three tries in all (`retry`).
// - A 2xx that stops short counts as no answer (`stopped_short`).
// - A busy instrument can ask for a wait before the next try (`rearm_time`). If it asks for more
//   than `max_rearm_time`, there's no next try (`as_last_try`).
// - Waiting for one of this machine's ports costs no try (`try_once`).
// - No try starts once `go_on_after` has returned false. `Lab.probe` describes that function.
part of lab

pub const answer_limit = 5s
const max_rearm_time = 10s
const max_wait_for_port = 2m

const retry = web.Retry {
  max_attempts: 3,
  statuses: [429, 502, 503, 504],
  respect_retry_after: false,
  budget: false,
  keep_last_response: true,
}

// Returns the reply if it's a whole one with a 2xx status.
fn Lab.send(
  self,
  method: Str,
  endpoint: Str,
  body: web.Body,
  go_on_after: fn(Duration) -> Bool,
) -> web.Response {
  claim before web.send_listed(allowed, to, request, _, _) {
    allowed == @origins and to == web.full_url(endpoint) and request.max_redirects == 0
  }

  // With `truncate_body`, a 503 is tried again even if its body is too long or breaks off.
  request = web.Request {
    method,
    body,
    effect: :repeatable,
    timeout: answer_limit,
    max_body: 65_536,
    truncate_body: true,
  }

  var rearm = 0s, waited_for_port = 0s
  sent = web.with_retries(request, retry, () => {
    if not go_on_after(rearm) { return :canceled(none) }
    answer = @try_once(endpoint, request, edit waited_for_port, go_on_after)
    rearm = rearm_time(answer)
    if rearm > max_rearm_time { return as_last_try(answer) }
    if stopped_short(answer) { :lost(:no_response) } else { answer }
  })

  match sent {
    :response(response) => {
      if not response.ok() or response.truncated { fail Fault.bad_reply }
      response
    }
    :too_large(_, _) | :truncated(_, _) => fail Fault.bad_reply
    :not_sent(_) | :invalid(_) | :lost(_) | :timed_out | :canceled(_) => fail Fault.unreachable
  }
}

// A closed connection can hold one of this machine's ports for a minute, so a long session with a
// quick adapter may use them all up. That's no fault of the instrument's, so this waits for one.
// `waited_for_port` adds up those waits over all of a request's tries.
fn Lab.try_once(
  self,
  endpoint: Str,
  request: web.Request,
  edit waited_for_port: Duration,
  go_on_after: fn(Duration) -> Bool,
) -> web.SendResult {
  // Each try has a connection of its own. On one that was kept, whatever the adapter did after its
  // last reply, such as repeating it or hanging up, would be taken for the answer to this try.
  network = web.Network { reuse: :never }
  loop {
    answer = web.send_listed(@origins, web.full_url(endpoint), request, network: network) catch _ {
      :not_sent(:denied)
    }

    if answer is not :not_sent(:too_many) or waited_for_port >= max_wait_for_port { return answer }
    waited_for_port += 1s
    if not go_on_after(1s) { return :canceled(none) }
  }
}

// Returns how long a busy instrument asks to be left alone. The client's own handling of
// Retry-After would also obey a date, or a 502 or a 504.
fn rearm_time(sent: web.SendResult) -> Duration {
  :response(response) = sent else return 0s
  if response.status is not 429 | 503 { return 0s }
  [text] = response.headers.all("retry-after") else return 0s
  if text.is_empty() or not text.bytes.all(c => c.is_digit()) { return 0s }
  seconds = text.to_int() else return forever  // It has too many digits for an Int.
  Duration.from_seconds(seconds)
}

// Keeps a busy reply's status, but gives it the header that tells the client not to try again.
fn as_last_try(sent: web.SendResult) -> web.SendResult {
  status = sent.status() else panic("only a response asks for a wait")
  :response(web.Response { status, headers: web.Headers.of([("x-should-retry", "false")]) })
}

// Whether it's a 2xx that timed out or broke off, which counts as no answer. The client would take
// the status to mean that the work is done, and not try again. A body that's garbled, or whose end
// can't be told from a break, is left as a bad reply.
fn stopped_short(sent: web.SendResult) -> Bool {
  sent is :truncated(200..=299, cause) and cause is not :bad_framing | :unmarked_end
}
