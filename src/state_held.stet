// Which delays the instruments still hold. That decides whether a retry is outdated, and which
// application is in force.
part of state

// A delay as an instrument knows it, whichever rig or calibration it came from.
data Programmed { endpoint: Need, ticks: Int, tick_ps: Int }

fn programmed(delay: Delay, tick_ps: Int) -> Programmed? {
  Programmed { ticks: try delay.ticks, endpoint: turns.endpoint_need(delay.endpoint), tick_ps }
}

// Returns the delays that an application sent and had confirmed, where no other has begun since.
fn State.still_held_from(self, id: ApplicationId) -> List<Programmed> {
  claim every delay: Programmed {
    result.has(delay)
      == (@last_begun.row(delay.endpoint) == id
        and specs.confirmed(self, id, delay.endpoint, delay.ticks, delay.tick_ps))
  }

  application = @application(id)
  delays = @delays_to_send(id)
  tick_ps = @tick_for(id)
  var held = List<Programmed>()
  for i, outcome in application.outcomes() {
    if outcome is not :set { continue }
    sent = programmed(delays[i], tick_ps) else continue
    if @last_begun.get(sent.endpoint) == id { held.push(sent) }
  }

  held
}

// Returns the position of the first that has a delay, and whose instrument doesn't hold it.
fn State.first_not_held(self, delays: [Delay], tick_ps: Int) -> Int? {
  claim if result is some(at) {
    0 <= at < delays.size and not specs.holds_if_listed(self, delays[at], tick_ps)
  }

  claim every i in 0..(result else delays.size) { specs.holds_if_listed(self, delays[i], tick_ps) }

  // Most come from one sender, so all of a sender's are worked out at once.
  var held = Set<Programmed>()
  for at, delay in delays {
    invariant every known in held {
      specs.holds(self, known.endpoint, known.ticks, known.tick_ps)
    }

    wanted = programmed(delay, tick_ps) else continue
    if held.has(wanted) { continue }
    last = @last_begun.get(wanted.endpoint) else return at
    held.extend(@still_held_from(last))
    if not held.has(wanted) { return at }
  }

  none
}

// Returns the name of the first instrument that's shown as set in the failed application, and no
// longer holds that delay.
fn State.first_lost_from(self, failed_id: ApplicationId) -> Text? {
  claim (result is not none) == specs.retry_would_be_outdated(self, failed_id)

  failed = @application(failed_id)
  delays = @delays_for(failed_id)
  at = try @first_not_held(only_set(delays, failed.outcomes()), @tick_for(failed_id))
  delays[at].name
}

// Whether every aligned instrument still holds its delay, from this application or from one that
// was asked for earlier. A later one ends it for good, even by sending the same delay.
fn State.all_hold_since(self, id: ApplicationId) -> Bool {
  claim result == specs.all_hold_since(self, id)

  application = @application(id)
  delays = @delays_for(id)
  @first_not_held(delays, @tick_for(id)) is none and delays.all(delay => {
    if delay.ticks is none { return true }
    last = @last_begun.get(turns.endpoint_need(delay.endpoint)) else return false
    @applications.read(last, sender => sender.sequence <= application.sequence) == true
  })
}

// Returns the number of the rig's application that was applied, and that no other has replaced. Its
// calibration is in force while it fits.
pub fn State.standing_application(self, rig: Str) -> Int? {
  claim if result is some(number) { specs.stands(self, (rig, number)) }
  claim every number: Int {
    if specs.stands(self, (rig, number)) { result == number }
  }

  (_, number) = try @last_begun.get(turns.rig_need(rig))
  id: ApplicationId = (rig, number)
  application = @application(id)
  if not application.is_applied() { return none }
  if not @taken_over(id).all(need => @last_begun.get(need) == id) { return none }
  if application.retry_of is none or @all_hold_since(id) { number } else { none }
}
