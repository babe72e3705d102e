// Decides when each job may use its instruments, so that none disturbs another.
import sha256
import ./endpoint
import ./job { Job }
import ./rig { Rig }

// A rig or an endpoint, which only one job at a time may use. It's a digest, since
// `start_next` may go through those of a whole line, and a `Target` is slow to hash and copy.
//
// These are saved in `State.last_begun`. If they were made another way, no calibration would be in
// force until it was applied again.
pub type Need = [u8; 32]

pub fn rig_need(name: Str) -> Need { sha256.sha256("rig {name}") }

pub fn endpoint_need(url: Str) -> Need {
  target = endpoint.target(url) else return sha256.sha256("text {url}")
  sha256.sha256("endpoint {target}")
}

pub fn needs_of(name: Str, setup: Rig) -> Set<Need> {
  var needs = Set.of(setup.instruments.map(instrument => endpoint_need(instrument.endpoint)))
  needs.add(rig_need(name))
  needs
}

pub data Turn { job: Job, needs: Set<Need>, has_started: Bool = false }

// The jobs that are waiting or running, in the order that they were asked for.
pub type Line { pub readonly turns: List<Turn> = [] }
  // One that's running has nothing in common with any that was asked for earlier.
  claim every i in 0..@turns.size {
    if @turns[i].has_started { not is_held_up(@turns, i) }
  }

spec fn is_held_up(turns: [Turn], at: Int) -> Bool {
  any ahead in 0..at { turns[ahead].needs.has_any(turns[at].needs) }
}

spec fn can_start(turns: [Turn], at: Int) -> Bool {
  not turns[at].has_started and not is_held_up(turns, at)
}

pub proof fn no_two_running_jobs_share_a_need(line: Line, one: Int, other: Int, need: Need) {
  require 0 <= one < line.turns.size and 0 <= other < line.turns.size
  require line.turns[one].has_started and line.turns[one].needs.has(need)
  require line.turns[other].has_started and line.turns[other].needs.has(need)

  claim one == other
}

pub fn Line.new() -> Line { Line {} }

pub fn Line.join(edit self, take job: Job, take needs: Set<Need>) {
  claim identical(@turns, old @turns + [Turn { job: old job, needs: old needs }])

  @turns.push(Turn { job, needs })
}

// Starts the first that's waiting and shares nothing with one ahead of it. One that's waiting
// counts as ahead too, or a stream of later ones could keep it out forever.
pub fn Line.start_next(edit self) -> Job? {
  claim match result {
    some(job) => any at in 0..@turns.size {
      @turns[at].job == job and @turns[at].has_started and can_start(old @turns, at)
    }
    none => every at in 0..@turns.size { not can_start(@turns, at) }
  }

  // The line is never stuck, since whichever is at its front is running or starts now.
  claim if @turns.size > 0 { @turns[0].has_started }

  at = try first_that_can_start(@turns)
  @turns[at].has_started = true
  @turns[at].job
}

fn first_that_can_start(turns: [Turn]) -> Int? {
  claim if result is some(at) { 0 <= at < turns.size and can_start(turns, at) }
  claim every at in 0..(result else turns.size) { not can_start(turns, at) }

  var needed_ahead = Set<Need>()
  for at, turn in turns {
    invariant every need: Need {
      needed_ahead.has(need) == any ahead in 0..at { turns[ahead].needs.has(need) }
    }

    if not turn.has_started and not needed_ahead.has_any(turn.needs) { return at }
    needed_ahead.add_all(turn.needs)
  }

  none
}

// Takes out a job that has ended while it was waiting. One that has started stays until
// `finish`, since it may still have a request under way.
pub fn Line.withdraw(edit self, job: Job) {
  claim every turn in old @turns {
    if turn.has_started { @turns.has(turn) }
  }

  @turns.retain(turn => turn.job != job or turn.has_started)
}

// Call this once its session is over, and has no request under way.
pub fn Line.finish(edit self, job: Job) { @turns.retain(turn => turn.job != job) }
