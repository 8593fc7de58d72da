// Watches for a run of steps that make no difference to the error, as when the drive is off.

import ./outcome { Outcome }
import ./phasor { Phasor }
import ./settings { Settings }
import ./speeds { speed_change }
import ./watch { noise_margin }

// An error has stayed put if it's more than this many times its change.
const unchanged_ratio = 5.0

// A correction that should remove this many times the error may just be trailing a drift, which
// also leaves the error the same from step to step.
const trailing_ratio = 3.0

// A speed is steady while it stays within this part of what it was at the start of a run.
const steady_change = 0.02

// A run can start at any measurement, but a control loop can't allocate. So only this many are
// followed at once, and the oldest are kept, since they have gone furthest.
const most_runs = 8

// Some steps in a row, and the outcome that they started from.
pub data Run { start: Outcome, steps: Size }

pub type Runs { pub readonly open: [Run?; most_runs] = [none; most_runs] }

pub fn Runs.new() -> Runs { Runs {} }

// Each run that the outcome doesn't end is one step longer, and any other starts from the outcome.
// One does start there, unless there's no room for it.
pub spec fn Runs.follows(self, before: Runs, now: Outcome, response: Phasor, trial: F64) -> Bool {
  every i, slot in @open {
    if before.open[i] is some(earlier) and not earlier.is_ended_by(now, response, trial) {
      slot is some(run) and identical(run.start, earlier.start) and run.steps == earlier.steps + 1
    } else if slot is some(run) {
      identical(run.start, now) and run.steps == 0
    } else {
      any other in @open { other is some(run) and run.steps == 0 }
    }
  }
}

// Takes the outcome of a step. It adds to each run that it doesn't end, and starts another.
pub fn Runs.observe(edit self, now: Outcome, response: Phasor, trial: F64) {
  claim @follows(old self, now, response, trial)

  var has_started = false
  for edit slot in @open {
    if edit slot is some(run) and not run.is_ended_by(now, response, trial) {
      run.steps += 1
    } else {
      slot = if has_started { none } else { Run { start: now, steps: 0 } }
      has_started = true
    }
  }
}

// A cut isn't a step, so it ends each run that began with a larger correction than it leaves. In
// the others it only takes back some steps, and ending those would let a moving limit hide a stall.
pub fn Runs.end_above(edit self, size_left: F64) {
  for edit slot in @open {
    if slot is some(run) and run.start.correction.size() > size_left { slot = none }
  }
}

// Whether one more step, with this outcome, makes any of the runs a stall.
pub fn Runs.has_stall_at(self, now: Outcome, response: Phasor, settings: Settings) -> Bool {
  @open.any(slot => slot is some(run) and run.stalls_at(now, response, settings))
}

fn Run.stalls_at(self, now: Outcome, response: Phasor, settings: Settings) -> Bool {
  spec promised = response.size() * now.correction.minus(@start.correction).size()
  spec delivered = now.measured.wave.minus(@start.measured.wave).size()
  spec left = now.measured.wave.size()

  // A machine that does a fifth of what the steps should do hasn't stalled. Nor has a harmonic
  // whose steps were too few, too small or too limited to cover its error.
  claim if 5.0 * delivered >= promised { not result }
  claim if @steps + 1 < settings.patience or promised < left { not result }

  // Nor has one that keeps up with a drift.
  claim if left <= response.size() * settings.trial { not result }
  claim if left <= response.size() * @start.correction.size() / 3.0 { not result }

  error = now.error()
  expected = response.size() * now.correction.minus(@start.correction).size()
  @is_steady_until(now)
    and @steps + 1 >= settings.patience
    and expected >= error
    and unchanged_ratio * @change_until(now) < error
    and error > @least_error(response, settings.trial)
    and error > noise_margin * now.measured.noise
}

// Only a clear sign ends a run, or noise and wild samples would hide a stall.
fn Run.is_ended_by(self, now: Outcome, response: Phasor, trial: F64) -> Bool {
  doubt = noise_margin * now.measured.noise
  not @is_steady_until(now)
    or unchanged_ratio * (@change_until(now) - doubt) >= now.error()
    or now.error() + doubt <= @least_error(response, trial)
}

fn Run.is_steady_until(self, now: Outcome) -> Bool {
  blur = @start.measured.blur + now.measured.blur
  speed_change(@start.measured.speed, now.measured.speed) <= steady_change + blur
}

fn Run.change_until(self, now: Outcome) -> F64 {
  now.measured.wave.minus(@start.measured.wave).size()
}

// Only an error that's larger than this can stall.
fn Run.least_error(self, response: Phasor, trial: F64) -> F64 {
  trailing = response.size() * @start.correction.size() / trailing_ratio
  max(response.size() * trial, max(trailing, noise_margin * @start.measured.noise))
}
