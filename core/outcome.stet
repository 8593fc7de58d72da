// What a correction left of the error, and what the response says about that.

import ./average { Measurement }
import ./phasor { Phasor }
import ./speeds { speed_gain }

// A correction, and what was measured while it was applied.
pub data Outcome { correction: Phasor, measured: Measurement }

pub fn Outcome.error(self) -> F64 { @measured.wave.size() }

// The error that there would have been with no correction, if the response is right.
pub fn Outcome.uncorrected(self, response: Phasor) -> F64 {
  @measured.wave.minus(response.times(@correction)).size()
}

// What the uncorrected error would be at a later outcome's speed, if it grew as an unbalance does.
pub fn Outcome.grown_by(self, later: Outcome, response: Phasor) -> F64 {
  @uncorrected(response) * (2.0 * speed_gain(@measured.speed, later.measured.speed)).exp()
}

// How much a move to another correction should add to the error.
pub fn Outcome.change_by(self, correction: Phasor, response: Phasor) -> F64 {
  @measured.wave.plus(response.times(correction.minus(@correction))).size() - @error()
}

// How large the disturbance is taken to be. In a runaway the response is wrong, and so would this
// outcome's own figure be. But whatever its timing, a correction is doing good if the error is
// under half its effect, and then the disturbance may really have grown with the speed.
pub fn Outcome.disturbance(self, best: Outcome, response: Phasor) -> F64 {
  at_best = best.uncorrected(response)
  is_helping = 2.0 * @error() < response.size() * @correction.size()
  if not is_helping { return at_best }

  max(at_best, min(@uncorrected(response), best.grown_by(self, response)))
}

// Whether the error has followed the correction closely enough that a step with room would lower
// it.
pub fn Outcome.shows_convergence(self, latest: Outcome, response: Phasor, step: F64) -> Bool {
  promised = response.times(@correction.minus(latest.correction))
  delivered = @measured.wave.minus(latest.measured.wave)
  promised.minus(delivered.scaled(step)).size() < promised.size()
}

pub fn Outcome.retime(edit self, turn: Phasor) {
  @correction = @correction.times(turn)
  @measured.wave = @measured.wave.times(turn)
}
