// The correction that a cancelling harmonic aims for, and its steps toward that.

part of harmonic

// An error under this many times the noise isn't chased. One wild sample makes an error that's
// about the same size as the noise that it adds, so it moves nothing.
const chase_ratio = 2.0

// A goal is at most this many times the limit away, so that sharing the limit stays accurate.
const furthest_goal = 1e6

// The correction that should cancel an outcome's error.
fn goal_after(outcome: Outcome, response: Phasor, limit: F64) -> Phasor {
  error = outcome.measured.wave
  if error.size() <= chase_ratio * outcome.measured.noise { return outcome.correction }

  distance = min(error.size() / response.size(), furthest_goal * limit)
  outcome.correction.minus(Phasor.polar(distance, error.phase() - response.phase()))
}

// What the harmonic asks of the limit. Only one that's cancelling asks for any.
pub fn Harmonic.bid(self) -> Bid {
  if @stage is :cancelling and @response is some(response) {
    Bid { size: @goal.size(), response: response.size() }
  } else {
    Bid { size: 0.0, response: 0.0 }
  }
}

// Moves part of the way to the goal, or to as much of the goal as is allowed.
pub fn Harmonic.step(edit self, part: F64, allowed: F64) {
  if @stage is not :cancelling { return }

  @is_limited = allowed < @goal.size()
  @correction = @correction.plus(@goal.capped(allowed).minus(@correction).scaled(part))
}
