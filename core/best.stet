// Which correction is a harmonic's best, and how much of it a frozen one gets back.

part of harmonic

// An outcome with a larger error is only better if that's under the trial's effect, and it took
// another correction to get there. Nothing is better once the harmonic is frozen.
spec fn Harmonic.is_better(self, now: Outcome, best: Outcome, trial: F64) -> Bool {
  (@stage is not :frozen and now.error() < best.error())
    or (@stage is :cancelling
      and @response is some(response)
      and now.error() < response.size() * trial
      and now.correction.minus(best.correction).size() > trial)
}

// One that freezes gets as much of its best correction as fits the room. One that was frozen
// already has what it held as well, and stays as it was if there's no room but what rounding
// leaves.
pub spec fn Harmonic.is_served(self, before: Harmonic, room: F64, limit: F64) -> Bool {
  if before.stage is not :frozen {
    @is_at_best(room)
  } else if room > 1e-12 * limit {
    @is_at_best(before.correction.size() + room)
  } else {
    identical(@correction, before.correction)
  }
}

spec fn Harmonic.is_at_best(self, room: F64) -> Bool {
  @best is some(best)
    and identical(@correction, best.correction.capped(room))
    and (room < 0.0 or not (@correction.size() > room))
}

// A harmless error from quite another correction shows that the machine has changed, and then the
// best one's smaller error is out of date.
fn Harmonic.best_with(self, now: Outcome, trial: F64) -> Outcome {
  best = @best else return now
  if @stage is :frozen { return best }
  if now.error() < best.error() { return now }

  is_harmless =
    @stage is :cancelling and @response is some(response) and now.error() < response.size() * trial
  if is_harmless and now.correction.minus(best.correction).size() > trial { now } else { best }
}

// `room` is how much of the limit isn't held by frozen harmonics.
fn Harmonic.freeze(edit self, best: Outcome, room: F64) {
  @stage = :frozen
  @correction = best.correction.capped(room)
}

// A frozen correction that was cut takes back what room there is, beyond what rounding leaves.
fn Harmonic.grow_back(edit self, best: Outcome, room: F64, limit: F64) {
  if @stage is :frozen and room > limit_tolerance * limit {
    @correction = best.correction.capped(@correction.size() + room)
  }
}
