// What counts as worsening: a clear rise in the error that nothing excuses. `Judge.weigh` has every
// excuse, and watch.stet counts the rises that are left.

import ./outcome { Outcome }
import ./phasor { Phasor }
import ./settings { Settings }
import ./speeds { speed_change, speed_gain, speed_sensitivity }
import ./watch { Allowance, Reading, Watch, noise_margin }

// Across a band, the response is taken to be up to this many times the one that was learned.
const response_slack = 2.0

// A harmonic's move from one outcome to another, and what else is known of it.
pub data Step {
  from: Outcome,
  to: Outcome,
  best: Outcome,
  response: Phasor,
  // Whether the limit kept it from aiming at the goal, and whether it includes small cuts.
  is_limited: Bool,
  had_small_cut: Bool,
}

pub data Checkpoint { outcome: Outcome, watch: Watch }

pub data Judge {
  watch: Watch = Watch.new(0.0),
  // The part of the disturbance that recent changes of speed may have left uncancelled.
  speed_lag: F64 = 0.0,
  // How things stood before the latest measurements, if those were upset.
  before_upset: Checkpoint? = none,
}

// The error is judged against the outcome before it, or the one before an upset.
pub spec fn Judge.has_judged(self, before: Judge, step: Step, settings: Settings) -> Bool {
  @is_fair_since(before.watch, step, settings)
    or (before.before_upset is some(earlier)
      and @is_fair_since(earlier.watch, Step { ..step, from: earlier.outcome }, settings))
}

// Where the speed hasn't risen and the step wasn't expected to raise the error, nothing is excused
// but a step that the limit held back, on a machine where steps converge.
spec fn Judge.is_fair_since(self, watch: Watch, step: Step, settings: Settings) -> Bool {
  earlier = step.from
  now = step.to
  response = step.response
  has_sped_up = now.measured.speed.abs() > earlier.measured.speed.abs()
  harmless =
    max(response.size() * settings.trial, @speed_lag * now.disturbance(step.best, response))
  is_held_back = step.is_limited or step.had_small_cut or watch.had_large_cut
  if not has_sped_up
      and not (is_held_back and now.shows_convergence(earlier, response, settings.step))
      and earlier.change_by(now.correction, response) <= 0.0
      and now.error() > harmless {
    @watch.excuses_nothing(watch, now.error(), max(now.measured.noise, earlier.measured.noise))
  }
}

// Takes the step from the latest outcome to a new one.
pub fn Judge.observe(edit self, latest: Step, settings: Settings) {
  claim @has_judged(old self, latest, settings)

  step = Step { ..latest, from: @skip_wild_sample(latest) }
  change = speed_change(step.from.measured.speed, step.to.measured.speed)
  @speed_lag = min(1.0, @speed_lag * (1.0 - settings.step) + speed_sensitivity * change)
  @weigh(step, settings)
}

fn Judge.weigh(edit self, step: Step, settings: Settings) {
  claim @is_fair_since(old @watch, step, settings)
  claim if step.to.error() <= @harmless_error(step, settings.trial) { @watch.strikes == 0 }

  reading = step.reading()

  // An infinite speed can make this NaN, and then neither of the first two excuses applies.
  harmless = @harmless_error(step, settings.trial)
  if reading.size <= harmless {
    // A harmless error clears the count.
    @watch = Watch.new(reading.size)
  } else if reading.size > harmless and @watch.had_large_cut and step.gives_way(reading) {
    // A large cut that should raise the error excuses any rise, but only once.
    @watch.observe_after_large_cut(reading.size, reading.noise)
  } else {
    // Any other rise counts, beyond what the step, the limit and the speed account for.
    from_limit = step.rise_from_limit(@watch.had_large_cut, settings.step)
    @watch.observe(reading, Allowance {
      meant: reading.expected,
      possible: max(step.rise_from_giving_way(reading), from_limit) + step.rise_from_speed(),
      is_fall_suspect: step.had_small_cut and reading.expected > 0.0,
    })
  }
}

// The user chose the trial to be harmless, so an error as small as its effect is too. Nor is the
// correction to blame for trailing a changing speed, unless it's worse than having none.
fn Judge.harmless_error(self, step: Step, trial: F64) -> F64 {
  max(step.response.size() * trial, @speed_lag * step.to.disturbance(step.best, step.response))
}

fn Step.reading(self) -> Reading {
  Reading {
    size: @to.error(),
    noise: max(@to.measured.noise, @from.measured.noise),
    expected: @from.change_by(@to.correction, @response),
    stride: @size() / @from.correction.size(),
  }
}

fn Step.size(self) -> F64 { @to.correction.minus(@from.correction).size() }

// Whether it gave up some of the limit, and so should have raised the error.
fn Step.gives_way(self, reading: Reading) -> Bool {
  reading.expected > 0.0 and @to.correction.size() < @from.correction.size()
}

// Giving way can raise the error by more than was meant, since the response is only known roughly.
fn Step.rise_from_giving_way(self, reading: Reading) -> F64 {
  if @gives_way(reading) { response_slack * @response.size() * @size() } else { 0.0 }
}

// The limit turns a step aside, and then a response that's a little off can raise the error. `part`
// is how much of the error a step with room would try to remove.
fn Step.rise_from_limit(self, had_large_cut: Bool, part: F64) -> F64 {
  is_held_back = @is_limited or @had_small_cut or had_large_cut
  if not (is_held_back and @to.shows_convergence(@from, @response, part)) { return 0.0 }

  max(0.0, @to.error() - @from.error())
}

// A correction that's at its limit can't follow a disturbance that grows with the speed. This is
// how much that could have added to the error. It's nothing if the error is worse than with no
// correction, and a rise of more than the step should change it also shows that the disturbance has
// grown.
fn Step.rise_from_speed(self) -> F64 {
  if not @is_limited { return 0.0 }

  gain = speed_gain(@from.measured.speed, @to.measured.speed)
  if gain == 0.0 { return 0.0 }

  has_grown = @to.error() - @from.error() > @from.change_by(@to.correction, @response).abs()
  disturbance = if has_grown {
    @best.grown_by(@to, @response)
  } else {
    @to.disturbance(@best, @response)
  }

  if @to.error() > disturbance { return 0.0 }

  speed_sensitivity * gain * @to.uncorrected(@response)
}

// Returns the outcome to compare the new one with. That's the latest, unless its noise came and
// went, and would hide all that has changed meanwhile. That's what a wild sample does, so the watch
// then goes back to before it.
fn Judge.skip_wild_sample(edit self, step: Step) -> Outcome {
  latest = step.from
  measured = step.to.measured
  earlier = @before_upset else {
    if measured.is_upset_beside(latest.measured) {
      @before_upset = Checkpoint { outcome: latest, watch: @watch }
    }

    return latest
  }

  if measured.is_upset_beside(earlier.outcome.measured) { return latest }

  @before_upset = none
  change = measured.wave.minus(earlier.outcome.measured.wave).size()
  was_wild =
    latest.measured.is_upset_beside(measured) and noise_margin * latest.measured.noise > change
  if not was_wild { return latest }

  @watch = earlier.watch
  earlier.outcome
}

// The watch is told, and so is the one that a wild sample would bring back.
pub fn Judge.note_large_cut(edit self) {
  @watch.note_large_cut()
  if edit @before_upset is some(earlier) { earlier.watch.note_large_cut() }
}
