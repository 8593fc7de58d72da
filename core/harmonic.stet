// What's known about one harmonic in one speed band, and what to do about it next.

part best, cutting, goal, memory

import json { Json }
import ./average { Measurement }
import ./outcome { Outcome }
import ./phasor { Phasor, zero }
import ./settings { Settings, rounding }
import ./sharing { Bid }
import ./speeds { speed_change, speed_sensitivity }
import ./stall { Runs }
import ./trial { Trial }
import ./watch { Watch, noise_margin }

// Across a band, the response is taken to be up to this many times the one that was learned.
const response_slack = 2.0

pub data Checkpoint { outcome: Outcome, watch: Watch }

pub type Stage =
  | before_trial
  | in_trial(Measurement)
  | after_trial(Trial)
  | cancelling
  | frozen
  | unresponsive

pub type Harmonic {
  pub readonly stage: Stage = :before_trial,
  pub readonly correction: Phasor = zero,
  pub readonly latest: Outcome? = none,
  // The outcome with the smallest error since the machine was last seen to have changed.
  pub readonly best: Outcome? = none,
  // The change in the error for each unit of correction.
  pub readonly response: Phasor? = none,
  // Whether the limit kept the latest step from aiming at the goal.
  pub readonly is_limited: Bool = false,
  // The correction that should cancel the error, by the latest measurement.
  goal: Phasor = zero,
  watch: Watch = Watch.new(0.0),
  runs: Runs = Runs.new(),
  // The part of the disturbance that recent changes of speed may have left uncancelled.
  speed_lag: F64 = 0.0,
  silent_trials: Size = 0,
  // How things stood before the latest measurements, if those were upset.
  before_upset: Checkpoint? = none,
  // Whether small cuts have come between the latest outcome's correction and the present one.
  // It can outlast the measurement that they came in, so it's saved.
  pub readonly had_small_cut: Bool = false,
}
  // The other stages have no part of the limit.
  claim @stage is :in_trial(_) | :cancelling | :frozen or identical(@correction, zero)

// A frozen harmonic stays so, and keeps its best correction, however little of that it has room
// for.
pub spec fn stays_frozen(before: Harmonic, after: Harmonic) -> Bool {
  if before.stage is :frozen {
    after.stage is :frozen and (before.best is none or identical(after.best, before.best))
  }
}

// A trial or any runs of steps that were under way have been dropped, and nothing else has changed.
pub spec fn is_interrupted(before: Harmonic, after: Harmonic) -> Bool {
  if before.stage is :in_trial(_) | :after_trial(_) {
    identical(after, Harmonic { ..before, stage: :before_trial, correction: zero })
  } else if before.stage is :cancelling {
    identical(after, Harmonic { ..before, runs: Runs.new() })
  } else {
    identical(after, before)
  }
}

// The correction may have changed, but not the stage or anything that has been learned.
pub spec fn only_moves(before: Harmonic, after: Harmonic) -> Bool {
  identical(after, Harmonic {
    ..before,
    correction: after.correction,
    is_limited: after.is_limited,
  })
}

// The latest outcome is of the correction that was in force, unless small cuts changed that, and
// replaces the best exactly when it's better. A harmonic freezes exactly when it's cancelling and
// its strikes reach `patience` or it stalls. While it's cancelling, every outcome is judged for
// both, if there's one before it.
pub spec fn Harmonic.has_observed(self, before: Harmonic, settings: Settings) -> Bool {
  latest = @latest else return false
  best = @best else return false
  is_out = before.stage is :cancelling
    and (@watch.strikes >= settings.patience or before.stalls_at(latest, settings))
  (before.had_small_cut or identical(latest.correction, before.correction))
    and (@stage is :frozen) == (before.stage is :frozen or is_out)
    and (if before.stage is :cancelling {
      if before.latest is none {
        identical(@watch, Watch.new(latest.error()))
      } else {
        @has_judged(before, latest, best, settings)
      }
    })
    and (if @stage is :cancelling and @response is some(response) {
      @runs.follow(before.runs, latest, response, settings.trial)
    })
    and if before.best is some(earlier) and not before.is_better(latest, earlier, settings.trial) {
      identical(best, earlier)
    } else {
      identical(best, latest)
    }
}

// The error is judged against the outcome before it, or the one before an upset.
spec fn Harmonic.has_judged(
  self,
  before: Harmonic,
  now: Outcome,
  best: Outcome,
  settings: Settings,
) -> Bool {
  (before.latest is some(last) and @is_fair_since(before, last, before.watch, now, best, settings))
    or (before.before_upset is some(earlier)
      and @is_fair_since(before, earlier.outcome, earlier.watch, now, best, settings))
}

// Where the speed hasn't risen and the step wasn't expected to raise the error, nothing is excused
// but a step that the limit held back, on a machine where steps converge.
spec fn Harmonic.is_fair_since(
  self,
  before: Harmonic,
  earlier: Outcome,
  watch: Watch,
  now: Outcome,
  best: Outcome,
  settings: Settings,
) -> Bool {
  response = @response else return false
  has_sped_up = now.measured.speed.abs() > earlier.measured.speed.abs()
  harmless = max(response.size() * settings.trial, @speed_lag * now.disturbance(best, response))
  is_held_back = before.is_limited or before.had_small_cut or watch.had_large_cut
  if not has_sped_up
      and not (is_held_back and now.shows_convergence(earlier, response, settings.step))
      and earlier.change_by(now.correction, response) <= 0.0
      and now.error() > harmless {
    @watch.excuses_nothing(watch, now.error(), max(now.measured.noise, earlier.measured.noise))
  }
}

pub fn Harmonic.new() -> Harmonic { Harmonic {} }

// Takes the outcome of a measurement. `room` is how much of the limit isn't held by frozen
// harmonics, in case this one freezes too, or was frozen and then cut.
pub fn Harmonic.observe(edit self, outcome: Outcome, settings: Settings, room: F64) {
  proved require @had_small_cut or identical(outcome.correction, @correction)
  claim @has_observed(old self, settings)
  claim @latest is some(latest) and identical(latest, outcome)
  claim if @stage is :frozen { @is_served(old self, room, settings.limit) }
  claim stays_frozen(old self, self)

  measured = outcome.measured
  has_shrunk_since = outcome.correction != @correction
  best = @best_with(outcome, settings.trial)

  // A change that hasn't been measured cleanly isn't chased yet. Otherwise nothing would show
  // whether the error that follows is the change's doing or the step's.
  keeps_goal =
    @stage is :cancelling and @latest is some(latest) and measured.is_upset_beside(latest.measured)

  match @stage {
    :before_trial => @stage = :in_trial(measured)
    :in_trial(before) => {
      @stage = :after_trial(Trial { before, during: outcome })
      @correction = zero
    }
    :after_trial(trial) => @end_trial(trial, measured, settings)
    :cancelling => {
      // One that was restored without its timings has no earlier error to be judged by.
      if @latest is none {
        @watch = Watch.new(outcome.error())
      } else {
        @watch_error(outcome, best, settings)
      }

      if @watch.strikes >= settings.patience or @stalls_at(outcome, settings) {
        @freeze(best, room)
      }
    }
    :frozen => @grow_back(best, room, settings.limit)
    :unresponsive => {}
  }

  @latest = outcome
  @best = best
  @had_small_cut = has_shrunk_since
  if @stage is :cancelling and @response is some(response) {
    @runs.observe(outcome, response, settings.trial)
    if not keeps_goal { @goal = goal_after(outcome, response, settings.limit) }
  }
}

// Following a disturbance that fades away looks just like a stall, once the correction is small. A
// step that shrinks the correction is no climb, so the verdict can wait for one that doesn't. It
// can't wait for a limit to stop falling.
fn Harmonic.stalls_at(self, now: Outcome, settings: Settings) -> Bool {
  has_shrunk = @latest is some(latest) and now.correction.size() < latest.correction.size()
  (@had_small_cut or not has_shrunk)
    and @response is some(response)
    and @runs.stall_at(now, response, settings)
}

fn Harmonic.watch_error(edit self, now: Outcome, best: Outcome, settings: Settings) {
  claim @has_judged(old self, now, best, settings)

  response = @response else panic("cancelling starts with a response")
  latest = @baseline_for(now.measured)
  step = now.correction.minus(latest.correction)
  expected = latest.change_by(now.correction, response)

  // The user chose the trial to be harmless, so an error as small as its effect is too. Nor is the
  // correction to blame for trailing a changing speed, unless it's worse than having none.
  change = speed_change(latest.measured.speed, now.measured.speed)
  @speed_lag = min(1.0, @speed_lag * (1.0 - settings.step) + speed_sensitivity * change)
  harmless = max(response.size() * settings.trial, @speed_lag * now.disturbance(best, response))

  // Giving up some of the limit is meant to raise the error, and the response is only known
  // roughly.
  gives_way = expected > 0.0 and now.correction.size() < latest.correction.size()
  noise = max(now.measured.noise, latest.measured.noise)
  if gives_way and @watch.had_large_cut and now.error() > harmless {
    return @watch.observe_after_large_cut(now.error(), noise)
  }

  from_step = if gives_way { response_slack * response.size() * step.size() } else { 0.0 }

  // The limit turns a step aside, and then a response that's a little off can raise the error.
  is_held_back = @is_limited or @had_small_cut or @watch.had_large_cut
  is_limits_doing = is_held_back and now.shows_convergence(latest, response, settings.step)
  from_limit = if is_limits_doing { max(0.0, now.error() - latest.error()) } else { 0.0 }
  from_speed = if @is_limited { now.rise_from_speed(latest, best, response) } else { 0.0 }

  @watch.observe(
    size: now.error(),
    noise,
    expected,
    harmless,
    stride: step.size() / latest.correction.size(),
    excused: max(from_step, from_limit) + from_speed,
    had_small_cut: @had_small_cut,
  )
}

// Returns the outcome to compare a new measurement with. That's the latest, unless its noise came
// and went, and would hide all that has changed meanwhile. That's what a wild sample does, so the
// watch then goes back to before it.
fn Harmonic.baseline_for(edit self, measured: Measurement) -> Outcome {
  latest = @latest else panic("the first measurement isn't judged")
  earlier = @before_upset else {
    if measured.is_upset_beside(latest.measured) {
      @before_upset = Checkpoint { outcome: latest, watch: @watch }
    }

    return latest
  }

  if measured.is_upset_beside(earlier.outcome.measured) { return latest }

  @before_upset = none
  change = measured.wave.minus(earlier.outcome.measured.wave).size()
  was_wild =
    latest.measured.is_upset_beside(measured) and noise_margin * latest.measured.noise > change
  if not was_wild { return latest }

  @watch = earlier.watch
  earlier.outcome
}

pub fn Harmonic.inject_trial(edit self, size: F64, room: F64) {
  if @stage is :in_trial(_) { @correction = Phasor { re: size, im: 0.0 }.capped(room) }
}

pub fn Harmonic.interrupt(edit self) {
  if @stage is :in_trial(_) | :after_trial(_) {
    @stage = :before_trial
    @correction = zero
  } else if @stage is :cancelling {
    @runs = Runs.new()
  }
}

fn Harmonic.end_trial(edit self, trial: Trial, after: Measurement, settings: Settings) {
  proved require @stage is :after_trial(_)

  match trial.verdict(after, settings.trial) {
    :response(response) => {
      @response = response
      @watch = Watch.new(after.wave.size())
      @stage = :cancelling
    }
    :unsteady => @stage = :in_trial(after)
    :silent => {
      @silent_trials += 1
      @stage = if @silent_trials >= settings.trial_attempts {
        :unresponsive
      } else {
        :in_trial(after)
      }
    }
  }
}
