// What's known about one harmonic in one speed band, and what to do about it next.

part best, cutting, goal, memory

import json { Json }
import ./average { Measurement }
import ./outcome { Outcome }
import ./phasor { Phasor, zero }
import ./settings { Settings }
import ./sharing { Bid, limit_tolerance }
import ./stall { Runs }
import ./trial { Trial }
import ./watch { Watch }
import ./worsening { Checkpoint, Judge, Step }

pub type Stage =
  | before_trial
  | in_trial(Measurement)
  | after_trial(Trial)
  | cancelling
  | frozen
  | unresponsive

pub type Harmonic {
  pub readonly stage: Stage = :before_trial,
  pub readonly correction: Phasor = zero,
  pub readonly latest: Outcome? = none,
  // The outcome with the smallest error since the machine was last seen to have changed.
  pub readonly best: Outcome? = none,
  // The change in the error for each unit of correction.
  pub readonly response: Phasor? = none,
  // Whether the limit kept the latest step from aiming at the goal.
  pub readonly is_limited: Bool = false,
  // The correction that should cancel the error, by the latest measurement.
  goal: Phasor = zero,
  judge: Judge = Judge {},
  runs: Runs = Runs.new(),
  silent_trials: Size = 0,
  // Whether small cuts have come between the latest outcome's correction and the present one.
  // It can outlast the measurement that they came in, so it's saved.
  pub readonly had_small_cut: Bool = false,
}
  // The other stages have no part of the limit.
  claim @stage is :in_trial(_) | :cancelling | :frozen or identical(@correction, zero)

// A frozen harmonic stays so, and keeps its best correction, however little of that it has room
// for.
pub spec fn stays_frozen(before: Harmonic, after: Harmonic) -> Bool {
  if before.stage is :frozen {
    after.stage is :frozen and (before.best is none or identical(after.best, before.best))
  }
}

// A trial or any runs of steps that were under way have been dropped, and nothing else has changed.
pub spec fn is_interrupted(before: Harmonic, after: Harmonic) -> Bool {
  if before.stage is :in_trial(_) | :after_trial(_) {
    identical(after, Harmonic { ..before, stage: :before_trial, correction: zero })
  } else if before.stage is :cancelling {
    identical(after, Harmonic { ..before, runs: Runs.new() })
  } else {
    identical(after, before)
  }
}

// The correction may have changed, but not the stage or anything that has been learned.
pub spec fn only_moves(before: Harmonic, after: Harmonic) -> Bool {
  identical(after, Harmonic {
    ..before,
    correction: after.correction,
    is_limited: after.is_limited,
  })
}

// The latest outcome is of the correction that was in force, unless small cuts changed that, and
// replaces the best exactly when it's better. A harmonic freezes exactly when it's cancelling and
// its strikes reach `patience` or it stalls. While it's cancelling, every outcome is judged for
// both, if there's one before it.
pub spec fn Harmonic.has_observed(self, before: Harmonic, settings: Settings) -> Bool {
  latest = @latest else return false
  best = @best else return false
  is_out = before.stage is :cancelling
    and (@judge.watch.strikes >= settings.patience or before.stalls_at(latest, settings))
  (before.had_small_cut or identical(latest.correction, before.correction))
    and (@stage is :frozen) == (before.stage is :frozen or is_out)
    and (if before.stage is :cancelling {
      if before.latest is some(last) {
        @response is some(response)
          and @judge.has_judged(
            before.judge,
            Step {
              from: last,
              to: latest,
              best,
              response,
              is_limited: before.is_limited,
              had_small_cut: before.had_small_cut,
            },
            settings,
          )
      } else {
        identical(@judge.watch, Watch.new(latest.error()))
      }
    })
    and (if @stage is :cancelling and @response is some(response) {
      @runs.follows(before.runs, latest, response, settings.trial)
    })
    and if before.best is some(earlier) and not before.is_better(latest, earlier, settings.trial) {
      identical(best, earlier)
    } else {
      identical(best, latest)
    }
}

pub fn Harmonic.new() -> Harmonic { Harmonic {} }

// Takes the outcome of a measurement. `room` is how much of the limit isn't held by frozen
// harmonics, in case this one freezes too, or was frozen and then cut.
pub fn Harmonic.observe(edit self, outcome: Outcome, settings: Settings, room: F64) {
  proved require @had_small_cut or identical(outcome.correction, @correction)
  claim @has_observed(old self, settings)
  claim @latest is some(latest) and identical(latest, outcome)
  claim if @stage is :frozen { @is_served(old self, room, settings.limit) }
  claim stays_frozen(old self, self)

  measured = outcome.measured
  has_shrunk_since = outcome.correction != @correction
  best = @best_with(outcome, settings.trial)

  // A change that hasn't been measured cleanly isn't chased yet. Otherwise nothing would show
  // whether the error that follows is the change's doing or the step's.
  keeps_goal =
    @stage is :cancelling and @latest is some(latest) and measured.is_upset_beside(latest.measured)

  match @stage {
    :before_trial => @stage = :in_trial(measured)
    :in_trial(before) => {
      @stage = :after_trial(Trial { before, during: outcome })
      @correction = zero
    }
    :after_trial(trial) => @end_trial(trial, measured, settings)
    :cancelling => {
      @judge_error(outcome, best, settings)
      if @judge.watch.strikes >= settings.patience or @stalls_at(outcome, settings) {
        @freeze(best, room)
      }
    }
    :frozen => @grow_back(best, room, settings.limit)
    :unresponsive => {}
  }

  @latest = outcome
  @best = best
  @had_small_cut = has_shrunk_since
  if @stage is :cancelling and @response is some(response) {
    @runs.observe(outcome, response, settings.trial)
    if not keeps_goal { @goal = goal_after(outcome, response, settings.limit) }
  }
}

fn Harmonic.judge_error(edit self, now: Outcome, best: Outcome, settings: Settings) {
  // One that was restored without its timings has no earlier error to be judged by.
  latest = @latest else {
    @judge.watch = Watch.new(now.error())
    return
  }

  step = Step {
    from: latest,
    to: now,
    best,
    response: @response else panic("cancelling starts with a response"),
    is_limited: @is_limited,
    had_small_cut: @had_small_cut,
  }

  @judge.observe(step, settings)
}

// Following a disturbance that fades away looks just like a stall, once the correction is small. A
// step that shrinks the correction is no climb, so the verdict can wait for one that doesn't. It
// can't wait for a limit to stop falling.
fn Harmonic.stalls_at(self, now: Outcome, settings: Settings) -> Bool {
  has_shrunk = @latest is some(latest) and now.correction.size() < latest.correction.size()
  (@had_small_cut or not has_shrunk)
    and @response is some(response)
    and @runs.has_stall_at(now, response, settings)
}

pub fn Harmonic.inject_trial(edit self, size: F64, room: F64) {
  if @stage is :in_trial(_) { @correction = Phasor { re: size, im: 0.0 }.capped(room) }
}

pub fn Harmonic.interrupt(edit self) {
  if @stage is :in_trial(_) | :after_trial(_) {
    @stage = :before_trial
    @correction = zero
  } else if @stage is :cancelling {
    @runs = Runs.new()
  }
}

fn Harmonic.end_trial(edit self, trial: Trial, after: Measurement, settings: Settings) {
  proved require @stage is :after_trial(_)

  match trial.verdict(after, settings.trial) {
    :response(response) => {
      @response = response
      @judge.watch = Watch.new(after.wave.size())
      @stage = :cancelling
    }
    :unsteady => @stage = :in_trial(after)
    :silent => {
      @silent_trials += 1
      @stage = if @silent_trials >= settings.trial_attempts {
        :unresponsive
      } else {
        :in_trial(after)
      }
    }
  }
}
