// What a harmonic keeps across a power-up. That's all that it keeps when the shaft leaves its band.

part of harmonic

// No correction, goal or error is ever this large, and any number of them can be added up.
const largest_wave = 1e160

// No count is ever this large, and it leaves room to go on counting.
const largest_count = 1 << 48

// A stage, with its correction if it has one. An unfinished trial is dropped.
pub type Standing = learning | cancelling(Phasor) | frozen(Phasor) | unresponsive

// The other fields are a Harmonic's and its Judge's. Their names and order make the text of a save.
pub data Memory {
  standing: Standing,
  latest: Outcome?,
  best: Outcome?,
  response: Phasor?,
  is_limited: Bool,
  goal: Phasor,
  watch: Watch,
  speed_lag: F64,
  silent_trials: Size,
  before_upset: Checkpoint?,
  had_small_cut: Bool = false,
}

// Saves keep the name that they were first written with.
pub Memory is Json { had_small_cut as "is_trimmed" }

// An unfinished trial and any runs of steps have been dropped, and nothing else has changed.
pub spec fn is_recalled(before: Harmonic, after: Harmonic) -> Bool {
  if before.stage is :in_trial(_) | :after_trial(_) {
    identical(after, Harmonic {
      ..before,
      stage: :before_trial,
      correction: zero,
      runs: Runs.new(),
    })
  } else {
    identical(after, Harmonic { ..before, runs: Runs.new() })
  }
}

pub fn Harmonic.memory(self) -> Memory {
  claim is_recalled(self, result.recall())

  Memory {
    standing: match @stage {
      :before_trial | :in_trial(_) | :after_trial(_) => :learning
      :cancelling => :cancelling(@correction)
      :frozen => :frozen(@correction)
      :unresponsive => :unresponsive
    },
    latest: @latest,
    best: @best,
    response: @response,
    is_limited: @is_limited,
    goal: @goal,
    watch: @judge.watch,
    speed_lag: @judge.speed_lag,
    silent_trials: @silent_trials,
    before_upset: @judge.before_upset,
    had_small_cut: @had_small_cut,
  }
}

// Whether it's safe to carry on from, since a text may have been made by anything. The numbers that
// are left out only judge an error and never reach a correction, and a real one may be infinite.
pub fn Memory.is_sound(self) -> Bool {
  is_standing_sound = match @standing {
    :cancelling(correction) => is_in_range(correction) and @response is not none
    :frozen(correction) => is_in_range(correction)
    :learning | :unresponsive => true
  }

  is_standing_sound
    and is_in_range(@goal)
    and (@response.map(response => 0.0 < response.size() < F64.infinity()) else true)
    and (@latest.map(is_outcome_sound) else true)
    and (@best.map(is_outcome_sound) else true)
    and (@before_upset.map(is_checkpoint_sound) else true)
    and max(@watch.strikes, @silent_trials) <= largest_count
}

fn is_outcome_sound(outcome: Outcome) -> Bool {
  is_in_range(outcome.correction) and is_in_range(outcome.measured.wave)
}

fn is_checkpoint_sound(checkpoint: Checkpoint) -> Bool {
  is_outcome_sound(checkpoint.outcome) and checkpoint.watch.strikes <= largest_count
}

fn is_in_range(wave: Phasor) -> Bool { wave.size() <= largest_wave }

pub fn Memory.recall(self) -> Harmonic {
  (stage, correction) = match @standing {
    :learning => (Stage.before_trial, zero)
    :cancelling(correction) => (Stage.cancelling, correction)
    :frozen(correction) => (Stage.frozen, correction)
    :unresponsive => (Stage.unresponsive, zero)
  }

  Harmonic {
    stage,
    correction,
    latest: @latest,
    best: @best,
    response: @response,
    is_limited: @is_limited,
    goal: @goal,
    judge: Judge { watch: @watch, speed_lag: @speed_lag, before_upset: @before_upset },
    silent_trials: @silent_trials,
    had_small_cut: @had_small_cut,
  }
}

// Keeps just the status and the response, which are the same wherever angle zero is.
pub fn Memory.recall_without_timings(self) -> Harmonic {
  claim identical(result.correction, zero) and result.best is none and result.latest is none

  Harmonic { stage: @recall().stage, response: @response, is_limited: @is_limited }
}

// Every timing has been turned by the same phasor, and nothing else has changed.
pub spec fn is_retimed(before: Harmonic, after: Harmonic, turn: Phasor) -> Bool {
  is_applied = before.stage is :cancelling | :frozen
  identical(after, Harmonic {
    ..before,
    correction: if is_applied { before.correction.times(turn) } else { before.correction },
    goal: before.goal.times(turn),
    latest: before.latest.map(latest => turned(latest, turn)),
    best: before.best.map(best => turned(best, turn)),
    judge: Judge {
      ..before.judge,
      before_upset: before.judge.before_upset.map(earlier => {
        Checkpoint { ..earlier, outcome: turned(earlier.outcome, turn) }
      }),
    },
  })
}

spec fn turned(outcome: Outcome, turn: Phasor) -> Outcome {
  Outcome {
    correction: outcome.correction.times(turn),
    measured: Measurement { ..outcome.measured, wave: outcome.measured.wave.times(turn) },
  }
}

// Turns every timing by the phase of `turn`, whose size is 1. A response only relates one timing to
// another, so it stays as it is.
pub fn Harmonic.retime(edit self, turn: Phasor) {
  claim is_retimed(old self, self, turn)

  if @stage is :cancelling | :frozen { @correction = @correction.times(turn) }
  @goal = @goal.times(turn)
  if edit @latest is some(latest) { latest.retime(turn) }
  if edit @best is some(best) { best.retime(turn) }
  if edit @judge.before_upset is some(earlier) { earlier.outcome.retime(turn) }
}
