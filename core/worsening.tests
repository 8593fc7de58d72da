import ./average { Measurement }

// With a response of 2, an error of 0.1 is harmless.
const usual = Settings {
  harmonics: [1],
  counts_per_turn: 8,
  counter_size: 8,
  band_edges: [],
  limit: 10.0,
  trial: 0.05,
}

const response_of_2 = Phasor { re: 2.0, im: 0.0 }

fn outcome_of(correction: F64, error: F64, speed: F64) -> Outcome {
  wave = Phasor { re: error, im: 0.0 }
  Outcome {
    correction: Phasor { re: correction, im: 0.0 },
    measured: Measurement { wave, noise: 0.01, speed, wobble: 0.0 },
  }
}

fn step_between(from: Outcome, to: Outcome) -> Step {
  Step { from, to, best: from, response: response_of_2, is_limited: false, had_small_cut: false }
}

// Takes corrections and the errors that they left, starting from an error of 1 with none.
fn strikes_after(outcomes: [(F64, F64)]) -> Int {
  var judge = Judge { watch: Watch.new(1.0) }, latest = outcome_of(0.0, 1.0, 1.0)
  for (correction, error) in outcomes {
    now = outcome_of(correction, error, 1.0)
    judge.observe(step_between(latest, now), usual)
    latest = now
  }

  judge.watch.strikes
}

test "an error that stays harmless is no strike, and clears the count" {
  expect strikes_after([(0.0, 0.0), (0.0, 0.05), (0.0, 0.1)]) == 0
  expect strikes_after([(0.0, 2.0), (0.0, 0.1)]) == 0
  expect strikes_after([(0.0, 0.0), (0.0, 0.11)]) == 1
}

test "a rise is excused as far as the step should have made it" {
  expect strikes_after([(0.1, 1.2), (0.2, 1.4), (0.3, 1.6)]) == 0
  expect strikes_after([(0.1, 1.3)]) == 1
}

test "a disturbance may have grown with the square of the speed, if the correction is helping" {
  (correction, error, speed, expected) = each(
    (-10.0, 1.0, 2.0, 21.0),
    (-40.0, 1.0, 2.0, 32.0),
    (-40.0, 1.0, 0.5, 8.0),
    (-10.0, 10.0, 2.0, 8.0),
  )

  best = outcome_of(-4.0, 0.0, 1.0)
  expect outcome_of(correction, error, speed)
    .disturbance(best, response_of_2)
    .is_near(expected, 1e-9)
}

test "a rising speed is no excuse for an error that may be worse than with no correction" {
  // The disturbance was 8, and an unbalance would now be 32.
  before = outcome_of(-1.0, 6.0, 1.0)
  (correction, error, is_excused) =
    each((-1.0, 31.0, true), (-1.0, 33.0, false), (-20.0, 31.0, false), (-20.0, 7.0, true))
  step = Step { ..step_between(before, outcome_of(correction, error, 2.0)), is_limited: true }
  expect (step.rise_from_speed() > 0.0) == is_excused
}
