const usual = Settings {
  harmonics: [1],
  counts_per_turn: 8,
  counter_size: 8,
  band_edges: [],
  limit: 10.0,
  trial: 0.5,
}

// Gives a harmonic one measurement for each error, as its band would.
fn Harmonic.see(
  edit self,
  errors: [F64],
  noise: F64 = 0.01,
  speed: F64 = 1.0,
  settings: Settings = usual,
) {
  for re in errors {
    measured = Measurement { wave: Phasor { re, im: 0.0 }, noise, speed, wobble: 0.0 }
    @observe(Outcome { correction: @correction, measured }, settings, usual.limit)
    @inject_trial(usual.trial, usual.limit)
  }
}

test "the trial is applied for one measurement, and gives the response" {
  var harmonic = Harmonic.new()
  harmonic.see([3.0])
  expect harmonic.correction == Phasor { re: 0.5, im: 0.0 }
  harmonic.see([4.0])
  expect harmonic.correction == zero and harmonic.response is none
  harmonic.see([3.0])
  expect harmonic.stage is :cancelling and harmonic.response == Phasor { re: 2.0, im: 0.0 }
}

test "a steady drift doesn't bias the response" {
  var harmonic = Harmonic.new()
  harmonic.see([3.0, 4.125, 3.25])
  expect harmonic.response == Phasor { re: 2.0, im: 0.0 }
}

test "a jump in the disturbance isn't taken for a response, and uses up no attempts" {
  var harmonic = Harmonic.new()
  harmonic.see([3.0])
  for _ in 0..5 { harmonic.see([9.0, 9.0, 3.0, 3.0]) }
  expect harmonic.stage is :in_trial(_) and harmonic.response is none
}

test "a harmonic is left alone after three trials are lost in the noise" {
  var harmonic = Harmonic.new()
  harmonic.see([3.0, 4.0, 3.0, 4.0, 3.0], noise: 0.3)
  expect harmonic.stage is :in_trial(_)
  harmonic.see([4.0, 3.0], noise: 0.3)
  expect harmonic.stage is :unresponsive and harmonic.correction == zero
}

test "the third rise in a row goes back to the correction that left the least error" {
  var harmonic = Harmonic.new()
  harmonic.see([8.0, 9.0, 8.0])
  for error in [4.0, 2.0, 3.0, 5.0, 7.0] {
    expect harmonic.stage is :cancelling
    harmonic.step(0.5, usual.limit)
    harmonic.see([error])
  }

  // The first two steps were of 2 and 1.
  expect harmonic.stage is :frozen
  expect harmonic.correction.minus(Phasor { re: -3.0, im: 0.0 }).size() < 1e-12
}

test "the number of trials is the one in the settings" {
  trial_attempts = each(1, 2, 5)
  var harmonic = Harmonic.new()
  harmonic.see(List.filled(2 * trial_attempts, 3.0), settings: Settings { ..usual, trial_attempts })
  expect harmonic.stage is :after_trial(_)
  harmonic.see([3.0], settings: Settings { ..usual, trial_attempts })
  expect harmonic.stage is :unresponsive
}

test "a trial that had no room shows no response, whatever the error did meanwhile" {
  var harmonic = Harmonic.new()
  harmonic.see([3.0])
  harmonic.inject_trial(usual.trial, 0.0)
  harmonic.see([4.0, 3.0])
  expect harmonic.response is none
}

// Its response is 2, and it has just cancelled an error of 8. An error of 1 is harmless.
fn cancelled() -> Harmonic {
  var harmonic = Harmonic.new()
  harmonic.see([8.0, 9.0, 8.0])
  harmonic.step(1.0, usual.limit)
  harmonic.see([0.0])
  harmonic
}

test "a larger error is only the best if it's under the trial's effect, with another correction" {
  (moved, error, is_best) = each((0.51, 0.99, true), (0.49, 0.99, false), (0.51, 1.0, false))
  var harmonic = cancelled()
  harmonic.give_way(1.0 - moved / 4.0, usual.limit)
  harmonic.see([error])
  expect harmonic.best?.error() == if is_best { error } else { 0.0 }
}

test "later errors are compared with the new best" {
  var harmonic = cancelled()
  harmonic.give_way(0.5, usual.limit)
  harmonic.see([0.9, 0.5, 0.7])
  expect harmonic.best?.error() == 0.5
}

test "an error is only chased if it's over twice the noise" {
  var harmonic = cancelled()
  harmonic.see([0.019])
  expect harmonic.bid().size.is_near(4.0, 1e-12)
  harmonic.see([0.022])
  expect harmonic.bid().size.is_near(4.011, 1e-12)
}

test "a change that comes partway through a measurement isn't chased until the next" {
  var harmonic = cancelled()
  harmonic.see([2.0], noise: 0.05)
  expect harmonic.bid().size.is_near(4.0, 1e-12)
  harmonic.see([2.0], noise: 0.05)
  expect harmonic.bid().size.is_near(5.0, 1e-12)
}

test "a rise from a noisy measurement has to stand above that noise" {
  var harmonic = cancelled()
  harmonic.see([0.9], noise: 0.5)
  harmonic.see([2.0])
  expect harmonic.judge.watch.strikes == 0
}

test "a change of speed only excuses an error for a while" {
  var harmonic = cancelled()
  harmonic.see([2.0, 3.0], speed: 2.0)
  expect harmonic.judge.watch.strikes == 0
  harmonic.see(List.filled(10, 0.0) + [2.0, 3.0, 4.0], speed: 2.0)
  expect harmonic.stage is :frozen
}

test "no change of speed excuses an error that's worse than with no correction" {
  var harmonic = cancelled()
  for error in [9.0, 10.0, 11.0] { harmonic.see([error], speed: error * error) }
  expect harmonic.stage is :frozen
}

test "giving way excuses a rise of twice what the response predicts, and no more" {
  (error, strikes) = each((7.9, 0), (8.4, 1))
  var harmonic = cancelled()
  harmonic.give_way(0.5, usual.limit)
  harmonic.see([error])
  expect harmonic.judge.watch.strikes == strikes
}

test "a limited step's rise is only excused if the response is near enough for steps to converge" {
  (degrees, is_limited, strikes) = each((70.0, true, 0), (80.0, true, 1), (70.0, false, 1))
  var harmonic = Harmonic { ..cancelled(), is_limited }
  harmonic.see([4.0, 4.0])
  before = harmonic.judge.watch.strikes

  // The step is nearly square to the error, and should lower it a little.
  step = Phasor.polar(0.2, (100.0).to_radians())
  harmonic.correction = harmonic.correction.plus(step)
  wave = Phasor { re: 4.0, im: 0.0 }.plus(step.times(Phasor.polar(2.0, -degrees.to_radians())))
  measured = Measurement { wave, noise: 0.01, speed: 1.0, wobble: 0.0 }
  harmonic.observe(Outcome { correction: harmonic.correction, measured }, usual, usual.limit)
  expect harmonic.judge.watch.strikes == before + strikes
}

test "a rise is seen across any number of wild measurements in a row" {
  var harmonic = cancelled()
  harmonic.see(List.filled(each(1..4), 50.0), noise: 50.0)
  harmonic.see([3.0])
  expect harmonic.judge.watch.strikes == 1
}
