const usual = Settings {
  harmonics: [1],
  counts_per_turn: 8,
  counter_size: 8,
  band_edges: [],
  limit: 10.0,
  trial: 0.5,
}

// Gives a harmonic one measurement for each error, as its band would.
fn Harmonic.see(edit self, errors: [F64], noise: F64 = 0.01) {
  for re in errors {
    @observe(
      Measurement { wave: Phasor { re, im: 0.0 }, noise, speed: 1.0, wobble: 0.0 },
      usual,
      usual.limit,
    )
    @inject_trial(usual.trial, usual.limit)
  }
}

test "the trial is applied for one measurement, and gives the response" {
  var harmonic = Harmonic.new()
  harmonic.see([3.0])
  expect harmonic.correction == Phasor { re: 0.5, im: 0.0 }
  harmonic.see([4.0])
  expect harmonic.correction == zero and harmonic.response is none
  harmonic.see([3.0])
  expect harmonic.stage is :cancelling and harmonic.response == Phasor { re: 2.0, im: 0.0 }
}

test "a steady drift doesn't bias the response" {
  var harmonic = Harmonic.new()
  harmonic.see([3.0, 4.125, 3.25])
  expect harmonic.response == Phasor { re: 2.0, im: 0.0 }
}

test "a jump in the disturbance isn't taken for a response, and uses up no attempts" {
  var harmonic = Harmonic.new()
  harmonic.see([3.0])
  for _ in 0..5 { harmonic.see([9.0, 9.0, 3.0, 3.0]) }
  expect harmonic.stage is :in_trial(_) and harmonic.response is none
}

test "a harmonic is left alone after three trials are lost in the noise" {
  var harmonic = Harmonic.new()
  harmonic.see([3.0, 4.0, 3.0, 4.0, 3.0], noise: 0.3)
  expect harmonic.stage is :in_trial(_)
  harmonic.see([4.0, 3.0], noise: 0.3)
  expect harmonic.stage is :unresponsive and harmonic.correction == zero
}

test "the third rise in a row goes back to the correction that left the least error" {
  var harmonic = Harmonic.new()
  harmonic.see([8.0, 9.0, 8.0])
  for error in [4.0, 2.0, 3.0, 5.0, 7.0] {
    expect harmonic.stage is :cancelling
    harmonic.step(0.5, usual.limit)
    harmonic.see([error])
  }

  // The first two steps were of 2 and 1.
  expect harmonic.stage is :frozen
  expect harmonic.correction.minus(Phasor { re: -3.0, im: 0.0 }).size() < 1e-12
}
