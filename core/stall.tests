import ./average { Measurement }

// With a response of 2, the trial's effect is 1.
const response = Phasor { re: 2.0, im: 0.0 }

const usual = Settings {
  harmonics: [1],
  counts_per_turn: 8,
  counter_size: 8,
  band_edges: [],
  limit: 100.0,
  trial: 0.5,
}

fn at(
  correction: F64,
  error: F64,
  timing: F64 = 0.0,
  noise: F64 = 0.01,
  speed: F64 = 1.0,
) -> Outcome {
  Outcome {
    correction: Phasor { re: correction, im: 0.0 },
    measured: Measurement { wave: Phasor.polar(error, timing), noise, speed, wobble: 0.0 },
  }
}

// Whether the last of these outcomes shows a stall.
fn stalls(outcomes: [Outcome], patience: Int = 1) -> Bool {
  last = outcomes.last() else panic("there's an outcome")
  var runs = Runs.new()
  for outcome in outcomes[..outcomes.size - 1] { runs.observe(outcome, response, usual.trial) }
  runs.has_stall_at(last, response, Settings { ..usual, patience })
}

test "a stall takes `patience` steps, however large they are" {
  patience = each(1, 3, 30)
  outcomes = List.filled_by(patience + 1, i => at(10.0 * F64(i), 10.0))
  expect stalls(outcomes, patience) and not stalls(outcomes[..patience], patience)
}

test "the steps together should have changed the error by its whole size" {
  expect stalls(List.filled_by(41, i => at(F64(i) / 8.0, 10.0)))
  expect not stalls(List.filled_by(40, i => at(F64(i) / 8.0, 10.0)))

  // Steps that undo each other promise nothing.
  expect not stalls(List.filled_by(40, i => at(4.0 * F64(i % 2), 10.0)))
}

test "the error has to change by under a fifth, in size and timing together" {
  (error, timing, is_stall) = each(
    (8.1, 0.0, true),
    (8.0, 0.0, false),
    (11.9, 0.0, true),
    (12.0, 0.0, false),
    (10.0, 0.19, true),
    (10.0, 0.21, false),
  )

  expect stalls([at(0.0, error, timing), at(6.0, 10.0)]) == is_stall
}

test "the error has to be over the trial's effect, and a third of the first correction's" {
  expect stalls([at(0.0, 1.01), at(6.0, 1.01)]) and not stalls([at(0.0, 1.0), at(6.0, 1.0)])
  expect stalls([at(14.9, 10.0), at(90.0, 10.0)]) and not stalls([at(15.0, 10.0), at(90.0, 10.0)])
}

test "the error has to be over 3 times the noise at both ends" {
  (noise, is_stall) = each((3.3, true), (3.4, false))
  expect stalls([at(0.0, 10.0), at(6.0, 10.0, noise: noise)]) == is_stall
  expect stalls([at(0.0, 10.0, noise: noise), at(6.0, 10.0)]) == is_stall
}

test "the speed has to stay within 2% all through, beyond what the encoder blurs" {
  (speed, blur, is_stall) = each(
    (1.019, 0.0, true),
    (1.021, 0.0, false),
    (0.979, 0.0, false),
    (1.04, 0.01, true),
    (1.041, 0.01, false),
  )

  var outcomes = [at(0.0, 10.0), at(3.0, 10.0), at(6.0, 10.0)]
  outcomes[each(1, 2)].measured.speed = speed
  for edit outcome in outcomes { outcome.measured.blur = blur }
  expect stalls(outcomes) == is_stall
}

test "an error that went away and came back hasn't stalled, but a wild sample hides nothing" {
  expect not stalls([at(0.0, 10.0), at(3.0, each(4.0, 7.0, 13.0)), at(6.0, 10.0)])
  expect stalls([at(0.0, 10.0), at(3.0, 500.0, noise: 490.0), at(6.0, 10.0)])
}

test "a dip under the trial's effect only ends a run if it's clear of the noise" {
  (noise, is_stall) = each((0.001, false), (0.01, true))
  expect stalls([at(0.0, 1.1), at(0.3, 0.99, noise: noise), at(0.6, 1.1)], patience: 2) == is_stall
}

test "a run can start partway through another, and counts its own steps" {
  outcomes = [at(0.0, 8.6), at(2.0, 10.0), at(4.0, 10.0), at(6.0, 10.0), at(8.0, 11.0)]
  expect stalls(outcomes, patience: 3) and not stalls(outcomes, patience: 4)
}

test "runs that can't become a stall leave room for one that can" {
  useless = each(at(20.0, 10.0), at(0.0, 10.0, noise: 5.0))
  expect stalls(List.filled(20, useless) + [at(0.0, 10.0), at(6.0, 10.0)])
}

test "a cut ends just the runs that began with a larger correction than it leaves" {
  var runs = Runs.new()
  for correction in [1.0, 2.0, 3.0] { runs.observe(at(correction, 10.0), response, usual.trial) }
  runs.end_above(2.5)
  expect runs.open.filter_map(slot => slot?.start.correction.re) == [1.0, 2.0]
}
