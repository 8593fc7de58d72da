import random

const first = Phasor.polar(2.0, 0.5)
const third = Phasor.polar(0.7, -2.0)

// The fifth harmonic isn't one that's measured.
fn signal(position: Int) -> F64 {
  angle = tau * F64(position) / 3600.0
  2.0 * (angle + 0.5).cos() + 0.7 * (3.0 * angle - 2.0).cos() + 0.3 * (5.0 * angle).sin()
}

// Measures harmonics 1 to 3, until the third pass of angle zero.
fn measure(next_step: fn(Int) -> Int, error_at: fn(Int) -> F64) -> Spectrum {
  var spectrum = Spectrum.new(3600, [1, 2, 3]), position = 1234
  while position.floor_div(3600).abs() < 3 {
    move = Move { from: position.floor_mod(3600), step: next_step(position) }
    position += move.step
    spectrum.advance(move, error_at(position))
  }

  spectrum
}

fn Spectrum.miss(self) -> F64 {
  max(max(@wave(0).minus(first).size(), @wave(1).size()), @wave(2).minus(third).size())
}

test "even samples give each harmonic exactly, in either direction" {
  step = each(1, 100, 300, -1, -100, -300)
  expect measure(_ => step, signal).miss() < 1e-12
}

test "a turn needn't hold a whole number of samples" {
  step = each(71, -71, 97)
  expect measure(_ => step, signal).miss() < 0.005
}

test "the speed can change threefold within a turn" {
  spectrum = measure(position => 20 + (position.floor_mod(3600) - 1800).abs() / 45, signal)
  expect spectrum.miss() < 0.005
}

test "a shaft that trembles is measured as well as one that doesn't" {
  var rng = random.new(1)
  expect measure(_ => rng.below(6) - 1, signal).miss() < 0.005
}

test "a large offset doesn't leak into any harmonic, however uneven the samples" (seed: u32) {
  var rng = random.new(seed)
  spectrum = measure(_ => 1 + rng.below(250), _ => 1e6)
  for index in 0..3 { expect spectrum.wave(index).size() < 1e-8 }
}

test "an error that isn't a number spoils only its own turn" {
  expect not measure(_ => 1, position => if position == 9000 { F64.nan() } else { 0.0 }).is_finite()
  expect measure(_ => 1, position => if position == 5000 { F64.nan() } else { 0.0 }).is_finite()
}
