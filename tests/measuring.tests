// Following the shaft, and which turns are measured.

import math { tau }
import onceperturn { Canceller, InvalidTime, Phasor, Settings, TurnUse }
import ./helpers/presets { one_band, unsorted }

fn disturbance(position: Int) -> F64 {
  angle = tau * F64(position) / 1000.0
  5.0 + 2.0 * (angle + 0.5).cos() + 0.7 * (3.0 * angle - 2.0).cos()
}

test "each harmonic's size and timing is reported, across many wraps" {
  step = each(7, -7)
  var canceller = Canceller.new(unsorted)
  for i in 0..1000 {
    _ = canceller.update((i * step).floor_mod(4096), disturbance(i * step), 0.001)
  }

  expect canceller.turns() == (999 * step).floor_div(1000)
  [third, first] = canceller.reports() else panic("two reports")
  expect third.harmonic == 3 and first.harmonic == 1
  expect third.remaining is some(wave) and wave.minus(Phasor.polar(0.7, -2.0)).size() < 1e-4
  expect first.remaining is some(wave) and wave.minus(Phasor.polar(2.0, 0.5)).size() < 1e-4
}

test "turns with too few samples are counted, but not measured" {
  var canceller = Canceller.new(unsorted)
  for i in 0..1000 {
    _ = canceller.update(i * 50 % 4096, disturbance(i * 50), 0.001)
  }

  expect canceller.turns() == 49
  expect canceller.last_turn == :skipped(:too_few_samples)
  expect canceller.reports().all(report => report.remaining is none)
}

test "turns with a bad error are counted, but not measured" {
  bad = each(F64.nan(), F64.infinity(), 1e300)
  var canceller = Canceller.new(unsorted)
  for i in 0..2000 {
    _ = canceller.update(i * 10 % 4096, if i % 100 == 30 { bad } else { 1.0 }, 0.001)
  }

  expect canceller.turns() == 19
  expect canceller.last_turn == :bad_error
  expect canceller.reports().all(report => report.remaining is none)
}

test "a sample with an impossible time is refused" {
  var canceller = Canceller.new(unsorted)
  _ = canceller.update(0, 0.0, 0.0)
  expect canceller.update(1500, 0.0, each(-0.001, F64.nan(), F64.infinity())) fails InvalidTime {
    ..,
  }

  expect canceller.turns() == 0
}

test "the turns and the angle follow the shaft, with steps of up to nearly half of any counter" {
  counter_size = each(3, 1000, 4096, (1 << 31) + 1, 1 << 32)
  counts_per_turn = each(24, 1000, 1 << 32)
  var canceller = Canceller.new(Settings { ..unsorted, counter_size, counts_per_turn })
  expect canceller.turns() == 0 and canceller.angle() == 0.0

  longest = (counter_size - 1) / 2
  var position = 0
  for step in [0] + List.filled(30, longest) + [1, 0, -1] + List.filled(70, -longest) {
    position += step
    _ = canceller.update(position.floor_mod(counter_size), 0.0, 0.001)
    expect canceller.turns() == position.floor_div(counts_per_turn)

    part = F64(position.floor_mod(counts_per_turn)) / F64(counts_per_turn)
    expect canceller.angle().is_near(tau * part, 1e-12)
  }
}

test "a skipped turn adds nothing to a measurement, and takes nothing from it" {
  is_sparse = each(true, false)
  var canceller = Canceller.new(unsorted), position = 0

  // Every other turn has a wild error, and either too few samples or a NaN.
  while canceller.reports()[0].remaining is none and position < 20_000 {
    is_spoiled = position / 1000 % 2 == 1 and 0 < position % 1000 < 990
    error = if not is_spoiled { disturbance(position) } else if is_sparse { 1e6 } else { F64.nan() }
    _ = canceller.update(position % 4096, error, 0.001)
    position += if is_spoiled and is_sparse { 70 } else { 10 }
  }

  // The first turn is partial, and then it takes one good turn to settle and four to measure.
  expect canceller.turns() == 11
  expect canceller.reports()[1].remaining is some(wave)
    and wave.minus(Phasor.polar(2.0, 0.5)).size() < 1e-9
}

test "one harmonic that's too large to square spoils the turn" {
  var canceller = Canceller.new(unsorted)
  for i in 0..1000 {
    _ = canceller.update(i * 10 % 4096, 1e160 * (tau * F64(i) / 100.0).cos(), 0.001)
  }

  expect canceller.last_turn == :bad_error
}

test "one sample that's too large to square is measured, unless it makes a harmonic so too" {
  (error, last_turn) = each((1e155, TurnUse.measured), (1e156, TurnUse.bad_error))
  var canceller = Canceller.new(one_band)
  for i in 0..=500 {
    _ = canceller.update(i * 10, if i == 450 { error } else { 0.0 }, 0.001)
  }

  expect canceller.last_turn == last_turn
}
