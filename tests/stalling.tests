// What is and isn't taken for a harmonic that has stalled.

import math { tau }
import onceperturn { Canceller, Phasor, Settings, Status }
import random
import ./helpers/bench { Bench }
import ./helpers/exact { real, turn }
import ./helpers/machine { Machine }
import ./helpers/presets { absolute, coarse, fine }

test "with the drive off, a harmonic is frozen at its best correction until it's thawed" {
  var bench = Bench.new(absolute, turns: 100)
  bench.gain = 0.0
  _ = bench.run(40)
  expect bench.report().status == :frozen and bench.report().correction.size().is_near(1.2, 0.05)
  _ = bench.run(160)
  expect bench.peak_correction <= 4.5

  bench.gain = 1.0
  expect bench.run(100).error < 0.1 and bench.report().status == :frozen
  bench.canceller.thaw()
  _ = bench.run(100)
  expect bench.report().status == :cancelling and bench.left() < 0.01
}

test "a drive that's off is noticed through noise, whichever turn it went off in" {
  var bench = Bench { ..Bench.new(absolute), noise: 0.05 }
  _ = bench.run(each(100..105))
  bench.gain = 0.0
  _ = bench.run(40)
  expect bench.report().status == :frozen and bench.report().correction.size().is_near(1.2, 0.05)
  _ = bench.run(160)
  expect bench.peak_correction <= 4.5
}

test "a drive that's off is noticed when the steps are small" {
  var bench = Bench.new(Settings { ..absolute, step: 0.02 }, turns: 600)
  expect bench.report().status == :cancelling
  bench.gain = 0.0
  _ = bench.run(400)
  expect bench.report().status == :frozen and bench.report().correction.size() < 1.25
}

test "a drive that loses half its gain hasn't stalled" {
  var bench = Bench.new(absolute, turns: 100)
  bench.gain = 0.5
  _ = bench.run(500)
  expect bench.report().status == :cancelling and bench.left() < 0.01
  expect bench.report().correction.size().is_near(2.4, 0.01)
}

test "a harmonic that follows a gentle drift hasn't stalled" {
  var bench = Bench.new(absolute, turns: 100)
  for _ in 0..200 {
    bench.sizes[0] += 0.021
    _ = bench.run(1)
  }

  expect bench.report().status == :cancelling and bench.left().is_near(0.21, 0.005)
}

test "a harmonic that follows a disturbance as it fades to nothing hasn't stalled" {
  // Any faster, and the error's rise can count as worsening.
  rate = each(0.021, 0.022)
  var bench = Bench.new(absolute, turns: each(100..105))
  for _ in 0..150 {
    bench.sizes[0] = max(0.0, bench.sizes[0] - rate)
    _ = bench.run(1)
  }

  expect bench.report().status == :cancelling and bench.left() < 0.01
}

test "a stall that starts by shrinking the correction is frozen before that has grown again" {
  var bench =
    Bench.new(Settings { ..absolute, limit: each(1.2, 20.0), step: each(0.05, 0.5) }, turns: 600)
  bench.gain = 0.0
  bench.sizes[0] = each(-0.25, -1.2)
  _ = bench.run(600)
  expect bench.report().status == :frozen and bench.peak_correction < 1.21
}

test "whenever a machine stops responding, its correction only climbs a few steps, and comes back" (
  seed: u32,
) {
  var rng = random.new(seed)
  need = Phasor.polar((10.0).powi(rng.between(-9, 9)), tau * rng.float())
  response = Phasor.polar((10.0).powi(rng.between(-9, 9)), tau * rng.float())
  settings = Settings {
    ..coarse,
    harmonics: [1],
    limit: 100.0 * need.size(),
    trial: 0.1 * need.size(),
    step: 0.1 + 0.9 * rng.float(),
    patience: 1 + rng.below(8),
  }

  var canceller = Canceller.new(settings)
  for _ in 0..400 + rng.below(5) { turn(edit canceller, [need.times(response)], [response]) }

  // The disturbance may change as the drive goes off, and the sensor may be noisy or glitch.
  new_need = need.times(Phasor.polar(0.5 + 1.5 * rng.float(), tau * rng.float()))
  disturbance = new_need.times(response)
  noise = 0.04 * rng.float() * disturbance.size()
  period = [10, 15, 1000][rng.below(3)]
  first_glitch = rng.below(period)

  // It takes `patience` steps, or enough to cover the error. A glitch can cost one at either end.
  furthest = max(F64(settings.patience) * settings.step, 1.0 + settings.step) + 3.0 * settings.step
  for i in 0..200 {
    measured = disturbance.plus(Phasor.polar(noise, tau * rng.float()))
    spike = if i % period == first_glitch { 1e4 * disturbance.size() } else { 0.0 }
    turn(edit canceller, [measured], real([0.0]), spike: spike)
    correction = canceller.reports()[0].correction
    expect correction.size() < need.size()
      or correction.plus(need).size() <= furthest * new_need.size()
  }

  report = canceller.reports()[0]
  expect report.status == :frozen and report.correction.plus(need).size() < 0.01 * need.size()
}

test "no limit, size of step or gentle drift gets a machine that responds taken for stalled" (
  seed: u32,
) {
  var rng = random.new(seed)
  settings = Settings {
    ..coarse,
    harmonics: [1],
    limit: 0.2 * (100.0).pow(rng.float()),
    trial: 0.1,
    step: (0.02).pow(rng.float()),
    patience: 1 + rng.below(4),
  }

  var canceller = Canceller.new(settings)
  var disturbance = Phasor.polar(1.0, tau * rng.float())
  response = Phasor.polar(1.0, tau * rng.float())
  for _ in 0..16 { turn(edit canceller, [disturbance], [response]) }

  // The machine responds less than it did in its trial, or a little more. Its timing drifts, and
  // the correction follows far enough to have covered the error many times.
  actual = response.scaled(0.5 + 0.7 * rng.float())
  drift = Phasor.polar(1.0, 0.005 * settings.step * (2.0 * rng.float() - 1.0))
  for _ in 0..1000 {
    disturbance = disturbance.times(drift)
    turn(edit canceller, [disturbance], [actual])
  }

  expect canceller.reports()[0].status is :cancelling | :limited
}

test "steps from before a visit to another band don't count toward a stall" {
  var canceller =
    Canceller.new(Settings { ..coarse, harmonics: [1], limit: 100.0, band_edges: [60.0] })
  for _ in 0..101 { turn(edit canceller, real([1.0]), real([1.0])) }

  // That's three measurements, and the next would show a stall.
  for _ in 0..15 { turn(edit canceller, real([1.0]), real([0.0])) }
  (pace, status) = each((1.0, Status.frozen), (2.0, Status.cancelling))
  for _ in 0..2 { turn(edit canceller, real([1.0]), real([0.0]), pace) }
  for _ in 0..10 { turn(edit canceller, real([1.0]), real([0.0])) }
  expect canceller.reports()[0].status == status

  for _ in 0..15 { turn(edit canceller, real([1.0]), real([0.0])) }
  expect canceller.reports()[0].status == :frozen
}

test "a drive that's off is noticed with a coarse encoder, or a speed that's never quite steady" (
  seed: u32,
) {
  var rng = random.new(seed)
  (counts_per_turn, jitter) = if rng.below(2) == 0 {
    (12 + rng.below(20), 0.0)
  } else {
    (1000, 0.005)
  }

  speed = 10.0 + 60.0 * rng.float()
  var canceller = Canceller.new(Settings {
    ..fine,
    harmonics: [1],
    counts_per_turn,
    samples_per_cycle: 4,
    limit: 50.0,
    trial: 1.0,
  })

  var machine = Machine { counts_per_turn, speed, lag: 0.001 }
  _ = machine.waves.pop()
  _ = machine.run(edit canceller, 100)
  machine.gain = 0.0
  for _ in 0..40 {
    machine.speed = speed * (1.0 + jitter * rng.normal())
    _ = machine.run(edit canceller, 1)
  }

  expect canceller.reports()[0].status == :frozen
}
