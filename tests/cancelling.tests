// That the error dies away on a machine that responds.

import math { tau }
import onceperturn { Canceller, Phasor, Settings }
import random
import ./helpers/exact { turn }
import ./helpers/machine { Machine, Wave }
import ./helpers/presets { coarse, fine }

test "the error dies away, whatever the machine's sign, lag and direction" {
  var canceller = Canceller.new(fine)
  var machine = Machine { gain: each(1.5, -40.0), lag: each(0.001, 0.02), speed: each(10.0, -4.0) }
  expect machine.run(edit canceller, 2) > 2.0
  expect machine.run(edit canceller, 80) < 0.01

  for report in canceller.reports() {
    expect report.status == :cancelling
    expect report.remaining is some(wave) and wave.size() < 0.002
  }
}

test "the error falls well below the noise, and stays there" (seed: u16) {
  var canceller = Canceller.new(fine), machine = Machine { noise: 0.1, rng: random.new(seed) }
  _ = machine.run(edit canceller, 100)
  for _ in 0..5 { expect machine.run(edit canceller, 10) < 0.06 }
}

test "a harmonic that wasn't chosen is left alone" {
  var canceller = Canceller.new(fine), machine = Machine {}
  machine.waves.push(Wave { order: 2, size: 1.0, phase: 0.0 })
  expect machine.run(edit canceller, 80).is_near(1.0, 0.01)
}

test "a disturbance that changes is cancelled again" {
  var canceller = Canceller.new(fine), machine = Machine {}
  _ = machine.run(edit canceller, each(80..85))
  machine.waves[0] = Wave { order: 1, size: 3.0, phase: -1.0 }
  expect machine.run(edit canceller, 80) < 0.01
}

test "one wild sample doesn't move the correction" {
  var canceller = Canceller.new(fine), machine = Machine {}
  _ = machine.run(edit canceller, each(80..85))
  count = (machine.position * 10_000.0).to_int() else panic("the position is finite")
  _ = canceller.update(count + 1, 1e9, 0.0)
  for _ in 0..12 { expect machine.run(edit canceller, 1) < 0.01 }
}

test "the coarsest and the finest encoders both work, with a speed that's never quite steady" {
  (counts_per_turn, counter_size) = each((24, 24), (24, 5), (1 << 32, 1 << 32))
  var canceller = Canceller.new(Settings { ..fine, counts_per_turn, counter_size })
  var machine = Machine { counts_per_turn, counter_size, noise: 0.02 }
  for _ in 0..150 {
    machine.speed = 3.0 + 0.03 * machine.rng.normal()
    _ = machine.run(edit canceller, 1)
  }

  for report in canceller.reports() {
    expect report.status == :cancelling
    expect report.remaining is some(wave) and wave.size() < 0.01
  }
}

test "a machine that's sampled as sparsely as the settings allow is still cancelled" {
  var canceller = Canceller.new(Settings { ..fine, samples_per_cycle: 4 })
  var machine = Machine { speed: each(75.0, 80.0, 85.0), lag: 0.0005 }
  expect machine.run(edit canceller, 150) < 0.01
}

test "each sample gets the reported corrections, added up at the angle where it was taken" {
  var canceller = Canceller.new(Settings { ..fine, limit: each(2.0, 5.0) })
  var machine = Machine {}
  _ = machine.run(edit canceller, each(8, 60))

  // This goes on through a measurement, and then back into the other direction's band.
  var position = (machine.position * 10_000.0).to_int() else panic("the position is finite")
  for step in List.filled(700, 97) + List.filled(400, -97) {
    position += step
    drive = canceller.update(position.floor_mod(65_536), 1.0, 0.001)
    angle = tau * F64(position) / 10_000.0
    wanted = canceller.reports().sum(report => {
      report.correction.size() * (F64(report.harmonic) * angle + report.correction.phase()).cos()
    })

    expect drive.is_near(wanted, 1e-9) and canceller.correction_at(angle).is_near(wanted, 1e-9)
  }
}

test "on any steady machine that responds, each harmonic dies away at the chosen rate" (seed: u32) {
  var rng = random.new(seed)

  // Errors and corrections can be in any units, and each harmonic has its own gain and timing.
  unit = (10.0).powi(rng.between(-30, 30))
  gain = (10.0).powi(rng.between(-30, 30))
  needs = List.filled_by(3, _ => Phasor.polar(unit * (0.1 + rng.float()), tau * rng.float()))
  responses =
    List.filled_by(3, _ => Phasor.polar(gain * (0.1 + 9.0 * rng.float()), tau * rng.float()))
  disturbances = List.filled_by(3, i => needs[i].times(responses[i]))
  settings = Settings {
    ..coarse,
    limit: 1.001 * needs.sum(need => need.size()),
    trial: unit * (0.01 + 0.08 * rng.float()),
    step: 0.1 + 0.9 * rng.float(),
    patience: 1 + rng.below(3),
    settle_turns: 1 + rng.below(2),
    turns_per_measurement: 2 + rng.below(4),
  }

  // The first turn is partial, and the trial takes three measurements.
  var canceller = Canceller.new(settings)
  turns_per_step = settings.settle_turns + settings.turns_per_measurement
  for _ in 0..1 + 3 * turns_per_step { turn(edit canceller, disturbances, responses) }

  for steps in 1..=20 {
    for _ in 0..turns_per_step { turn(edit canceller, disturbances, responses) }
    for i, report in canceller.reports() {
      left = report.remaining else panic("it has been measured")
      expect report.status == :cancelling
      expect (left.size() / disturbances[i].size()).is_near((1.0 - settings.step).powi(steps), 1e-6)
    }
  }
}
